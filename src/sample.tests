import ./history { start }

test "the sample makes every move that leads to the goal, and no other" {
  // Two ways to state 4, three ways on from it, and a dead end at 7.
  moves = [
    (start, 2),
    (start, 3),
    (2, 4),
    (3, 4),
    (4, 5),
    (4, 6),
    (4, goal),
    (5, goal),
    (6, goal),
    (2, 7),
  ]
  weights = sample(8, moves)
  expect weights[..9].all(weight => weight > 0) and weights[9] == 0
  for state in 2..8 {
    entering = List.filled_by(moves.size, at => if moves[at].1 == state { weights[at] } else { 0 })
    leaving = List.filled_by(moves.size, at => if moves[at].0 == state { weights[at] } else { 0 })
    expect entering.sum() == leaving.sum()
  }
}
