// The commonest race is of several files that are renamed to one name at once. Only the last leaves
// a trace, so all of the orders with the same winner can be taken as one.
import ./changes { Change }
import ./paths { Paths }
import ./survey { Entry }
import ./tangles { Tangle }
import ./tree { Tree }
import ./window { Step, Window, later, sooner }

// Whether the tangle is such a race, in which every order works and every rename has an effect.
pub fn is_crowd(tree: Tree, paths: Paths, log: [Change], tangle: Tangle) -> Bool {
  [first, _, ..] = tangle else return false
  :rename(_, name) = log[first.change].action else return false
  opens = tangle[tangle.size - 1].window.earliest.time
  var files = Set<Entry?>()
  files.add(tree.entry(name))
  for step in tangle {
    action = log[step.change].action
    :rename(from, to) = action else return false
    if to != name or step.window.latest.time < opens { return false }
    if tree.obstacle(paths, action) is not none or tree.entry(from)?.kind == some(:folder) {
      return false
    }

    if not files.add(tree.entry(from)) { return false }
  }

  true
}

// Returns an order that ends with the step at this position. Each window covers every such order.
pub fn won_by(crowd: Tangle, winner: Size) -> List<Step> {
  Step { change, window: own } = crowd[winner]
  losers = crowd[..winner] + crowd[winner + 1..]
  earliest = later(own.earliest, losers[losers.size - 1].window.earliest)
  losers.map(step => Step {
    ..step,
    window: Window { ..step.window, latest: sooner(step.window.latest, own.latest) },
  }) + [Step { change, window: Window { ..own, earliest } }]
}
