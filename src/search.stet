// Finds every history that leads from the first survey to the last one.
//
// The search takes one tangle after another. It's depth first, on a single tree that it changes and
// restores. Orders that have made the same changes and left the same tree meet in one state, which
// is explored once. So do those whose trees differ only in which file is at a path that no later
// change uses, if the last survey allows both.
part search_endings, search_proofs, search_reasons

import ./aim { Aim }
import ./changes { Change }
import ./choices { Choice, Chooser, Position }
import ./dead_ends { DeadEnds }
import ./digest { Checkpoint, Fingerprint }
import ./effort { Effort, Exhausted }
import ./history { Explored, Histories, Taken }
import ./in_order
import ./linux
import ./loose_ends
import ./made { Made }
import ./paths { PathId, Paths }
import ./pending { Pending, used_by }
import ./replay { Replay, Stage, goes_on }
import ./schedule { Schedule }
import ./strands { Leftover }
import ./survey { Name, Survey }
import ./tangles { Tangle }
import ./tree { Effect, Tree, is_left_alone, turns, turns_on }
import ./unexplained { Difference, Unexplained }
import ./window { Step }

pub data Settings {
  is_in_order: Bool,
  effort: Effort,
  small_tangle: Size = schedule.default_small_tangle,
}

// The search had more effects than its caller allowed.
pub data TooManyEffects {}

// A state on the route that's being explored, and the tangle and the effects of the move to it.
data Frame {
  state: Size,
  untried: List<Choice> = [],
  is_free: Bool = false,  // The first time that a tangle is begun costs no effort.
  tangle: Size = 0,
  first_effect: Size = 0,
  effects_end: Size = 0,
  made_before: Size = 0,
  before_settling: Checkpoint? = none,
  tangle_work: Size = 0,      // how many moves and effects the route has had in this tangle
  replay: ProofOnly<Replay>,  // all that the route has done up to here
}

type Search {
  aim: Aim,
  log: [Change],
  chooser: Chooser,
  first_survey: ProofOnly<Survey>,
  last_survey: read Survey,
  tree: Tree,
  made: Made,
  pending: Pending,
  route: List<Frame> = [],
  effort: Effort,
  explored: Explored = Explored {},
  states: Map<(Position, Fingerprint), Size> = Map(),
  dead_ends: DeadEnds = DeadEnds.new(),
}

// If there's no history, this fails with the reason.
pub fn follow(
  edit paths: Paths,
  take first: Survey,
  log: [Change],
  last: Survey,
  settings: Settings,
  most_effects: Int?,
) -> Histories {
  // Some order of the whole log leads from the first survey to the last.
  claim if succeeds {
    any replay: Replay {
      paths.extends(replay.paths) and replay.explains(old first, log, last)
    }
  }

  // The graph of states is a true record, and only such an order reaches its goal.
  claim if succeeds {
    has_true_moves(result.explored, old first, log, last)
      and has_true_steps(result.explored, paths, log)
      and has_steps_in_moves(result.explored)
  }

  claim if succeeds {
    identical(result.first_survey, old first)
      and result.sample_size > 0
      and paths.extends(old paths)
  }

  // A path that no line names, itself or by a folder above it, is always as the first survey has
  // it.
  claim if succeeds {
    every path: PathId {
      if every change in log { not linux.concerns(paths, change.action, path) } {
        every time: Int {
          result.timeline(path).at(time)
            == if (old first).has(path) { :certain } else { :impossible }
        }
      }
    }
  }

  // And it counts as a file just if it's one there, so `--files-only` can't hide its loss.
  claim if succeeds {
    every path: PathId {
      if every change in log { not linux.concerns(paths, change.action, path) } {
        every time: Int {
          result.has_file(path, time) == ((old first).get(path)?.kind == some(:file))
        }
      }
    }
  }

  // Nothing is promised of a path while a change may be altering it, however far below a renamed
  // folder it is.
  claim if succeeds {
    every index, stage in result.explored.stages {
      every path: PathId {
        taken = result.explored.taken[index]
        if result.explored.counts(taken.move)
            and stage.before.entry(path) != stage.after.entry(path) {
          every time: Int {
            if taken.step.window.earliest.time <= time <= taken.step.window.latest.time {
              result.timeline(path).at(time) == :possible
            }
          }
        }
      }
    }
  }

  dead_ends = {
    var search = Search.run(edit paths, first, log, last, settings, :histories, most_effects)
    if search.explored.reaches_goal() {
      spec untied = search.explored
      loose_ends.tie_up(
        edit search.explored,
        search.chooser.schedule.loose_ends,
        edit search.effort,
      ) catch _ {
        fail search.too_many_orders()
      }

      prove every move: Int {
        changes_in(search.explored.taken, move) == changes_in(untied.taken, move)
      } by {
        have_same_changes(search.explored.taken, untied.taken, move)
      }

      proof touches_are_true(search.explored, paths, log)
      return Histories.new(paths, first, take search.explored)
    }

    take search.dead_ends
  }

  fail true_reason(edit paths, first, log, last, settings, dead_ends)
}

// Returns a search that has tried all that it can.
fn Search.run(
  edit paths: Paths,
  first: Survey,
  log: [Change],
  last: Survey,
  settings: Settings,
  take aim: Aim,
  most_effects: Int? = none,
) -> Search {
  claim if succeeds {
    result.has_sound_graph(paths)
      and paths.extends(old paths)
      and identical(result.first_survey, first)
      and result.log == log
      and identical(result.last_survey, last)
  }

  all: List<Tangle> = if settings.is_in_order {
    in_order.steps(log).map(step => [step])
  } else {
    tangles.split(paths, log)
  }

  var search = Search {
    aim,
    log,
    chooser: Chooser(log, last, Schedule(all, settings.small_tangle)),
    first_survey: proof_only(first),
    last_survey: last,
    tree: Tree.new(paths, first),
    made: Made.new(log.size),
    pending: Pending.new(paths, log),
    effort: settings.effort,
  }

  search.explore(edit paths, most_effects) catch Exhausted {} { fail search.too_many_orders() }
  search
}

fn Search.too_many_orders(self) -> Unexplained {
  :too_many_orders(@chooser.last_searched else panic("one pass is free"))
}

// Each move goes on from the replay that first came to its state. It leaves a tree with the
// fingerprint of the state that it leads to, or it ends the log and matches the last survey.
pub spec fn has_true_moves(explored: Explored, first: Survey, log: [Change], last: Survey) -> Bool {
  explored.trips.size == explored.moves.size and every move, (from, to) in explored.moves {
    trip = explored.trips[move]
    explored.firsts.get(from) is some(before)
      and explored.firsts.get(to) is some(after)
      and if to == history.goal {
        before.explains(first, log, last)
      } else {
        trip.is_right(first, log)
          and trip.changes == before.changes + changes_in(explored.taken, move)
          and trip.tree.digest.fingerprint == after.tree.digest.fingerprint
      }
  }
}

pub spec fn changes_in(taken: [Taken], move: Int) -> [Size] {
  taken.filter(each => each.move == move).map(each => each.step.change)
}

// Each step is recorded under the move that took it.
pub spec fn has_steps_in_moves(explored: Explored) -> Bool {
  every index, taken in explored.taken {
    explored.trips.get(taken.move) is some(trip)
      and explored.stages.get(index) is some(stage)
      and any each in trip.stages { identical(each, stage) }
  }
}

// Each step's effects are all that Linux would change for it, and are within the paths that it
// names.
pub spec fn has_true_steps(explored: Explored, paths: Paths, log: [Change]) -> Bool {
  explored.stages.size == explored.taken.size and every index, stage in explored.stages {
    paths.extends(stage.paths)
      and stage.has_effects(log, explored.taken[index].step.change, explored.effects_of(index))
  }
}

fn Search.current(self) -> edit Frame { @route[@route.size - 1] }

fn Search.explore(edit self, edit paths: Paths, most_effects: Int?) {
  proved require @tree.is_linked(paths)
    and linux.is_whole(paths, @tree)
    and @tree.holds(@first_survey)
  proved require @route.is_empty() and @made.changes.is_empty() and @made.is_made.size == @log.size
  proved require @explored.state_count == 2
    and @explored.moves.is_empty()
    and @explored.effects.is_empty()
  proved require @states.is_empty() and @explored.taken.is_empty()
  proved require @explored.trips.is_empty() and @explored.stages.is_empty()
  claim if succeeds { @has_sound_graph(paths) and paths.extends(old paths) }

  spec beginning = Replay.new(paths, @tree)
  @explored.firsts = proof_only([beginning, beginning])
  @route.push(Frame { state: history.start, replay: proof_only(beginning) })
  @expand(edit paths, Position { tangle: 0 })
  while @route.size > 0 {
    invariant @has_sound_graph(paths) and (@route.is_empty() or @is_on_route(paths))
    invariant @expands_first_visits() and paths.extends(old paths)

    if @current().untried.pop() is some(choice) {
      if not @aim.lets_go_on(@route.size, choice.last_change()) { continue }
      is_new = @move(edit paths, choice)
      if most_effects is some(most) and @explored.effects.size > most { fail TooManyEffects {} }
      if is_new { @expand(edit paths, choice.next) }
    } else {
      @go_back(paths)
    }
  }
}

// Takes back the last move of the route.
fn Search.go_back(edit self, paths: Paths) {
  proved require @is_on_route(paths)
  claim @route.is_empty() or @is_on_route(paths)
  claim @route.size == old @route.size - 1
    and every at, frame in @route { identical(frame, (old @route)[at]) }

  frame = @route.pop() else panic("there's a route")
  effects = @explored.effects[frame.first_effect..frame.effects_end]
  if frame.before_settling is some(checkpoint) { @tree.unsettle(checkpoint) }
  @tree.undo(paths, effects)
  for change in @made.changes[frame.made_before..] { @pending.count(@log[change].action, 1) }
  @made.keep(frame.made_before)
  proof if @route.last() is some(earlier) { is_whole_again(earlier.replay, paths, @tree) }
}

// Extends the route by the choice's steps, and returns whether that leads to a new state.
fn Search.move(edit self, edit paths: Paths, choice: Choice) -> Bool {
  proved require @has_sound_graph(paths) and @is_on_route(paths) and @is_at_first_visit()
  proved require @expands_first_visits()
  claim if succeeds { @expands_first_visits() and paths.extends(old paths) }
  claim if succeeds {
    @has_sound_graph(paths) and @is_on_route(paths) and (not result or @is_at_first_visit())
  }

  (move, first_effect, made_before) =
    (@explored.moves.size, @explored.effects.size, @made.changes.size)
  prove changes_in(@explored.taken, move).is_empty()
  spec start = @route[@route.size - 1].replay
  spec var replay: Replay = Replay { ..start, tree: @tree }
  for step in choice.steps {
    invariant paths.extends(old paths) and paths.extends(replay.paths) and @is_at(paths, replay)
    invariant is_sound(replay, @first_survey, @log) and start.changes.is_prefix_of(replay.changes)
    invariant has_true_steps(@explored, paths, @log) and has_no_loose_effects(@explored)
    invariant identical(replay.tree, @tree)

    invariant every index in (old @explored.taken).size..@explored.taken.size {
      @explored.taken[index].move == move
        and any each in replay.stages { identical(each, @explored.stages[index]) }
    }

    invariant every other in 0..move {
      changes_in(@explored.taken, other) == changes_in(old @explored.taken, other)
    }

    invariant replay.changes == start.changes + changes_in(@explored.taken, move)

    // The move's effects are what `go_back` needs to restore the tree.
    invariant turns(start.tree, @explored.effects[first_effect..], replay.tree)

    spec (before, sooner, recorded, known) = (@tree, @explored.effects, @explored, paths)

    // allow(slow-guard): the proofs rely on this check, which only loops over one path's folders.
    @tree.apply(edit paths, @log[step.change].action, edit @explored.effects)
    @made.add(step.change)
    @pending.count(@log[step.change].action, -1)
    @explored.taken.push(Taken { move, step, effects_end: @explored.effects.size })
    spec stage = Stage { paths, before, after: @tree }
    @explored.stages = proof_only(@explored.stages + [stage])
    proof {
      added = @explored.effects[sooner.size..]
      one_more_step(recorded, known, @explored, paths, @log, stage)
      goes_on(replay, @first_survey, @log, step.change, stage)
      turns_on(start.tree, sooner[first_effect..], replay.tree, added, @tree)
    }

    spec replay = replay.then(step.change, stage)
  }

  tangle = if choice.next.partway is none { choice.next.tangle - 1 } else { choice.next.tangle }
  effect_count = @explored.effects.size - first_effect
  if not @current().is_free {
    @effort.spend(@chooser.schedule.strand_of(tangle), :move(effect_count))
  }

  before_settling = @tree.digest.checkpoint()
  finished = @finished(paths, choice.steps, @explored.effects[first_effect..])
  @aim.finish_with(edit @tree, @last_survey, finished)
  spec replay = Replay { ..replay, tree: @tree }

  state = @states.get_or_insert((choice.next, @tree.digest.fingerprint), @explored.state_count)
  is_new = state == @explored.state_count
  if is_new {
    @explored.state_count += 1
    @explored.firsts = proof_only(@explored.firsts + [replay])
  }

  @explored.moves.push((@current().state, state))
  @explored.trips = proof_only(@explored.trips + [replay])
  work_before = if @current().tangle == tangle { @current().tangle_work } else { 0 }
  @route.push(Frame {
    state,
    tangle,
    first_effect,
    effects_end: @explored.effects.size,
    made_before,
    before_settling,
    tangle_work: work_before + 1 + effect_count,
    replay: proof_only(replay),
  })

  is_new
}

// Finds the ways on from the state at the end of the route.
fn Search.expand(edit self, edit paths: Paths, at: Position) {
  proved require @has_sound_graph(paths) and @is_on_route(paths) and @is_at_first_visit()
  proved require @expands_first_visits()
  claim @has_sound_graph(paths)
    and @is_on_route(paths)
    and @is_at_first_visit()
    and @expands_first_visits()
    and paths.extends(old paths)

  @current().is_free = @effort.come_to(at.tangle)
  effects_before = @tree.effects_made
  if @leftover(at) is some(left) {
    @dead_ends.note_leftover(at, left)
  } else {
    choices = @choices(edit paths, at) catch Unexplained(why) {
      @dead_ends.note(at, why)
      []
    }

    @current().untried = choices
  }

  if at.partway is none and not @current().is_free {
    work = effort.Work.beginning(
      looks: @current().tangle_work + @chooser.schedule.due_after(at.tangle - 1).size,
      changes: @chooser.schedule.tangles.get(at.tangle)?.size else paths.count(),
      effects: @tree.effects_made - effects_before,
    )

    @effort.spend(@chooser.schedule.strand_of(at.tangle - 1), work)
  }
}

// The last choice is tried first.
fn Search.choices(edit self, edit paths: Paths, at: Position) -> List<Choice> {
  proved require @has_sound_graph(paths) and @is_on_route(paths) and @is_at_first_visit()
  proved require @expands_first_visits()
  claim @has_sound_graph(paths)
    and @is_on_route(paths)
    and @is_at_first_visit()
    and @expands_first_visits()
    and paths.extends(old paths)

  if at.tangle == @chooser.schedule.tangles.size {
    if @made.changes.size != @log.size { panic("the tangles have every change") }
    @dead_ends.note_end(@current().state)
    @require_match()
    @explored.moves.push((@current().state, history.goal))
    @explored.trips = proof_only(@explored.trips + [@route[@route.size - 1].replay])
    return []
  }

  if at.partway is none and @chooser.last_searched is not none and @aim.heeds_last_survey() {
    @require_no_lasting_fault(paths, at.tangle - 1)
  }

  @chooser.choices(edit @tree, edit paths, edit @effort, @made.changes, at)
}
