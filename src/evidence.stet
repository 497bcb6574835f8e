// Finds the changes that prove a finding: how the path came to be as it was when the walk began,
// and what touched it next.
import ./changes { Change }
import ./chronology { Chronology }
import ./explanation { Explanation }
import ./paths { PathId, Paths }
import ./steps_by_time { Group, StepsByTime, grouped }
import ./timeline { Period }
import ./touches { Cache }
import ./window { Step, Window }

// Changes are named by their position in the log.
pub type Fact =
  | at_start(PathId, is_there: Bool)
  | trail_goes_on(PathId)  // Earlier changes to the path are left out.
  | moves_go_on(PathId)    // So are earlier moves of the folders above it.
  | touches(change: Size, PathId, Window)
  | limits(change: Size, Window)                           // Its own time is an end of the window.
  | leaves_behind(change: Size, from: PathId, to: PathId)  // It moves a folder that lacks `from`.
  | walk(Period)
  | stays(PathId)
  | at_end(PathId, is_there: Bool)

// A folder may be renamed thousands of times, and each file in it may have a finding.
const most_hops = 10

// All of its periods and windows are on the chronology's clock, and those of its facts are real.
pub type Witness {
  log: [Change],
  explanation: read Explanation,
  chronology: Chronology,
  renames_to: Map<PathId, List<Size>>,  // and exchanges
  known_moves: Map<PathId, Frozen<StepsByTime>> = Map(),
  known_touches: Cache = Cache.new(),
}

pub fn Witness.new(log: [Change], explanation: Explanation) -> Witness {
  chronology = Chronology(log, explanation)
  var renames_to = Map<PathId, List<Size>>()
  for index, Change { action, .. } in log {
    (:rename(from, to) | :exchange(from, to)) = action else continue
    if from == to or chronology.knows_idle(index) { continue }
    for path in action.destinations() { renames_to.get_or_insert(path, []).push(index) }
  }

  Witness { log, explanation, chronology, renames_to }
}

// Returns the steps that may bring the path or take it away.
fn Witness.touching(edit self, paths: Paths, path: PathId) -> Frozen<StepsByTime> {
  key = @explanation.cache_key(paths, path)
  @known_touches.get(key, () => @chronology.retimed(@explanation.steps_touching(paths, path)))
}

// Returns the steps that may move something to the very path, if there are any.
fn Witness.moves_to(edit self, path: PathId) -> Frozen<StepsByTime>? {
  changes = try @renames_to.get(path)
  @known_moves.get_or_insert_by(path, () => {
    Frozen.of(StepsByTime(changes.map(change => @chronology.step(change))))
  })
}

// Asks what left a path as it is at each instant of a period.
data Question {
  path: PathId,
  period: Period,
  movers: Set<Size> = Set(),  // the changes that take it on from there, which are cited already
}

// How far the evidence for one finding has got.
data Trail {
  is_there: Bool,  // what it has to show, of the finding's path and of each that it comes from
  hops: Int = 0,
  cited: Set<(Size, PathId)> = Set(),
}

// The path has to be certain for the whole walk, or else impossible.
pub fn Witness.facts(
  edit self,
  edit paths: Paths,
  path: PathId,
  is_there: Bool,
  walk: Period,
) -> List<Fact> {
  var trail = Trail { is_there }
  period = @chronology.period(walk)
  past = Set.of(@account(edit paths, Question { path, period }, edit trail)).keys()
  if grouped(@touching(paths, path).stretch_after(period.end)) is [next] {
    return past + [:walk(walk)] + @facts_of(path, next, next.changes)
  }

  facts = past + [:walk(walk), :stays(path)]

  // It may be the final tree that says which of two changes came last.
  if @chronology.leaves_open(@log, trail.cited.map(((change, _)) => change)) {
    facts + [:at_end(path, trail.is_there)]
  } else {
    facts
  }
}

// Returns each change that may be the last to decide the question's path, in any history, after the
// account of where it moves the path from.
fn Witness.account(
  edit self,
  edit paths: Paths,
  question: Question,
  edit trail: Trail,
) -> List<Fact> {
  Question { path, period, movers } = question
  touching = @touching(paths, path)
  var facts = List<Fact>(), sources = List<Question>()

  // In every history, some change decides the path after this time and before the period.
  decided = touching.latest_of(period.end, step => @decided_by(step.change, period, none))
  for each in reverse grouped(touching.between(decided else Int.min_value(), period.end)) {
    fresh =
      each.changes.filter(change => not movers.has(change) and not trail.cited.has((change, path)))
    if fresh.is_empty() { continue }
    if trail.hops == most_hops { return [trail.cut(path)] + facts }

    trail.hops += 1
    trail.cited.extend(fresh.map(change => (change, path)))
    facts = @facts_of(path, each, fresh) + facts
    sources += @sources(edit paths, path, fresh, trail.is_there)
  }

  var earlier = List<Fact>()
  if decided is none and @explanation.is_there_at_start(paths, path) == trail.is_there {
    earlier.push(:at_start(path, trail.is_there))
  }

  for source in sources { earlier += @account(edit paths, source, edit trail) }

  if trail.is_there { return earlier + facts }
  earlier + facts + @near_misses(edit paths, question, touching, decided, edit trail)
}

fn Trail.cut(self, path: PathId) -> Fact {
  if @is_there { :trail_goes_on(path) } else { :moves_go_on(path) }
}

// Moves `decided` on to the change's earliest time, if the change is over before the period.
fn Witness.decided_by(self, change: Size, period: Period, decided: Int?) -> Int? {
  Window { earliest, latest } = @chronology.step(change).window
  if latest.time >= period.begin { return decided }
  max(earliest.time, decided else earliest.time)
}

// Returns a question about each path that the changes move this one from. A move to the path itself
// always brings it, so that can't be why it's missing.
fn Witness.sources(
  self,
  edit paths: Paths,
  path: PathId,
  changes: [Size],
  is_there: Bool,
) -> List<Question> {
  var movers = Map<PathId, List<Size>>()
  for change in changes {
    action = @log[change].action
    if not is_there and action.paths().has(path) { continue }
    source = action.source_of(edit paths, path) else continue
    movers.get_or_insert(source, []).push(change)
  }

  movers.map((source, moves) => @before_moves(source, moves))
}

// Asks about a path as it is just before any of the changes that move it on. Of several, an
// exchange may be what brings it for another.
fn Witness.before_moves(self, path: PathId, moves: [Size]) -> Question {
  var begin = Int.max_value(), end = Int.min_value()
  for move in moves {
    Window { earliest, latest } = @chronology.step(move).window
    (begin, end) = (min(begin, earliest.time), max(end, latest.time))
  }

  movers = moves.filter(move => moves.size == 1 or @log[move].action is :rename(_, _))
  Question { path, period: Period { begin, end }, movers: Set.of(movers) }
}

// A path that isn't there may look as if a rename of its folder should have brought it. This says
// why each rename that may have been the last didn't.
fn Witness.near_misses(
  edit self,
  edit paths: Paths,
  question: Question,
  touching: StepsByTime,
  decided: Int?,
  edit trail: Trail,
) -> List<Fact> {
  Question { path, period, movers } = question
  var facts = List<Fact>()
  above = paths.lineage(paths.parent(path)).filter_map(folder => @moves_to(folder))

  // Only a move from this time on may be the last to decide a path below them all.
  var since = decided
  for moves in above {
    move = moves.last_over_before(period.begin) else continue
    since = @decided_by(move.change, period, since)
  }

  for moves in above {
    for Step { change, window } in reverse moves.around(since else Int.min_value(), period.end) {
      if movers.has(change) or trail.cited.has((change, path)) { continue }
      if trail.hops == most_hops { return facts + [trail.cut(path)] }
      trail.hops += 1
      _ = trail.cited.add((change, path))

      source = @log[change].action.source_of(edit paths, path)
        else panic("the change moves a folder above the path")
      nearby = touching.between(window.earliest.time, window.latest.time)
      facts += match grouped(nearby.filter(step => step.change == change)).first() {
        // It does touch the path in a history where it comes at another time.
        some(group) => @facts_of(path, group, [change])
        none => [Fact.leaves_behind(change, source, path)]
          + limits(@chronology.quoted(change, window), [change])
      }

      facts += @account(edit paths, @before_moves(source, [change]), edit trail)

      // What touches the source next shows that it comes too late, which a known order shows
      // anyway.
      if @chronology.knows_order() { continue }
      for next in grouped(@touching(paths, source).next_after(window.latest.time)) {
        facts += @facts_of(source, next, next.changes)
      }
    }
  }

  facts
}

fn Witness.facts_of(self, path: PathId, group: Group, changes: [Size]) -> List<Fact> {
  window = @chronology.quoted(changes[0], group.window)
  changes.map(change => Fact.touches(change, path, window)) + limits(window, group.changes)
}

// Returns the changes that set the ends of a window, if they aren't among its own.
fn limits(window: Window, own: [Size]) -> List<Fact> {
  var facts = List<Fact>()
  for bound in [window.earliest, window.latest] {
    if not own.has(bound.set_by) { facts.push_unique(:limits(bound.set_by, window)) }
  }

  facts
}
