// Finds the changes that prove a finding: how the path came to be as it was when the walk began,
// and what touched it next.
import ./changes { Action, Change }
import ./history { Histories }
import ./paths { PathId, Paths }
import ./timeline { Disturbance, Period, Timeline }
import ./window { Window }

// Changes are named by their position in the log.
pub type Fact =
  | at_start(PathId, is_there: Bool)
  | trail_goes_on(PathId)  // Earlier changes to the path are left out.
  | touches(change: Size, PathId, Window)
  | limits(change: Size, Window)                           // Its own time is an end of the window.
  | leaves_behind(change: Size, from: PathId, to: PathId)  // It moves a folder that lacks `from`.
  | walk(Period)
  | stays(PathId)

// A folder may be renamed thousands of times, and each file in it may have a finding.
const most_hops = 10

pub type Witness {
  log: [Change],
  histories: read Histories,
  moves_to: Map<PathId, List<Size>>,  // the renames and exchanges to each path, by earliest time
}

pub fn Witness.new(log: [Change], histories: Histories) -> Witness {
  var moves_to = Map<PathId, List<Size>>()
  for index, change in log {
    if change.action is :rename(from, to) | :exchange(from, to) and from != to {
      for path in change.action.destinations() { moves_to.get_or_insert(path, []).push(index) }
    }
  }

  for _, edit moves in moves_to { moves.sort_by(index => log[index].earliest) }
  Witness { log, histories, moves_to }
}

// The facts are in order of time. Nothing may touch the path during the walk.
pub fn Witness.facts(self, edit paths: Paths, path: PathId, walk: Period) -> List<Fact> {
  timeline = @histories.timeline(path)
  before = timeline.disturbances.count(each => each.window.latest.time < walk.begin)
  var facts = @trail(edit paths, path, timeline, before)
  if timeline.during(walk) == :impossible {
    facts += @near_miss(edit paths, path, timeline, before, walk)
  }

  facts.push(:walk(walk))
  if timeline.disturbances.get(before) is some(next) {
    facts + facts_of(path, next, next.changes)
  } else {
    facts + [:stays(path)]
  }
}

// Returns what left the path as it was after `count` disturbances, following renames back.
fn Witness.trail(
  self,
  edit paths: Paths,
  path: PathId,
  timeline: Timeline,
  count: Int,
) -> List<Fact> {
  var hops = List<List<Fact>>()
  var at = path
  var past = copy timeline.disturbances[..count]
  var cited = Set<Size>()
  loop {
    last = past.pop() else {
      hops.push([:at_start(at, @histories.is_there_at_start(at))])
      break
    }

    fresh = last.changes.filter(change => not cited.has(change))
    if fresh.is_empty() { continue }
    if hops.size == most_hops {
      hops.push([:trail_goes_on(at)])
      break
    }

    hops.push(facts_of(at, last, fresh))
    cited.extend(fresh)
    [change] = fresh else break
    at = source_of(edit paths, @log[change].action, at) else break
    past = @histories.timeline(at).disturbances
      .filter(each => each.window.earliest.time <= last.window.latest.time)
  }

  hops.reversed().flat_map(facts => facts)
}

// A path that isn't there may look as if a rename of its folder should have brought it. This says
// why the last such rename didn't.
fn Witness.near_miss(
  self,
  edit paths: Paths,
  path: PathId,
  timeline: Timeline,
  before: Int,
  walk: Period,
) -> List<Fact> {
  change = paths.lineage(paths.parent(path))
      .filter_map(folder => {
        moves = try @moves_to.get(folder)
        moves.get(moves.partition_point(index => @log[index].earliest <= walk.end) - 1)
      })
      .max_by(index => @log[index].earliest)
    else return []

  Change { earliest, latest, action, .. } = @log[change]
  if timeline.disturbances.any(each => each.changes.has(change)) { return [] }
  if timeline.disturbances.get(before - 1) is some(last) and latest < last.window.earliest.time {
    return []
  }

  source =
    source_of(edit paths, action, path) else panic("the change moves a folder above the path")
  around = @histories.timeline(source).disturbances
  first = max(around.count(each => each.window.latest.time < earliest) - 1, 0)
  end = min(around.count(each => each.window.earliest.time <= latest) + 1, around.size)
  var facts: List<Fact> = [:leaves_behind(change, source, path)]
  for each in around[first..end] { facts += facts_of(source, each, each.changes) }
  facts
}

fn facts_of(path: PathId, disturbance: Disturbance, changes: [Size]) -> List<Fact> {
  window = disturbance.window
  var facts = changes.map(change => Fact.touches(change, path, window))
  for bound in [window.earliest, window.latest] {
    if not disturbance.changes.has(bound.set_by) {
      facts.push_unique(:limits(bound.set_by, window))
    }
  }

  facts
}

// If the action can move something to the path, returns where from.
pub fn source_of(edit paths: Paths, action: Action, path: PathId) -> PathId? {
  match action {
    :create(_, _) | :delete(_) => none
    :rename(from, to) => paths.rebased(path, to, from)
    :exchange(one, other) => paths.rebased(path, one, other) else paths.rebased(path, other, one)
  }
}
