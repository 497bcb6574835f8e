// The steps that may touch one path. A name that's used again and again can have a great many, so
// these are looked up by time.
import ./paths { PathId }
import ./timeline { Disturbance, Timeline, Touch }
import ./window { Step }

pub type Touches {
  steps: List<Step>,  // by earliest time
  reach: List<Int>,   // the latest time of each step, or of any before it
}

fn Touches.new(take steps: List<Step>) -> Touches {
  steps.sort_by(step => step.window.earliest.time)
  var reach = steps.map(step => step.window.latest.time)
  for at in 1..reach.size { reach[at] = max(reach[at], reach[at - 1]) }
  Touches { steps, reach }
}

fn Touches.begun_by(self, time: Int) -> Size {
  @steps.partition_point(step => step.window.earliest.time <= time)
}

// Returns the steps that may be taken at some time from `begin` to `end`.
pub fn Touches.between(self, begin: Int, end: Int) -> List<Step> {
  begun = @begun_by(end)
  over = @reach[..begun].partition_point(latest => latest < begin)
  @steps[over..begun].filter(step => step.window.latest.time >= begin)
}

// Returns the first step that begins after this time, and those that begin during it.
pub fn Touches.next_after(self, time: Int) -> List<Step> {
  at = @begun_by(time)
  first = @steps.get(at) else return []
  @steps[at..@begun_by(first.window.latest.time)]
}

// Returns the first steps that begin after this time, as far as they overlap without a break.
pub fn Touches.stretch_after(self, time: Int) -> List<Step> {
  first = @begun_by(time)
  var end = min(first + 1, @steps.size)
  while end < @steps.size and @steps[end].window.earliest.time <= @reach[end - 1] { end += 1 }
  @steps[first..end]
}

// Returns the latest time that `time_of` gives for a step which has begun by `end`. It mustn't give
// one that's after the step's window.
pub fn Touches.latest_of(self, end: Int, time_of: fn(Step) -> Int?) -> Int? {
  var latest: Int? = none
  for at in reverse 0..@begun_by(end) {
    if latest is some(time) and @reach[at] < time { break }
    if time_of(@steps[at]) is some(time) { latest = max(time, latest else time) }
  }

  latest
}

// Many findings may come from one path. Keeping every path's touches would take too much memory, so
// this keeps those that are asked for more often than one finding would.
pub type Cache { times_asked: Map<PathId, Int>, kept: Map<PathId, Frozen<Touches>> }

const asks_before_keeping = 20

pub fn Cache.new() -> Cache { Cache { times_asked: Map(), kept: Map() } }

// Every call has to find the same steps for a path.
pub fn Cache.get(edit self, path: PathId, find_steps: fn() -> List<Step>) -> Frozen<Touches> {
  if @kept.get(path) is some(known) { return known }
  found = Frozen.of(Touches.new(find_steps()))
  edit times_asked = @times_asked.get_or_insert(path, 0)
  times_asked += 1
  if times_asked > asks_before_keeping { @kept[path] = found }
  found
}

// Groups the steps whose windows overlap, in order of time.
pub fn grouped(steps: [Step]) -> List<Disturbance> {
  Timeline.new(false, 0, steps.map(step => Touch { step, gain: 0 })).disturbances
}
