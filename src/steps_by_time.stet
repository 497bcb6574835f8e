// Some steps, which can be looked up by time. A name that's used again and again can have a great
// many.
import ./window { Step, Window }

pub type StepsByTime {
  steps: List<Step>,  // by earliest time
  reach: List<Int>,   // the latest time of each step, or of any before it
}

pub fn StepsByTime.new(take steps: List<Step>) -> StepsByTime {
  steps.sort_by(step => step.window.earliest.time)
  var reach = steps.map(step => step.window.latest.time)
  for at in 1..reach.size { reach[at] = max(reach[at], reach[at - 1]) }
  StepsByTime { steps, reach }
}

fn StepsByTime.begun_by(self, time: Int) -> Size {
  @steps.partition_point(step => step.window.earliest.time <= time)
}

// Returns the steps from the first that isn't over before `begin`, to the last that has begun by
// `end`. Some of those in the middle may be over already.
pub fn StepsByTime.around(self, begin: Int, end: Int) -> [Step] {
  begun = @begun_by(end)
  @steps[@reach[..begun].partition_point(latest => latest < begin)..begun]
}

// Returns the steps that may be taken at some time from `begin` to `end`.
pub fn StepsByTime.between(self, begin: Int, end: Int) -> List<Step> {
  @around(begin, end).filter(step => step.window.latest.time >= begin)
}

// Returns the last step that's over before this time, along with all that begin sooner.
pub fn StepsByTime.last_over_before(self, time: Int) -> Step? {
  @steps.get(@reach.partition_point(latest => latest < time) - 1)
}

// Returns the first step that begins after this time, and those that begin during it.
pub fn StepsByTime.next_after(self, time: Int) -> [Step] {
  at = @begun_by(time)
  first = @steps.get(at) else return []
  @steps[at..@begun_by(first.window.latest.time)]
}

// Returns the first steps that begin after this time, as far as they overlap without a break.
pub fn StepsByTime.stretch_after(self, time: Int) -> [Step] {
  first = @begun_by(time)
  var end = min(first + 1, @steps.size)
  while end < @steps.size and @steps[end].window.earliest.time <= @reach[end - 1] { end += 1 }
  @steps[first..end]
}

// Returns the latest time that `time_of` gives for a step which has begun by `end`. It mustn't give
// one that's after the step's window.
pub fn StepsByTime.latest_of(self, end: Int, time_of: fn(Step) -> Int?) -> Int? {
  var latest: Int? = none
  for at in reverse 0..@begun_by(end) {
    if latest is some(time) and @reach[at] < time { break }
    if time_of(@steps[at]) is some(time) { latest = max(time, latest else time) }
  }

  latest
}

// Changes whose windows overlap without a break, in the log's order.
pub data Group { window: Window, changes: List<Size> }

// The steps have to be sorted by earliest time, as they are when they've been looked up.
pub fn grouped(steps: [Step]) -> List<Group> {
  var groups = List<Group>()
  for Step { change, window } in steps {
    if edit groups.last() is some(last) and last.window.absorb(window) {
      last.changes.push(change)
    } else {
      groups.push(Group { window, changes: [change] })
    }
  }

  for edit group in groups {
    group.changes.sort()
    group.changes.dedup()
  }

  groups
}
