// When one path certainly existed, and when it possibly did.
import ./window { Step, Window }

// A stretch of time. Both ends are included.
pub data Period { begin: Int, end: Int } where begin <= end

// `possible` means that the path is there in some histories but not in others, or may be changing.
// `certain` means that in every history it's there, and nothing touches it.
pub type Existence = impossible | possible | certain

// A step that brings the path or takes it away. `gain` is how many histories take that step, and is
// negative if the path goes.
pub data Touch { step: Step, gain: Int }

// A stretch of time at each instant of which some change may touch the path. `after` holds from its
// end until the next one.
pub data Disturbance { window: Window, changes: List<Size>, after: Existence }

// The disturbances are in order of time.
pub type Timeline { pub readonly at_start: Existence, pub readonly disturbances: List<Disturbance> }

// Between disturbances, each history either has the path or doesn't, so adding up the gains counts
// those that have it.
pub fn Timeline.new(is_there_at_start: Bool, histories: Int, touches: [Touch]) -> Timeline {
  // While a change may be touching a path, the path is neither promised nor ruled out.
  claim every touch in touches {
    every time: Int {
      if touch.step.window.earliest.time <= time <= touch.step.window.latest.time {
        result.at(time) == :possible
      }
    }
  }

  // At any other time, it's certain just if all of the histories have it, and ruled out just if
  // none has.
  claim every time: Int {
    if not is_touched(touches, time) {
      is_standing(
        result.at(time),
        (if is_there_at_start { histories } else { 0 }) + gained(touches, time),
        histories,
      )
    }
  }

  var disturbances = List<Disturbance>(), having = if is_there_at_start { histories } else { 0 }
  at_start = existence_of(having, histories)
  spec first = having
  by_time = touches.sorted_by(each => each.step.window.earliest.time)
  for index, touch in by_time {
    invariant every done in 0..index { is_covered(by_time[done].step.window, disturbances) }
    invariant if disturbances.size > 0 {
      index > 0
        and disturbances[disturbances.size - 1].window.earliest.time
          <= by_time[index - 1].step.window.earliest.time
    }

    invariant having == first + by_time[..index].sum(each => each.gain)
    invariant if disturbances.last() is some(last) {
      is_standing(last.after, having, histories) and every done in 0..index {
        by_time[done].step.window.latest.time <= last.window.latest.time
      }
    } else {
      index == 0
    }

    invariant every time: Int {
      if not is_touched(by_time[..index], time) {
        not is_disturbed(disturbances, time)
          and is_standing(
            settled(at_start, disturbances, time),
            first + gained(by_time[..index], time),
            histories,
          )
      }
    }

    Step { change, window } = touch.step
    having += touch.gain
    after = existence_of(having, histories)
    if edit disturbances.last() is some(last) and last.window.absorb(window) {
      last.changes.push(change)
      last.after = after
    } else {
      disturbances.push(Disturbance { window, changes: [change], after })
    }
  }

  for edit each in disturbances {
    each.changes.sort()
    each.changes.dedup()
  }

  Timeline { at_start, disturbances }
}

pub spec fn is_touched(touches: [Touch], time: Int) -> Bool {
  any touch in touches {
    touch.step.window.earliest.time <= time <= touch.step.window.latest.time
  }
}

// How many more histories have the path after the touches that are over by this time.
pub spec fn gained(touches: [Touch], time: Int) -> Int {
  touches.sum(touch => if touch.step.window.latest.time < time { touch.gain } else { 0 })
}

// Whether this is how a path stands when `having` of the histories have it.
pub spec fn is_standing(existence: Existence, having: Int, histories: Int) -> Bool {
  (existence == :impossible) == (having == 0)
    and (existence == :certain) == (having == histories and having != 0)
}

spec fn is_disturbed(disturbances: [Disturbance], time: Int) -> Bool {
  any each in disturbances { each.window.earliest.time <= time <= each.window.latest.time }
}

spec fn is_covered(window: Window, disturbances: [Disturbance]) -> Bool {
  any at in 0..disturbances.size {
    disturbances[at].window.earliest.time <= window.earliest.time
      and window.latest.time <= disturbances[at].window.latest.time
  }
}

fn existence_of(having: Int, histories: Int) -> Existence {
  if having == 0 { :impossible } else if having == histories { :certain } else { :possible }
}

pub spec fn Timeline.at(self, time: Int) -> Existence {
  if is_disturbed(@disturbances, time) { return :possible }
  settled(@at_start, @disturbances, time)
}

// What the last of the disturbances that are over by this time has left.
spec fn settled(at_start: Existence, disturbances: [Disturbance], time: Int) -> Existence {
  last = disturbances.last() else return at_start
  if last.window.latest.time < time { return last.after }
  settled(at_start, disturbances[..disturbances.size - 1], time)
}

pub spec fn Timeline.is_certain_throughout(self, period: Period) -> Bool {
  every time: Int {
    if period.begin <= time <= period.end { @at(time) == :certain }
  }
}

pub spec fn Timeline.is_impossible_throughout(self, period: Period) -> Bool {
  every time: Int {
    if period.begin <= time <= period.end { @at(time) == :impossible }
  }
}

pub fn Timeline.during(self, period: Period) -> Existence {
  claim (result == :certain) == @is_certain_throughout(period)
  claim (result == :impossible) == @is_impossible_throughout(period)

  var existence = @at_start
  for each in @disturbances {
    if each.window.latest.time < period.begin {
      existence = each.after
    } else if each.window.earliest.time <= period.end {
      prove @at(max(period.begin, each.window.earliest.time)) == :possible
      return :possible
    }
  }

  prove @at(period.begin) == existence
  existence
}

// Returns the first time, from this one on, at which the path may be there.
pub fn Timeline.first_possible(self, from: Int) -> Int? {
  span = try @spans().first_where(each => each.period.end >= from and each.existence != :impossible)
  max(span.period.begin, from)
}

// The changes are those that may touch the path in this period.
pub data Span { period: Period, existence: Existence, changes: List<Size> = [] }

// Divides all of time into spans, in order.
pub fn Timeline.spans(self) -> List<Span> {
  var spans = List<Span>(), begin = Int.min_value(), existence = @at_start
  for each in @disturbances {
    period = Period { begin: each.window.earliest.time, end: each.window.latest.time }
    if begin < period.begin {
      spans.push(Span { period: Period { begin, end: period.begin - 1 }, existence })
    }

    spans.push(Span { period, existence: :possible, changes: each.changes })
    if period.end == Int.max_value() { return spans }
    (begin, existence) = (period.end + 1, each.after)
  }

  spans.push(Span { period: Period { begin, end: Int.max_value() }, existence })
  spans
}
