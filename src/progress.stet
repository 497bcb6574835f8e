// Which changes the clock allows to come next, partway through a set whose order isn't known.
import ./window { Bound, Step, Window, later, sooner }

// This is about a list of steps that's sorted by earliest time, and names them by position. Two
// orders that have taken the same steps have equal Progress.
pub data Progress {
  ready: List<Size> = [],  // the steps that are left, and that no other has to come before
  admitted: Size = 0,      // The steps before this one are ready or taken.
  furthest: Size = 0,      // the taken step whose earliest time is the latest
}

pub fn Progress.new(steps: [Step]) -> Progress {
  var progress = Progress {}
  progress.admit(steps)
  progress
}

pub fn Progress.is_finished(self) -> Bool { @ready.is_empty() }

pub fn Progress.taken_count(self) -> Int { @admitted - @ready.size }

// Returns a ready step, with the window that it has if it comes next: after all that have been
// taken, and before all that are left.
pub fn Progress.as_next(self, steps: [Step], chosen: Size) -> Step {
  Step { change, window } = steps[chosen]
  earliest = later(window.earliest, steps[@furthest].window.earliest)
  var latest = window.latest
  for other in @ready { latest = sooner(latest, steps[other].window.latest) }
  Step { change, window: Window { earliest, latest } }
}

// Returns those of the ready `candidates` whose window both opens and closes first. Taking such a
// step at once costs no other step any of its time.
pub fn Progress.most_urgent(self, steps: [Step], candidates: [Size]) -> List<Size> {
  first = @ready.first() else return []
  opens = max(steps[first].window.earliest.time, steps[@furthest].window.earliest.time)
  closes = @deadline(steps)
  candidates.filter(
    each => steps[each].window.earliest.time <= opens and steps[each].window.latest.time == closes
  )
}

pub fn Progress.after(self, steps: [Step], chosen: Size) -> Progress {
  var next = Progress {
    ready: @ready.filter(other => other != chosen),
    admitted: @admitted,
    furthest: max(@furthest, chosen),
  }

  next.admit(steps)
  next
}

// The next step has to be taken by this time.
fn Progress.deadline(self, steps: [Step]) -> Int {
  @ready.map(each => steps[each].window.latest.time).min() else Int.max_value()
}

fn Progress.admit(edit self, steps: [Step]) {
  var deadline = @deadline(steps)
  while steps.get(@admitted) is some(step) and step.window.earliest.time <= deadline {
    deadline = min(deadline, step.window.latest.time)
    @ready.push(@admitted)
    @admitted += 1
  }
}
