// The clock by which the evidence tells which changes came before which.
import ./changes { Change }
import ./explanation { Explanation }
import ./timeline { Period }
import ./window { Bound, Step, Window }

// Each case has the real times at which each change can have taken effect.
pub type Chronology =
  | by_times(List<Window>)
  // The log is in order, so this clock counts its lines, and no two changes overlap. It leaves an
  // instant free before and after each. The idle changes are those that have no effect.
  | by_turns(List<Window>, idle: Set<Size>)

pub fn Chronology.new(log: [Change], explanation: Explanation) -> Chronology {
  real = explanation.windows(log.size)
  if explanation.is_in_order {
    :by_turns(real, explanation.idle_changes())
  } else {
    :by_times(real)
  }
}

// Returns the change with all of the time in which it can have taken effect, on this clock.
pub fn Chronology.step(self, change: Size) -> Step {
  match self {
    :by_times(real) => Step { change, window: real[change] }
    :by_turns(_, _) => {
      turn = Bound { time: 2 * change + 1, set_by: change }
      Step { change, window: Window { earliest: turn, latest: turn } }
    }
  }
}

// Puts steps that have real times on this clock.
pub fn Chronology.retimed(self, take steps: List<Step>) -> List<Step> {
  match self {
    :by_times(_) => steps
    :by_turns(_, _) => steps.map(step => @step(step.change))
  }
}

// Puts a real period on this clock. By turns, it runs from the last change that's over before it,
// to the first that begins after it.
pub fn Chronology.period(self, period: Period) -> Period {
  match self {
    :by_times(_) => period
    :by_turns(real, _) => Period {
      begin: 2 * real.partition_point(window => window.latest.time < period.begin),
      end: 2 * real.partition_point(window => window.earliest.time <= period.end),
    }
  }
}

// Returns the real times to quote for a window on this clock that the change is in.
pub fn Chronology.quoted(self, change: Size, window: Window) -> Window {
  match self {
    :by_times(_) => window
    :by_turns(real, _) => real[change]
  }
}

pub fn Chronology.knows_order(self) -> Bool { self is :by_turns(_, _) }

pub fn Chronology.knows_idle(self, change: Size) -> Bool {
  self is :by_turns(_, idle) and idle.has(change)
}

// Whether the log by itself leaves the order of some of these changes open.
pub fn Chronology.leaves_open(self, log: [Change], changes: [Size]) -> Bool {
  if @knows_order() { return false }
  by_time = Set.of(changes).keys().sorted_by(change => log[change].earliest)
  for at in 1..by_time.size {
    if log[by_time[at]].earliest <= log[by_time[at - 1]].latest { return true }
  }

  false
}
