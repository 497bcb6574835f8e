// When a change can have taken effect, once the changes around it are taken into account.
import ./changes { Change }
import ./unexplained { Unexplained }

// A limit on a time, and the position in the log of the change whose own time it is.
pub data Bound { time: Int, set_by: Size }

// Both ends are included.
pub data Window { earliest: Bound, latest: Bound } where earliest.time <= latest.time

// A change, by its position in the log, and when it can have taken effect.
pub data Step { change: Size, window: Window }

pub fn later(one: Bound, other: Bound) -> Bound {
  if other.time > one.time { other } else { one }
}

pub fn sooner(one: Bound, other: Bound) -> Bound {
  if other.time < one.time { other } else { one }
}

// If the next window begins before this one is over, stretches this one to cover it.
pub fn Window.absorb(edit self, next: Window) -> Bool {
  if next.earliest.time > @latest.time { return false }
  @latest = later(@latest, next.latest)
  true
}

pub fn between(change: Size, earliest: Bound, latest: Bound) -> Step {
  if earliest.time > latest.time { fail Unexplained.times_clash(earliest.set_by, latest.set_by) }
  Step { change, window: Window { earliest, latest } }
}

// Returns the log's changes with the times that it gives them.
pub fn as_logged(log: [Change]) -> List<Step> {
  List.filled_by(log.size, change => Step {
    change,
    window: Window {
      earliest: Bound { time: log[change].earliest, set_by: change },
      latest: Bound { time: log[change].latest, set_by: change },
    },
  })
}
