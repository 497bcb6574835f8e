// For a log whose lines are known to be in the order in which the changes took effect.
import ./changes { Change }
import ./window { Step, later, sooner }

// Whether the changes can have taken effect at these times.
spec fn fits(log: [Change], times: [Int]) -> Bool {
  times.size == log.size
    and (every at in 0..log.size { log[at].earliest <= times[at] <= log[at].latest })
    and (every at in 1..log.size { times[at - 1] <= times[at] })
}

// A change is no earlier than any above it, and no later than any below it.
pub fn steps(log: [Change]) -> List<Step> {
  // No time that a change can really have had is ruled out.
  claim every times: List<Int> {
    if fits(log, times) {
      succeeds and result.size == log.size and every at in 0..log.size {
        result[at].window.earliest.time <= times[at] <= result[at].window.latest.time
      }
    }
  }

  var steps = window.as_logged(log)
  for at in 1..steps.size {
    Step { change, window: own } = steps[at]
    steps[at] =
      window.between(change, later(own.earliest, steps[at - 1].window.earliest), own.latest)
  }

  for at in reverse 1..steps.size {
    Step { change, window: own } = steps[at - 1]
    steps[at - 1] =
      window.between(change, own.earliest, sooner(own.latest, steps[at].window.latest))
  }

  steps
}
