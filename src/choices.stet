// Finds the ways in which the search can go on from a state, and as few as will give every history.
import ./changes { Change }
import ./crowd
import ./effort { Effort }
import ./forced
import ./linux
import ./paths { Paths }
import ./progress { Progress }
import ./schedule { Schedule }
import ./survey { Survey }
import ./tangles { Tangle }
import ./tree { Tree }
import ./unexplained { Unexplained }
import ./window { Step }

// Which changes have been made: all the tangles before this one, and perhaps part of it.
pub data Position { tangle: Size, partway: Progress? = none }

// A way to go on from a state.
pub data Choice { steps: List<Step>, next: Position }

pub fn Choice.last_change(self) -> Size { @steps[@steps.size - 1].change }

pub type Chooser {
  log: [Change],
  last_survey: read Survey,
  pub readonly schedule: Schedule,
  // a change of the last tangle whose order had to be searched for
  pub readonly last_searched: Size? = none,
}

pub fn Chooser.new(log: [Change], last_survey: Survey, take schedule: Schedule) -> Chooser {
  Chooser { log, last_survey, schedule }
}

// The tree is as the changes that have been made leave it, and ends as it began. The last choice is
// to be tried first. If there's none, this fails with the reason.
pub fn Chooser.choices(
  edit self,
  edit tree: Tree,
  edit paths: Paths,
  edit effort: Effort,
  made: [Size],
  at: Position,
) -> List<Choice> {
  proved require tree.is_linked(paths) and linux.is_whole(paths, tree)
  claim paths.extends(old paths) and tree.is_linked(paths) and tree.is_like(old tree)

  if at.partway is not none { return @single_steps(tree, paths, edit effort, at) }
  while @schedule.tangles[at.tangle].size > 1 {
    if forced.only_order(edit tree, edit paths, @log, @schedule.tangles[at.tangle]) is some(steps) {
      return [Choice { steps, next: Position { tangle: at.tangle + 1 } }]
    }

    if @schedule.is_arranged() { break }

    // This is the first tangle that may be a race. Until now there was only one route.
    @schedule.arrange_from(at.tangle, paths, tree, @log, made, @last_survey)
  }

  if crowd.is_crowd(tree, paths, @log, @schedule.tangles[at.tangle]) {
    @winners(edit effort, at.tangle)
  } else {
    @single_steps(tree, paths, edit effort, at)
  }
}

// Returns a choice for each step of a crowd, in which that step comes last.
fn Chooser.winners(edit self, edit effort: Effort, tangle: Size) -> List<Choice> {
  steps = @schedule.tangles[tangle]
  @last_searched = steps[0].change

  // Each move is a pass through the tangle, so they're paid for here even if they'd be free.
  effort.spend(@schedule.strand_of(tangle), :crowd(steps.size))
  List.filled_by(steps.size, winner => Choice {
    steps: crowd.won_by(steps, winner),
    next: Position { tangle: tangle + 1 },
  })
}

// Returns a choice for each change that the clock and the tree allow to come next.
fn Chooser.single_steps(
  edit self,
  tree: Tree,
  paths: Paths,
  edit effort: Effort,
  at: Position,
) -> List<Choice> {
  steps = @schedule.tangles[at.tangle]
  so_far = at.partway else Progress.new(steps)
  var allowed = @allowed(tree, paths, steps, so_far.ready)
  if allowed.size > 1 and @safe_to_take_first(tree, paths, steps, so_far, allowed) is some(chosen) {
    allowed = [chosen]
  }

  if steps.size > 1 {
    @last_searched = steps[allowed[0]].change
    effort.spend(@schedule.strand_of(at.tangle), :choice(so_far.ready.size, allowed.size))
  }

  allowed.reversed().map(chosen => {
    partway = so_far.after(steps, chosen)
    next = if partway.is_finished() {
      Position { tangle: at.tangle + 1 }
    } else {
      Position { tangle: at.tangle, partway }
    }

    Choice { steps: [so_far.as_next(steps, chosen)], next }
  })
}

// Returns a step that can be moved to the front of every order, without a change to any timeline.
// This keeps the plain changes in a tangle from multiplying the orders of those that race.
fn Chooser.safe_to_take_first(
  self,
  tree: Tree,
  paths: Paths,
  steps: Tangle,
  so_far: Progress,
  allowed: [Size],
) -> Size? {
  urgent = so_far.most_urgent(steps, allowed)
  if urgent.is_empty() { return none }
  rivals = so_far.ready.map(each => @log[steps[each].change].action)
  candidates = urgent.map(each => @log[steps[each].change].action)
  urgent[try forced.find_unrivaled(tree, paths, rivals, candidates)]
}

// Returns the ready steps that have no obstacle, and fails if there's none. Of several lines that
// say the same, it makes no difference which comes first, so it returns only one.
fn Chooser.allowed(self, tree: Tree, paths: Paths, steps: Tangle, ready: [Size]) -> List<Size> {
  var allowed = List<Size>(), seen = Set<Change>(), blocked: Unexplained? = none
  for chosen in ready {
    change = @log[steps[chosen].change]
    if not seen.add(change.unnumbered()) { continue }
    match tree.obstacle(paths, change.action) {
      none => allowed.push(chosen)
      some(obstacle) => if blocked is none { blocked = :impossible(steps[chosen].change, obstacle) }
    }
  }

  if allowed.is_empty() and blocked is some(why) { fail why }
  allowed
}
