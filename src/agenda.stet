// Which of a tangle's steps to try next. One that has to wait isn't tried again until a related
// change has been made, since no other can make a difference to it. Steps are named by position.
import ./changes { Action }
import ./paths { PathId, Paths }

pub type Agenda {
  due: Deque<Size>,
  is_put_off: List<Bool>,
  // the steps that have been put off, by each path that they may change, and by each that they rely
  // on
  naming: Map<PathId, Set<Size>> = Map(),
  relying: Map<PathId, Set<Size>> = Map(),
}

pub fn Agenda.new(step_count: Size) -> Agenda {
  var due = Deque<Size>()
  for step in 0..step_count { due.push_back(step) }
  Agenda { due, is_put_off: List.filled(step_count, false) }
}

pub fn Agenda.next(edit self) -> Size? { @due.pop_front() }

pub fn Agenda.put_off(edit self, paths: Paths, step: Size, action: Action) {
  @is_put_off[step] = true
  for path in action.paths() { @naming.get_or_insert(path, Set()).add(step) }
  for path in action.relies_on(paths) { @relying.get_or_insert(path, Set()).add(step) }
}

pub fn Agenda.wake_related(edit self, paths: Paths, made: Action) {
  for path in made.paths() {
    @wake(@relying.swap_remove(path) else Set())
    for each in paths.lineage(path) { @wake(@naming.swap_remove(each) else Set()) }
  }

  from = made.link_from() else return
  for each in paths.lineage(from) { @wake(@naming.swap_remove(each) else Set()) }
}

fn Agenda.wake(edit self, steps: Set<Size>) {
  for step in steps {
    if replace(edit @is_put_off[step], false) { @due.push_back(step) }
  }
}

// Returns the steps that are still put off, in order.
pub fn Agenda.left(self) -> List<Size> {
  var left = List<Size>()
  for step, is_put_off in @is_put_off {
    if is_put_off { left.push(step) }
  }

  left
}
