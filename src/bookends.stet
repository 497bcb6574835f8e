// Takes apart a tangle that's only held together by a folder's create or delete.
//
// Those are the folder's bookends. If nothing else in the tangle changes the folder or one above
// it, then all that happens in it comes after the create and before the delete, however their
// windows overlap. Once the windows say so too, the pieces no longer limit each other's times,
// apart from the loose ends of the bookends.
import ./changes { Action, Change }
import ./loose_ends { End, LooseEnds }
import ./paths { PathId, Paths }
import ./tangles { Tangle, arrows, circles }
import ./tree { Tree }
import ./window { Step, later, sooner }

// A folder's create and delete, by their positions in the tangle.
data Bookends { create: Size?, delete: Size? }

// One step that has to come before another. One or the other is a bookend.
data Pair { first: Size, second: Size, is_first_bookend: Bool }

// Returns the pieces of the next tangle, in an order that suits every history. Fails if the times
// don't let a change come between its folder's bookends.
pub fn take_apart(
  paths: Paths,
  log: [Change],
  tangle: Tangle,
  edit past: Past,
  edit loose: LooseEnds,
) -> List<Tangle> {
  actions = tangle.map(step => log[step.change].action)
  bookends = find(paths, past, actions)
  for action in actions { past.add(action) }
  if bookends.is_empty() { return [tangle] }

  all = pairs(paths, actions, bookends)
  steps = narrowed(tangle, all)
  pieces = pieces_of(paths, log, steps, all)
  add_loose_ends(steps, all, pieces, edit loose)
  pieces.map(piece => piece.map(at => steps[at]).sorted_by(step => step.window.earliest.time))
}

// What the tangles so far have done to each path of a tree.
pub type Past {
  first: read Tree,
  gained: SideTable<PathId, Int?>,  // creates less deletes, or none after any other change
}

pub fn Past.new(paths: Paths, first: Tree) -> Past {
  Past { first, gained: SideTable.with_size(paths.count(), 0) }
}

fn Past.add(edit self, action: Action) {
  for path in action.paths() {
    gained = @gained[path] else continue
    @gained[path] = match action {
      :create(_, _) => gained + 1
      :delete(_) => gained - 1
      else => none
    }
  }
}

fn Past.surely_lacks(self, paths: Paths, path: PathId) -> Bool {
  paths.lineage(path).all(each => @gained[each] is not none)
    and @gained[path] == some(if @first.entry(path) is none { 0 } else { -1 })
}

// Returns the bookends of each folder that one of the actions relies on. A link's source has them
// too.
fn find(paths: Paths, past: Past, actions: [Action]) -> Map<PathId, Bookends> {
  var found = Map<PathId, Bookends>(), is_unsure = Set<PathId>()
  if actions.size == 1 or not actions.any(action => action is :create(_, _) | :delete(_)) {
    return found
  }

  relied_on = Set.of(actions.flat_map(action => action.relies_on(paths)))
  for at, action in actions {
    for path in action.paths() {
      if not relied_on.has(path) { continue }
      edit ends = found.get_or_insert(path, Bookends { create: none, delete: none })
      match action {
        :create(_, _) if ends.create is none => ends.create = at
        :delete(_) if ends.delete is none => ends.delete = at
        else => is_unsure.add(path)
      }

      // It may be deleted first, and then created again.
      if ends.create is not none
          and ends.delete is not none
          and not past.surely_lacks(paths, path) {
        is_unsure.add(path)
      }
    }
  }

  found.retain((path, _) => not paths.lineage(path).any(each => is_unsure.has(each)))
  found
}

fn pairs(paths: Paths, actions: [Action], bookends: Map<PathId, Bookends>) -> List<Pair> {
  var found = List<Pair>()
  for at, action in actions {
    for path in action.relies_on(paths) {
      ends = bookends.get(path) else continue
      if ends.create is some(first) {
        found.push(Pair { first, second: at, is_first_bookend: true })
      }

      if ends.delete is some(second) {
        found.push(Pair { first: at, second, is_first_bookend: false })
      }
    }
  }

  found
}

fn pieces_of(paths: Paths, log: [Change], steps: [Step], pairs: [Pair]) -> List<List<Int>> {
  var is_bookend = List.filled(steps.size, false)
  for pair in pairs {
    is_bookend[if pair.is_first_bookend { pair.first } else { pair.second }] = true
  }

  others = List
    .filled_by(steps.size, at => at)
    .filter(at => not is_bookend[at])
    .sorted_by(at => steps[at].window.earliest.time)
  var may_precede =
    arrows(paths, log, others.map(at => steps[at])).map(((from, to)) => (others[from], others[to]))
  for pair in pairs { may_precede.push((pair.first, pair.second)) }
  circles(steps.size, may_precede)
}

// A piece may have changes outside the folder too, whose times may be tighter than a bookend's.
fn add_loose_ends(steps: [Step], pairs: [Pair], pieces: [List<Int>], edit loose: LooseEnds) {
  var last_open = List.filled(steps.size, 0), first_close = List.filled(steps.size, 0)
  for piece in pieces {
    opens = piece.map(at => steps[at].window.earliest.time).max() else panic("a piece has a step")
    closes = piece.map(at => steps[at].window.latest.time).min() else panic("a piece has a step")
    for at in piece { (last_open[at], first_close[at]) = (opens, closes) }
  }

  for Pair { first, second, is_first_bookend } in pairs {
    (inside, bookend) = if is_first_bookend {
      (second, steps[first])
    } else {
      (first, steps[second])
    }

    end = End { change: bookend.change, is_create: is_first_bookend }
    time = end.of(bookend.window).time
    if end.is_tighter(if end.is_create { first_close[inside] } else { last_open[inside] }, time) {
      loose.get_or_insert(steps[inside].change, []).push((end, time))
    }
  }
}

// The second of each pair is no earlier than the first, and the first no later than the second.
fn narrowed(tangle: Tangle, pairs: [Pair]) -> List<Step> {
  var earliest = tangle.map(step => step.window.earliest)
  var latest = tangle.map(step => step.window.latest)

  // It takes two rounds to get from a create, by way of a change in the folder, to a delete.
  for _ in 0..2 {
    for pair in reverse pairs {
      earliest[pair.second] = later(earliest[pair.second], earliest[pair.first])
    }

    for pair in pairs {
      latest[pair.first] = sooner(latest[pair.first], latest[pair.second])
    }
  }

  List.filled_by(tangle.size, at => window.between(tangle[at].change, earliest[at], latest[at]))
}
