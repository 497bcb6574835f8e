// What stopped the orders that a search tried.
import ./choices { Position }
import ./strands { Leftover }
import ./tree { Obstacle }
import ./unexplained { Unexplained }

// How far an order got: to which tangle, and how far into it.
type Depth = (Int, Int)

// Of the orders that were stopped in one kind of way, what stopped the one that got furthest.
type Furthest { why: Unexplained? = none, depth: Depth = (0, 0) }

pub type DeadEnds {
  blocked: Furthest = Furthest {},      // by the log itself
  ruled_out: Furthest = Furthest {},    // by the last survey
  pub readonly at_end: List<Int> = [],  // the states in which every change has been made
}

pub fn DeadEnds.new() -> DeadEnds { DeadEnds {} }

// An order that differs from the last survey stops short of the tangle, and more so for each path
// that's wrong.
pub fn DeadEnds.note(edit self, at: Position, take why: Unexplained) {
  match why {
    :differs(all) => @ruled_out.note((at.tangle, -1 - all.size), why)
    :splits_file(_, _) => @ruled_out.note((at.tangle, -1), why)
    else => @blocked.note((at.tangle, at.partway?.taken_count() else 0), why)
  }
}

// Such an order hasn't got as far as any that began the tangle.
pub fn DeadEnds.note_leftover(edit self, at: Position, left: Leftover) {
  obstacle = Obstacle { path: left.folder, reason: :not_empty }
  @blocked.note((at.tangle, Int.min_value()), :impossible(left.delete, obstacle))
}

pub fn DeadEnds.note_end(edit self, state: Int) { @at_end.push(state) }

fn Furthest.note(edit self, depth: Depth, take why: Unexplained) {
  if @why is none or depth >= @depth { self = Furthest { why, depth } }
}

// Returns how the furthest order that the last survey ruled out differs from it, if there was one.
pub fn DeadEnds.difference(self) -> Unexplained? { @ruled_out.why }

pub fn DeadEnds.obstacle(self) -> Unexplained {
  @blocked.why else panic("a route that misses the goal has a dead end")
}
