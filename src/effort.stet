// A limit on the search. The orders of a tangle can be exponentially many, and without a limit a
// short log could use all of the machine's memory, or run for days. One pass through the log is
// always free.

// A unit is about 10 bytes of memory, or the time that it takes to fill them.
pub const default_units = 200_000_000
pub const units_per_move = 40
pub const units_per_effect = 4
pub const looks_per_unit = 8  // at an effect, or at a move

pub data Exhausted {}

pub data Effort { units_left: Int }

pub fn Effort.spend(edit self, units: Int) {
  if units > @units_left { fail Exhausted {} }
  @units_left -= units
}
