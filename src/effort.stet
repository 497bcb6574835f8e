// A limit on the search. The orders of a tangle can be exponentially many, and without a limit a
// short log could use all of the machine's memory, or run for days. One pass through the log is
// always free.
//
// Each strand may do that much work by itself. But what they all keep has to fit in it too.

// A unit is about 10 bytes of memory, or the time that it takes to fill them.
pub const default_units = 200_000_000
pub const units_per_move = 40
pub const units_kept_per_move = 10
pub const units_per_effect = 4
pub const units_per_rename = 18  // of a file onto another, with its effects
pub const looks_per_unit = 8     // at an effect, or at a move

pub data Exhausted {}

pub type Effort { limit: Int, kept: Int = 0, worked: Map<Size, Int> = Map() }

pub fn Effort.new(limit: Int) -> Effort { Effort { limit } }

// For work on a strand. `kept` is the memory that it leaves in use.
pub fn Effort.spend(edit self, strand: Size, units: Int, kept: Int) {
  @keep(kept)
  edit worked = @worked.get_or_insert(strand, 0)
  if units > @limit - worked { fail Exhausted {} }
  worked += units
}

pub fn Effort.keep(edit self, units: Int) {
  if units > @limit - @kept { fail Exhausted {} }
  @kept += units
}
