// A limit on the search. The orders of a tangle can be exponentially many, and without a limit a
// short log could use all of the machine's memory, or run for days. One pass through the log is
// always free.
//
// Each strand may do that much work by itself. But what they all keep has to fit in it too.

// A unit is about 10 bytes of memory, or the time that it takes to fill them.
pub const default_units = 200_000_000
const units_per_move = 40
const units_kept_per_move = 10
const units_per_effect = 4
const units_per_rename = 18  // of a file onto another, with its effects
const looks_per_unit = 8     // at an effect, a move or a path
const units_per_bound = 4

// What the search spends its effort on.
pub type Work =
  | move(effects: Int)
  | crowd(renames: Size)                // a pass through a crowd for each of its winners
  | choice(ready: Size, allowed: Size)  // of the next step, partway through a tangle
  // To begin a tangle, the search looks over what the last one did, and then tries this one out.
  | beginning(looks: Int, changes: Size, effects: Int)

// `memory` is what the work leaves in use.
data Price { time: Int, memory: Int }

fn price_of(work: Work) -> Price {
  match work {
    :move(effects) => Price {
      time: units_per_move + units_per_effect * effects,
      memory: units_kept_per_move + units_per_effect * effects,
    }
    :crowd(renames) => all_kept(units_per_rename * renames * renames)
    :choice(ready, allowed) => all_kept(ready * (allowed + 1))
    :beginning(looks, changes, effects) => Price {
      time: looks / looks_per_unit + changes + effects,
      memory: 0,
    }
  }
}

fn all_kept(units: Int) -> Price { Price { time: units, memory: units } }

pub data Exhausted {}

pub type Effort {
  limit: Int,
  memory: Int = 0,
  time_by_strand: Map<Size, Int> = Map(),
  tangles_begun: Size = 0,
}

pub fn Effort.new(limit: Int) -> Effort { Effort { limit } }

// Notes that the search has come to a tangle, and returns whether that's part of its free pass.
pub fn Effort.come_to(edit self, tangle: Size) -> Bool {
  if tangle != @tangles_begun { return false }
  @tangles_begun += 1
  true
}

pub fn Effort.spend(edit self, strand: Size, work: Work) {
  price = price_of(work)
  @keep(price.memory)
  edit time = @time_by_strand.get_or_insert(strand, 0)
  if price.time > @limit - time { fail Exhausted {} }
  time += price.time
}

// For bounds on times that are kept once the search is over, which belong to no strand.
pub fn Effort.keep_bounds(edit self, count: Size) { @keep(units_per_bound * count) }

fn Effort.keep(edit self, units: Int) {
  if units > @limit - @memory { fail Exhausted {} }
  @memory += units
}
