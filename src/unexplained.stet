// Why a log has no history, and so the walker gets no verdict.
import ./paths { PathId }
import ./survey { Entry, Name }
import ./tree { Obstacle }

// What the log leaves at a path, and what the last survey found there.
pub data Difference { path: PathId, expected: Entry?, found: Entry? }

// Changes are named by their position in the log.
pub type Unexplained =
  | impossible(change: Size, obstacle: Obstacle)
  | times_clash(first: Size, second: Size)  // The first has to come first, but its times are later.
  | differs(List<Difference>)
  | splits_file(Name, Name)        // The last survey gives two names of one file different inodes.
  | too_many_orders(change: Size)  // The search gave up. It was last working near this change.
