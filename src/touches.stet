// Remembers the steps that may touch a path.
import ./explanation { CacheKey }
import ./steps_by_time { StepsByTime }
import ./window { Step }

// Many findings may come from one path. Keeping every path's touches would take too much memory, so
// this keeps those that are asked for more often than one finding would.
pub type Cache { times_asked: Map<CacheKey, Int>, kept: Map<CacheKey, Frozen<StepsByTime>> }

const asks_before_keeping = 20

pub fn Cache.new() -> Cache { Cache { times_asked: Map(), kept: Map() } }

// Every call has to find the same steps for a key.
pub fn Cache.get(edit self, key: CacheKey, find_steps: fn() -> List<Step>) -> Frozen<StepsByTime> {
  if @kept.get(key) is some(known) { return known }
  found = Frozen.of(StepsByTime.new(find_steps()))
  edit times_asked = @times_asked.get_or_insert(key, 0)
  times_asked += 1
  if times_asked > asks_before_keeping { @kept[key] = found }
  found
}
