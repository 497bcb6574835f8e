// Remembers the steps that may touch a path.
import ./paths { PathId }
import ./steps_by_time { StepsByTime }
import ./window { Step }

// Many findings may come from one path. Keeping every path's touches would take too much memory, so
// this keeps those that are asked for more often than one finding would.
pub type Cache { times_asked: Map<PathId, Int>, kept: Map<PathId, Frozen<StepsByTime>> }

const asks_before_keeping = 20

pub fn Cache.new() -> Cache { Cache { times_asked: Map(), kept: Map() } }

// Every call has to find the same steps for a path.
pub fn Cache.get(edit self, path: PathId, find_steps: fn() -> List<Step>) -> Frozen<StepsByTime> {
  if @kept.get(path) is some(known) { return known }
  found = Frozen.of(StepsByTime.new(find_steps()))
  edit times_asked = @times_asked.get_or_insert(path, 0)
  times_asked += 1
  if times_asked > asks_before_keeping { @kept[path] = found }
  found
}
