// Plays a trial's plan on a tree in memory, so that a bad one is refused before anything changes.
import ./changes { Action }
import ./lines { BadInput }
import ./linux
import ./paths { PathId, Paths }
import ./stand_ins { StandIns }
import ./survey { Entry, Survey }
import ./tree { Effect, Tree }
import ./trial_plan { Positive, TrialPlan }

const longest_name = 255  // Linux's NAME_MAX, in bytes

// What a round did. Whether two names are one file only matters if one is renamed onto the other.
data Round { effects: List<Effect> = [], renames_onto_file: Bool = false }

// Fails unless Linux would allow each change in each round, and, if there may be several rounds,
// each leaves the survey's paths and kinds.
//
// A round may still change which names are one file, and so how the next one goes. The rounds are
// played until that repeats.
pub fn rehearse(edit paths: Paths, whole: Survey, plan: TrialPlan, rounds: Positive) {
  actions = plan.filter_map(each => if each is :make(_, action) { action } else { none })
  first = StandIns.new(paths, whole, actions, Map()).thinned(paths, whole)
  var tree = Tree.new(paths, first), files_made = 0
  used = paths_used(paths, first, actions)
  var earlier = first_names(tree, used)
  for number in 1..=rounds {
    round = play(edit paths, edit tree, plan, edit files_made) catch bad {
      fail in_round(number, bad)
    }

    if rounds == 1 { return }
    if difference(paths, first, tree, round) is some(problem) {
      fail in_round(number, BadInput { line: none, problem })
    }

    latest = first_names(tree, used)
    if not round.renames_onto_file or latest == earlier { return }

    // This finds a cycle of any length without keeping every round, as in Brent's algorithm.
    if (number & (number - 1)) == 0 { earlier = latest }
  }
}

fn in_round(number: Int, bad: BadInput) -> BadInput {
  if number == 1 {
    bad
  } else {
    BadInput { ..bad, problem: "{bad.problem}, in round {number}" }
  }
}

fn play(edit paths: Paths, edit tree: Tree, plan: TrialPlan, edit files_made: Int) -> Round {
  proved require tree.is_linked(paths) and linux.is_whole(paths, tree)
  claim tree.is_linked(paths) and linux.is_whole(paths, tree)

  var round = Round {}
  for instruction in plan {
    :make(line, planned) = instruction else continue
    var action = planned
    if planned is :create(entry, path) {
      // One line makes another file in each round.
      files_made += 1
      action = :create(Entry { ..entry, inode: :created(files_made) }, path)
    }

    if action.destinations().any(path => has_long_name(paths, path)) {
      fail BadInput { line, problem: "a name can't have more than {longest_name} bytes" }
    }

    if tree.obstacle(paths, action) is some(obstacle) {
      fail BadInput { line, problem: "{paths.text(obstacle.path)} {obstacle.reason.message}" }
    }

    if action is :rename(_, to) and tree.entry(to) is some(target) and target.kind != :folder {
      round.renames_onto_file = true
    }

    tree.apply(edit paths, action, edit round.effects)
  }

  round
}

fn has_long_name(paths: Paths, path: PathId) -> Bool {
  paths.bytes(path).split('/').any(name => name.size > longest_name)
}

// Says how the round left the tree's paths or kinds unlike the survey's, if it did.
fn difference(paths: Paths, first: Survey, tree: Tree, round: Round) -> Text? {
  changed =
    try round.effects.first_where(each => tree.entry(each.path)?.kind != first.get(each.path)?.kind)
  path = changed.path
  "the plan can't be repeated: it finds {kind_of(first.get(path))} at {paths.text(path)}, "
    + "and leaves {kind_of(tree.entry(path))}"
}

fn kind_of(entry: Entry?) -> Text {
  if entry is some(there) { "a {there.kind.name}" } else { "nothing" }
}

// Returns the survey's paths that the plan names, or that are below one which it names.
fn paths_used(paths: Paths, first: Survey, actions: [Action]) -> List<PathId> {
  named = Set.of(actions.flat_map(action => action.named()))
  first.keys().filter(path => paths.lineage(path).any(each => named.has(each)))
}

// Returns, for each of the paths, the first of them that has the same file.
fn first_names(tree: Tree, used: [PathId]) -> List<PathId> {
  var firsts = Map<Entry?, PathId>()
  used.map(path => firsts.get_or_insert(tree.entry(path), path))
}
