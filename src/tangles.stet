// Splits a log into tangles, whose orders can be worked out one tangle at a time.
//
// Two changes are related if one may change a path that the other may change too, or relies on.
// Changes that aren't related give the same result in either order, and don't limit each
// other's times. So picture an arrow from each change to each related one that its times let it
// come before. A tangle is a set whose arrows lead round in a circle, and most are a single change.
import graph
import ./changes { Change }
import ./paths { PathId, Paths }
import ./window { Step }

// Its steps are sorted by earliest time.
pub type Tangle = List<Step>

// Changes that name one path, and whose windows form an unbroken stretch. They're all in one
// tangle, so the first stands for the rest, and a few arrows do the work of one for every pair.
data Cluster { first: Size, earliest: Int, latest: Int }

// Of two related changes in different tangles, the one that's in the earlier tangle came first.
pub fn split(paths: Paths, log: [Change]) -> List<Tangle> {
  steps = window.as_logged(log).sorted_by(step => step.window.earliest.time)
  by_time = steps.map(step => log[step.change])

  // With the arrows reversed, a component is numbered after all that come before it. They're
  // otherwise in order of time, which lets the search soon drop an order that was wrong.
  may_follow = graph.Graph.from_edges(steps.size, arrows(paths, by_time))
    else panic("arrows are between changes")
  components = may_follow.reversed().strongly_connected_components()
  components.to_lists().map(members => members.sorted().map(member => steps[member]))
}

fn arrows(paths: Paths, by_time: [Change]) -> List<(Int, Int)> {
  var found = List<(Int, Int)>()
  var clusters = SideTable<PathId, List<Cluster>>.with_size(paths.count(), [])
  for index, change in by_time {
    for path in change.action.paths() {
      if edit clusters[path].last() is some(last) {
        found.push((last.first, index))
        if change.earliest <= last.latest {
          found.push((index, last.first))
          last.latest = max(last.latest, change.latest)
          continue
        }
      }

      clusters[path].push(Cluster {
        first: index,
        earliest: change.earliest,
        latest: change.latest,
      })
    }
  }

  for index, change in by_time {
    for path in change.action.relies_on(paths) {
      above = clusters[path]
      begun = above.partition_point(cluster => cluster.earliest <= change.latest)
      if begun > 0 { found.push((above[begun - 1].first, index)) }
      ended = above.partition_point(cluster => cluster.latest < change.earliest)
      if ended < above.size { found.push((index, above[ended].first)) }
    }
  }

  found
}
