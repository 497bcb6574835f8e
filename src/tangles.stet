// Splits a log into tangles, whose orders can be worked out one tangle at a time.
//
// Two changes are related if one may change a path that the other may change too, or relies on.
// Changes that aren't related give the same result in either order, and don't limit each
// other's times. So picture an arrow from each change to each related one that its times let it
// come before. A tangle is a set whose arrows lead round in a circle, and most are a single change.
import graph
import ./changes { Change }
import ./paths { PathId, Paths }
import ./window { Step }

// Its steps are sorted by earliest time.
pub type Tangle = List<Step>

// Changes that name one path, and whose windows form an unbroken stretch. They're all in one
// tangle, so the first stands for the rest, and a few arrows do the work of one for every pair.
data Cluster { first: Size, earliest: Int, latest: Int }

// Of two related changes in different tangles, the one that's in the earlier tangle came first.
pub fn split(paths: Paths, log: [Change]) -> List<Tangle> {
  steps = window.as_logged(log).sorted_by(step => step.window.earliest.time)
  circles(steps.size, arrows(paths, log, steps)).map(members => members.map(at => steps[at]))
}

// Groups the positions whose arrows lead round in a circle. A group is listed after all that come
// before it. They're otherwise in order, which lets the search soon drop an order that was wrong.
pub fn circles(count: Size, may_precede: [(Int, Int)]) -> List<List<Int>> {
  all = graph.Graph.from_edges(count, may_precede) else panic("arrows are between positions")
  all.reversed().strongly_connected_components().to_lists().map(members => members.sorted())
}

// The steps are sorted by earliest time, and the arrows name them by position.
pub fn arrows(paths: Paths, log: [Change], steps: [Step]) -> List<(Int, Int)> {
  var found = List<(Int, Int)>(), clusters = Map<PathId, List<Cluster>>()
  for index, step in steps {
    (earliest, latest) = (step.window.earliest.time, step.window.latest.time)
    for path in log[step.change].action.paths() {
      edit own = clusters.get_or_insert(path, [])
      if edit own.last() is some(last) {
        found.push((last.first, index))
        if earliest <= last.latest {
          found.push((index, last.first))
          last.latest = max(last.latest, latest)
          continue
        }
      }

      own.push(Cluster { first: index, earliest, latest })
    }
  }

  for index, step in steps {
    for path in log[step.change].action.relies_on(paths) {
      above = clusters.get(path) else continue
      begun = above.partition_point(cluster => cluster.earliest <= step.window.latest.time)
      if begun > 0 { found.push((above[begun - 1].first, index)) }
      ended = above.partition_point(cluster => cluster.latest < step.window.earliest.time)
      if ended < above.size { found.push((index, above[ended].first)) }
    }
  }

  found
}
