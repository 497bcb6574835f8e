// Finds a true reason why a log has no history.
//
// The search drops an order as soon as the last survey rules it out. That order may be the only one
// that could make the rest of the log, or it may be one that couldn't. So a second search ignores
// the last survey, to see which orders make every change, and a third compares just those with it.
part of search

// `found` is from a search for the histories.
fn true_reason(
  edit paths: Paths,
  first: Survey,
  log: [Change],
  last: Survey,
  settings: Settings,
  found: DeadEnds,
) -> Unexplained {
  difference = found.difference() else return found.obstacle()
  if not found.at_end.is_empty() { return difference }

  {
    guided = {
      unchecked = Search.run(edit paths, first, log, last, settings, Aim.any_order_of(paths, log))
      if unchecked.dead_ends.at_end.is_empty() { return unchecked.dead_ends.obstacle() }
      Aim.differences_of(unchecked.explored, unchecked.dead_ends.at_end)
    }

    Search.run(edit paths, first, log, last, settings, guided).dead_ends.difference()
      else panic("the last survey rules out each order that makes every change")
  } catch _ {
    difference
  }
}
