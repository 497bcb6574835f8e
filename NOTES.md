# Notes

## Open questions about the spec
- **Must every log that explains the final tree get a verdict?** Some don't, since the search has a
  limit. Races multiply while their outcomes differ, even on separate names and at separate times.
  Twenty copies of `rename a z` racing `rename b z` reach the limit, if the final inodes don't say
  who won. The alternative is a search that keeps unrelated paths apart, which is a redesign.
- **Is the log in order?** The spec gives a change only its earliest and latest times. So the order
  of the lines means nothing, and every order that the times allow counts. `--in-order` is for a lab
  that knows more.
- **Is it a repeat when a path that was changing is reported twice?** The spec promises "exactly
  once" only for a path that was untouched. So it's a note, and the walker passes.
- **What if a path is reported before it could have existed, but it might have existed later in the
  walk?** The spec says that it's never a phantom. So it's a note, and the walker passes.
- **What about a walker that holds a folder open while it's renamed?** If it reports a new entry
  under the folder's old name, that path never existed, so it's a phantom.
- **What touches a path?** Creating, deleting, replacing or renaming it, or a folder above it. A
  write, a change of mode or a new entry in a folder doesn't.
- **Does the evidence have to show why another order of overlapping changes is impossible?** That
  can take the whole log. So it names each change that decides the path in any order that counts,
  and those whose times bound theirs. If the cited changes overlap and nothing touches the path
  later, it also quotes the final survey. A change that only rules out an order isn't named. So if
  `rename a z` races `rename b z`, and a later `rename z y` and y's final inode show which came
  first, the evidence about `a` uses that order without saying why.
- **Does the evidence have to go all the way back to START?** A folder may be renamed thousands of
  times, with a finding for each file in it. So the evidence follows a path back through at most ten
  changes, and says where it stopped. Changes to a path that overlap count as one. A rename that
  didn't bring a phantom counts too.

## Rules that must always hold
1. A path that certainly existed, untouched, throughout the walk has to be reported exactly once, or
   the walker fails.
2. A path that might have existed during the walk is never called a phantom, with hard links too,
   and a reported path that can't have existed then always is.
3. A walker is never blamed for leaving out or repeating a path that might have been absent or
   changing.
4. If the log doesn't explain the final tree, the walker gets no verdict.
5. A renamed folder takes everything below it along.
6. Each finding names the changes that prove it.
7. The checker changes no file, and a survey follows no link out of the tree.

## Other rules
- A change takes effect at one instant, on its paths as they're named at that instant. So a lab
  mustn't rename a folder while another of its system calls is still looking up a path through it.
- A change at the very time that the walk begins or ends counts as during it.
- A rename of a path to itself touches nothing.
- FINAL may give one inode to paths that the log has as separate files.
- Something that's moved into or out of the tree is logged as a create or a delete for each entry.
- The top of the tree may be reported any number of times, and can't be changed.
- `./a//b/` and `a/b` are one path. An absolute path, or one with `..`, is bad input.
- A report with no `end` line, or with a time outside the walk, is bad input.
- A survey enters mounted file systems, and doesn't record devices.
- When several orders fail, the reason for no verdict is that of the one that got furthest, and of
  those, the one with the fewest differences. It may list only the first differences.
