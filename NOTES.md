# Notes

## Rules that must always hold
1. A path that certainly existed, untouched, throughout the walk has to be reported exactly once, or
   the walker fails. A walker is never blamed for leaving out or repeating any other path.
2. A path that might have existed during the walk is never called a phantom, and a reported path
   that can't have existed then always is.
3. `--files-only` makes the one exception to rule 1. It excuses each omission of a path that wasn't
   certainly of the kind `file` during the walk, and it adds or takes away no other finding.
4. If the log doesn't explain the final tree, the walker gets no verdict, and the reason is true.
   The log "can't have happened" only if no order that fits the times makes every change, whatever
   FINAL is.
5. A renamed folder takes everything below it along.
6. Each finding names the changes that prove it.
7. The program reads only what its arguments name, and the current folder, which it needs to find
   the walker. A survey follows no link out of the tree.
8. Only a trial changes a file or runs a program. The trial itself changes only OUT, and what the
   plan names inside TREE, whatever symbolic links the tree has or gains.
9. A trial's records are true: each logged change really happened between its times, and the walker
   ran wholly between `begin` and `end`.
10. A walker that didn't finish gets no verdict, and its report has no `end` line. One that exits
    but leaves processes running didn't finish.
11. Races that share no path don't multiply each other's cost, with hard links too. A thousand of
    them get their verdict within ten seconds, at the default effort, unless one is too large by
    itself or together they'd outgrow the search's memory. It gives up before it exhausts the
    machine's. README.md gives those limits, and says what ties races together.
12. A trial or `check --in-order` judges 12,500 renames of a folder of 51,000 paths within ten
    seconds and 1 GB, whatever the walker reported.

## Other rules

### Judging
- A path is touched by creating, deleting, replacing or renaming it, or a folder above it. A write,
  a change of mode, a new entry in a folder or a rename of a path to itself touches nothing.
- A change takes effect at one instant, on its paths as they're named at that instant.
- A change at the very time that the walk begins or ends counts as during it.

### The files
- `./a//b/` and `a/b` are one path. An absolute path, or one with `..`, is bad input.
- The top of the tree may be reported any number of times, and can't be changed.
- A report with no `end` line, or with a time outside the walk, is bad input.
- Something that's moved into or out of the tree is logged as a create or a delete for each entry.
- FINAL may give one inode to paths that the log has as separate files.
- A survey enters mounted file systems, and doesn't record devices.

### The evidence
- It names each change that decides the path in any order that counts, and those whose times bound
  theirs. If several set the same bound, it names any one. If the cited changes overlap and nothing
  touches the path later, it also quotes the final survey. It doesn't name a change that only rules
  out another order.
- It follows a path back through at most ten changes, and says where it stopped. Changes to a path
  that overlap count as one. A rename that didn't bring a phantom counts too.
- With `--in-order`, no changes count as overlapping. It cites just those that decide the path in
  that order, the first to touch it after the walk, and any whose times bound theirs. It doesn't
  quote the final survey.

### The reason for no verdict
- If some orders make every change, the reason is that of the one that agrees with FINAL for
  longest, and then has the fewest differences. It may list only the first differences. If none
  does, it's what stops the order that gets furthest. Separate races are followed one after another,
  so of several faults it needn't give the earliest.
- If it costs too much to find out whether any order makes every change, the log "doesn't explain
  the final tree". The differences are then those of an order that was only followed that far.

### Trials
- A relative folder in PATH starts from the user's current folder, and not from TREE.
- The folder above OUT has to exist. OUT is refused if it's inside TREE once links are resolved, or
  if it's named by way of a link that's in TREE.
- A plan is refused if any of its N rounds would fail, or would leave other paths or kinds, and not
  just the first. `link a t` and then `rename t b` can't be repeated, because the second time `t`
  and `b` are one file, and the rename does nothing.
- A plan is refused if it makes a name of over 255 bytes. What a survey doesn't show, such as a
  permission or a mount, only makes the change fail at its turn.
- `after PATH` doesn't wait if the walker printed PATH at any earlier time, even in an earlier
  round. `after .` waits for the top of the tree.
- A round that's begun is finished even if the walker was killed or timed out.
- If a change fails, OUT still gets a final survey, if one can be taken. The report has no `end`
  line unless the walker had already finished.
- The saved report has each path as the walker spelled it. One that's absolute, or has `..` or a
  zero byte, is only refused when the report is judged, so the trial runs to its end and exits with
  2.
- A trial's times are nanoseconds since the machine started. The walker's output is read between
  each change and the next, and while the plan waits.
