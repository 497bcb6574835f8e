# walkcheck

Decides whether a directory walker's report is a legitimate view of a tree that was changing while
it ran. It holds the walker to this promise:

- A path that certainly existed, untouched, throughout the walk is reported exactly once. Otherwise
  it's an **omission** or a **repeat**.
- A reported path might have existed at some time in the walk. Otherwise it's a **phantom**.

If the log of changes doesn't explain the final tree, the walker gets no verdict.

## Running it

`stet build -o walkcheck` builds it. It's for Linux.

    walkcheck survey TREE                   # lists a tree that isn't changing
    walkcheck check START LOG REPORT FINAL  # judges a report
    walkcheck timeline START LOG FINAL      # prints when each path certainly and possibly existed

FINAL is the tree itself, or a survey of it. The exit code is 0 for a legitimate walk, 1 for one that
isn't, 2 for input that can't be read, and 3 for no verdict.

```sh
mkdir -p tree/d && touch tree/d/x
./walkcheck survey tree > start
mv tree/d tree/e
echo '10 20 rename d e' > log
printf 'begin 30\n31 e\n32 d/x\nend 40\n' > report
./walkcheck check start log report tree
```
```
phantom d/x: it didn't exist at any time in the walk, but it's on report line 3
  10..20: log line 1 (10 20 rename d e) moves d/x to e/x
  30..40: the walk
  nothing touches d/x after that
omission e/x: it was there, untouched, for the whole walk, but it isn't in the report
  the starting survey has d/x
  10..20: log line 1 (10 20 rename d e) moves d/x to e/x
  30..40: the walk
  nothing touches e/x after that
not legitimate: 1 omission, 1 phantom, 0 repeats
```

## The files

Each has a record on each line. Blank lines and those that begin with `#` are skipped. Paths are
relative to the top of the tree and percent-encoded, as in `a%20b`. Only spaces, control characters
and `%` have to be. Times are whole numbers from one clock, in any unit.

| File | Lines |
|-|-|
| Survey | `KIND INODE PATH`. KIND is `file`, `folder`, `link`, `pipe`, `socket` or `device`. INODE is `-` if it's unknown |
| Log | `EARLIEST LATEST`, and then `create KIND PATH`, `delete PATH`, `rename FROM TO` or `exchange PATH PATH` |
| Report | `begin TIME`, then `TIME PATH` for each path, and then `end TIME` |

A line of the log is one system call that succeeded, with the clock read before and after it. Linux's
rules apply: a rename may replace its target, and only an empty folder can be deleted. The final tree
has to match in its paths, kinds and known inodes, which gives away a file that was replaced without
being logged. Changes that weren't logged and that leave no such trace can't be noticed.

## Changes that overlap

The log's lines may be in any order, so several writers' logs can just be joined. Every order that
fits the times, obeys Linux's rules and ends in the final tree counts, and a walker is only blamed for
what holds in all of them.

If many overlapping changes reuse the same names, there can be too many orders to try. The search
then stops, after about a gigabyte, with no verdict. `--effort N` moves that limit. If the lines are
in the true order, say so with `--in-order`, which needs no search and makes the verdict stricter.

A million files and a million changes take about 6 s and 1 GB. A rename of a folder costs time and
memory for each path below it.

## What's proved, and what isn't

Proved:
- Given each path's timeline and how often it was reported, the findings are exactly the breaches of
  the promise. Nothing that was possible at some instant of the walk is called a phantom, and only
  what was certain at every instant is called an omission or a repeat.
- A timeline calls a path neither certain nor impossible at any time when a change that was found to
  touch it may be taking effect.
- A report is only judged after a comparison of a tree with a survey has found no difference, and
  that comparison misses no path, kind or known inode that differs. That it's given the replayed tree
  and the final survey is only tested.
- `--in-order` never rules out a time that a change can really have had.
- The program changes no file.

Only tested:
- Replaying the log and working out the timelines, including renames and overlapping changes. They're
  compared with a plain model that tries every order and every time, on small random logs. The search
  tells trees apart by a 128-bit hash.
- Reading the files, choosing the evidence, the output and the exit codes.
- Surveying. The scripts in test/ try real trees, a real walk that four threads race with, and large
  logs.

Checked at run time: a survey reads the tree twice, and is refused unless both passes agree.
