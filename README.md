# walkcheck

A directory walker, such as `find` or a backup tool, often lists a tree that's changing under it.
walkcheck decides whether what the walker reported is a legitimate view of that tree, and if it
isn't, shows the changes that prove it. It runs on Linux.

## Trying a walker

This builds the program, makes a small tree, and runs `find` in it while a plan saves the file `d/x`
by way of a temporary name.

```sh
stet build -o walkcheck
mkdir -p tree/d && touch tree/a tree/d/x
printf 'create file d/t\nrename d/t d/x\n' > plan
./walkcheck trial tree plan out -- find .
```
```
2 of 2 changes overlapped the walk
legitimate
```

The count depends on how quick the walker is. The new folder `out` has the trial's records. To keep
the plan going for as long as the walker runs, add `--rounds 100000` before the `--`.

A walker that skips a file fails. The times are in nanoseconds, so yours will differ.

```sh
./walkcheck trial tree plan out2 -- find . ! -name a
```
```
2 of 2 changes overlapped the walk
omission a: it was there, untouched, for the whole walk, but it isn't in the report
  the starting survey has a
  2194813688323..2194815448948: the walk
  nothing touches a after that
not legitimate: 1 omission, 0 phantoms, 0 repeats
```

## What a walker is held to

- A path that certainly existed, untouched, throughout the walk has to be reported exactly once.
  Otherwise it's an **omission** or a **repeat**.
- A path may only be reported if it might have existed at some time in the walk. Otherwise it's a
  **phantom**.

A path that was changing and is reported twice only gets a note, and the walker passes. So does one
that's reported before it could have existed, if it might have existed later in the walk.

If the log of changes doesn't explain the final tree, the walker gets no verdict. The exit code is 0
for a legitimate walk, 1 for one that isn't, 2 for input that can't be read, and 3 for no verdict.

Give `check` or `trial` the option `--files-only` for a walker such as `find . -type f`. It then
owes only what was certainly of the kind `file` during the walk, so leaving out a folder, symbolic
link, pipe, socket or device isn't an omission. Whatever it does list is judged as usual, so a
folder can still be a phantom or a repeat. `timeline` refuses the option.

## Judging your own records

If something else changes the tree, survey it first, log the changes, and give `check` the walker's
report.

    walkcheck survey TREE                   # lists a tree that isn't changing
    walkcheck check START LOG REPORT FINAL  # judges a report
    walkcheck timeline START LOG FINAL      # prints when each path certainly and possibly existed

START is the first survey, and FINAL is the tree itself, or a survey of it. Here a folder is renamed
before the walk, but the walker reports its file under the old name.

```sh
mkdir -p site/d && touch site/d/x
./walkcheck survey site > start
mv site/d site/e
echo '10 20 rename d e' > log
printf 'begin 30\n31 e\n32 d/x\nend 40\n' > report
./walkcheck check start log report site
```
```
phantom d/x: it didn't exist at any time in the walk, but it's on report line 3
  10..20: log line 1 (10 20 rename d e) moves d/x to e/x
  30..40: the walk
  nothing touches d/x after that
omission e/x: it was there, untouched, for the whole walk, but it isn't in the report
  the starting survey has d/x
  10..20: log line 1 (10 20 rename d e) moves d/x to e/x
  30..40: the walk
  nothing touches e/x after that
not legitimate: 1 omission, 1 phantom, 0 repeats
```

## What's proved, and what's only tested

The compiler proves these things for every run that finishes, once the files have been read:

- A report is only judged if some order of the logged changes leads from the first survey to the
  final tree. A renamed folder takes everything below it along.
- A path that the log leaves alone counts as there throughout if the first survey has it, and as
  never there if it doesn't.
- Once it's known when a path certainly and possibly existed, it gets a finding just if the report
  breaks one of the two rules above for it. The exit code follows from the findings.
- Only a trial changes a file or runs a program, and it doesn't judge a walker that wasn't seen to
  finish.

For a path that changes, it's proved only in part that those times are right. That the program finds
just the orders that fit the logged times is only tested, against a plain model that tries them all.
It's also only tested that no path is overlooked, and so are the evidence and all else that's
printed, reading the files, surveying, and most of running a trial. [The last
section](#the-proofs-and-tests-in-full) gives the whole account.

## Limits that you may meet

- A walker that holds a folder open across its rename, as `find` does, gets phantoms for new entries
  that it reports under the old name.
- A lab mustn't rename a folder while another call is looking up a path through it.
- Several writers need a fine clock, such as one in nanoseconds, and many that keep replacing one
  file may still get no verdict. A faulty log may also get "too many ways", in place of its fault.
- A file system may reuse an inode at once, and so hide a replacement that wasn't logged.
- `after PATH` in a plan fires late if the walker buffers its output.
- A walker whose helper outlives it, as with Python's `multiprocessing` and `spawn`, "didn't
  finish".
- A trial that's interrupted loses the end of its records. `--timeout` doesn't cover the rehearsal,
  in which the plan is first played in memory.
- Run a trial from outside TREE, and don't name OUT by way of TREE. A plan can't move the current
  folder to another depth.
- The `--` before the walker is required, though `--help` doesn't show it.
- The program may only read what its arguments name, and the current folder, from which a trial
  finds its walker. So an input that's named by a symbolic link inside the tree, and lies outside
  it, may be refused with code 2. Name the file that the link leads to instead.

The rest of this page gives the details.

## Trials

    walkcheck trial TREE PLAN OUT [--rounds N] [--null] [--timeout SECONDS] [--files-only]
        -- WALKER [ARG...]

This surveys TREE, starts the walker in it, makes PLAN's changes while it runs, and surveys TREE
again. It saves `start`, `log`, `report` and `final` in the new folder OUT, and then prints and
exits as `check --in-order` does on those, with `--files-only` if that was given. Standard error
says how many of the changes overlapped the walk.

The plan is a log without the times, whose changes are made one at a time, in order. `create` only
makes an empty `file` or `folder`. The line `after PATH` waits until the walker has printed PATH, or
has ended. `--rounds N` runs the plan up to N times. A round that's begun is finished, but only the
first may begin once the walker has ended. With N above 1, each round has to leave the tree's paths
and kinds as it found them.

WALKER is found by PATH, or from the current folder if it has a slash. It gets no shell and no
input, and has all of your rights. It prints paths unencoded, each ended by a newline, or by a zero
byte with `--null`. It's judged whatever its exit code. If a signal kills it, or it outlasts the
timeout (60 s by default), or it exits but leaves processes running, it didn't finish. Then there's
no verdict, and the report has no `end` line. So a wrapper has to wait for all that it starts.
However the walker ends, all that it started is killed then.

A trial is refused, with code 2, nothing changed and no OUT, if the plan can't be read, made or
repeated, if OUT exists or is inside TREE, or if the walker can't be started. If a change fails all
the same, the walker is stopped, the code is 2, and the log has just the changes that were made.

A plan makes about 100,000 changes a second, and judging them takes about 0.5 GB a million. So a
full minute of rounds needs some 3 GB. Rounds are first played in memory, until they repeat which
names are one file. That's at once, unless the plan both renames onto a file and shuffles hard links
in a very long cycle.

## The files

Each file has a record on each line. Blank lines and those that begin with `#` are skipped. Paths
are relative to the top of the tree and percent-encoded, as in `a%20b`. Only spaces, control
characters and `%` have to be. Times are whole numbers from one clock, in any unit.

| File | Lines |
|-|-|
| Survey | `KIND INODE PATH`. KIND is `file`, `folder`, `link`, `pipe`, `socket` or `device`. INODE is `-` if it's unknown |
| Log | `EARLIEST LATEST`, and then `create KIND PATH`, `delete PATH`, `rename FROM TO`, `exchange PATH PATH` or `link FROM TO` |
| Report | `begin TIME`, then `TIME PATH` for each path, and then `end TIME` |

A line of the log is one system call that succeeded, with the clock read before and after it.
Linux's rules apply: a rename may replace its target, and only an empty folder can be deleted. The
final tree has to match in its paths, kinds and known inodes, which gives away a file that was
replaced without being logged. Changes that weren't logged and that leave no such trace can't be
noticed.

`link FROM TO` makes a hard link, and `create link PATH` a symbolic one. A hard link touches TO
alone, and doesn't follow a symbolic link at FROM. The two names are then one file wherever they
move, even if its inode is unknown. A rename or an exchange between them touches nothing, and the
final tree can't give them different inodes. Nothing else may move or replace FROM while the call is
running, since Linux looks it up before it makes TO.

Paths are only one file if a `link` line made them so, or if START gives them the same inode.
`create` always means a new file, and two entries with `-` in START are separate files. If they're
really one, a rename between them is taken as a move, and the walker may be blamed for a phantom
that was there.

## Changes that overlap

The log's lines may be in any order, so several writers' logs can just be joined. Every order that
fits the times, obeys Linux's rules and ends in the final tree counts, and a walker is only blamed
for what holds in all of them.

Races that share no path are worked out one after another, so their costs only add up. A thousand
small ones take well under a second, even if they move hard links, or are in one folder that's
created before them and deleted after them. But there can be too many orders to try, if some twenty
races are tied together and are undecided at once. A race is undecided while its orders leave
different trees that may each still match FINAL. Races are tied together by:

- shared names, as when their winners are later renamed to one name, or are hard links to one file
  whose inode only FINAL gives;
- a rename or an exchange of one folder above them all, unless it comes before them and overlaps no
  change to that folder or in it;
- a folder above them that's deleted and created again, if both overlap changes in it. So does one
  that's created and then deleted in that way, under a name that a rename has used.

Many overlapping changes can also be too many without any race, if they reuse the same names or
overlap such changes to their folder.

The search has two limits, and stops at either with no verdict. Each race, or set of races that are
tied together, may take a few seconds. And all of them together may keep one or two gigabytes. At
the default effort, that's about enough for:

| | One race of | Or 1,000 races of | Or this many small ones |
|-|-|-|-|
| Separate files that are renamed to one name, in windows that all share an instant | 2,500 files | 80 files | 350,000 of four files |
| Other changes that all overlap, such as those renames and a delete of the name | 15 changes | 8 changes | 200,000 of four changes |

Changes that leave another tree in each order, such as exchanges with one name, reach the limits
sooner. `--effort N` moves both. If the lines are in the true order, say so with `--in-order`, which
needs no search and makes the verdict stricter.

A million files and a million changes take about 6 s and 1 GB.

## Renamed folders

A rename of a folder costs time and memory for each path below it. But a trial, or
`check --in-order`, avoids most of that. No change can name a path that has a name which the log
never uses. So of such paths that both surveys have in the same places, with the same kinds and
alike inodes, one *stands in* for the rest. A folder of 51,000 paths that's renamed 12,500 times is
then judged in under a second and 100 MB.

Each rename still costs about 50 bytes for each path below it whose names the log all uses, such as
the files that it created there. `timeline`, and `check` without `--in-order`, follow every path.

## The proofs and tests in full

A path's *timeline* says when it certainly existed, and when it possibly did.

The proofs of a check begin once the files have been read, and end at the findings and the exit
code. They're about runs that finish, so they don't rule out a crash or running out of memory.

These are proved of the log:
- A change is refused just when Linux would refuse it, and otherwise does just what Linux would. A
  renamed folder takes everything below it along, leaves nothing behind and disturbs nothing else.
  A link gives TO the very file that's at FROM, and a rename or an exchange between two names of one
  file changes nothing. Linux's rules are as src/linux.stet states them, without permissions or
  mounts.
- A report is only judged if some order of the whole log leads from START to FINAL's paths, kinds
  and known inodes, with one inode for all the names of a file. That holds of the paths that have
  stand-ins too. That the order also fits the times is only tested.

These are proved of the timelines:
- A path that the log leaves alone is certain at all times if START has it, and impossible at all
  times if it doesn't. That's a path that no line names, itself or by a folder above it, except as
  a link's FROM.
- Any other path is as START has it until a change may first touch it.
- A path is only possible while a change may be bringing it, taking it away or replacing it, however
  far below a renamed folder it is.
- Between changes, a path is certain just if every order has it, and impossible just if none has.
  What's proved is that this follows a count over a sample of the orders, which between them take
  every step that any order does. That the sample speaks for all is argued in src/sample.stet, and
  tested.

The last three are about the orders that the search found to end in FINAL, and the times that it
worked out for each change. That those are the right orders and times is only tested, with
`--in-order` too. A path that has a stand-in gets its stand-in's timeline. It's proved that at each
point in the log the two are there alike, with one kind, and that the path only changes if its
stand-in does. The search also takes two trees for the same if they have the same 128-bit hash,
which isn't proved to be safe. The hash is seeded at random in each run, so that no input can be
made to collide.

These are proved of the verdict:
- Given each path's timeline and how often it was reported, the findings without `--files-only` are
  exactly the breaches of the promise. Nothing that was possible at some instant of the walk is
  called a phantom, and only what was certain at every instant is called an omission or a repeat.
  That `check` asks about every path in its files, and each that a rename carried one to, is only
  tested.
- `--files-only` adds no finding, and drops no phantom or repeat. A path that the log leaves alone
  is owed just if START has it as a file. Which other paths are certainly files is only tested.
- Unless it can't read its input or write its output, `check` exits with 3 if it finds no order that
  explains FINAL or gives up. Otherwise it exits with 0 if there are no findings, and 1 if there are
  some.

These are proved of a trial:
- No other command changes a file or runs a program.
- It doesn't make OUT, start the walker or change the tree until the plan has passed a rehearsal in
  memory, and OUT was found to be outside TREE. That the rehearsal refuses the right plans is only
  tested.
- Apart from writing its records and starting the walker, it only changes files by asking for one of
  the plan's changes in TREE. That each is the right system call and follows no link, and that the
  records stay in OUT, is only tested.
- Each change that's passed on to the log succeeded, and has a reading of the clock from before it
  and one from after it. That every change which was made ends up in the log is only tested.
- It doesn't judge a walker that wasn't seen to exit, or was seen to leave processes running. Seeing
  those is only tested, and so is leaving out the `end` line, which stops a later `check`.

That these rules get TREE, PLAN and OUT from the right arguments is only tested.

These are checked at run time, and those proofs rely on them. A failure of one is a bug, and stops
the program with code 101:
- The search makes only changes that the tree allows, and an order that ends has made each of them
  once.
- Nothing arrives at a path that's taken, or leaves one that doesn't hold it.
- Before stand-ins are used, each `-` in START is a separate file, and no `create` makes a file
  that START has.

A survey is checked at run time too. It reads the tree twice, and is refused unless both passes
agree on every entry and on when each folder last changed.

These are only tested:
- That the search finds every order that fits the times, and no other, and the right times for each
  change. So it's only tested that a log which does explain the final tree gets a verdict. The
  timelines and findings are compared with a plain model's, which tries every order and every time
  on random logs of up to six changes.
- Which paths are certainly files, against that model, also when things of several kinds race to one
  name.
- That separate races are kept apart, and lose no order by it. Twenty copies of a random race have
  to get the timelines that one does, and a script stages a thousand races in 30 ways.
- That stand-ins make no difference to the notes, the evidence, the lines of `timeline` or the
  reason for no verdict, and that they keep a renamed folder cheap.
- That src/linux.stet is true of Linux. A script tries each action on a small real tree.
- That the hash tells trees apart, by each bit of a path's number and of an inode, and by which
  names are one file, and that inodes which were chosen to collide don't.
- The evidence. On those random logs, a reader takes the printed lines and follows the path back in
  each of the model's orders. Each line has to be true, and each change that decides the path has to
  be cited, up to the limit of ten. With `--in-order`, no other may be, but for the next to touch
  the path and those that bound a time. The reader doesn't ask why other orders are impossible.
- Reading the files, including that no two `create` lines make one file.
- The reason for no verdict. On random logs, "can't have happened" has to mean that the model has no
  order for the whole log, and any other reason has to be true of a tree that one leaves.
- All that's printed: the findings' lines, the notes, the reason's words, and the lines of
  `timeline`.
- That the evidence doesn't grow with the rest of the log, and that the search gives up in good
  time.
- The rest of a trial: the order of the changes, the waits, the rounds, the report, its `begin` and
  `end`, and stopping the walker. The rehearsal is compared with a plain model that plays every
  round. Scripts try real walkers, links that are planted during the walk, and a walker that checks
  the times by its own readings of the clock.
- Surveying. The scripts in test/ try real trees, a real walk that four threads race with, and large
  logs.
