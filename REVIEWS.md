# Reviews

Bugs 1, 2, 4, 5 and 6 have since been fixed. Bugs 3 and 7 are open.

## 2027-01-09, at 2f0a852

Three bugs, none of them a wrong verdict.

### What I tried
- About 69,000 random logs of up to 16 overlapping changes, against a model of my own that tries
  every order and time. Timelines, findings and exit codes all agreed, with and without
  `--files-only` and `--in-order`. I didn't compare the evidence lines.
- Some 128,000 random logs, each copied 60 or 300 times under separate names. That led to bug 1.
- Trials with 545 odd names, with symbolic links, devices and sticky folders, with TREE, PLAN and
  OUT named in many ways, with walkers that leave processes or threads, and with signals.
- Input from pipes, with CR LF, and cut short. A million files and a million changes took 4.6 s and
  1.1 GB.
- Not tried: mounts, and missing permissions, since everything ran as root.

### Bug 1: twenty separate races get no verdict, if each has a hard link
Each job writes a file, links it, races another file to one name, and later deletes its first name.
No two jobs share a path or a file.

```sh
: > start
for n in $(seq 20); do
  echo "0 1 create file a$n"; echo "0 1 create file b$n"; echo "2 3 link a$n t$n"
  echo "10 15 rename t$n z$n"; echo "10 15 rename b$n z$n"; echo "20 21 delete a$n"
done > log
for n in $(seq 20); do echo "file $n z$n"; done > final
{ echo 'begin 30'; seq -f '31 z%g' 20; echo 'end 40'; } > report
walkcheck check start log report final
```

- **Right answer:** `legitimate`, at once. Rule 8 of NOTES.md gives a thousand such races their
  verdict within ten seconds, and none of the ties that README.md lists is here.
- **It did:** `no verdict: the log's changes overlap in too many ways to try them all`, with exit 3,
  after 3.7 s and 0.7 GB. With 16 jobs it answers in 0.4 s, and with 18 in 1.6 s.
- It's the same with a real tree as FINAL, with `rename a$n k$n` in place of the delete, and with
  the races at separate times. With `create file t$n` in place of the link, a thousand take 0.1 s.

### Bug 2: a short trial that renames a large folder takes a minute and many gigabytes
```sh
mkdir -p tree/d
for n in $(seq 1000); do mkdir tree/d/$n; (cd tree/d/$n; touch $(seq 50)); done
printf 'rename d e\nrename e d\n' > plan
walkcheck trial tree plan out --rounds 100000 -- find .
```

- **Right answer:** `legitimate`, in seconds. The walk takes 33 ms, the log has about 3,000 lines
  in a known order, and every rename falls in the walk or just after it. This is the spec's own
  case, on a tree of the size that the ticket names.
- **It did:** it answered after 45 s and 6.9 GB. With Python's `os.walk` as the walker (39 ms, 7,012
  renames) I stopped it after 61 s, at 11.7 GB and still growing. At that rate, a walker that takes
  a tenth of a second would need more than 24 GB.
- README.md does say that a folder's rename costs memory for each path below it. But for trials it
  gives 0.5 GB a million changes, and 3 GB for a full minute of rounds.

### Bug 3: a good plan fails partway if it moves the current folder to another depth
```sh
mkdir -p tree/d tree/e
printf 'create file n\nrename d e/d\n' > plan
cd tree/d && walkcheck trial .. ../../plan ../../out -- find .
```

- **Right answer:** `legitimate`, as when the same trial is run from outside the tree. Linux allows
  the rename. Failing that, the trial should be refused with nothing changed.
- **It did:** it created `n`, printed `Limits: denied a write to "…/tree/d", because it contains
  the working folder` and `line 2: the change failed: "../d": access is denied`, and exited with 2.
  It's the same with absolute arguments. `rename d f` works.

### Known gaps that could hurt, for the owner to decide
I saw each of these. They're as README.md or NOTES.md says, unless noted.
- **Plain GNU `find` can be blamed for phantoms.** The plan renamed `d` to `e`, created and deleted
  a file in each of its 200 folders, and renamed it back. `find .` failed 2 trials of 20. A walker
  that holds a folder open reports new entries under the old name, and only NOTES.md says that
  those are phantoms. Should they be notes?
- **A replacement that wasn't logged can get an honest walker blamed.** On ext4, `rm a; touch a`
  gave `a` its old inode. With an empty log, a report without `a` got an omission, and not "no
  verdict".
- **So can two hard links that START lists with `-`.** A rename between them gave a false phantom.
- **A Python walker with a `multiprocessing` pool (spawn) got no verdict in 5 trials of 6,** for
  leaving processes running, though it waited for all its results. The ticket asks for that rule.
- **Emptying a folder, deleting it, creating it again and filling it, all in one tick, gets no
  verdict** with just 30 files and no race. `--in-order` answers at once.
- **A trial that's interrupted loses the end of its log.** After Ctrl-C, `delete a` had been made,
  and `out/log` was empty. There's no `final` then. Neither page mentions this.
- **`--timeout` doesn't limit the rehearsal.** A plan of 102 lines that shuffles hard links in a long
  cycle, with a billion rounds and `--timeout 2`, was still running after 20 s.
- **With `--files-only`, a path that a file and a symbolic link raced to isn't owed.** That's the
  first question in NOTES.md. It seems right to me.

## 2027-01-09, a second review, at 65c4260

Four more bugs, none of them a wrong verdict. The code is the same as for the review above.

### What I tried
- The evidence lines of 245,000 findings, from 13,500 random logs of up to 26 changes, against a
  model of my own. Most logs create and delete folders around their races. Timelines and findings
  all agreed, and I found no false line of evidence. In 20 findings my model wanted another line
  cited, but those that were printed seemed enough to settle the path.
- The reason for no verdict, on 17,000 good logs with one change to FINAL, and on 166,000 logs of 40
  copies with a line dropped or doubled. That led to bugs 6 and 7. A low `--effort` never crashed
  it, or gave another answer than "too many ways".
- 270,000 good logs without links, each copied 40 times in one shared folder. No cost multiplied.
- Real logs of ten jobs by 1 to 16 threads, such as lock files and atomic saves, with fine and
  coarse clocks.
- Missing permissions, as root without its exemption from file modes. Mounts, only by surveying
  /dev. Closed and full outputs, raw bytes in paths, the extreme times, and surveys of a tiny tree
  that keeps changing. All behaved properly.
- Not tried: a trial that crosses a mount, or one on overlayfs or a network file system.

### Bug 4: on a coarse clock, each finding's evidence quotes the whole log, even with `--in-order`
One writer saves 10,000 files by way of one temporary name, and its clock counts seconds. A real
writer did that within one tick. The walker misses one file, and then all of them.

```sh
: > start
for n in $(seq 10000); do echo "0 0 create file t"; echo "0 0 rename t f$n"; done > log
seq -f 'file - f%g' 10000 > final
{ echo 'begin 5'; seq -f '5 f%g' 2 10000; echo 'end 5'; } > report
walkcheck check --in-order start log report final | wc -l
printf 'begin 5\nend 5\n' > report
walkcheck check --in-order start log report final | wc -c
```

- **Right answer:** the omission of `f1` cites log lines 1 and 2. Only one order counts, and in it no
  other line decides `f1`. The spec asks for "the changes that prove it", and README.md says that
  the evidence doesn't grow with the rest of the log. NOTES.md counts changes that overlap as one
  toward its limit of ten, but these have a known order.
- **It did:** the one omission took 20,005 lines, such as `moves t to f5000`. The 10,000 omissions
  took 63 s and printed 11 GB. With a tick for each line, they take 0.04 s and 3 MB.
- A real log of that job in milliseconds gave 210 lines for one omission, and 229 MB for all.

### Bug 5: a thousand separate races get no verdict, if each has eight writers
Eight files race to each name. No two races share a path or overlap in time, and there are no links.

```sh
for n in $(seq 1000); do for w in $(seq 8); do echo "file $n$w t$n.$w"; done; done > start
for n in $(seq 1000); do for w in $(seq 8); do echo "${n}0 ${n}5 rename t$n.$w z$n"; done; done > log
for n in $(seq 1000); do echo "file ${n}1 z$n"; done > final
{ echo 'begin 20000'; seq -f '20000 z%g' 1000; echo 'end 20000'; } > report
walkcheck check start log report final
```

- **Right answer:** `legitimate`. Rule 8 of NOTES.md gives a thousand such races their verdict within
  ten seconds, at the default effort.
- **It did:** `no verdict: the log's changes overlap in too many ways to try them all`, with exit 3,
  after about 2 s. So did 150 races of ten writers, and 100,000 of four.
- Unlike in bug 1, the costs only add up: 500 races get their verdict, and so do all of them with
  `--effort 400000000`.

### Bug 6: it says that a true log "can't have happened", and blames an innocent line
The log is true, in the order of its lines. Afterward someone deleted `a`, and didn't log it.

```sh
printf 'file 1 a\nfile 2 b\n' > start
printf '0 5 rename a b\n0 5 rename b a\n10 15 create file b\n' > log
printf 'begin 20\n21 a\n21 b\nend 30\n' > report
echo 'file 3 b' > final
walkcheck check start log report final
```

- **Right answer:** `no verdict: the log doesn't explain the final tree`, naming `a`, as it prints
  with `--in-order`. The log can have happened: with `file 1 a` added to FINAL, the answer is
  `legitimate`. NOTES.md gives the reason of the order that got furthest, and this one makes all
  three changes.
- **It did:** `no verdict: the log can't have happened`, and `log line 3 (10 15 create file b): b
  already exists`. It never mentions `a`, so the lab would look for a fault in its logger. The exit
  code is rightly 3.
- It happened 20 times in the random logs, also with `isn't empty` and `doesn't exist`.

### Bug 7: one doubled line in a log of 42 gives "too many ways"
Forty files are created in a folder whose own `create` has a wide window. One line is there twice.

```sh
: > start
{ echo '0 99 create folder w'; seq -f '10 10 create file w/a%g' 20
  seq -f '8 12 create file w/b%g' 20; echo '8 12 create file w/b1'; } > log
{ echo 'folder - w'; seq -f 'file - w/a%g' 20; seq -f 'file - w/b%g' 20; } > final
walkcheck timeline start log final
```

- **Right answer:** `the log can't have happened`, since `w/b1 already exists`, at once. The other
  files have no part in it (rule 8 of NOTES.md). Without the last line, `--effort 0` is enough.
- **It did:** `too many ways`, after 7 s. It pointed at the line for `w/a4`, and advised a larger
  `--effort`. The exit code is rightly 3.

### Known gaps that could hurt, for the owner to decide
I saw each of these. They're as README.md or NOTES.md says.
- **Several writers with a clock in milliseconds often get no verdict.** Four real threads each
  saved 2,500 files by way of a temporary name of their own, and shared no path. Their joined log
  gave "too many ways", and has no true order for `--in-order`. In nanoseconds such a log takes
  0.1 s. Should README.md ask for a fine clock, or a log be able to say that each writer's lines
  are in order?
- **Sixteen real threads that keep replacing one file got "too many ways",** even in nanoseconds
  (32,000 lines, on four cores). Eight got their verdict.
- **Rotating a folder while two threads create and rename files in it got no verdict in 8 real runs
  of 10.** NOTES.md forbids renaming a folder while another call looks up a path through it, but
  README.md doesn't. The reason given was "too many ways". With more effort, the one that I
  followed up had a file in the wrong folder. Simulated logs with instant changes all passed.
