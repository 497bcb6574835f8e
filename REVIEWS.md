# Reviews

## 2027-01-09, at 2f0a852

Three bugs, none of them a wrong verdict.

### What I tried
- About 69,000 random logs of up to 16 overlapping changes, against a model of my own that tries
  every order and time. Timelines, findings and exit codes all agreed, with and without
  `--files-only` and `--in-order`. I didn't compare the evidence lines.
- Some 128,000 random logs, each copied 60 or 300 times under separate names. That led to bug 1.
- Trials with 545 odd names, with symbolic links, devices and sticky folders, with TREE, PLAN and
  OUT named in many ways, with walkers that leave processes or threads, and with signals.
- Input from pipes, with CR LF, and cut short. A million files and a million changes took 4.6 s and
  1.1 GB.
- Not tried: mounts, and missing permissions, since everything ran as root.

### Bug 1: twenty separate races get no verdict, if each has a hard link
Each job writes a file, links it, races another file to one name, and later deletes its first name.
No two jobs share a path or a file.

```sh
: > start
for n in $(seq 20); do
  echo "0 1 create file a$n"; echo "0 1 create file b$n"; echo "2 3 link a$n t$n"
  echo "10 15 rename t$n z$n"; echo "10 15 rename b$n z$n"; echo "20 21 delete a$n"
done > log
for n in $(seq 20); do echo "file $n z$n"; done > final
{ echo 'begin 30'; seq -f '31 z%g' 20; echo 'end 40'; } > report
walkcheck check start log report final
```

- **Right answer:** `legitimate`, at once. Rule 8 of NOTES.md gives a thousand such races their
  verdict within ten seconds, and none of the ties that README.md lists is here.
- **It did:** `no verdict: the log's changes overlap in too many ways to try them all`, with exit 3,
  after 3.7 s and 0.7 GB. With 16 jobs it answers in 0.4 s, and with 18 in 1.6 s.
- It's the same with a real tree as FINAL, with `rename a$n k$n` in place of the delete, and with
  the races at separate times. With `create file t$n` in place of the link, a thousand take 0.1 s.

### Bug 2: a short trial that renames a large folder takes a minute and many gigabytes
```sh
mkdir -p tree/d
for n in $(seq 1000); do mkdir tree/d/$n; (cd tree/d/$n; touch $(seq 50)); done
printf 'rename d e\nrename e d\n' > plan
walkcheck trial tree plan out --rounds 100000 -- find .
```

- **Right answer:** `legitimate`, in seconds. The walk takes 33 ms, the log has about 3,000 lines
  in a known order, and every rename falls in the walk or just after it. This is the spec's own
  case, on a tree of the size that the ticket names.
- **It did:** it answered after 45 s and 6.9 GB. With Python's `os.walk` as the walker (39 ms, 7,012
  renames) I stopped it after 61 s, at 11.7 GB and still growing. At that rate, a walker that takes
  a tenth of a second would need more than 24 GB.
- README.md does say that a folder's rename costs memory for each path below it. But for trials it
  gives 0.5 GB a million changes, and 3 GB for a full minute of rounds.

### Bug 3: a good plan fails partway if it moves the current folder to another depth
```sh
mkdir -p tree/d tree/e
printf 'create file n\nrename d e/d\n' > plan
cd tree/d && walkcheck trial .. ../../plan ../../out -- find .
```

- **Right answer:** `legitimate`, as when the same trial is run from outside the tree. Linux allows
  the rename. Failing that, the trial should be refused with nothing changed.
- **It did:** it created `n`, printed `Limits: denied a write to "…/tree/d", because it contains
  the working folder` and `line 2: the change failed: "../d": access is denied`, and exited with 2.
  It's the same with absolute arguments. `rename d f` works.

### Known gaps that could hurt, for the owner to decide
I saw each of these. They're as README.md or NOTES.md says, unless noted.
- **Plain GNU `find` can be blamed for phantoms.** The plan renamed `d` to `e`, created and deleted
  a file in each of its 200 folders, and renamed it back. `find .` failed 2 trials of 20. A walker
  that holds a folder open reports new entries under the old name, and only NOTES.md says that
  those are phantoms. Should they be notes?
- **A replacement that wasn't logged can get an honest walker blamed.** On ext4, `rm a; touch a`
  gave `a` its old inode. With an empty log, a report without `a` got an omission, and not "no
  verdict".
- **So can two hard links that START lists with `-`.** A rename between them gave a false phantom.
- **A Python walker with a `multiprocessing` pool (spawn) got no verdict in 5 trials of 6,** for
  leaving processes running, though it waited for all its results. The ticket asks for that rule.
- **Emptying a folder, deleting it, creating it again and filling it, all in one tick, gets no
  verdict** with just 30 files and no race. `--in-order` answers at once.
- **A trial that's interrupted loses the end of its log.** After Ctrl-C, `delete a` had been made,
  and `out/log` was empty. There's no `final` then. Neither page mentions this.
- **`--timeout` doesn't limit the rehearsal.** A plan of 102 lines that shuffles hard links in a long
  cycle, with a billion rounds and `--timeout 2`, was still running after 20 s.
- **With `--files-only`, a path that a file and a symbolic link raced to isn't owed.** That's the
  first question in NOTES.md. It seems right to me.
