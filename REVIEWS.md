# Reviews

## 2027-01-07, at 4c9ad68
No bug was found.

### What was tried, on the built program
- About 1,600 random runs of 70 steps, against a model written afresh from the spec, the tickets and
  the notes. It checked the bytes, `map`, `list`, the summaries and the dry runs, with repeated
  names, ties, odd cluster sizes and a partial last cluster.
- Drops, merges and rebases with a data file lost or cut short. No disk gave wrong bytes or lost
  more, and each dry run exited as its command did.
- 1,803 runs with a kill, an I/O error or a full host at one system call, over nine commands that
  include a drop of a list in two orders. Each left the old state or the new. No power cut was tried.
- Eight callers at once, each writing, taking checkpoints and dropping lists.
- A disk piped into itself, half-read and closed standard input, a full output, links, a family
  inside a family, and names such as `help`, `a,b`, `..` and `日本`.
- A 1E disk, and a year of checkpoints on a 2G disk, dropped in both orders.

### For the owner to decide
None of these breaks a stated rule, but each could hurt a user. The worst is first.

1. **An older catalog that's put back gives wrong bytes, with no warning.** README.md names this gap.
   With 512-byte clusters, write `AAAA` to `vm`, copy `catalog`, write `BBBB` at 0 and `CCCC` at 512,
   and put the copy back. `read vm --length 4` prints `CCCC`, which was never there, and exits with
   0. The next change also deletes the data file of any disk that was made since the copy.
2. **A copy made with hard links isn't a copy.** Write `AAAA` to `vm`, take the checkpoint `cp`, and
   run `cp -al lab bak`. In `bak`, drop `cp` and make the same two writes. In `lab`, the checkpoint
   now reads `CCCC`. Symbolic links to a family's files are refused, but hard links aren't noticed.
3. **A read can hold off changes for good.** NOTES.md says that changes wait for reads. So on a 2M
   disk, `vdisk lab read vm | { sleep 1; vdisk lab create b && vdisk lab write b; }` hangs. New reads
   also go ahead of a waiting change: a write waited 11 s, until three loops of half-second reads
   had all stopped.
4. **A long list is much slower newest first, if many disks stand on it.** With 365 checkpoints of
   200 scattered 4K writes each, and 20 disks on the newest, a dry run took 34 s against 1.8 s
   oldest first. The drop took 42 s, which still beats the 64 s of separate drops. With 10 writes a
   night and 500 disks, the dry run took 34 s against 1.1 s.
5. **Exit code 3 doesn't always mean that nothing changed.** If the last sync fails, the command
   reports an error on the catalog and prints no summary, but its change is in place. Neither
   README.md nor NOTES.md says so, though NOTES.md does of a summary that's lost.
