# Reviews

## 2027-01-07, at 4c9ad68
No bug was found.

### What was tried, on the built program
- About 1,600 random runs of 70 steps, against a model written afresh from the spec, the tickets and
  the notes. It checked the bytes, `map`, `list`, the summaries and the dry runs, with repeated
  names, ties, odd cluster sizes and a partial last cluster.
- Drops, merges and rebases with a data file lost or cut short. No disk gave wrong bytes or lost
  more, and each dry run exited as its command did.
- 1,803 runs with a kill, an I/O error or a full host at one system call, over nine commands that
  include a drop of a list in two orders. Each left the old state or the new. No power cut was tried.
- Eight callers at once, each writing, taking checkpoints and dropping lists.
- A disk piped into itself, half-read and closed standard input, a full output, links, a family
  inside a family, and names such as `help`, `a,b`, `..` and `日本`.
- A 1E disk, and a year of checkpoints on a 2G disk, dropped in both orders.

### For the owner to decide
None of these breaks a stated rule, but each could hurt a user. The worst is first.

1. **An older catalog that's put back gives wrong bytes, with no warning.** README.md names this gap.
   With 512-byte clusters, write `AAAA` to `vm`, copy `catalog`, write `BBBB` at 0 and `CCCC` at 512,
   and put the copy back. `read vm --length 4` prints `CCCC`, which was never there, and exits with
   0. The next change also deletes the data file of any disk that was made since the copy.
2. **A copy made with hard links isn't a copy.** Write `AAAA` to `vm`, take the checkpoint `cp`, and
   run `cp -al lab bak`. In `bak`, drop `cp` and make the same two writes. In `lab`, the checkpoint
   now reads `CCCC`. Symbolic links to a family's files are refused, but hard links aren't noticed.
3. **A read can hold off changes for good.** NOTES.md says that changes wait for reads. So on a 2M
   disk, `vdisk lab read vm | { sleep 1; vdisk lab create b && vdisk lab write b; }` hangs. New reads
   also go ahead of a waiting change: a write waited 11 s, until three loops of half-second reads
   had all stopped.
4. **A long list is much slower newest first, if many disks stand on it.** With 365 checkpoints of
   200 scattered 4K writes each, and 20 disks on the newest, a dry run took 34 s against 1.8 s
   oldest first. The drop took 42 s, which still beats the 64 s of separate drops. With 10 writes a
   night and 500 disks, the dry run took 34 s against 1.1 s.
5. **Exit code 3 doesn't always mean that nothing changed.** If the last sync fails, the command
   reports an error on the catalog and prints no summary, but its change is in place. Neither
   README.md nor NOTES.md says so, though NOTES.md does of a summary that's lost.

## 2027-01-07, a second review, at 1ad3290
Two bugs were found. Neither loses data or gives wrong bytes.

### Bugs
1. **Writing a sparse image takes minutes, and holds up the whole family.** A thin raw image is an
   ordinary input for a base.

       head -c 1M /dev/urandom > thin.img; truncate -s 1T thin.img
       vdisk lab init --size 1T; vdisk lab create base
       vdisk lab write base thin.img

   This should take seconds at most, since the file has 1M of data. `cp` copies it in 4 ms, and
   `zero base --length 1T` with a write of that 1M gives the same disk in 9 ms. The write took 371 s
   on a busy machine, and on an idle one it was stopped unfinished at 240 s. Its result is right. At
   100G it took 34 s, and a one-byte read of another disk waited 33 s for it.
2. **A killed command can leave a file that the next change doesn't clear (minor).** On a family
   with one disk, `vm`:

       strace -e inject=renameat:signal=KILL vdisk lab snapshot vm cp
       echo x | vdisk lab write vm; ls -A lab

   NOTES.md says that the room a killed command took is given back by the next change to any disk.
   But `.catalog.….saving~`, a whole catalog, was still there after that write, a `create` and a
   `zero`. A later `snapshot` removed it, and repeated kills left just the one.

### For the owner to decide
These are in addition to the first review's. The worst is first.

1. **A copy of the whole folder can be wrong, with no warning, if it's made during changes.**
   README.md says only to back the folder up as a whole. Fill a disk with 250 different 64K clusters,
   and keep writing random ones again with the same bytes, so the disk never changes. Of 50 copies by
   `cp -r lab bak`, 14 read other bytes, and exited with 0. With `flock -s lab cp -r lab bak`, all
   50 were right, but no document mentions that.
2. **Making a family's files private doesn't last.** Write `secret` to `vm`, take a checkpoint, run
   `chmod 600 lab/*`, and write a byte at 100. With a umask of 022, the new data file is readable by
   all and has `secret` in it, while the catalog stays private.
3. **Dropping a checkpoint may free no room.** Fill a 200M disk, take a checkpoint and rewrite 90M.
   The folder takes 290M both before and after the drop, since the direction that copies least keeps
   the hidden clusters' room. With all but the first cluster zeroed, it still takes 200M. NOTES.md
   allows this, but a lab that clears out checkpoints is likely to be after room.
4. **A long list is slow oldest first, if the base is in many pieces.** The base was 4G in 512-byte
   clusters, with runs of 1 to 12 of data between 1 to 4 blank ones, under 365 checkpoints of 10
   writes each. A dry run took 47 s, against 0.4 s newest first. The drop took 43 s, and separate
   drops 62 s. So with the first review's fourth point, neither order is always quick.
5. **A command that has waited about 10 s for another gives bad advice.** It prints `waiting for the
   lock on lab: end the run that has it`, and a remark on WASI, though the other run is healthy.

### What else was tried, on the built program
- 46,759 power cuts, replayed from the system calls of random commands, a third of them set to be
  killed. Each kept a random part of the sectors, sizes and names that weren't synced. Every cut
  left a state that the commands allow, and lost no finished change. With the data syncs ignored,
  the replay did find a fault.
- 298 random runs of 50 steps against whole images, with tables of thousands of ranges, clusters of
  up to 1M and names of up to 70,000 bytes. Three earlier versions (17b7362, f405e25 and 9f6fa9e)
  handed their families on partway. Each drop of a list printed and listed the same as separate
  drops by the version before lists.
- Each bit of a catalog's snapshot and entries flipped, the file cut at each of their bytes, and
  each sector wiped. Each exited with 3 or read the same.
- Input from a half-read file, a FIFO, a socket, a reset connection, a non-blocking pipe, `/proc`
  and `/sys`. Output to a terminal and a non-blocking pipe, and closed output and error streams.
- Signals, a snapshot and a new layer during a piped write, a sync that takes 70 s, a limit on file
  size, empty arguments and a misplaced `--dry-run`.
- Clusters of 64M, and a chain of 13,777 checkpoints, which read in 0.14 s and dropped in 17 s. A
  read through 400 layers works with `ulimit -n 256`, and exits with 3 at 128.
