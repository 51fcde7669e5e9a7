# Notes

## Rules that must always hold
1. A disk reads back what was last written to it. Anything else comes from the nearest layer
   beneath that has the cluster, and is zeros if none has. A cluster that was zeroed hides
   everything beneath it.
2. A merge, a change of base, a snapshot or a drop never alters what any surviving disk reads. A
   write, a zero or a revert alters only its own disk, so it's refused while layers stand on that.
3. A checkpoint always reads as it did when it was taken, until it's removed or dropped by name. So
   it's never written, zeroed or reverted, and a merge never goes down into it or removes it.
4. A layer is never merged downward into a parent that other layers still depend on. Of the safe
   directions, a merge takes the one that copies least. A drop takes those that copy least in total
   for each layer alone, at its turn.
5. A command happens completely or not at all, however many layers it changes, even if it's killed,
   the power fails or another command runs at the same time.
6. No two clusters share a slot of a file, and new data never goes over a slot that's in use. A slot
   is in use until the command that frees it has been saved.
7. Reads stay quick through deep chains.
8. A dry run prints what the command would, and is refused when it would be. It reads no cluster
   data and changes no file.
9. No command changes what another folder's disks read. So a file that has a second hard link is
   never written to or shortened.
10. A copy of the folder that's taken under a shared lock on it (`flock -s FOLDER`) is exact. So
    every change waits for that lock before it touches the catalog or a data file.
11. No command makes a file that's more open than the family's catalog, even briefly.
12. A write leaves the same bytes, map and counts whether or not its input has holes. A part of the
    input is only skipped if the system says that it's a hole, or it has been read as zeros.
13. The only program that's ever started is perl, with the fixed script that lists holes and the
    input's size.

## Other rules
### Disks and their bytes
- A disk is whole sectors, up to 1E. A cluster is whole sectors, up to 64M, and needn't divide the
  disk's size.
- A name is one printable word that doesn't start with a dash.
- Reads and writes may start and end at any byte. One that goes past the end is refused whole.
- A cluster that's written as all zeros counts as zeroed, and takes no room.
- A checkpoint stays one when it's merged, rebased or detached, or the layer beneath it is dropped.
- A rebase compares bytes, and leaves out clusters that are the same on the new parent.

### A write's input
- A write is refused if its input is the family's catalog or the disk's own data file.
- A write takes its input file's size and holes before it waits for the lock. It fails if that many
  bytes are no longer there, and misses data that's put in a hole later. A file that's rewritten in
  place meanwhile can give a mix of old and new bytes, as with `cp`.
- Piped input of over 256K is first saved in the family's folder, so it needs that much room again.
  If the program that feeds the pipe dies, the part that arrived is written.

### Merges and drops
- The cost of a merge or a drop is the stored clusters that it copies. Hidden and zeroed ones are
  free. In a tie, a merge keeps the higher layer's file.
- Each disk on a dropped layer merges upward, except that the one that saves most, if any saves,
  goes down into the layer after the others. In a tie that's the first by name, and names sort by
  bytes.
- A merge or a drop fails, and changes nothing, if data that shows through the folded layers has
  been lost with a missing or short file, or if a file that it has to add to is short. In a list of
  drops, that goes for each layer at its turn, and a file is short even if an earlier turn hid what
  it lost. An unknown name in the list is refused first.
- A dry run notices lost data from the sizes of the files, and exits with 3 as the command would. It
  doesn't look at how much room the host has.

### What's printed
- `list` shows the disks on a parent in the order that they were made, so a new checkpoint comes
  after the others, and a snapshot can move its disk down the list.
- A merge names the checkpoints that it folds, highest first, on a last line of their own, even if
  other layers depend on them too.
- A revert counts both the stored and the zeroed clusters that it discards.
- A change prints its summary after it's saved, so it stands even if that output is lost.

### The folder and its files
- `init` counts a folder as empty if it has only hidden files.
- A command stays with the folder that it opened, even if that's renamed or a link to it is changed.
  FOLDER may be a link, but the catalog and the data files may not.
- Changes wait for each other. A dry run takes its turn as a read does, and `list` and `map` never
  wait.
- Overwritten data keeps its room until the change is saved, so a layer's file can reach twice the
  disk's size. Freed room is reused, but it's only given back when it's at the end of the file.
- The next change to any disk gives back the room that a killed command took. The only files that
  it removes are those named like `7.clusters` that no layer uses, and those like `.incoming-…` or
  `.catalog.f9928605e9a2ddd8.saving~`.
- A data file that has a second hard link can still be removed, which leaves its other name as it
  is. The room at its end is given back once the link is gone, at the latest by the next change to
  that layer. A list of drops is only refused for links to the files of the disks that are left.
- A new data file gets the catalog's group and ACL as well as its mode, and its owner too if root
  makes it. If the user can't give it that group, it gets narrower permissions.
- Versions from before checkpoints report a family as damaged while it has one, and the first
  version does after any change.
