# Notes

## Open questions
SPEC.md and the tickets leave these open, so they were decided here. Each could go another way.

- **Is finding a thin image's holes worth a slower start for every command?** It was taken to be.
  Stet can't ask the system for holes, so a write asks through `perl`, and a Stet program that can
  start another takes about 0.5 ms longer to start. That's a fifth more on `slow/load.py`, which is
  mostly small commands. Taking out `holes.ask_system` wins it back, and needs no perl. A thin image
  of 1T would then take minutes, though it would hold up no other command.
- **May a disk be written while layers stand on it?** No. The write would show through in those
  layers and spoil them, so it's refused. Make a new layer and write to that.
- **Which disk survives a merge?** The upper one, under its own name, whichever way the data went.
  The layers that were folded into it are gone, even a base, unless they're checkpoints or another
  layer depends on them.
- **Is a merge refused when the parent is shared?** No. It goes upward, and the parent stays for
  the others.
- **May a different base have a different size?** No. All disks in a folder have one size and one
  cluster size.

## Rules that must always hold
1. A disk reads back what was last written to it. Anything else comes from the nearest layer
   beneath that has the cluster, and is zeros if none has.
2. A cluster that was zeroed hides everything beneath it.
3. Merging or changing a base never alters what any surviving disk reads.
4. A layer is never merged downward into a parent that other layers still depend on.
5. Of the safe directions, a merge takes the one that copies least. A drop takes those that copy
   least in total for each layer alone, at its turn.
6. A command happens completely or not at all, however many layers it changes, even if it's killed,
   the power fails or another command runs at the same time.
7. Reads stay quick through deep chains.
8. No two clusters share a slot of a file, and new data never goes over a slot that's in use. A slot
   is in use until the command that frees it has been saved.
9. A checkpoint always reads as it did when it was taken, until it's removed or dropped by name. So
   it's never written, zeroed or reverted, and a merge never goes down into it or removes it.
10. A snapshot or a drop never alters what any surviving disk reads, and a revert alters only its
    own disk.
11. A dry run prints what the command would, and is refused when it would be. It reads no cluster
    data and changes no file.
12. No command changes what another folder's disks read. So a file that has a second hard link is
    never written to or shortened.
13. A copy of the folder that's taken under a shared lock on it (`flock -s FOLDER`) is exact. So
    every change waits for that lock before it touches the catalog or a data file.
14. No command makes a file that's more open than the family's catalog, even briefly.
15. A write leaves the same bytes, map and counts whether or not its input has holes. A part of the
    input is only skipped if the system says that it's a hole, or it has been read as zeros.

## Other rules
- A disk is whole sectors, up to 1E. A cluster is whole sectors, up to 64M, and needn't divide the
  disk's size.
- A name is one printable word that doesn't start with a dash.
- Reads and writes may start and end at any byte. One that goes past the end is refused whole.
- A write is refused if its input is the family's catalog or the disk's own data file.
- A cluster that's written as all zeros counts as zeroed, and takes no room.
- A merge's cost is the stored clusters that it copies. Hidden and zeroed ones are free. In a tie, the
  higher layer's file is kept.
- A drop's costs count as a merge's do. Each disk on the layer merges upward, except that the one
  that saves most, if any saves, goes down into the layer after the others. In a tie that's the
  first by name, and names sort by bytes.
- A drop of several layers prints the counts of dropping them one by one, but copies each cluster
  straight to the disks that are left, so it may copy fewer. It frees no room until it's done.
- An unknown name in a list of drops is refused before lost data is noticed.
- A merge or a drop fails, and changes nothing, if data that shows through the folded layers has
  been lost with a missing or short file, or if a file that it has to add to is short. In a list,
  that goes for each layer at its turn, and a file is short even if an earlier turn hid what it lost.
- A dry run notices lost data from the sizes of the files, and exits with 3 as the command would. It
  doesn't look at how much room the host has.
- `list` shows the disks on a parent in the order that they were made, so a new checkpoint comes
  after the others, and a snapshot can move its disk down the list.
- A checkpoint stays one when it's merged, rebased or detached, or the layer beneath it is dropped.
- A merge names the checkpoints that it folds, highest first, on a last line of their own, even if
  other layers depend on them too.
- A revert counts both the stored and the zeroed clusters that it discards.
- A rebase compares bytes, and leaves out clusters that are the same on the new parent. It zeroes
  those that only the new parent has. A disk can't be moved onto itself or onto a layer above it.
- Overwritten data keeps its room until the change is saved, so a layer's file can reach twice the
  disk's size. Freed room is reused, but it's only given back when it's at the end of the file.
- The room that a killed command took is given back by the next change to any disk.
- Piped input of over 256K is first saved in the family's folder, so it needs that much room again.
- A command stays with the folder that it opened, even if that's renamed or a link to it is changed.
  FOLDER may be a link, but the catalog and the data files may not.
- A change and its dry run are refused while the catalog has a second hard link, or if the change
  would write to a data file that has one. For a list of drops, only the files of the disks that are
  left count. A linked data file can still be removed, which leaves its other name as it is.
- The room at the end of a linked data file is given back once the link is gone, at the latest by
  the next change to that layer.
- A new data file gets the catalog's mode, group and ACL, whatever the umask, and its owner too if
  root makes it. If the user can't give it that group, it gets narrower permissions. Existing files
  keep theirs, and `init` follows the umask.
- Changes wait for each other and for running reads. A dry run counts as a read. `list` and `map`
  never wait.
- A change prints its summary after it's saved, so it stands even if that output is lost.
- In a family's folder, a change removes files named like `7.clusters` that no layer uses, and those
  like `.incoming-…` or `.catalog.f9928605e9a2ddd8.saving~`. Other files are left alone.
- A family that an earlier version saved still opens, with no checkpoints. Earlier versions report a
  family as damaged while it has a checkpoint, and the first version does after any change.
- A write takes as many bytes as its input file had at first, and fails if they're no longer there.
  A file that's rewritten in place meanwhile can give a mix of old and new bytes, as with `cp`.
- A write finds its input's holes before it waits for the lock, so data that's put in one after that
  is missed.
- If the program that feeds a write's pipe dies, the part that arrived is written.
- `remove` fails on a full file system, since it needs room for a new catalog. So do `snapshot`,
  `merge` and `drop`.
- `init` counts a folder as empty if it has only hidden files.
