# Notes

## Open questions
SPEC.md is a brief, so these were decided here. Each could go another way.

- **May a disk be written while layers stand on it?** No. The write would show through in those
  layers and spoil them, so it's refused. Make a new layer and write to that.
- **Which disk survives a merge?** The upper one, under its own name, whichever way the data went.
  The layers that were folded into it are gone, even a base, unless another layer depends on them.
- **Is a merge refused when the parent is shared?** No. It goes upward, and the parent stays for
  the others.
- **May a different base have a different size?** No. All disks in a folder have one size and one
  cluster size.
- **Should the data have checksums?** It has none, so altered bytes are read without warning. So are
  the wrong clusters, if an older catalog is put back beside newer data files, or one is forged to
  share a slot. A checksum for each cluster would catch those, but needs a new format and a much
  larger catalog.
- **Should a write fail if its input file changes at all?** It only fails if it finds the file too
  short. So one that's rewritten in place, like the image of a running machine, can give the disk a
  mix of old and new bytes, as it would with `cp`.
- **Should a write be told how long its piped input is?** It isn't, so if the program that feeds it
  dies, the part that arrived is written. A `--length` option could refuse that.
- **Should `remove` work on a full file system?** It fails, since it needs room for a new catalog.
  Zeroing the whole disk first frees its data, unless the journal is full too.

## Rules that must always hold
1. A disk reads back what was last written to it. Anything else comes from the nearest layer
   beneath that has the cluster, and is zeros if none has.
2. A cluster that was zeroed hides everything beneath it.
3. Merging or changing a base never alters what any surviving disk reads.
4. A layer is never merged downward into a parent that other layers still depend on.
5. Of the safe directions, a merge takes the one that copies least.
6. A command happens completely or not at all, even if it's killed, the power fails or another
   command runs at the same time.
7. Reads stay quick through deep chains.
8. No two clusters share a slot of a file, and new data never goes over a slot that's in use.

## Other rules
- A disk is whole sectors, up to 1E. A cluster is whole sectors, up to 64M, and needn't divide the
  disk's size.
- A name is one printable word that doesn't start with a dash.
- Reads and writes may start and end at any byte. One that goes past the end is refused whole.
- A write is refused if its input is the family's catalog or the disk's own data file.
- A cluster that's written as all zeros counts as zeroed, and takes no room.
- A merge's cost is the stored clusters that it copies. Hidden and zeroed ones are free. In a tie, the
  higher layer's file is kept.
- A merge fails, and removes nothing, if data that shows through the folded layers has been lost
  with a missing or short file.
- A rebase compares bytes, and leaves out clusters that are the same on the new parent. It zeroes
  those that only the new parent has. A disk can't be moved onto itself or onto a layer above it.
- Overwritten data keeps its room until the change is saved, so a layer's file can reach twice the
  disk's size. Freed room is reused, but it's only given back when it's at the end of the file.
- The room that a killed command took is given back by the next change to any disk.
- Piped input of over 256K is first saved in the family's folder, so it needs that much room again.
- A command stays with the folder that it opened, even if that's renamed or a link to it is changed.
  FOLDER may be a link, but the catalog and the data files may not.
- Changes wait for each other and for running reads. `list` and `map` never wait.
- A merge or a rebase prints its summary after it's saved, so it stands even if that output is lost.
- In a family's folder, files named like `7.clusters` or `.incoming-…` are removed if no layer uses
  them. Other files are left alone.
- A family that an earlier version saved still opens. Its first change saves the catalog in today's
  format, which earlier versions report as damaged.
- A write takes as many bytes as its input file had at first, and fails if they're no longer there.
- `init` counts a folder as empty if it has only hidden files.
