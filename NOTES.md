# Notes

## Open questions
SPEC.md is a brief, so these were decided here. Each could go another way.

- **May a disk be written while layers stand on it?** No. The write would show through in those
  layers and spoil them, so it's refused. Make a new layer and write to that.
- **Which disk survives a merge?** The upper one, under its own name, whichever way the data went.
  The layers that were folded into it are gone, even a base, unless another layer depends on them.
- **Is a merge refused when the parent is shared?** No. It goes upward, and the parent stays for
  the others.
- **May a different base have a different size?** No. All disks in a folder have one size and one
  cluster size.

## Rules that must always hold
1. A disk reads back what was last written to it. Anything else comes from the nearest layer
   beneath that has the cluster, and is zeros if none has.
2. A cluster that was zeroed hides everything beneath it.
3. Merging or changing a base never alters what any surviving disk reads.
4. A layer is never merged downward into a parent that other layers still depend on.
5. Of the safe directions, a merge takes the one that copies least.
6. A command happens completely or not at all, even if it's killed, the power fails or another
   command runs at the same time.
7. Reads stay quick through deep chains.
