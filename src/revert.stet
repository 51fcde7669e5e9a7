// Discards a disk's own clusters. The store gives their room back once the catalog is saved.
import ./catalog { Catalog, Name }
import ./packed
import ./refusal { Refusal }

// `discarded` counts both stored and zeroed clusters.
pub data Reverted { to: Text, discarded: Int }

// Leaves the disk an empty layer on `to`, or else on its parent.
pub fn revert(edit family: Catalog, name: Name, to: Name?) -> Reverted {
  spec before = old family
  claim if fails { identical(family, before) }
  claim if before.is_consistent() { family.is_consistent() }
  claim if succeeds {
    before.find(name) returns disk
      and family.differs_only_in(before, disk)
      and (every cluster: Int { family.content(disk, cluster) is none })
      and if to is some(layer) {
        before.find(layer) returns found and found != disk and family.layers[disk].parent == found
      } else {
        family.layers[disk].parent is not none
          and family.layers[disk].parent == before.layers[disk].parent
      }
  }

  // No checkpoint is emptied, and no other disk can see the change.
  claim if succeeds {
    before.find(name) returns disk
      and not before.layers[disk].is_checkpoint
      and not family.has_dependents(disk)
  }

  disk = family.find_changeable(name)
  layer = family.layers[disk]
  parent = if to is some(other) {
    family.find(other)
  } else {
    layer.parent else fail Refusal.nothing_to_revert_to(name)
  }

  if parent == disk { fail Refusal.would_loop(name, name) }
  totals = family.own(disk).totals()
  family.update(disk, layer.file, parent, packed.empty(family.clusters))
  Reverted { to: family.name(parent), discarded: totals.stored + totals.zeroed }
}

// Returns what `revert` would, or fails as it would.
pub fn preview(family: Catalog, name: Name, to: Name?) -> Reverted {
  var trial = copy family
  revert(edit trial, name, to)
}
