// Adds a layer that has no clusters yet, so it reads the same as its parent.
import ./catalog { Catalog, Name }
import ./packed

pub fn create(edit family: Catalog, name: Name, parent: Name?) {
  spec before = old family
  spec added = before.layers.size
  claim succeeds
    == (not before.has_disk(name) and if parent is some(beneath) { before.has_disk(beneath) })
  claim if fails { identical(family, before) }
  claim if before.is_consistent() { family.is_consistent() }
  claim if succeeds {
    family.layers.size == added + 1
      and family.record(added).name == name.bytes
      and not family.record(added).is_checkpoint
      and (every layer in 0..added { family.record(layer) == before.record(layer) })
      and (every cluster: Int { family.content(added, cluster) is none })
      and if parent is some(beneath) {
        before.find(beneath) returns found and family.layers[added].parent == found
      } else {
        family.layers[added].parent is none
      }
  }

  family.check_name_free(name)
  beneath: Size? = if parent is some(parent_name) { family.find(parent_name) } else { none }
  family.add(name, family.unused_file(), beneath, packed.empty(family.clusters))
}
