// Moves the disk's table and file to a new checkpoint, and leaves the disk an empty layer on that.
import ./catalog { Catalog, Name, Record }
import ./packed

pub fn snapshot(edit family: Catalog, disk_name: Name, name: Name) {
  spec before = old family
  spec added = before.layers.size
  claim succeeds == (before.find_changeable(disk_name) returns _ and not before.has_disk(name))
  claim if fails { identical(family, before) }
  claim if before.is_consistent() { family.is_consistent() }
  claim if succeeds {
    before.find(disk_name) returns disk
      and family.layers.size == added + 1
      and family.record(added)
        == Record { ..before.record(disk), name: name.bytes, is_checkpoint: true }
      and family.record(disk).name == disk_name.bytes
      and family.record(disk).parent == added
      and not family.record(disk).is_checkpoint
      and (every cluster: Int { family.content(disk, cluster) is none })
      and every other in 0..added {
        other == disk or family.record(other) == before.record(other)
      }
  }

  // The disk finds each of its clusters in the same slot of the same file as it did.
  claim if succeeds {
    before.find(disk_name) returns disk and every cluster: Int {
      family.supplier([disk, added], cluster) == before.supplier([disk], cluster)
    }
  }

  disk = family.find_changeable(disk_name)
  family.check_name_free(name)
  (layer, new_file) = (family.layers[disk], family.unused_file())
  family.add(name, layer.file, layer.parent, copy family.own(disk).bytes, is_checkpoint: true)
  family.update(disk, new_file, family.layers.size - 1, packed.empty(family.clusters))
}
