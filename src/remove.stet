// Deletes a disk that nothing stands on. The store removes its file once the catalog is saved.
import ./catalog { Catalog, Name }

pub fn remove(edit family: Catalog, name: Name) {
  spec before = old family
  claim if fails { identical(family, before) }
  claim if before.is_consistent() { family.is_consistent() }
  claim if succeeds {
    before.find(name) returns disk
      and not before.has_dependents(disk)
      and family.is_rest_of(before, [disk])
  }

  disk = family.find(name)
  family.check_no_dependents(disk)
  family.take_out([disk])
}
