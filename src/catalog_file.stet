// Reads the file `catalog` in any version's format, and replaces it whole.
import io
import ./catalog { Catalog }
import ./damage { Damage }
import ./family_files { catalog_name, open_in_place }
import ./journal { Journal }
import ./old_catalog
import ./refusal { Refusal }

pub fn open(folder: io.Folder, to_write: Bool) -> io.File {
  (if to_write {
    open_in_place(folder, catalog_name)
  } else {
    folder.open(catalog_name)
  }) catch io.Error { reason: :missing, .. } {
    fail Refusal.no_family
  }
}

// The spare room lets a small change be added without moving the bytes.
fn read_bytes(file: io.File) -> List<u8> {
  var saved = List.filled(file.size() + 1024, u8(0))
  size = file.read_at(0, edit saved[..saved.size - 1024])
  saved.truncate(size)
  saved
}

// A catalog in the old format has no journal.
pub fn read(file: io.File) -> (Catalog, Journal?) { decode(read_bytes(file)) }

fn decode(take saved: List<u8>) -> (Catalog, Journal?) {
  if saved.starts_with(catalog.mark) {
    (family, found) = journal.decode(saved)
    return (family, found)
  }

  ((old_catalog.decode(saved) else fail Damage.bad_catalog).upgraded(), none)
}

// This needs no lock. A read that overlaps the writing of an entry can look like damage, so damage
// counts only if a second read finds the same bytes.
pub fn load(folder: io.Folder) -> Catalog {
  file = open(folder, to_write: false)
  (family, _) = read(file) catch Damage(_) { return load_at_rest(file) }
  family
}

fn load_at_rest(file: io.File) -> Catalog {
  var saved = read_bytes(file)
  loop {
    again = read_bytes(file)
    if again == saved { return decode(saved).0 }
    saved = again
  }
}

// Replaces the file in one step, with a dump and an empty journal.
pub fn save(folder: io.Folder, family: Catalog) {
  check_sound(family)
  folder.save(catalog_name, journal.encode(family))
}

pub fn check_sound(family: Catalog) {
  if not family.is_sound() { panic("a change would have left the catalog unsound") }
}
