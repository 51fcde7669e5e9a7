// The folder that holds a family. It has the file `catalog`, and a data file for each layer that
// stores clusters.
import io
import ./catalog { Catalog }
import ./extents { FileId }
import ./geometry { Geometry }
import ./refusal { Refusal }

pub type Damage = bad_catalog | short_file(FileId)

pub Damage is Shown {
  fn text(self) -> LogLine {
    match self {
      :bad_catalog => "the catalog is damaged"
      :short_file(file) => "the data file {data_name(file)} is too short"
    }
  }
}

fn data_name(file: FileId) -> Text { "{file}.clusters" }

pub fn data_path(folder: Path, file: FileId) -> Path { "{folder}/{data_name(file)}" }

pub fn init(folder: Path, geometry: Geometry) {
  io.make_folders(folder)
  _lock = io.lock("{folder}/")

  // An init that was killed can leave a hidden file.
  if io.list_names(folder).any(name => not name.starts_with(".")) { fail Refusal.folder_in_use }
  save(folder, Catalog { geometry })
}

// The catalog is replaced whole, so this needs no lock.
pub fn load(folder: Path) -> Catalog {
  saved = io.read("{folder}/catalog") catch io.Error { reason: :missing, .. } {
    fail Refusal.no_family
  }

  catalog.decode(saved) else fail Damage.bad_catalog
}

fn save(folder: Path, family: Catalog) {
  if not family.is_sound() { panic("a change would have left the catalog unsound") }
  io.save("{folder}/catalog", family.encode())
}

fn lock(folder: Path, shared: Bool) -> io.Lock {
  io.lock("{folder}/", shared: shared) catch io.Error { reason: :missing, .. } {
    fail Refusal.no_family
  }
}

// Keeps changes out while `work` reads the data files, since a change may reuse their slots.
pub fn inspect<E>(folder: Path, work: fn(Catalog) fails E) {
  _lock = lock(folder, shared: true)
  work(load(folder))
}

// Every command that changes a family goes through here. Saving the catalog is the one step that
// makes its change take effect.
pub fn change<T: Owned, E>(folder: Path, work: fn(edit Catalog) -> T fails E) -> T {
  _lock = lock(folder, shared: false)
  var family = load(folder)
  outcome = work(edit family)
  save(folder, family)
  outcome
}
