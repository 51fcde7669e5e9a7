// The folder that holds a family. It has the file `catalog`, and a data file for each layer that
// stores clusters.
import codec
import io
import ./catalog { Catalog }
import ./damage { Damage }
import ./extents { FileId }
import ./geometry { Geometry }
import ./old_catalog
import ./refusal { Refusal }

pub fn short_file(file: FileId) -> Damage { :short_file(data_name(file)) }

fn data_name(file: FileId) -> Text { "{file}.clusters" }

fn is_data_name(name: Str) -> Bool {
  name.cut('.').0.to_int() is some(file) and file >= 0 and name == data_name(file)
}

pub fn data_path(folder: Path, file: FileId) -> Path { "{folder}/{data_name(file)}" }

const scratch_prefix = ".incoming-"

// Returns a file that has no name, so it's gone once it's closed. It's in the family's folder since
// it may be as large as a disk.
pub fn scratch_file(folder: Path) -> io.File {
  path: Path = "{folder}/{scratch_prefix}{codec.hex(Random.bytes(16))}"
  file = io.create_new(path, replacing: none)
  io.remove(path, durable: false)
  file
}

pub fn init(folder: Path, geometry: Geometry) {
  io.make_folders(folder)
  _lock = io.lock("{folder}/")

  // An init that was killed can leave a hidden file.
  if io.list_names(folder).any(name => not name.starts_with(".")) { fail Refusal.folder_in_use }
  save(folder, Catalog(geometry))
}

// The catalog is replaced whole, so this needs no lock.
pub fn load(folder: Path) -> Catalog {
  saved = io.read("{folder}/catalog") catch io.Error { reason: :missing, .. } {
    fail Refusal.no_family
  }

  if saved.starts_with(catalog.mark) { return catalog.decode(saved) }
  (old_catalog.decode(saved) else fail Damage.bad_catalog).upgraded()
}

fn save(folder: Path, family: Catalog) {
  if not family.is_sound() { panic("a change would have left the catalog unsound") }
  io.save("{folder}/catalog", family.snapshot())
}

fn lock(folder: Path, shared: Bool) -> io.Lock {
  io.lock("{folder}/", shared: shared) catch io.Error { reason: :missing, .. } {
    fail Refusal.no_family
  }
}

// Keeps changes out while `work` reads the data files, since a change may reuse their slots.
pub fn inspect<E>(folder: Path, work: fn(Catalog) fails E) {
  _lock = lock(folder, shared: true)
  work(load(folder))
}

// Every command that changes a family goes through here. Saving the catalog is the one step that
// makes its change take effect.
pub fn change<T: Owned, E>(folder: Path, work: fn(edit Catalog) -> T fails E) -> T {
  // A change is only ever built on a catalog that's durable.
  claim before save(_, _) { io.sync returned _ }

  _lock = lock(folder, shared: false)
  var family = load_durable(folder)
  outcome = work(edit family) catch e {
    reclaim_after_failure(folder)
    fail e
  }

  save(folder, family) catch e {
    reclaim_after_failure(folder)
    fail e
  }

  reclaim(folder, family) catch e { warn_of_unused_space("{e}") }
  outcome
}

// A run that was killed may have put its catalog in place without syncing that. If the slots that
// it freed were reused, a power cut could bring back an older catalog that still points to them.
fn load_durable(folder: Path) -> Catalog {
  family = load(folder)
  io.sync(folder)
  family
}

// A save that failed may still have happened, so this goes by the catalog that's there now.
fn reclaim_after_failure(folder: Path) {
  reclaim(folder, load_durable(folder)) catch e { warn_of_unused_space("{e}") }
}

// No disk is harmed by this, and the next change tries again.
fn warn_of_unused_space(cause: LogLine) { Log.line("vdisk: unused space wasn't freed: {cause}") }

// Cuts each data file after the last slot in use, and removes those that have none. That also
// clears up after runs that failed or were killed. `saved` has to be the durable catalog.
fn reclaim(folder: Path, saved: Catalog) {
  var needed = Map<Text, Int>()
  for position, layer in saved.layers {
    slots = saved.own(position).totals().slots
    if slots > 0 {
      needed[data_name(layer.file)] = slots * saved.geometry.cluster_size
    }
  }

  for entry in io.list(folder) {
    if not is_data_name(entry.name) and not entry.name.starts_with(scratch_prefix) { continue }
    path: Path = "{folder}/{entry.name}"
    match needed.get(entry.name) {
      none => io.remove(path, durable: false)
      some(size) => if entry.stat.size > size { io.open_to_write(path, create: false).resize(size) }
    }
  }
}
