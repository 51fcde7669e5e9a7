// The folder that holds a family. It has the file `catalog`, and a data file for each layer that
// stores clusters.
//
// A command opens the folder once, and reaches every file through that. If it went by the folder's
// path, a rename could take it into another family, whose lock it doesn't hold.
import io
import ./catalog { Catalog }
import ./cleanup
import ./damage { Damage }
import ./family_files { catalog_name, check_unlinked, open_in_place, sync_data }
import ./geometry { Geometry }
import ./journal { Journal, Status }
import ./old_catalog
import ./refusal { Refusal }

pub fn open(path: Path) -> io.Folder {
  io.Folder.open_to_edit(path) catch io.Error { reason: :missing, .. } { fail Refusal.no_family }
}

pub fn init(path: Path, geometry: Geometry) {
  folder = io.Folder.open_or_create(path)
  _lock = folder.lock()

  // An init that was killed can leave a hidden file.
  if folder.list_names().any(name => not name.starts_with(".")) { fail Refusal.folder_in_use }
  save(folder, Catalog(geometry))
}

fn open_catalog(folder: io.Folder, to_write: Bool) -> io.File {
  (if to_write {
    open_in_place(folder, catalog_name)
  } else {
    folder.open(catalog_name)
  }) catch io.Error { reason: :missing, .. } {
    fail Refusal.no_family
  }
}

// The spare room lets a small change be added without moving the bytes.
fn read_catalog(file: io.File) -> List<u8> {
  var saved = List.filled(file.size() + 1024, u8(0))
  size = file.read_at(0, edit saved[..saved.size - 1024])
  saved.truncate(size)
  saved
}

// A catalog in the old format has no journal.
fn decode(take saved: List<u8>) -> (Catalog, Journal?) {
  if saved.starts_with(catalog.mark) {
    (family, found) = journal.decode(saved)
    return (family, found)
  }

  ((old_catalog.decode(saved) else fail Damage.bad_catalog).upgraded(), none)
}

// This needs no lock. A read that overlaps the writing of an entry can look like damage, so damage
// counts only if a second read finds the same bytes.
pub fn load(folder: io.Folder) -> Catalog {
  file = open_catalog(folder, to_write: false)
  (family, _) = decode(read_catalog(file)) catch Damage(_) { return load_at_rest(file) }
  family
}

fn load_at_rest(file: io.File) -> Catalog {
  var saved = read_catalog(file)
  loop {
    again = read_catalog(file)
    if again == saved { return decode(saved).0 }
    saved = again
  }
}

fn save(folder: io.Folder, family: Catalog) {
  check_sound(family)
  folder.save(catalog_name, journal.encode(family))
}

fn check_sound(family: Catalog) {
  if not family.is_sound() { panic("a change would have left the catalog unsound") }
}

// Keeps changes out while `work` reads the data files, since a change may reuse their slots.
pub fn inspect<T: Owned, E>(folder: io.Folder, work: fn(Catalog) -> T fails E) -> T {
  _lock = folder.lock(shared: true)
  work(load(folder))
}

// Like `inspect`, for a dry run, which is refused when `change` would be.
pub fn preview<T: Owned, E>(folder: io.Folder, work: fn(Catalog) -> T fails E) -> T {
  _lock = folder.lock(shared: true)
  check_unlinked(folder, catalog_name)
  work(load(folder))
}

// The catalog's file, while the folder is locked for a change.
type Opened { file: io.File, journal: Journal? }

fn Opened.set_status(self, status: Status) {
  if @journal is some(found) { @file.write_at(found.next, [status.byte]) }
}

// Every command that changes a family goes through here. Saving an entry or a dump is the one
// step that makes its change take effect.
pub fn change<T: Owned, E>(folder: io.Folder, work: fn(edit Catalog) -> T fails E) -> T {
  // A change is only ever built on a catalog that's durable.
  claim before commit(_, _, _, _) { open_durable returned _ }

  // No command damages a table, or lets two clusters share a slot.
  claim before commit(_, _, changed, _) {
    any open_durable(_) returned found { not found.1.is_consistent() or changed.is_consistent() }
  }

  _lock = folder.lock()
  (opened, loaded) = open_durable(folder)
  var family = take loaded

  was_tidy = cleanup.is_tidy(folder, opened.journal)
  opened.set_status(:begun)
  outcome = work(edit family) catch e {
    reclaim_after_failure(folder)
    fail e
  }

  commit(folder, opened, family, was_tidy) catch e {
    reclaim_after_failure(folder)
    fail e
  }

  outcome
}

// A run that was killed may have put an entry or a dump in place without syncing it. If the
// slots that it freed were reused, a power cut could bring back a catalog that points to them.
fn open_durable(folder: io.Folder) -> (Opened, Catalog) {
  // Only a confirmed entry can vouch for the dump beneath it.
  claim if succeeds and result.0.journal?.stamp is none { io.Folder.sync(path: "") returned _ }
  claim if succeeds { result.0.journal?.status is not some(:written) }

  loop {
    file = open_catalog(folder, to_write: true)
    (family, found) = decode(read_catalog(file))
    if found?.status is not some(:written) {
      if found?.stamp is none { folder.sync() }
      return (Opened { file, journal: found }, family)
    }

    // After a sync has failed, another may succeed without writing anything. So this starts afresh.
    save(folder, family)
  }
}

fn commit(folder: io.Folder, opened: Opened, family: Catalog, was_tidy: Bool) {
  if opened.journal is some(found)
      and family.changed is :one(layer)
      and found.entry(family, layer, cleanup.stamp(folder)) is some(entry) {
    check_sound(family)

    // A link may have been made while the data was being written.
    check_unlinked(folder, catalog_name)
    opened.file.write_at(found.next, entry)
    sync_data(opened.file)
    {
      if was_tidy {
        cleanup.reclaim_layer(folder, family, layer)
      } else {
        cleanup.reclaim(folder, family)
      }

      opened.set_status(:confirmed)
    } catch e {
      cleanup.warn_of_unused_space("{e}")
    }
  } else {
    save(folder, family)
    cleanup.reclaim(folder, family) catch e { cleanup.warn_of_unused_space("{e}") }
  }
}

// A save that failed may still have happened, so this goes by the catalog that's there now.
fn reclaim_after_failure(folder: io.Folder) {
  {
    (opened, family) = open_durable(folder)
    cleanup.reclaim(folder, family)
    opened.set_status(:unused)
  } catch e {
    cleanup.warn_of_unused_space("{e}")
  }
}
