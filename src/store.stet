// Takes turns with other commands on a family's folder, and makes each change all or nothing.
//
// A command opens the folder once, and reaches every file through that. If it went by the folder's
// path, a rename could take it into another family, whose lock it doesn't hold.
import io
import ./catalog { Catalog }
import ./catalog_file
import ./cleanup
import ./family_files { catalog_name, check_unlinked, sync_data }
import ./geometry { Geometry }
import ./journal { Journal, Status }
import ./refusal { Refusal }

pub fn open(path: Path) -> io.Folder {
  io.Folder.open_to_edit(path) catch io.Error { reason: :missing, .. } { fail Refusal.no_family }
}

pub fn init(path: Path, geometry: Geometry) {
  folder = io.Folder.open_or_create(path)
  _lock = folder.lock()

  // An init that was killed can leave a hidden file.
  if folder.list_names().any(name => not name.starts_with(".")) { fail Refusal.folder_in_use }
  catalog_file.save(folder, Catalog(geometry))
}

// Keeps changes out while `work` reads the data files, since a change may reuse their slots. A dry
// run is refused when `change` would be.
pub fn inspect<T: Owned, E>(
  folder: io.Folder,
  is_dry_run: Bool = false,
  work: fn(Catalog) -> T fails E,
) -> T {
  _lock = folder.lock(shared: true)
  if is_dry_run { check_unlinked(folder, catalog_name) }
  work(catalog_file.load(folder))
}

// The catalog's file, while the folder is locked for a change.
type Opened { file: io.File, journal: Journal? }

fn Opened.set_status(self, status: Status) {
  if @journal is some(found) { @file.write_at(found.next, [status.byte]) }
}

// Every command that changes a family goes through here, in these steps:
//
// 1. It takes the lock, and makes sure that the catalog that it starts from is durable.
// 2. It marks the journal as begun, so that the next change clears up if this one is cut short.
// 3. `work` puts new data in free slots, syncs it and changes the catalog in memory.
// 4. It saves an entry or a dump. That's the one step that makes the change take effect.
// 5. Only then does it give back the room that was freed.
pub fn change<T: Owned, E>(folder: io.Folder, work: fn(edit Catalog) -> T fails E) -> T {
  // A change is only ever built on a catalog that's durable.
  claim before commit(_, _, _, _) { open_durable returned _ }

  // No command damages a table, or lets two clusters share a slot.
  claim before commit(_, _, changed, _) {
    any open_durable(_) returned found { not found.1.is_consistent() or changed.is_consistent() }
  }

  _lock = folder.lock()
  (opened, loaded) = open_durable(folder)
  var family = take loaded
  was_tidy = cleanup.is_tidy(folder, opened.journal)
  opened.set_status(:begun)
  outcome = work(edit family) catch e {
    reclaim_after_failure(folder)
    fail e
  }

  commit(folder, opened, family, was_tidy) catch e {
    reclaim_after_failure(folder)
    fail e
  }

  outcome
}

// A run that was killed may have put an entry or a dump in place without syncing it. If the slots
// that it freed were reused, a power cut could bring back a catalog that points to them.
fn open_durable(folder: io.Folder) -> (Opened, Catalog) {
  // Only a confirmed entry can vouch for the dump beneath it.
  claim if succeeds and result.0.journal?.stamp is none { io.Folder.sync(path: "") returned _ }
  claim if succeeds { result.0.journal?.status is not some(:written) }

  loop {
    file = catalog_file.open(folder, to_write: true)
    (family, found) = catalog_file.read(file)
    if found?.status is not some(:written) {
      if found?.stamp is none { folder.sync() }
      return (Opened { file, journal: found }, family)
    }

    // After a sync has failed, another may succeed without writing anything. So this starts afresh.
    catalog_file.save(folder, family)
  }
}

fn commit(folder: io.Folder, opened: Opened, family: Catalog, was_tidy: Bool) {
  if opened.journal is some(found)
      and family.changed is :one(layer)
      and found.entry(family, layer, cleanup.stamp(folder)) is some(entry) {
    catalog_file.check_sound(family)

    // A link may have been made while the data was being written.
    check_unlinked(folder, catalog_name)
    opened.file.write_at(found.next, entry)
    sync_data(opened.file)
    {
      if was_tidy {
        cleanup.reclaim_layer(folder, family, layer)
      } else {
        cleanup.reclaim(folder, family)
      }

      opened.set_status(:confirmed)
    } catch e {
      cleanup.warn_of_unused_space("{e}")
    }
  } else {
    catalog_file.save(folder, family)
    cleanup.reclaim(folder, family) catch e { cleanup.warn_of_unused_space("{e}") }
  }
}

// A save that failed may still have happened, so this goes by the catalog that's there now.
fn reclaim_after_failure(folder: io.Folder) {
  {
    (opened, family) = open_durable(folder)
    cleanup.reclaim(folder, family)
    opened.set_status(:unused)
  } catch e {
    cleanup.warn_of_unused_space("{e}")
  }
}
