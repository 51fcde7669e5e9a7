// Deletes layers, and leaves the disks that stood on them as dropping them one by one would.
//
// Only the rehearsal goes one by one. The data goes straight to the disks that are left, and into
// slots that are free in the saved catalog. Copying at each turn would reuse slots that an earlier
// turn had freed, which the saved catalog still points to.
import file_details
import io
import ./catalog { Catalog, Name, renumbered }
import ./drop_plan { saved_by }
import ./extents { FileId }
import ./fold
import ./preflight
import ./rehearsal { Dropped, Rehearsal, are_keepers }

// Whether `after` is `before` without the layers in `gone`. Each disk that stood on one is as a
// merge with those beneath it would leave it, and every other keeps its name, its table, its file
// and its parent.
spec fn is_dropped(before: Catalog, after: Catalog, gone: [Size]) -> Bool {
  after.layers.size == renumbered(before.layers.size, gone)
    and every disk in 0..before.layers.size {
      if is_heir(before, gone, disk) {
        any folded: List<Size> {
          is_fold(before, gone, folded)
            and folded[0] == disk
            and fold.has_merged_disk(before, after, folded, gone)
        }
      } else {
        gone.has(disk) or after.has_at(renumbered(disk, gone), before.record(disk).renumbered(gone))
      }
    }
}

// Whether the disk is left, and its parent is gone.
spec fn is_heir(family: Catalog, gone: [Size], disk: Size) -> Bool {
  require disk < family.layers.size

  not gone.has(disk) and family.layers[disk].parent is some(parent) and gone.has(parent)
}

// Whether these are an heir and all the layers between it and the next one that's left.
spec fn is_fold(family: Catalog, gone: [Size], folded: [Size]) -> Bool {
  family.is_descent(folded)
    and is_heir(family, gone, folded[0])
    and (every depth in 1..folded.size { gone.has(folded[depth]) })
    and if family.layers[folded[folded.size - 1]].parent is some(parent) { not gone.has(parent) }
}

// Whether there's one fold for each heir, in order, and no other.
spec fn are_folds(family: Catalog, gone: [Size], folds: [List<Size>]) -> Bool {
  (every folded in folds { is_fold(family, gone, folded) })
    and (every later in 0..folds.size {
      every earlier in 0..later { folds[earlier][0] < folds[later][0] }
    })
    and every disk in 0..family.layers.size {
      if is_heir(family, gone, disk) {
        any folded in folds { folded[0] == disk }
      }
    }
}

// The file that a disk has once the layers are gone.
spec fn file_left(after: Catalog, gone: [Size], disk: Size) -> FileId? {
  after.layers.get(renumbered(disk, gone))?.file
}

// Whether each disk on the layer keeps its own file, apart from one that saves the most by taking
// the layer's, if any saves. No two can have that file, so no other choice copies less in total.
spec fn copies_least(before: Catalog, after: Catalog, layer: Size) -> Bool {
  require layer < before.layers.size

  every disk in 0..before.layers.size {
    if before.layers[disk].parent == layer {
      saving = saved_by(before, layer, disk)
      (saving <= 0 and file_left(after, [layer], disk) == before.layers[disk].file)
        or (saving > 0 and any best in 0..before.layers.size {
          before.layers[best].parent == layer
            and file_left(after, [layer], best) == before.layers[layer].file
            and saving <= saved_by(before, layer, best)
            and (disk == best or file_left(after, [layer], disk) == before.layers[disk].file)
        })
    }
  }
}

proof fn best_copy_least(
  before: Catalog,
  after: Catalog,
  gone: [Size],
  folds: [List<Size>],
  keepers: [Size],
) {
  require gone.size == 1, gone[0] < before.layers.size, keepers.size == before.layers.size
  require are_folds(before, gone, folds), are_keepers(keepers, gone)
  require before.layers[gone[0]].parent != gone[0]
  require rehearsal.are_best(before, gone[0], range_list(0, keepers.size), keepers)
  require every folded in folds {
    file_left(after, gone, folded[0]) == before.layers[keepers[folded[0]]].file
  }

  claim copies_least(before, after, gone[0])

  prove every disk in 0..before.layers.size {
    if before.layers[disk].parent == gone[0] {
      is_heir(before, gone, disk)
        and file_left(after, [gone[0]], disk) == before.layers[keepers[disk]].file
    }
  }
}

// Whether there's a table for each of the first folds, with just the clusters that it has to have.
spec fn are_gathered(
  family: Catalog,
  folds: [List<Size>],
  keepers: [Size],
  tables: [List<u8>],
) -> Bool {
  tables.size <= folds.size and every done in 0..tables.size {
    folds[done].first() is some(disk)
      and keepers.get(disk) is some(keeper)
      and fold.is_gathered(family, folds[done], keeper, tables[done])
  }
}

// All the copying goes to free slots, and comes before any change to the catalog.
pub fn drop(folder: io.Folder, edit family: Catalog, names: [Name]) -> List<Dropped> {
  spec before = old family
  claim if fails { identical(family, before) }
  claim if succeeds and before.is_consistent() {
    family.is_consistent()
      and before.find_all(names) returns gone
      and is_dropped(before, family, gone)
      and if gone.size == 1 { copies_least(before, family, gone[0]) }
  }

  gone = family.find_all(names)
  folds = find_folds(family, gone)
  Rehearsal { turns, keepers } = preflight.rehearse_drop(folder, family, gone, folds)
  var tables = List<List<u8>>()
  for folded in folds {
    invariant if family.is_consistent() { are_gathered(family, folds, keepers, tables) }

    (own, _) = fold.gather(folder, family, folded, keepers[folded[0]])
    tables.push(own)
  }

  hand_over(edit family, gone, folds, keepers, tables)
  proof if before.is_consistent() and gone.size == 1 {
    best_copy_least(before, family, gone, folds, keepers)
  }

  turns
}

// Returns what `drop` would, or fails as it would, and reads no cluster.
pub fn preview(folder: io.Folder, family: Catalog, names: [Name]) -> List<Dropped> {
  claim never uses files except [io.Folder.open, io.File.size, file_details.metadata_in]

  gone = family.find_all(names)
  preflight.rehearse_drop(folder, family, gone, find_folds(family, gone)).turns
}

fn find_folds(family: Catalog, gone: [Size]) -> List<List<Size>> {
  proved require family.are_apart(gone)
  claim are_folds(family, gone, result)

  var folds = List<List<Size>>()
  for disk in 0..family.layers.size {
    invariant every folded in folds { is_fold(family, gone, folded) and folded[0] < disk }

    if fold_of(family, gone, disk) is some(folded) { folds.push(folded) }
  }

  folds
}

// It's none unless the disk is an heir.
fn fold_of(family: Catalog, gone: [Size], disk: Size) -> List<Size>? {
  proved require disk < family.layers.size and family.are_apart(gone)
  claim (result is not none) == is_heir(family, gone, disk)
  claim if result is some(folded) { is_fold(family, gone, folded) and folded[0] == disk }

  if gone.has(disk) { return none }
  var folded: List<Size> = [disk]
  while family.layers[folded[folded.size - 1]].parent is some(parent) and gone.has(parent) {
    invariant family.is_descent(folded) and folded[0] == disk

    folded.push(parent)
  }

  if folded.size > 1 { folded } else { none }
}

// Gives each heir its new table, file and parent, and takes out the layers.
fn hand_over(
  edit family: Catalog,
  gone: [Size],
  folds: [List<Size>],
  keepers: [Size],
  tables: [List<u8>],
) {
  proved require are_folds(family, gone, folds) and tables.size == folds.size
  proved require keepers.size == family.layers.size and are_keepers(keepers, gone)
  spec before = old family
  claim if before.is_consistent() and are_gathered(before, folds, keepers, tables) {
    family.is_consistent() and is_dropped(before, family, gone)
  }

  claim every folded in folds {
    file_left(family, gone, folded[0]) == before.layers[keepers[folded[0]]].file
  }

  for done, folded in folds {
    invariant family.layers.size == before.layers.size and family.clusters == before.clusters
    invariant every disk in 0..before.layers.size {
      family.record(disk) == before.record(disk)
        or any earlier in 0..done { folds[earlier][0] == disk }
    }

    invariant every earlier in 0..done {
      family.record(folds[earlier][0]) == catalog.Record {
        ..before.record(folds[earlier][0]),
        file: before.layers[keepers[folds[earlier][0]]].file,
        parent: before.layers[folds[earlier][folds[earlier].size - 1]].parent,
        own: tables[earlier],
      }
    }

    (disk, lowest) = (folded[0], folded[folded.size - 1])
    file = family.layers[keepers[disk]].file
    family.update(disk, file, family.layers[lowest].parent, tables[done])
  }

  family.take_out(gone)
}
