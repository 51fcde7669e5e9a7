// All that a merge or a drop checks before it copies anything: that no data has been lost with a
// missing or short file, and that it wouldn't add to a file that has a second hard link. The checks
// look at the files' sizes and links, and read no cluster.
import io
import ./catalog { Catalog }
import ./data_files { DataFiles }
import ./extents { FileId }
import ./family_files
import ./merge_plan
import ./refusal { Refusal }
import ./rehearsal { Rehearsal }

// A merge has just one fold, so it can leave lost data to be found as that's copied.
pub fn check_merge(folder: io.Folder, family: Catalog, plan: merge_plan.Plan) {
  check_keeper_unlinked(folder, family, plan.folded, plan.folded[plan.keeper])
}

// A dry run copies nothing, so it has to look for what the copying would find.
pub fn check_merge_dry_run(folder: io.Folder, family: Catalog, plan: merge_plan.Plan) {
  check_merge(folder, family, plan)
  check_nothing_lost(folder, family, plan.folded, plan.folded[plan.keeper])
}

// A drop may have hundreds of folds, so it checks them all first, just as its dry run does. It
// fails if dropping the layers one by one would find data lost, or else if one of `folds` would
// fail.
pub fn rehearse_drop(
  folder: io.Folder,
  family: Catalog,
  gone: [Size],
  folds: [List<Size>],
) -> Rehearsal {
  proved require family.are_apart(gone)

  // Once a disk has had a turn, its data has been checked, and its trial table no longer says where
  // that is.
  var checked = Set<FileId>()
  rehearsed = rehearsal.rehearse(family, gone, (trial, plan) => {
    for order, heir in plan.heirs {
      check_nothing_lost(
        folder,
        trial,
        [heir.disk, plan.layer],
        plan.keeper(order),
        except: checked,
      )
    }

    for heir in plan.heirs { checked.add(trial.layers[heir.disk].file) }
  })

  for folded in folds {
    keeper = rehearsed.keepers[folded[0]]
    check_keeper_unlinked(folder, family, folded, keeper)

    // A fold of a disk and one layer was checked whole at its turn.
    took_several_turns = folded.size > 2
    if took_several_turns { check_nothing_lost(folder, family, folded, keeper) }
  }

  rehearsed
}

fn check_keeper_unlinked(folder: io.Folder, family: Catalog, folded: [Size], keeper: Size) {
  name = family_files.data_name(family.layers[keeper].file)
  if family_files.is_linked(folder, name) and needs_of(family, folded, keeper).adds_in_place {
    fail Refusal.has_hard_link(name)
  }
}

fn check_nothing_lost(
  folder: io.Folder,
  family: Catalog,
  folded: [Size],
  keeper: Size,
  except: Set<FileId> = Set(),
) {
  files = DataFiles(folder, family.geometry)
  for file, count in needs_of(family, folded, keeper).slots {
    if not except.has(file) { files.check_slots(file, count) }
  }
}

// What `fold.gather` would need of the data files.
data Needs {
  slots: Map<FileId, Int>,  // how many each file has to have
  adds_in_place: Bool,      // whether it would write to the file that the keeper has now
}

fn needs_of(family: Catalog, folded: [Size], keeper: Size) -> Needs {
  var slots = Map<FileId, Int>()
  for (start, end) in family.windows(folded, 0, family.clusters) {
    for extent in family.view(folded, start, end).extents {
      :stored(shift) = extent.source.content else continue
      edit count = slots.get_or_insert(extent.source.file, 0)
      count = max(count, extent.end + shift)
    }
  }

  // `Draft.open` is only reached if there's something to copy. It makes a new file if the keeper
  // stores nothing. Otherwise the file has to be whole, even where its clusters are hidden.
  own = family.own(keeper)
  if slots.all((file, _) => file == own.file) { return Needs { slots, adds_in_place: false } }
  held = own.totals().slots
  slots[own.file] = held
  Needs { slots, adds_in_place: held > 0 }
}
