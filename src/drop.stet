// Deletes a layer, after merging it with each disk that stands directly on it, as drop_plan
// decides.
import io
import ./catalog { Catalog, Name, renumbered }
import ./drop_plan { Plan, are_heirs_of, saved_by }
import ./extents { FileId }
import ./merge

// How one disk took over the layer's clusters. The counts are in clusters.
pub data Takeover { disk: Text, is_downward: Bool, copied: Int, upward_cost: Int }

// Whether `after` is `before` without the layer. Each disk that stood on it is as a merge with it
// would leave it, and every other keeps its name, its table, its file and its parent.
spec fn is_dropped(before: Catalog, after: Catalog, layer: Size) -> Bool {
  layer < before.layers.size
    and after.layers.size == renumbered(before.layers.size, [layer])
    and every disk in 0..before.layers.size {
      if before.layers[disk].parent == layer {
        merge.has_merged_disk(before, after, [disk, layer], [layer])
      } else {
        disk == layer
          or after.has_at(renumbered(disk, [layer]), before.record(disk).renumbered([layer]))
      }
    }
}

// The file that a disk has once the layer is gone.
spec fn file_left(after: Catalog, layer: Size, disk: Size) -> FileId? {
  after.layers.get(renumbered(disk, [layer]))?.file
}

// Whether each disk on the layer keeps its own file, apart from one that saves the most by taking
// the layer's, if any saves. No two can have that file, so no other choice copies less in total.
spec fn copies_least(before: Catalog, after: Catalog, layer: Size) -> Bool {
  require layer < before.layers.size

  every disk in 0..before.layers.size {
    if before.layers[disk].parent == layer {
      saving = saved_by(before, layer, disk)
      (saving <= 0 and file_left(after, layer, disk) == before.layers[disk].file)
        or (saving > 0 and any best in 0..before.layers.size {
          before.layers[best].parent == layer
            and file_left(after, layer, best) == before.layers[layer].file
            and saving <= saved_by(before, layer, best)
            and (disk == best or file_left(after, layer, disk) == before.layers[disk].file)
        })
    }
  }
}

// Whether there's a table for each of the first heirs, with just the clusters that it has to have.
spec fn are_gathered(family: Catalog, plan: Plan, tables: [List<u8>]) -> Bool {
  tables.size <= plan.heirs.size and every turn in 0..tables.size {
    merge.is_gathered(family, [plan.heirs[turn].disk, plan.layer], plan.keeper(turn), tables[turn])
  }
}

// All the copying goes to free slots, and comes before any change to the catalog.
pub fn drop(folder: io.Folder, edit family: Catalog, name: Name) -> List<Takeover> {
  spec before = old family
  claim if fails { identical(family, before) }
  claim if succeeds and before.is_consistent() {
    family.is_consistent()
      and before.find(name) returns layer
      and is_dropped(before, family, layer)
      and copies_least(before, family, layer)
  }

  plan = drop_plan.plan(family, family.find(name))
  takeovers = foresee(folder, family, plan)
  var tables = List<List<u8>>()
  for turn, heir in plan.heirs {
    invariant tables.size == turn
    invariant if family.is_consistent() { are_gathered(family, plan, tables) }

    (own, _) = merge.gather(folder, family, [heir.disk, plan.layer], plan.keeper(turn))
    tables.push(own)
  }

  hand_over(edit family, plan, tables)
  takeovers
}

// Returns what `drop` would, or fails as it would, and reads no cluster.
pub fn preview(folder: io.Folder, family: Catalog, name: Name) -> List<Takeover> {
  claim never uses files except [io.Folder.open, io.File.size]

  foresee(folder, family, drop_plan.plan(family, family.find(name)))
}

// Lost data is found here, and not after hundreds of copies have been made.
fn foresee(folder: io.Folder, family: Catalog, plan: Plan) -> List<Takeover> {
  for turn, heir in plan.heirs {
    merge.check_files(folder, family, [heir.disk, plan.layer], plan.keeper(turn))
  }

  List.filled_by(plan.heirs.size, turn => {
    (heir, is_downward) = (plan.heirs[turn], plan.goes_down(turn))
    Takeover {
      disk: family.name(heir.disk),
      is_downward,
      copied: if is_downward { heir.downward_cost } else { heir.upward_cost },
      upward_cost: heir.upward_cost,
    }
  })
}

// Gives each heir its new table and the layer's parent, and takes out the layer.
fn hand_over(edit family: Catalog, plan: Plan, tables: [List<u8>]) {
  proved require plan.layer < family.layers.size and are_heirs_of(family, plan.layer, plan.heirs)
  proved require tables.size == plan.heirs.size
  spec before = old family
  claim if before.is_consistent() and are_gathered(before, plan, tables) {
    family.is_consistent() and is_dropped(before, family, plan.layer)
  }

  claim every turn, heir in plan.heirs {
    file_left(family, plan.layer, heir.disk) == before.layers[plan.keeper(turn)].file
  }

  beneath = family.layers[plan.layer].parent
  if beneath == plan.layer { panic("the parents were checked as they were loaded") }
  for turn, heir in plan.heirs {
    invariant family.layers.size == before.layers.size and family.clusters == before.clusters
    invariant every disk in 0..before.layers.size {
      family.record(disk) == before.record(disk)
        or any done in 0..turn { plan.heirs[done].disk == disk }
    }

    invariant every done in 0..turn {
      family.record(plan.heirs[done].disk) == catalog.Record {
        ..before.record(plan.heirs[done].disk),
        file: before.layers[plan.keeper(done)].file,
        parent: beneath,
        own: tables[done],
      }
    }

    family.update(heir.disk, family.layers[plan.keeper(turn)].file, beneath, tables[turn])
  }

  family.drop([plan.layer])
}
