// Drops layers one by one in a copy of the catalog, to find which way each merge goes and what it
// counts. No cluster is read or copied.
import io
import ./catalog { Catalog }
import ./drop_plan { Plan, are_heirs_of, saved_by }
import ./extents { FileId, Table }
import ./merge
import ./packed

// How one disk took over a layer's clusters. The counts are in clusters.
pub data Takeover { disk: Text, is_downward: Bool, copied: Int, upward_cost: Int }

// One layer's turn.
pub data Dropped { layer: Text, takeovers: List<Takeover> }

// `keepers` has, for each disk, the layer whose file it ends up with.
pub data Rehearsal { turns: List<Dropped>, keepers: List<Size> }

// Whether each disk that's left keeps its own file or that of a layer that's gone, and no two keep
// the same.
pub spec fn are_keepers(keepers: [Size], gone: [Size]) -> Bool {
  every disk in 0..keepers.size {
    gone.has(disk)
      or (keepers[disk] < keepers.size
        and (keepers[disk] == disk or gone.has(keepers[disk]))
        and every other in 0..keepers.size {
          other == disk or gone.has(other) or keepers[other] != keepers[disk]
        })
  }
}

// Drops the layers in `gone`, in that order. Fails if one of those drops would find data lost.
pub fn rehearse(folder: io.Folder, family: Catalog, gone: [Size]) -> Rehearsal {
  proved require family.are_apart(gone)
  claim if succeeds {
    result.keepers.size == family.layers.size and are_keepers(result.keepers, gone)
  }

  var trial = copy family, turns = List<Dropped>()
  var keepers = List<Size>.filled_by(family.layers.size, disk => disk)

  // The data of these has been checked, and their trial tables no longer say where it is.
  var merged = Set<FileId>()
  for turn, layer in gone {
    plan = drop_plan.plan(trial, layer)
    for order, heir in plan.heirs {
      merge.check_files(folder, trial, [heir.disk, layer], plan.keeper(order), except: merged)
    }

    turns.push(describe(trial, plan))
    if plan.last_goes_down {
      keepers[plan.heirs[plan.heirs.size - 1].disk] = keepers[layer]
    }

    // Only a later turn would look at the new tables.
    if turn + 1 < gone.size {
      merge_tables(edit trial, plan)
      for heir in plan.heirs { merged.add(trial.layers[heir.disk].file) }
    }
  }

  Rehearsal { turns, keepers }
}

fn describe(trial: Catalog, plan: Plan) -> Dropped {
  takeovers = List.filled_by(plan.heirs.size, order => {
    (heir, is_downward) = (plan.heirs[order], plan.goes_down(order))
    Takeover {
      disk: trial.name(heir.disk),
      is_downward,
      copied: if is_downward { heir.downward_cost } else { heir.upward_cost },
      upward_cost: heir.upward_cost,
    }
  })

  Dropped { layer: trial.name(plan.layer), takeovers }
}

// Gives each heir the clusters that showed from the layer, and the layer's parent. Its table then
// has the slots of two files, so it's only good for counting. The layer is left as a blank base,
// so that no position changes.
fn merge_tables(edit trial: Catalog, plan: Plan) {
  layer = trial.layers[plan.layer]
  for heir in plan.heirs {
    both = packed.overlay(trial.own(heir.disk), trial.own(plan.layer))
    trial.update(heir.disk, trial.layers[heir.disk].file, layer.parent, both)
  }

  trial.update(plan.layer, layer.file, none, packed.pack(Table.new(), trial.clusters))

  // Otherwise a long list would keep a whole table for each of its turns.
  trial = trial.compacted()
}
