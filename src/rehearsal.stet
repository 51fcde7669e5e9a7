// Drops layers one by one in a copy of the catalog, to find which way each merge goes and what it
// counts. It touches no file.
import ./catalog { Catalog }
import ./drop_plan { Plan, are_heirs_of, saved_by }
import ./fold { Outcome }
import ./packed

// One layer's turn, with an outcome for each disk that stood on it.
pub data Dropped { layer: Text, outcomes: List<Outcome> }

// `keepers` has, for each disk, the layer whose file it ends up with.
pub data Rehearsal { turns: List<Dropped>, keepers: List<Size> }

// Whether each disk that's left keeps its own file or that of a layer that's gone, and no two keep
// the same.
pub spec fn are_keepers(keepers: [Size], gone: [Size]) -> Bool {
  every disk in 0..keepers.size {
    gone.has(disk)
      or (keepers[disk] < keepers.size
        and (keepers[disk] == disk or gone.has(keepers[disk]))
        and every other in 0..keepers.size {
          other == disk or gone.has(other) or keepers[other] != keepers[disk]
        })
  }
}

// Whether each disk on the layer has the keeper that it `had`, apart from one that saves the most
// by taking the layer's, if any saves.
pub spec fn are_best(family: Catalog, layer: Size, had: [Int], keepers: [Size]) -> Bool {
  require layer < family.layers.size
  require had.size == family.layers.size, keepers.size == family.layers.size

  every disk in 0..family.layers.size {
    if family.layers[disk].parent == layer {
      saving = saved_by(family, layer, disk)
      (saving <= 0 and keepers[disk] == had[disk])
        or (saving > 0 and any best in 0..family.layers.size {
          family.layers[best].parent == layer
            and keepers[best] == had[layer]
            and saving <= saved_by(family, layer, best)
            and (disk == best or keepers[disk] == had[disk])
        })
    }
  }
}

// Drops the layers in `gone`, in that order. `check_turn` is passed each turn's plan, and the trial
// catalog as it is before that turn.
pub fn rehearse<E>(
  family: Catalog,
  gone: [Size],
  check_turn: fn(Catalog, Plan) fails E,
) -> Rehearsal {
  proved require family.are_apart(gone)
  spec own = range_list(0, family.layers.size)
  claim if succeeds {
    result.keepers.size == family.layers.size and are_keepers(result.keepers, gone)
  }

  claim if succeeds and family.is_intact() and gone.size == 1 {
    family.layers[gone[0]].parent != gone[0] and are_best(family, gone[0], own, result.keepers)
  }

  var trial = copy family, turns = List<Dropped>()
  var keepers = List<Size>.filled_by(family.layers.size, disk => disk)
  for turn, layer in gone {
    // So the claims of `choose` and `merge_tables` apply at every turn, and not just the first.
    invariant if family.is_intact() { trial.is_intact() }
    invariant are_keepers(keepers, gone[..turn])
    invariant if turn == 0 { identical(trial, family) and keepers == own }
    invariant if family.is_intact() and gone.size == 1 and turn == 1 {
      family.layers[gone[0]].parent != gone[0] and are_best(family, gone[0], own, keepers)
    }

    if trial.layers[layer].parent == layer { panic("the parents were checked as they were loaded") }
    plan = choose(trial, layer, edit keepers)
    check_turn(trial, plan)
    turns.push(describe(trial, plan))

    // Only a later turn would look at the new tables.
    if turn + 1 < gone.size { merge_tables(edit trial, plan) }
  }

  Rehearsal { turns, keepers }
}

// Plans the layer's turn, and passes its file to the heir that goes down, if one does.
fn choose(trial: Catalog, layer: Size, edit keepers: List<Size>) -> Plan {
  proved require layer < trial.layers.size and keepers.size == trial.layers.size
  claim keepers.size == old keepers.size
  claim if succeeds {
    result.layer == layer and are_heirs_of(trial, layer, result.heirs)
  }

  claim if trial.is_intact() { succeeds and are_best(trial, layer, old keepers, keepers) }

  plan = drop_plan.plan(trial, layer)
  if plan.last_goes_down {
    keepers[plan.heirs[plan.heirs.size - 1].disk] = keepers[layer]
  }

  plan
}

fn describe(trial: Catalog, plan: Plan) -> Dropped {
  outcomes = List.filled_by(plan.heirs.size, order => {
    (heir, is_downward) = (plan.heirs[order], plan.goes_down(order))
    Outcome {
      disk: trial.name(heir.disk),
      down_into: if is_downward { trial.name(plan.layer) } else { none },
      copied: if is_downward { heir.downward_cost } else { heir.upward_cost },
      upward_cost: heir.upward_cost,
    }
  })

  Dropped { layer: trial.name(plan.layer), outcomes }
}

// Whether the disk now stands where the layer stood, and has the clusters that showed from it.
spec fn has_taken_over(before: Catalog, after: Catalog, layer: Size, disk: Size) -> Bool {
  require layer < before.layers.size, disk < after.layers.size

  after.layers[disk].parent == before.layers[layer].parent and every cluster: Int {
    after.content(disk, cluster)
      == (before.content(disk, cluster) else before.content(layer, cluster))
  }
}

// Gives each heir the clusters that showed from the layer, and the layer's parent. Its table then
// has the slots of two files, so it's only good for counting. The layer is left as a blank base,
// so that no position changes.
fn merge_tables(edit trial: Catalog, plan: Plan) {
  proved require plan.layer < trial.layers.size and are_heirs_of(trial, plan.layer, plan.heirs)
  proved require trial.layers[plan.layer].parent != plan.layer
  spec before = old trial
  claim trial.layers.size == before.layers.size
  claim if before.is_intact() {
    succeeds
      and trial.is_intact()
      and trial.layers[plan.layer].parent is none
      and every disk in 0..before.layers.size {
        if before.layers[disk].parent == plan.layer {
          has_taken_over(before, trial, plan.layer, disk)
        } else {
          disk == plan.layer or trial.record(disk) == before.record(disk)
        }
      }
  }

  layer = trial.layers[plan.layer]
  for done, heir in plan.heirs {
    invariant every disk in 0..before.layers.size {
      trial.record(disk) == before.record(disk)
        or any earlier in 0..done { plan.heirs[earlier].disk == disk }
    }

    invariant if before.is_intact() {
      trial.is_intact() and every earlier in 0..done {
        has_taken_over(before, trial, plan.layer, plan.heirs[earlier].disk)
      }
    }

    both = packed.overlay(trial.own(heir.disk), trial.own(plan.layer))
    trial.update(heir.disk, trial.layers[heir.disk].file, layer.parent, both)
  }

  trial.update(plan.layer, layer.file, none, packed.empty(trial.clusters))

  // Otherwise a long list would keep a whole table for each of its turns.
  trial = trial.compacted()
}
