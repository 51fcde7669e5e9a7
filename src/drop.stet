// Deletes a layer, after merging it with each disk that stands directly on it, as drop_plan
// decides.
import io
import ./catalog { Catalog, Name }
import ./drop_plan { Plan }
import ./merge

// How one disk took over the layer's clusters. The counts are in clusters.
pub data Takeover { disk: Text, is_downward: Bool, copied: Int, upward_cost: Int }

// All the copying goes to free slots, and comes before any change to the catalog.
pub fn drop(folder: io.Folder, edit family: Catalog, name: Name) -> List<Takeover> {
  plan = drop_plan.plan(family, family.find(name))
  takeovers = foresee(folder, family, plan)
  var tables = List<List<u8>>()
  for turn, heir in plan.heirs {
    (own, _) = merge.gather(folder, family, [heir.disk, plan.layer], plan.keeper(turn))
    tables.push(own)
  }

  hand_over(edit family, plan, tables)
  takeovers
}

// Returns what `drop` would, or fails as it would, and reads no cluster.
pub fn preview(folder: io.Folder, family: Catalog, name: Name) -> List<Takeover> {
  foresee(folder, family, drop_plan.plan(family, family.find(name)))
}

// Lost data is found here, and not after hundreds of copies have been made.
fn foresee(folder: io.Folder, family: Catalog, plan: Plan) -> List<Takeover> {
  for turn, heir in plan.heirs {
    merge.check_files(folder, family, [heir.disk, plan.layer], plan.keeper(turn))
  }

  List.filled_by(plan.heirs.size, turn => {
    (heir, is_downward) = (plan.heirs[turn], plan.goes_down(turn))
    Takeover {
      disk: family.name(heir.disk),
      is_downward,
      copied: if is_downward { heir.downward_cost } else { heir.upward_cost },
      upward_cost: heir.upward_cost,
    }
  })
}

// Gives each heir its new table and the layer's parent, and takes out the layer.
fn hand_over(edit family: Catalog, plan: Plan, tables: [List<u8>]) {
  beneath = family.layers[plan.layer].parent
  for turn, heir in plan.heirs {
    family.update(heir.disk, family.layers[plan.keeper(turn)].file, beneath, tables[turn])
  }

  family.drop([plan.layer])
}
