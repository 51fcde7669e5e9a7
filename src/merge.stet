// Folds a disk and the layers beneath it into one, as merge_plan decides.
import ./catalog { Catalog, Name }
import ./data_files { DataFiles }
import ./draft { Draft }
import ./merge_plan
import ./refusal { Refusal }
import ./transfer

// The counts are in clusters.
pub data Merged {
  down_into: Text?,  // none if the merge went upward
  copied: Int,
  upward_cost: Int,
  removed: List<Text>,
  kept: List<Text>,
}

// Folds in every layer down to `through`, or else just the parent.
pub fn merge(folder: Path, edit family: Catalog, name: Name, through: Name?) -> Merged {
  chain = family.chain(family.find(name))
  if chain.size == 1 { fail Refusal.is_base(name) }
  bottom = if through is some(lowest) { family.find(lowest) } else { chain[1] }
  depth = chain[1..].find(bottom) else fail Refusal.not_beneath(family.name(bottom), name)
  plan = merge_plan.plan(family, copy chain[..depth + 2])

  keeper = family.layers[plan.folded[plan.keeper]]
  var files = DataFiles(folder, family.geometry)
  var changes = Draft(folder, family.geometry.cluster_size, family.own(plan.folded[plan.keeper]))
  for (start, end) in family.windows(plan.folded, 0, family.clusters) {
    contents = family.view(plan.folded, start, end)
    transfer.bring(edit changes, edit files, keeper.file, contents, none)
  }

  merged = Merged {
    down_into: if plan.keeper > 0 { family.name(plan.folded[plan.keeper]) } else { none },
    copied: changes.taken,
    upward_cost: plan.supplied[1..].sum(),
    removed: plan.folded[1..plan.unshared].map(layer => Text(family.name(layer))),
    kept: plan.folded[plan.unshared..].map(layer => Text(family.name(layer))),
  }

  own = (take changes).finish()
  family.update(chain[0], keeper.file, family.layers[bottom].parent, own)
  family.drop(plan.folded[1..plan.unshared])
  merged
}
