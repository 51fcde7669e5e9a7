// Folds a disk and the layers beneath it into one, as merge_plan decides.
import ./catalog { Catalog, Layer, Name }
import ./data_files { DataFiles }
import ./draft { Draft }
import ./merge_plan
import ./refusal { Refusal }

// The counts are in clusters.
pub data Merged {
  down_into: Name?,  // none if the merge went upward
  copied: Int,
  upward_cost: Int,
  removed: List<Name>,
  kept: List<Name>,
}

// Folds in every layer down to `through`, or else just the parent.
pub fn merge(folder: Path, edit family: Catalog, name: Name, through: Name?) -> Merged {
  chain = family.chain(name)
  if chain.size == 1 { fail Refusal.is_base(name) }
  bottom = through else chain[1]
  if not family.layers.has(bottom) { fail Refusal.no_such_disk(bottom) }
  depth = chain[1..].find(bottom) else fail Refusal.not_beneath(bottom, name)
  plan = merge_plan.plan(family, copy chain[..depth + 2])

  keeper = family.layer(plan.folded[plan.keeper])
  own_file = family.layer(name).file
  var files = DataFiles(folder, family.geometry)
  var changes = Draft(folder, family.geometry.cluster_size, keeper)
  var copied = 0, upward_cost = 0
  for extent in plan.contents.extents {
    if extent.source.content is :zeroed {
      changes.zero(extent.start, extent.end)
      continue
    }

    if extent.source.file != own_file { upward_cost += extent.end - extent.start }
    if extent.source.file == keeper.file {
      changes.keep(extent)
    } else {
      size = family.geometry.cluster_size
      files.each_batch(plan.contents, extent.start * size, extent.end * size, (at, batch) => {
        changes.put(at / size, batch)
      })

      copied += extent.end - extent.start
    }
  }

  parent = family.layer(bottom).parent
  merged = Layer { file: keeper.file, parent, own: (take changes).finish() }
  removed = copy plan.folded[1..plan.unshared]
  gone = Set.of(removed)
  family.layers.retain((each_name, _) => not gone.has(each_name))
  family.layers[name] = merged
  Merged {
    down_into: if plan.keeper > 0 { plan.folded[plan.keeper] } else { none },
    copied,
    upward_cost,
    removed,
    kept: copy plan.folded[plan.unshared..],
  }
}
