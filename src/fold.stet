// What a merge and a drop share. Both *fold* a disk and some layers beneath it into one layer. That
// takes over the file of one of them, the *keeper*, and the clusters that show from the others are
// copied into it. The fold goes upward if the keeper is the disk itself, and otherwise downward.
import io
import ./catalog { Catalog, renumbered }
import ./data_files { DataFiles }
import ./draft { Draft }
import ./packed { Packed }
import ./transfer

// Which way one disk's fold went. The counts are in clusters.
pub data Outcome {
  disk: Text,
  down_into: Text?,  // none if it went upward
  copied: Int,
  upward_cost: Int,
}

// Whether the disk has its own name, stands where the lowest layer stood, and has just the clusters
// that showed through the folded layers. Its file can't be that of a layer that stays.
pub spec fn has_merged_disk(before: Catalog, after: Catalog, folded: [Size], gone: [Size]) -> Bool {
  require before.is_descent(folded)

  (disk, lowest) = (renumbered(folded[0], gone), folded[folded.size - 1])
  0 <= disk < after.layers.size
    and not gone.has(folded[0])
    and (if before.layers[lowest].parent is some(parent) { not gone.has(parent) })
    and after.record(disk).name == before.record(folded[0]).name
    and after.record(disk).is_checkpoint == before.record(folded[0]).is_checkpoint
    and after.record(disk).parent == before.record(lowest).renumbered(gone).parent
    and (every layer in 0..before.layers.size {
      before.layers[layer].file != after.layers[disk].file or layer == folded[0] or gone.has(layer)
    })
    and every cluster: Int {
      transfer.is_brought(
        after.content(disk, cluster),
        none,
        after.layers[disk].file,
        before.supplier(folded, cluster),
        false,
      )
    }
}

// Whether the table has just the clusters that show through these layers, for the keeper's file.
pub spec fn is_gathered(family: Catalog, folded: [Size], keeper: Size, own: [u8]) -> Bool {
  keeper < family.layers.size
    and packed.is_consistent(own, family.clusters)
    and every cluster: Int {
      transfer.is_brought(
        packed.content_at(own, family.clusters, cluster),
        none,
        family.layers[keeper].file,
        family.supplier(folded, cluster),
        false,
      )
    }
}

// Copies what shows into the keeper's file. Returns the new table, and how many clusters it copied.
pub fn gather(folder: io.Folder, family: Catalog, folded: [Size], keeper: Size) -> (List<u8>, Int) {
  claim if succeeds and family.is_consistent() { is_gathered(family, folded, keeper, result.0) }

  file = family.layers[keeper].file
  var files = DataFiles(folder, family.geometry)
  var changes = Draft(folder, family.geometry.cluster_size, family.own(keeper))
  spec base = changes.base()
  proof if family.is_consistent() { catalog.known_by_file(family, folded, keeper) }
  windows = family.windows(folded, 0, family.clusters)
  for done, (start, end) in windows {
    invariant changes.base() == base
    invariant if family.is_consistent() {
      changes.is_consistent() and every cluster: Int {
        transfer.is_brought(
          changes.content(cluster),
          none,
          file,
          if cluster < catalog.boundary(windows, 0, done) {
            family.supplier(folded, cluster)
          } else {
            none
          },
          false,
        )
      }
    }

    transfer.bring(edit changes, edit files, file, family.view(folded, start, end), none)
  }

  copied = changes.taken
  own = (take changes).finish()

  // The clusters that stay in place weren't read, and the other layers are about to be removed.
  files.check_slots(file, Packed { bytes: own, file, clusters: family.clusters }.totals().slots)
  (own, copied)
}
