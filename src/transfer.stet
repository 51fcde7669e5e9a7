// Brings clusters from other layers into one, for a merge or a rebase.
import ./data_files { DataFiles }
import ./draft { Draft }
import ./extents { Extent, FileId, Table }

// Adds the clusters of `wanted` to the draft for `file`. If there's a view of what's `beneath` the
// layer, those that have the same bytes there are left out, so moving onto a near copy of the old
// base takes little room.
pub fn bring(
  edit changes: Draft,
  edit files: DataFiles,
  file: FileId,
  wanted: Table,
  beneath: read Table?,
) {
  size = files.geometry.cluster_size
  per_batch = files.geometry.batch_size() / size
  var compared = List<u8>()
  for extent in wanted.extents {
    if extent.source.file == file or not is_stored(extent) {
      changes.mark(extent.start, extent.end, extent.source.content)
      continue
    }

    for start in extent.start..extent.end by per_batch {
      end = min(start + per_batch, extent.end)
      var has_data_beneath = false
      if beneath is some(view) and view.window(start, end).extents.any(is_stored) {
        has_data_beneath = true
        compared.grow_to((end - start) * size, 0)
        files.read(view, start * size, edit compared[..(end - start) * size])
      }

      changes.put(
        start,
        end,
        (edit into) => files.read(wanted, start * size, edit into),
        (cluster, bytes) => if has_data_beneath {
          bytes == compared[(cluster - start) * size..][..size]
        } else {
          beneath is not none and draft.is_zeros(bytes)
        },
      )
    }
  }
}

fn is_stored(extent: Extent) -> Bool { extent.source.content is :stored(_) }
