// Brings clusters from other layers into one, for a merge or a rebase.
import ./data_files { DataFiles }
import ./draft { Base, Draft }
import ./extents { Content, Extent, FileId, Source, Table, source_at }
import ./zeros { is_zeros }

// Whether a layer with this file has taken on a cluster from `source`. One that was zeroed, or in
// the file already, is as it was. One that's copied may turn out to be all zeros.
pub spec fn has_taken(content: Content?, file: FileId, source: Source) -> Bool {
  if is_copied(source, file) { content is not none } else { content == source.content }
}

pub spec fn is_copied(source: Source, file: FileId) -> Bool {
  source.file != file and source.content is :stored(_)
}

// Whether the clusters that the table has from this file are where the layer has them.
pub spec fn agrees_with(wanted: Table, file: FileId, base: Base) -> Bool {
  every cluster: Int {
    if source_at(wanted.extents, cluster) is some(source) and source.file == file {
      source.content is :zeroed or base.content(cluster) == source.content
    }
  }
}

// Adds the clusters of `wanted` to the draft for `file`. If there's a view of what's `beneath` the
// layer, those that have the same bytes there are left out, so moving onto a near copy of the old
// base takes little room.
pub fn bring(
  edit changes: Draft,
  edit files: DataFiles,
  file: FileId,
  wanted: Table,
  beneath: read Table?,
) {
  spec stays_consistent =
    (old changes).is_consistent() and agrees_with(wanted, file, (old changes).base())
  claim changes.base() == (old changes).base()
  claim if stays_consistent { changes.is_consistent() }
  claim if succeeds {
    every cluster: Int {
      is_brought(
        changes.content(cluster),
        (old changes).content(cluster),
        file,
        source_at(wanted.extents, cluster),
        beneath is not none,
      )
    }
  }

  size = files.geometry.cluster_size
  per_batch = files.geometry.batch_size() / size
  var compared = List<u8>()
  for index, extent in wanted.extents {
    invariant if stays_consistent { changes.is_consistent() }
    invariant every cluster: Int {
      is_brought(
        changes.content(cluster),
        (old changes).content(cluster),
        file,
        if index > 0 and cluster < wanted.extents[index - 1].end {
          source_at(wanted.extents, cluster)
        } else {
          none
        },
        beneath is not none,
      )
    }

    proof extents.up_to_extent(wanted, index)
    if extent.source.file == file or not is_stored(extent) {
      changes.mark(extent.start, extent.end, extent.source.content)
      continue
    }

    for start in extent.start..extent.end by per_batch {
      invariant if stays_consistent { changes.is_consistent() }
      invariant every cluster: Int {
        is_brought(
          changes.content(cluster),
          (old changes).content(cluster),
          file,
          if cluster < min(start, extent.end) { source_at(wanted.extents, cluster) } else { none },
          beneath is not none,
        )
      }

      end = min(start + per_batch, extent.end)
      var has_data_beneath = false
      if beneath is some(view) and view.window(start, end).extents.any(is_stored) {
        has_data_beneath = true
        compared.grow_to((end - start) * size, 0)
        files.read(view, start * size, edit compared[..(end - start) * size])
      }

      changes.put(
        start,
        end,
        (edit into) => files.read(wanted, start * size, edit into),
        (cluster, bytes) => if has_data_beneath {
          bytes == compared[(cluster - start) * size..][..size]
        } else {
          beneath is not none and is_zeros(bytes)
        },
      )
    }
  }

  proof extents.up_to_extent(wanted, wanted.extents.size)
}

// What a draft has `now` at a cluster, given what it `had` and what was wanted there.
pub spec fn is_brought(
  now: Content?,
  had: Content?,
  file: FileId,
  wanted: Source?,
  is_compared: Bool,
) -> Bool {
  source = wanted else return now == had
  has_taken(now, file, source) or (is_compared and is_copied(source, file))
}

fn is_stored(extent: Extent) -> Bool { extent.source.content is :stored(_) }
