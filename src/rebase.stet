// Moves a layer onto another parent, or off any, and keeps what it reads.
import ./catalog { Catalog, Name }
import ./data_files { DataFiles }
import ./draft { Draft }
import ./extents { Cluster, Extent, FileId, Source, Table, cluster_limit, source_at }
import ./refusal { Refusal }
import ./transfer

// The clusters that the layer had to take on.
pub data Rebased { copied: Int, zeroed: Int }

pub fn rebase(folder: Path, edit family: Catalog, name: Name, parent: Name?) -> Rebased {
  var beneath = List<Size>()
  if parent is some(onto) { beneath = family.chain(family.find(onto)) }
  disk = family.find(name)
  if beneath.has(disk) { fail Refusal.would_loop(name, family.name(beneath[0])) }

  var new_chain: List<Size> = [disk]
  new_chain.extend(beneath)
  old_chain = family.chain(disk)
  file = family.layers[disk].file
  var files = DataFiles(folder, family.geometry)
  var changes = Draft(folder, family.geometry.cluster_size, family.own(disk)), zeroed = 0
  for (start, end) in family.windows(old_chain + beneath, 0, family.clusters) {
    after = family.view(new_chain, start, end)
    needed = repairs(family.view(old_chain, start, end), after, file)
    for extent in needed.extents {
      if extent.source.content is :zeroed { zeroed += extent.end - extent.start }
    }

    transfer.bring(edit changes, edit files, file, needed, after)
  }

  rebased = Rebased { copied: changes.taken, zeroed }
  own = (take changes).finish_over(family.own(disk))
  family.update(disk, file, beneath.first(), own)
  rebased
}

// Returns what has to be laid over `after` for it to read as `before` does. `file` is the layer's.
fn repairs(before: Table, after: Table, file: FileId) -> Table {
  claim every cluster in 0..cluster_limit {
    reads_alike(
      source_at(result.extents, cluster) else source_at(after.extents, cluster),
      source_at(before.extents, cluster),
    )
  }

  // What the two chains share is never copied.
  claim every cluster in 0..cluster_limit {
    if reads_alike(source_at(before.extents, cluster), source_at(after.extents, cluster)) {
      source_at(result.extents, cluster) is none
    }
  }

  var needed = Table.new(), at: Cluster = 0, next_before: Size = 0, next_after: Size = 0
  while at < cluster_limit {
    invariant needed.end() <= at
      and before.is_past(next_before, at)
      and after.is_past(next_after, at)
    invariant every cluster in 0..cluster_limit {
      source_at(needed.extents, cluster)
        == if cluster < at {
          repair(source_at(before.extents, cluster), source_at(after.extents, cluster), file)
        } else {
          none
        }
    }

    was = before.stretch(edit next_before, at)
    now = after.stretch(edit next_after, at)
    end = min(was.end, now.end)
    if repair(was.source, now.source, file) is some(source) {
      needed.push(Extent { start: at, end, source })
    }

    at = end
  }

  needed
}

fn repair(was: Source?, now: Source?, file: FileId) -> Source? {
  if was == now { return none }
  if was?.content is some(:stored(_)) { return was }
  if now?.content is some(:stored(_)) { Source { file, content: :zeroed } } else { none }
}

// Whether a cluster is sure to have the same bytes from either source: the same slot, or zeros.
spec fn reads_alike(a: Source?, b: Source?) -> Bool { a == b or (is_blank(a) and is_blank(b)) }

spec fn is_blank(source: Source?) -> Bool { source is none or source?.content is some(:zeroed) }
