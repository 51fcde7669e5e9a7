// Moves a layer onto another parent, or off any, and keeps what it reads.
import io
import ./catalog { Catalog, Name }
import ./data_files { DataFiles }
import ./draft { Draft }
import ./extents { Cluster, Content, Extent, FileId, Source, Table, cluster_limit, source_at }
import ./packed
import ./refusal { Refusal }
import ./transfer

// The clusters that the layer had to take on.
pub data Rebased { copied: Int, zeroed: Int }

// Whether only this disk has changed, and now stands on `beneath`, with the clusters that it needs.
spec fn is_moved(before: Catalog, after: Catalog, old_chain: [Size], beneath: [Size]) -> Bool {
  disk = old_chain.first() else return false
  disk < before.layers.size
    and not beneath.has(disk)
    and after.is_consistent()
    and after.differs_only_in(before, disk)
    and after.layers[disk].parent == beneath.first()
    and every cluster: Int {
      is_repaired(
        after.content(disk, cluster),
        before.content(disk, cluster),
        before.supplier(old_chain, cluster),
        before.supplier([disk] + beneath, cluster),
      )
    }
}

// What the layer has `now` at a cluster, given what it `had`, what the disk `was` reading and what
// it `would` read on the new parent. If that's data from another place, then their bytes decide.
spec fn is_repaired(now: Content?, had: Content?, was: Source?, would: Source?) -> Bool {
  if reads_alike(was, would) { now == had } else { not is_blank(was) or now is some(:zeroed) }
}

pub fn rebase(folder: io.Folder, edit family: Catalog, name: Name, parent: Name?) -> Rebased {
  spec before = old family
  claim if fails { identical(family, before) }
  claim if succeeds and before.is_consistent() {
    before.find(name) returns disk
      and if parent is some(onto) {
        before.find(onto) returns found
          and is_moved(before, family, before.chain(disk), before.chain(found))
      } else {
        is_moved(before, family, before.chain(disk), [])
      }
  }

  var beneath = List<Size>()
  if parent is some(onto) { beneath = family.chain(family.find(onto)) }
  disk = family.find(name)
  if beneath.has(disk) { fail Refusal.would_loop(name, family.name(beneath[0])) }

  (own, rebased) = gather(folder, family, family.chain(disk), beneath)
  family.update(disk, family.layers[disk].file, beneath.first(), own)
  rebased
}

// Copies what the top of the chain would lose on `beneath`, and returns its new table.
fn gather(
  folder: io.Folder,
  family: Catalog,
  old_chain: [Size],
  beneath: [Size],
) -> (List<u8>, Rebased) {
  require old_chain.size > 0
  claim if succeeds and family.is_consistent() {
    packed.is_consistent(result.0, family.clusters) and every cluster: Int {
      is_repaired(
        packed.content_at(result.0, family.clusters, cluster),
        family.content(old_chain[0], cluster),
        family.supplier(old_chain, cluster),
        family.supplier([old_chain[0]] + beneath, cluster),
      )
    }
  }

  disk = old_chain[0]
  var new_chain: List<Size> = [disk]
  new_chain.extend(beneath)
  file = family.layers[disk].file
  var files = DataFiles(folder, family.geometry)
  var changes = Draft(folder, family.geometry.cluster_size, family.own(disk)), zeroed = 0
  spec base = changes.base()
  proof if family.is_consistent() { catalog.known_by_file(family, old_chain, disk) }
  windows = family.windows(old_chain + beneath, 0, family.clusters)
  for done, (start, end) in windows {
    invariant changes.base() == base
    invariant if family.is_consistent() {
      changes.is_consistent() and every cluster: Int {
        if cluster < catalog.boundary(windows, 0, done) {
          is_repaired(
            changes.content(cluster),
            none,
            family.supplier(old_chain, cluster),
            family.supplier(new_chain, cluster),
          )
        } else {
          changes.content(cluster) is none
        }
      }
    }

    after = family.view(new_chain, start, end)
    needed = repairs(family.view(old_chain, start, end), after, file)
    for extent in needed.extents {
      if extent.source.content is :zeroed { zeroed += extent.end - extent.start }
    }

    transfer.bring(edit changes, edit files, file, needed, after)
  }

  rebased = Rebased { copied: changes.taken, zeroed }
  ((take changes).finish_over(family.own(disk)), rebased)
}

// Returns what has to be laid over `after` for it to read as `before` does. `file` is the layer's.
fn repairs(before: Table, after: Table, file: FileId) -> Table {
  claim every cluster in 0..cluster_limit {
    reads_alike(
      source_at(result.extents, cluster) else source_at(after.extents, cluster),
      source_at(before.extents, cluster),
    )
  }

  // What the two chains share is never copied.
  claim every cluster in 0..cluster_limit {
    if reads_alike(source_at(before.extents, cluster), source_at(after.extents, cluster)) {
      source_at(result.extents, cluster) is none
    }
  }

  var needed = Table.new(), at: Cluster = 0, next_before: Size = 0, next_after: Size = 0
  while at < cluster_limit {
    invariant needed.end() <= at
      and before.is_past(next_before, at)
      and after.is_past(next_after, at)
    invariant every cluster in 0..cluster_limit {
      source_at(needed.extents, cluster)
        == if cluster < at {
          repair(source_at(before.extents, cluster), source_at(after.extents, cluster), file)
        } else {
          none
        }
    }

    was = before.stretch(edit next_before, at)
    now = after.stretch(edit next_after, at)
    end = min(was.end, now.end)
    if repair(was.source, now.source, file) is some(source) {
      needed.push(Extent { start: at, end, source })
    }

    at = end
  }

  needed
}

fn repair(was: Source?, now: Source?, file: FileId) -> Source? {
  if was == now { return none }
  if was?.content is some(:stored(_)) { return was }
  if now?.content is some(:stored(_)) { Source { file, content: :zeroed } } else { none }
}

// Whether a cluster is sure to have the same bytes from either source: the same slot, or zeros.
spec fn reads_alike(a: Source?, b: Source?) -> Bool { a == b or (is_blank(a) and is_blank(b)) }

spec fn is_blank(source: Source?) -> Bool { source is none or source?.content is some(:zeroed) }
