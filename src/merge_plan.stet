// Decides which way a merge goes, by choosing its keeper, without touching any data.
import ./catalog { Catalog }
import ./extents { Cluster, FileId, Source, Table, cluster_limit, source_at }

pub data Plan {
  folded: List<Size>,   // from the top down
  safe: Size,           // how many of those, from the top, come before a shared one or a checkpoint
  keeper: Size,         // a position in `folded`
  supplied: List<Int>,  // how many stored clusters show from each of the folded layers
}

pub fn plan(family: Catalog, take folded: List<Size>) -> Plan {
  proved require family.is_descent(folded)
  claim if succeeds { result.folded == old folded }
  claim if succeeds { result.keeper < result.safe <= result.folded.size }

  // The layers that may be written to or removed are just those that are safe.
  claim if succeeds {
    every depth in 0..result.folded.size {
      (depth < result.safe) == is_safe(family, result.folded, depth)
    }
  }

  // No safe keeper would copy less.
  claim if family.is_intact() {
    succeeds and every depth in 0..result.safe {
      copies(family, result.folded, family.layers[result.folded[result.keeper]].file)
        <= copies(family, result.folded, family.layers[result.folded[depth]].file)
    }
  }

  // No safe keeper supplies more, and in a tie the higher layer is kept.
  claim if succeeds {
    result.supplied.size == result.folded.size and every depth in 0..result.safe {
      result.supplied[depth] <= result.supplied[result.keeper]
        and (depth >= result.keeper or result.supplied[depth] < result.supplied[result.keeper])
    }
  }

  // No disk that's left stands on a layer that's written to or removed, apart from the merged disk.
  claim if succeeds {
    every child in 0..family.layers.size {
      every depth in 1..result.safe {
        if family.layers[child].parent == result.folded[depth] {
          result.folded[..result.safe].has(child)
        }
      }
    }
  }

  // No checkpoint beneath the disk is written to or removed.
  claim if succeeds {
    every layer in result.folded[1..result.safe] { not family.layers[layer].is_checkpoint }
  }

  supplied = count_supplied(family, folded)
  safe = count_safe(family, folded)
  keeper = fullest(supplied[..safe])
  proof fuller_copies_less(family, folded, family.layers[folded[keeper]].file)
  Plan { folded, safe, keeper, supplied }
}

// Whether the chain has no branch and no checkpoint beneath its top, down to this depth.
pub spec fn is_safe(family: Catalog, folded: [Size], depth: Int) -> Bool {
  require family.is_descent(folded)

  every i in 1..min(depth + 1, folded.size) {
    not family.layers[folded[i]].is_checkpoint and every child in 0..family.layers.size {
      if family.layers[child].parent == folded[i] { child == folded[i - 1] }
    }
  }
}

// How many stored clusters show from files other than the one that's kept.
pub spec fn copies(family: Catalog, folded: [Size], kept: FileId) -> Int {
  range_list(0, family.clusters).count(cluster => {
    data_file(family.supplier(folded, cluster)) is some(file) and file != kept
  })
}

// How many stored clusters before `end` show from this file.
pub spec fn shown(family: Catalog, folded: [Size], file: FileId, end: Int) -> Int {
  range_list(0, end).count(cluster => data_file(family.supplier(folded, cluster)) == file)
}

pub spec fn data_file(source: Source?) -> FileId? {
  if source is some(found) and found.content is :stored(_) { found.file } else { none }
}

pub fn count_supplied(family: Catalog, folded: [Size]) -> List<Int> {
  proved require family.is_descent(folded)
  claim if succeeds { result.size == folded.size }
  claim if family.is_intact() {
    succeeds and every depth, layer in folded {
      result[depth] == shown(family, folded, family.layers[layer].file, family.clusters)
    }
  }

  var held = Map<FileId, Int>()
  windows = family.windows(folded, 0, family.clusters)
  for done, (start, end) in windows {
    invariant if family.is_intact() {
      has_counted(held, family, folded, catalog.boundary(windows, 0, done))
    }

    view = family.view(folded, start, end)
    for index, extent in view.extents {
      invariant if family.is_intact() {
        start <= view.end_of(index, start) <= end
          and has_counted(held, family, folded, view.end_of(index, start))
      }

      proof extents.up_to_extent(view, index)
      proof if family.is_intact() {
        shown_along(family, folded, view.end_of(index, start), extent.start, none)
        shown_along(family, folded, extent.start, extent.end, extent.source)
      }

      if extent.source.content is :stored(_) {
        held.get_or_insert(extent.source.file, 0) += extent.end - extent.start
      }
    }

    proof extents.up_to_extent(view, view.extents.size)
    proof if family.is_intact() {
      shown_along(family, folded, view.end_of(view.extents.size, start), end, none)
    }
  }

  folded.map(layer => held.get(family.layers[layer].file) else 0)
}

spec fn has_counted(held: Map<FileId, Int>, family: Catalog, folded: [Size], end: Int) -> Bool {
  every file: FileId { (held.get(file) else 0) == shown(family, folded, file, end) }
}

proof fn shown_along(family: Catalog, folded: [Size], start: Int, end: Int, source: Source?) {
  require 0 <= start <= end,
    every cluster in start..end { family.supplier(folded, cluster) == source }
  decreases end - start
  claim every file: FileId {
    shown(family, folded, file, end)
      == shown(family, folded, file, start)
        + if data_file(source) == file { end - start } else { 0 }
  }

  if start < end { shown_along(family, folded, start, end - 1, source) }
}

// Each stored cluster that shows is either kept or copied.
pub proof fn fuller_copies_less(family: Catalog, folded: [Size], kept: FileId) {
  claim every other: FileId {
    copies(family, folded, kept) + shown(family, folded, kept, family.clusters)
      == copies(family, folded, other) + shown(family, folded, other, family.clusters)
  }
}

fn count_safe(family: Catalog, folded: [Size]) -> Size {
  proved require family.is_descent(folded)
  claim 1 <= result <= folded.size
  claim every depth in 0..folded.size { (depth < result) == is_safe(family, folded, depth) }

  children = children_by_parent(family)
  for depth in 1..folded.size {
    if family.layers[folded[depth]].is_checkpoint { return depth }
    if children[folded[depth]].any(child => child != folded[depth - 1]) { return depth }
  }

  folded.size
}

fn children_by_parent(family: Catalog) -> List<List<Size>> {
  claim result.size == family.layers.size
  claim every child in 0..family.layers.size {
    if family.layers[child].parent is some(parent) {
      parent < result.size and result[parent].has(child)
    }
  }

  claim every parent in 0..result.size {
    every child in result[parent] {
      child < family.layers.size and family.layers[child].parent == parent
    }
  }

  var children = List.filled(family.layers.size, List<Size>())
  for child, layer in family.layers {
    if layer.parent is some(parent) { children[parent].push(child) }
  }

  children
}

// Returns the position of the largest count, or the first of those that tie.
fn fullest(counts: [Int]) -> Size {
  require counts.size > 0
  claim result < counts.size and every i in 0..counts.size { counts[i] <= counts[result] }
  claim every i in 0..result { counts[i] < counts[result] }

  var best = 0
  for position, count in counts {
    if count > counts[best] { best = position }
  }

  best
}
