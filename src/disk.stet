// Reads and writes one disk by bytes, which needn't line up with its clusters.
import io
import ./catalog { Catalog, Name }
import ./data_files { DataFiles }
import ./draft { Base, Draft }
import ./extents { Cluster }
import ./geometry { Offset, Span, batch_size }
import ./input { Input }

pub fn read<E>(folder: io.Folder, family: Catalog, name: Name, span: Span, add: fn([u8]) fails E) {
  chain = family.chain(family.find(name))
  size = family.geometry.cluster_size
  var files = DataFiles(folder, family.geometry)
  var buffer = List.filled(min(batch_size, span.end - span.start), u8(0))
  for (first, last) in family.windows(chain, span.start / size, span.end.ceil_div(size)) {
    view = family.view(chain, first, last)
    end = min(last * size, span.end)
    for at in max(first * size, span.start)..end by batch_size {
      count = min(batch_size, end - at)
      files.read(view, at, edit buffer[..count])
      add(buffer[..count])
    }
  }
}

// Whether the cluster has any of the bytes from `start` to `end`.
spec fn is_touched(family: Catalog, cluster: Int, start: Int, end: Int) -> Bool {
  size = family.geometry.cluster_size
  start < end and start / size <= cluster < end.ceil_div(size)
}

// Whether only this disk has changed, which is no checkpoint and which nothing stands on. It has
// every cluster that these bytes touch, and is as it was elsewhere.
spec fn is_written(before: Catalog, after: Catalog, disk: Size, start: Int, end: Int) -> Bool {
  disk < before.layers.size
    and not before.layers[disk].is_checkpoint
    and not before.has_dependents(disk)
    and after.is_consistent()
    and after.differs_only_in(before, disk)
    and after.layers[disk].parent == before.layers[disk].parent
    and every cluster: Int {
      if is_touched(before, cluster, start, end) {
        after.content(disk, cluster) is not none
      } else {
        after.content(disk, cluster) == before.content(disk, cluster)
      }
    }
}

// Writes all of the input from `start` on.
pub fn write(folder: io.Folder, edit family: Catalog, name: Name, start: Offset, source: Input) {
  claim if succeeds and (old family).is_consistent() {
    (old family).find(name) returns disk
      and is_written(old family, family, disk, start, start + source.size())
  }

  disk = family.find_changeable(name)
  span = family.geometry.span(start, source.size())
  source.check_apart(folder, family.layers[disk].file)
  var changes = Draft(folder, family.geometry.cluster_size, family.own(disk))
  put(edit changes, folder, family, disk, span.start, source)
  apply(edit family, disk, changes)
}

// Marks the span's whole clusters as zeroed, and writes zeros into those that it only partly
// covers.
pub fn zero(folder: io.Folder, edit family: Catalog, name: Name, span: Span) {
  claim if succeeds and (old family).is_consistent() {
    (old family).find(name) returns disk
      and is_written(old family, family, disk, span.start, span.end)
  }

  // Each cluster that's covered whole hides what's beneath it.
  claim if succeeds and (old family).is_consistent() {
    (old family).find(name) returns disk
      and every cluster in span.start.ceil_div(old family.geometry.cluster_size)
          ..span.end / old family.geometry.cluster_size {
            family.content(disk, cluster) is some(:zeroed)
          }
  }

  disk = family.find_changeable(name)
  size = family.geometry.cluster_size
  whole_start = min(span.start.ceil_div(size) * size, span.end)
  whole_end = max(span.end / size * size, whole_start)

  var changes = Draft(folder, size, family.own(disk))
  put(edit changes, folder, family, disk, span.start, zeros(whole_start - span.start))
  if whole_start < whole_end { changes.mark(whole_start / size, whole_end / size, :zeroed) }
  put(edit changes, folder, family, disk, whole_end, zeros(span.end - whole_end))
  prove every cluster: Int {
    (changes.content(cluster) is not none) == is_touched(family, cluster, span.start, span.end)
  }

  apply(edit family, disk, changes)
}

fn zeros(count: Size) -> Input { :held(List.filled(count, u8(0))) }

// Adds the clusters that the input covers. The rest of its first and last stays as it reads now.
// Those that are wholly in a hole are marked as zeroed, just as they would be if they were read.
fn put(
  edit changes: Draft,
  folder: io.Folder,
  family: Catalog,
  disk: Size,
  start: Offset,
  source: Input,
) {
  claim changes.base() == (old changes).base()
  claim if (old changes).is_consistent() { changes.is_consistent() }
  claim if succeeds {
    every cluster: Int {
      if is_touched(family, cluster, start, start + source.size()) {
        changes.content(cluster) is not none
      } else {
        changes.content(cluster) == (old changes).content(cluster)
      }
    }
  }

  if source.size() == 0 { return }
  size = family.geometry.cluster_size
  end = start + source.size()
  var next = start / size
  for hole in source.holes() {
    invariant start / size <= next <= end.ceil_div(size)
    invariant every cluster in start / size..next { changes.content(cluster) is not none }
    invariant every cluster: Int {
      is_touched(family, cluster, start, end)
        or changes.content(cluster) == (old changes).content(cluster)
    }

    // The input's last byte is always read, to notice a file that has shrunk.
    (first, last) = ((start + hole.start).ceil_div(size), min(start + hole.end, end - 1) / size)
    if first >= last { continue }
    put_clusters(edit changes, folder, family, disk, start, source, next, first)
    changes.mark(first, last, :zeroed)
    next = last
  }

  put_clusters(edit changes, folder, family, disk, start, source, next, end.ceil_div(size))
}

// Adds the clusters from `low` to `high`, by reading their part of the input.
fn put_clusters(
  edit changes: Draft,
  folder: io.Folder,
  family: Catalog,
  disk: Size,
  start: Offset,
  source: Input,
  low: Cluster,
  high: Cluster,
) {
  claim changes.base() == (old changes).base()
  claim if (old changes).is_consistent() { changes.is_consistent() }
  claim if succeeds {
    every cluster: Int {
      if low <= cluster < high {
        changes.content(cluster) is not none
      } else {
        changes.content(cluster) == (old changes).content(cluster)
      }
    }
  }

  size = family.geometry.cluster_size
  end = start + source.size()
  per_batch = family.geometry.batch_size() / size
  var first = low
  while first < high {
    invariant low <= first <= max(low, high)
    invariant every cluster: Int {
      if low <= cluster < first {
        changes.content(cluster) is not none
      } else {
        changes.content(cluster) == (old changes).content(cluster)
      }
    }

    last = min(first + per_batch, high)
    (from, to) = (max(start, first * size), min(end, last * size))
    changes.put(
      first,
      last,
      (edit into) => {
        (head, tail) = (from - first * size, to - first * size)
        if head > 0 or tail < into.size {
          var files = DataFiles(folder, family.geometry)
          view = family.view(family.chain(disk), first, last)
          files.read(view, first * size, edit into[..head])
          files.read(view, to, edit into[tail..])
        }

        source.read(from - start, edit into[head..tail])
      },
      (_, _) => false,
    )

    first = last
  }
}

fn apply(edit family: Catalog, disk: Size, take changes: Draft) {
  require disk < family.layers.size
  spec before = old family
  spec base = Base { own: before.record(disk).own, clusters: before.clusters }
  claim if succeeds
      and before.is_consistent()
      and (old changes).is_consistent()
      and (old changes).base() == base {
    family.is_consistent()
      and family.differs_only_in(before, disk)
      and family.layers[disk].parent == before.layers[disk].parent
      and every cluster: Int {
        family.content(disk, cluster)
          == ((old changes).content(cluster) else before.content(disk, cluster))
      }
  }

  layer = family.layers[disk]
  own = (take changes).finish_over(family.own(disk))
  family.update(disk, layer.file, layer.parent, own)
}
