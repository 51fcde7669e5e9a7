// Tables that say where each cluster of a disk comes from, and how to stack them.
import bytes { Bytes }

// A position on a disk, in clusters. A disk has at most 2^60 bytes, and a cluster at least 2^9.
pub const cluster_limit = 1 << 51
pub type Cluster = Int where 0 <= it <= cluster_limit

// Each layer has a data file, which is a row of cluster-sized slots.
pub type FileId = Int where 0 <= it
pub type Shift = Int where -cluster_limit <= it <= 2 * cluster_limit

// `stored` holds the slot minus the cluster. That's the same all along a run, so an extent can be
// cut anywhere, and two that continue each other have equal sources.
pub type Content = zeroed | stored(Shift)

// The layer that supplies a cluster, named by its file, and what it has there.
pub data Source { file: FileId, content: Content }

// The clusters from `start` up to, but not including, `end`.
pub data Extent { start: Cluster, end: Cluster, source: Source } where start < end

pub spec fn Extent.has(self, cluster: Int) -> Bool { @start <= cluster < @end }

// New data goes beside the data that it replaces, so a file has up to two slots for each cluster.
pub fn Extent.is_in_bounds(self, clusters: Cluster) -> Bool {
  @end <= clusters and match @source.content {
    :zeroed => true
    :stored(shift) => 0 <= @start + shift and @end + shift <= 2 * clusters
  }
}

// The same, for one cluster.
pub spec fn Content.is_in_bounds(self, cluster: Int, clusters: Int) -> Bool {
  0 <= cluster < clusters and if self is :stored(shift) { 0 <= cluster + shift < 2 * clusters }
}

pub spec fn slot_of(content: Content?, cluster: Int) -> Int? {
  if content is some(:stored(shift)) { cluster + shift } else { none }
}

pub type Table { pub readonly extents: List<Extent> = [] }
  claim every i in 1..@extents.size { @extents[i - 1].end <= @extents[i].start }

pub Table is Bytes

// What a table means: the source of one cluster, or none if the table doesn't have it.
pub spec fn source_at(extents: [Extent], cluster: Int) -> Source? {
  claim result is none or 0 <= cluster < cluster_limit

  last = extents.last() else return none
  if last.start <= cluster < last.end { return last.source }
  source_at(extents[..extents.size - 1], cluster)
}

pub fn Table.new() -> Table {
  claim result.extents.is_empty()

  Table {}
}

// Where the last extent ends.
pub fn Table.end(self) -> Cluster { @extents.last()?.end else 0 }

// Adds an extent after all the others, and joins it to the last if it continues that.
pub fn Table.push(edit self, extent: Extent) {
  require @end() <= extent.start
  claim @end() == extent.end
  claim every cluster: Int {
    source_at(@extents, cluster)
      == if extent.start <= cluster < extent.end {
        some(extent.source)
      } else {
        source_at(old @extents, cluster)
      }
  }

  if @extents.last() is some(last) and last.end == extent.start and last.source == extent.source {
    @extents[@extents.size - 1] = Extent { ..extent, start: last.start }
  } else {
    @extents.push(extent)
  }
}

// A stretch in which a table doesn't change: the rest of an extent, or of a gap between two.
pub data Stretch { end: Cluster, source: Source? }

// Returns the stretch that begins at `at`. `next` is the caller's place in the table. It starts at
// 0 and only moves forward, so a pass over the whole table takes linear time.
pub fn Table.stretch(self, edit next: Size, at: Cluster) -> Stretch {
  require at < cluster_limit, @is_past(next, at)
  claim at < result.end and @is_past(next, at)
  claim every cluster in at..result.end { source_at(@extents, cluster) == result.source }

  while next < @extents.size and @extents[next].end <= at { next += 1 }
  prove every cluster in at..cluster_limit {
    if next == @extents.size or cluster < @extents[next].end {
      source_at(@extents, cluster) == source_in(@extents, next, cluster)
    }
  } by {
    only_one_extent_matters(@extents, next, cluster)
  }

  extent = @extents.get(next) else return Stretch { end: cluster_limit, source: none }
  if at < extent.start {
    Stretch { end: extent.start, source: none }
  } else {
    Stretch { end: extent.end, source: extent.source }
  }
}

// Whether the first `count` extents all end by `at`.
pub fn Table.is_past(self, count: Size, at: Int) -> Bool {
  count == 0 or (count <= @extents.size and @extents[count - 1].end <= at)
}

// Returns the part of the table from `start` to `end`. A binary search skips what comes before.
pub fn Table.window(self, start: Cluster, end: Cluster) -> Table {
  claim every cluster: Int {
    source_at(result.extents, cluster)
      == if start <= cluster < end { source_at(@extents, cluster) } else { none }
  }

  var part = Table.new(), at = start
  var next: Size = @extents.partition_point(extent => extent.end <= start)
  while at < end {
    invariant part.end() <= at and @is_past(next, at) and start <= at

    stretch = @stretch(edit next, at)
    until = min(stretch.end, end)
    if stretch.source is some(source) { part.push(Extent { start: at, end: until, source }) }
    at = until
  }

  part
}

// Lays one table over another, in one pass over both.
pub fn overlay(upper: Table, lower: Table) -> Table {
  claim every cluster in 0..cluster_limit {
    source_at(result.extents, cluster)
      == (source_at(upper.extents, cluster) else source_at(lower.extents, cluster))
  }

  var both = Table.new(), at: Cluster = 0, next_upper: Size = 0, next_lower: Size = 0
  while at < cluster_limit {
    invariant both.end() <= at and upper.is_past(next_upper, at) and lower.is_past(next_lower, at)
    invariant every cluster in 0..cluster_limit {
      source_at(both.extents, cluster)
        == if cluster < at {
          source_at(upper.extents, cluster) else source_at(lower.extents, cluster)
        } else {
          none
        }
    }

    var stretch = upper.stretch(edit next_upper, at)
    if stretch.source is none {
      beneath = lower.stretch(edit next_lower, at)
      stretch = Stretch { end: min(stretch.end, beneath.end), source: beneath.source }
    }

    if stretch.source is some(source) { both.push(Extent { start: at, end: stretch.end, source }) }
    at = stretch.end
  }

  both
}

// The source of a cluster in the first of the tables that has it.
pub spec fn nearest(stack: [Table], cluster: Int) -> Source? {
  top = stack.first() else return none
  source_at(top.extents, cluster) else nearest(stack[1..], cluster)
}

pub proof fn put_beneath(stack: [Table], lowest: Table) {
  claim every cluster: Int {
    nearest(stack + [lowest], cluster)
      == (nearest(stack, cluster) else source_at(lowest.extents, cluster))
  }

  if stack.size > 0 { put_beneath(stack[1..], lowest) }
}

// Reduces a stack of tables, top first, to one. Laying each over the next would take quadratic
// time in a deep stack. By halves, an extent is handled only about log2(depth) times.
pub fn flatten(stack: [Table]) -> Table {
  claim every cluster in 0..cluster_limit {
    source_at(result.extents, cluster) == nearest(stack, cluster)
  }

  if stack.size <= 1 { return stack.first() else Table.new() }
  half = stack.size / 2
  overlay(flatten(stack[..half]), flatten(stack[half..]))
}

spec fn source_in(extents: [Extent], index: Int, cluster: Int) -> Source? {
  extent = extents.get(index) else return none
  if extent.start <= cluster { extent.source } else { none }
}

// In a sorted table, only the first extent that ends after a cluster can have it.
proof fn only_one_extent_matters(extents: [Extent], index: Int, cluster: Int) {
  require every i in 1..extents.size { extents[i - 1].end <= extents[i].start }
  require 0 <= index <= extents.size
  require index == 0 or extents[index - 1].end <= cluster
  require index == extents.size or cluster < extents[index].end
  claim source_at(extents, cluster) == source_in(extents, index, cluster)
  claim index == extents.size or extents[index].start <= extents[extents.size - 1].start
  claim index >= extents.size - 1 or extents[index].end <= extents[extents.size - 1].start

  if extents.size > 0 {
    only_one_extent_matters(extents[..extents.size - 1], min(index, extents.size - 1), cluster)
  }
}

// What a loop over a table's extents needs: from the end of the one before, the table has a gap and
// then this extent. An index past the last stands for the gap at the end.
pub proof fn up_to_extent(whole: Table, index: Int) {
  require 0 <= index <= whole.extents.size
  claim every cluster: Int {
    if (index == 0 or whole.extents[index - 1].end <= cluster)
        and (index == whole.extents.size or cluster < whole.extents[index].end) {
      source_at(whole.extents, cluster)
        == if whole.extents.get(index) is some(extent) and extent.start <= cluster {
          some(extent.source)
        } else {
          none
        }
    }
  } by {
    only_one_extent_matters(whole.extents, index, cluster)
  }

  claim if whole.extents.get(index) is some(extent) {
    source_at(whole.extents, extent.start) == extent.source
      and source_at(whole.extents, extent.end - 1) == extent.source
  }
}

// Where the first `count` extents end, or `start` if there are none.
pub spec fn Table.end_of(self, count: Int, start: Int) -> Int {
  if 0 < count <= @extents.size { @extents[count - 1].end } else { start }
}
