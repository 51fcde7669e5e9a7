// A layer's table as it's saved, at about a byte for each extent. A command unpacks only the part
// that it needs, and checks each extent as it does.
//
// The bytes are a count of marks, the marks and then the steps. A step is a varint, which has a
// length in clusters above two bits for its kind. A mark lets a reader start partway through.
part packed_meaning

import leb128
import ./damage { Damage }
import ./extents { Cluster, Content, Extent, FileId, Source, Table, slot_of, source_at }

const gap = 0
const zeroed = 1
const stored_next = 2  // in the slots that follow the last stored extent's
const stored_at = 3    // from the slot that the next varint gives

// A mark is three 64-bit numbers: a cluster, the next slot there, and its step's offset.
const mark_size = 24
const extents_per_mark = 256

// `clusters` is how many the disk has.
pub data Packed { bytes: [u8], file: FileId, clusters: Cluster }

// Reads a varint that has to be there.
pub inline fn number(bytes: [u8], edit at: Int) -> Int {
  claim succeeds == (number_size(bytes, old at) > 0 and number_at(bytes, old at) < 1 << 63)
  claim if succeeds {
    result == number_at(bytes, old at) and at == old at + number_size(bytes, old at)
  }

  first = bytes.get(at) else fail Damage.bad_catalog
  if first < 128 {
    at += 1
    return first
  }

  wide = leb128.read(bytes, edit at) else fail Damage.bad_catalog
  Int.of(wide) else fail Damage.bad_catalog
}

fn mark_field(marks: [u8], mark: Int, field: Int) -> Int {
  Int.of(marks.load_le64(mark * mark_size + field * 8)) else fail Damage.bad_catalog
}

// How many of the marks are at or before this cluster.
fn marks_up_to(marks: [u8], cluster: Cluster) -> Int {
  claim if succeeds { 0 <= result <= marks.size / mark_size }
  claim if succeeds and result > 0 { mark_at(marks, result - 1).cluster <= cluster }
  claim if succeeds and result < marks.size / mark_size { cluster < mark_at(marks, result).cluster }
  claim if fails {
    any mark in 0..marks.size / mark_size { mark_at(marks, mark).cluster >= 1 << 63 }
  }

  var low = 0, high = marks.size / mark_size
  while low < high {
    middle = (low + high) / 2
    if mark_field(marks, middle, 0) <= cluster { low = middle + 1 } else { high = middle }
  }

  low
}

// Returns the marks and the steps.
inline fn Packed.parts(self) -> ([u8], [u8]) {
  claim succeeds == has_parts(@bytes)
  claim if succeeds {
    result.0 == marks_in(@bytes) and result.1 == steps_in(@bytes)
  }

  var at = 0
  count = number(@bytes, edit at)
  if count > (@bytes.size - at) / mark_size { fail Damage.bad_catalog }
  (@bytes[at..][..count * mark_size], @bytes[at + count * mark_size..])
}

// Unpacks the extents from `start` to `end`, in order, cut to fit.
pub type Reader {
  pub readonly file: FileId,
  pub readonly clusters: Cluster,
  start: Cluster,
  end: Cluster,
  steps: [u8],
  at: Int,
  cluster: Cluster,
  slot: Int,
}
  claim 0 <= @at <= @steps.size and 0 <= @slot

spec fn Reader.place(self) -> Place { Place { at: @at, cluster: @cluster, slot: @slot } }

// What the reader has yet to give at a cluster.
pub spec fn Reader.left(self, cluster: Int) -> Content? {
  if @start <= cluster < @end { content_from(@steps, @clusters, @place(), cluster) } else { none }
}

pub spec fn Reader.is_intact(self) -> Bool { leads_to_end(@steps, @clusters, @place()) }

pub inline fn Packed.reader(self, start: Cluster, end: Cluster) -> Reader {
  claim if succeeds { result.file == @file and result.clusters == @clusters }
  claim if @is_intact() {
    succeeds and result.is_intact() and every cluster: Int {
      result.left(cluster) == if start <= cluster < end { @content(cluster) } else { none }
    }
  }

  (marks, steps) = @parts()
  var cluster = 0, slot = 0, at = 0
  passed = marks_up_to(marks, start)
  if passed > 0 {
    proof if @is_intact() {
      skip_ahead(steps, @clusters, origin(), mark_at(marks, passed - 1))
    }

    cluster = mark_field(marks, passed - 1, 0)
    slot = mark_field(marks, passed - 1, 1)
    at = mark_field(marks, passed - 1, 2)
    if at > steps.size { fail Damage.bad_catalog }
  }

  Reader { file: @file, clusters: @clusters, start, end, steps, at, cluster, slot }
}

pub inline fn Reader.next(edit self) -> Extent? {
  claim @file == old @file and @clusters == old @clusters
  claim if (old self).is_intact() { succeeds and @is_intact() }
  claim if succeeds and result is none {
    every cluster: Int { (old self).left(cluster) is none }
  }

  claim if succeeds and result is some(extent) {
    every cluster: Int {
      if cluster < extent.end {
        @left(cluster) is none
          and (old self).left(cluster)
            == if extent.start <= cluster { some(extent.source.content) } else { none }
      } else {
        @left(cluster) == (old self).left(cluster)
      }
    }
  }

  // This holds even if the bytes are damaged.
  claim if succeeds and result is some(extent) {
    extent.source.file == @file and extent.is_in_bounds(@clusters)
  }

  while @at < @steps.size and @cluster < @end {
    invariant if (old self).is_intact() { @is_intact() }
    invariant every cluster: Int { @left(cluster) == (old self).left(cluster) }

    first = max(@cluster, @start)
    content = @take_step() else continue
    last = min(@cluster, @end)
    if first < last {
      return Extent { start: first, end: last, source: Source { file: @file, content } }
    }
  }

  none
}

// Returns none for a gap.
inline fn Reader.take_step(edit self) -> Content? {
  claim @steps == old @steps and @start == old @start and @end == old @end
  claim @file == old @file and @clusters == old @clusters
  claim succeeds == (step_at(@steps, @clusters, (old self).place()) is not none)
  claim if succeeds {
    step_at(@steps, @clusters, (old self).place()) is some(step)
      and step.content == result
      and step.next == @place()
  }

  claim if succeeds and result is some(:stored(shift)) {
    0 <= old @cluster + shift and @cluster + shift <= 2 * @clusters
  }

  step = number(@steps, edit @at)
  (length, kind) = (step >> 2, step & 3)
  if length == 0 or length > @clusters - @cluster { fail Damage.bad_catalog }
  @cluster += length
  if kind == gap { return none }
  if kind == zeroed { return :zeroed }

  if kind == stored_at { @slot = number(@steps, edit @at) }
  if @slot > 2 * @clusters - length { fail Damage.bad_catalog }
  @slot += length
  :stored(@slot - @cluster)
}

pub spec fn Packed.source(self, cluster: Int) -> Source? { sourced(@file, @content(cluster)) }

pub spec fn sourced(file: FileId, held: Content?) -> Source? {
  if held is some(content) { Source { file, content } } else { none }
}

pub fn Packed.window(self, start: Cluster, end: Cluster) -> Table {
  claim if @is_intact() {
    succeeds and every cluster: Int {
      source_at(result.extents, cluster)
        == if start <= cluster < end { @source(cluster) } else { none }
    }
  }

  // Not even a damaged table points outside the disk, or outside its own file's slots.
  claim if succeeds {
    every cluster: Int {
      if source_at(result.extents, cluster) is some(source) {
        source.file == @file and source.content.is_in_bounds(cluster, @clusters)
      }
    }
  }

  var part = Table.new(), reader = @reader(start, end)
  while reader.next() is some(extent) {
    invariant every cluster: Int {
      if source_at(part.extents, cluster) is some(source) {
        source.file == @file
          and source.content.is_in_bounds(cluster, @clusters)
          and reader.left(cluster) is none
      }
    }

    invariant if @is_intact() {
      reader.is_intact() and every cluster: Int {
        (source_at(part.extents, cluster) else sourced(@file, reader.left(cluster)))
          == if start <= cluster < end { @source(cluster) } else { none }
      }
    }

    part.push(extent)
  }

  part
}

// Returns a cluster after `start` that's about `count` extents on, or else the end of the disk.
pub fn Packed.reach(self, start: Cluster, count: Size) -> Cluster {
  require start < @clusters
  claim if succeeds { start < result <= @clusters }
  claim if @is_intact() { succeeds }

  (marks, _) = @parts()
  mark = marks_up_to(marks, start) + count / extents_per_mark
  if mark >= marks.size / mark_size { return @clusters }
  cluster = mark_field(marks, mark, 0)
  if cluster <= start or cluster > @clusters { fail Damage.bad_catalog }
  cluster
}

// Work on a whole disk goes a window at a time, so that only about this many of a table's extents
// are unpacked at once.
pub const window_extents = 4096

// Lays one table of a layer over another, and packs the result.
pub fn overlay(upper: Packed, lower: Packed) -> List<u8> {
  require upper.clusters == lower.clusters
  claim if succeeds { is_intact(result, upper.clusters) }
  claim if upper.is_intact() and lower.is_intact() {
    succeeds and every cluster: Int {
      content_at(result, upper.clusters, cluster)
        == (upper.content(cluster) else lower.content(cluster))
    }
  }

  var both = Packer(upper.clusters), start: Cluster = 0
  while start < upper.clusters {
    invariant if upper.is_intact() and lower.is_intact() {
      every cluster: Int {
        both.content(cluster)
          == if cluster < start { upper.content(cluster) else lower.content(cluster) } else { none }
      }
    }

    end = min(upper.reach(start, window_extents), lower.reach(start, window_extents))
    both.push_all(extents.overlay(upper.window(start, end), lower.window(start, end)))
    start = end
  }

  (take both).finish()
}

// In clusters. `slots` is how many the layer's file needs.
pub data Totals { stored: Int = 0, zeroed: Int = 0, slots: Int = 0 }

pub fn Packed.totals(self) -> Totals {
  // So cutting the file to that many slots loses nothing.
  claim if @is_intact() {
    succeeds and every cluster: Int {
      if @content(cluster) is some(:stored(shift)) { cluster + shift < result.slots }
    }
  }

  var totals = Totals {}, reader = @reader(0, @clusters)
  while reader.next() is some(extent) {
    invariant if @is_intact() {
      reader.is_intact() and every cluster: Int {
        if @content(cluster) is some(:stored(shift)) {
          cluster + shift < totals.slots or reader.left(cluster) == @content(cluster)
        }
      }
    }

    match extent.source.content {
      :zeroed => totals.zeroed += extent.end - extent.start
      :stored(shift) => {
        totals.stored += extent.end - extent.start
        totals.slots = max(totals.slots, extent.end + shift)
      }
    }
  }

  totals
}

// Builds a packed table. The last extent is held back, since the next may continue it.
pub type Packer { marks: List<u8> = [], steps: Steps, count: Int = 0, last: Extent? = none }
  claim @marks.size % mark_size == 0 and are_marks_of(@marks, @steps.bytes, @steps.clusters)
  claim every mark in 0..@marks.size / mark_size { mark_at(@marks, mark).cluster < @steps.cluster }

pub spec fn Packer.clusters(self) -> Cluster { @steps.clusters }

// What has been pushed at a cluster.
pub spec fn Packer.content(self, cluster: Int) -> Content? {
  if @last is some(last) and last.has(cluster) { return last.source.content }
  @steps.content(cluster)
}

pub fn Packer.new(clusters: Cluster) -> Packer {
  claim result.clusters() == clusters and every cluster: Int { result.content(cluster) is none }

  Packer { steps: Steps { clusters } }
}

// Adds an extent after all the others.
pub fn Packer.push(edit self, extent: Extent) {
  claim @clusters() == (old self).clusters()
  claim every cluster: Int {
    @content(cluster)
      == if extent.has(cluster) { some(extent.source.content) } else { (old self).content(cluster) }
  }

  if @last is some(last) {
    if last.end == extent.start and last.source == extent.source {
      @last = Extent { ..extent, start: last.start }
      return
    }

    @put(last)
  }

  @last = extent
}

pub fn Packer.finish(take self) -> List<u8> {
  claim is_intact(result, (old self).clusters())
  claim every cluster: Int {
    content_at(result, (old self).clusters(), cluster) == (old self).content(cluster)
  }

  if @last is some(last) { @put(last) }
  proof skip_ahead(@steps.bytes, @steps.clusters, origin(), @steps.end())
  joined(@marks, @steps.bytes)
}

fn joined(marks: [u8], steps: [u8]) -> List<u8> {
  proved require marks.size % mark_size == 0
  claim has_parts(result) and marks_in(result) == marks and steps_in(result) == steps

  var bytes = List<u8>()
  put_number(edit bytes, marks.size / mark_size)
  bytes.extend(marks)
  bytes.extend(steps)
  bytes
}

// Its `require` stops a change from saving a table that couldn't be read back.
fn Packer.put(edit self, extent: Extent) {
  require @steps.cluster <= extent.start and extent.is_in_bounds(@steps.clusters)
  claim @last == old @last and @clusters() == (old self).clusters()
  claim every cluster: Int {
    @steps.content(cluster)
      == if extent.has(cluster) {
        some(extent.source.content)
      } else {
        (old @steps).content(cluster)
      }
  }

  if @count > 0 and @count % extents_per_mark == 0 { put_mark(edit @marks, @steps) }
  prove are_marks_of(@marks, @steps.bytes, @steps.clusters)
  spec before = @steps.bytes
  proof skip_ahead(before, @steps.clusters, origin(), @steps.end())
  if @steps.cluster < extent.start { @steps.put(extent.start, none) }
  @steps.put(extent.end, extent.source.content)
  @count += 1
  prove every mark in 0..@marks.size / mark_size {
    leads_to(@steps.bytes, @steps.clusters, origin(), mark_at(@marks, mark))
  } by {
    steps_stay(before, @steps.bytes, @steps.clusters, origin(), mark_at(@marks, mark))
  }
}

fn put_mark(edit marks: List<u8>, steps: Steps) {
  proved require marks.size % mark_size == 0
  claim marks.size == old marks.size + mark_size
  claim mark_at(marks, old marks.size / mark_size) == steps.end()
  claim every mark in 0..old marks.size / mark_size {
    mark_at(marks, mark) == mark_at(old marks, mark)
  }

  marks.put_le64(u64(steps.cluster))
  marks.put_le64(u64(steps.slot))
  marks.put_le64(u64(steps.bytes.size))
}

// The steps so far, and the cluster and the slot that they've come to.
type Steps { clusters: Cluster, bytes: List<u8> = [], cluster: Cluster = 0, slot: Int = 0 }
  claim 0 <= @slot <= 2 * @clusters
  claim leads_to(@bytes, @clusters, origin(), Place {
    at: @bytes.size,
    cluster: @cluster,
    slot: @slot,
  })

spec fn Steps.end(self) -> Place { Place { at: @bytes.size, cluster: @cluster, slot: @slot } }

spec fn Steps.content(self, cluster: Int) -> Content? {
  content_from(@bytes, @clusters, origin(), cluster)
}

// Adds a step up to `end`. With no content, it's a gap.
fn Steps.put(edit self, end: Cluster, content: Content?) {
  proved require @cluster < end <= @clusters
  proved require if content is some(:stored(shift)) {
    0 <= @cluster + shift and end + shift <= 2 * @clusters
  }

  claim @cluster == end and @clusters == old @clusters and (old @bytes).is_prefix_of(@bytes)
  claim every cluster: Int {
    @content(cluster)
      == if old @cluster <= cluster < end { content } else { (old self).content(cluster) }
  }

  step = (end - @cluster) * 4
  match content {
    none => put_number(edit @bytes, step + gap)
    some(:zeroed) => put_number(edit @bytes, step + zeroed)
    some(:stored(shift)) => {
      if @cluster + shift == @slot {
        put_number(edit @bytes, step + stored_next)
      } else {
        put_number(edit @bytes, step + stored_at)
        spec first = @bytes
        put_number(edit @bytes, @cluster + shift)
        proof number_stays(first, @bytes, old @bytes.size)
      }

      @slot = end + shift
    }
  }

  @cluster = end
  spec added = Step { content, next: Place { at: @bytes.size, cluster: end, slot: @slot } }
  proof step_added(old @bytes, @bytes, @clusters, (old self).end(), added)
}

inline fn put_number(edit bytes: List<u8>, value: Int) {
  require value >= 0
  claim (old bytes).is_prefix_of(bytes) and old bytes.size < bytes.size
  claim number_at(bytes, old bytes.size) == value
  claim number_size(bytes, old bytes.size) == bytes.size - old bytes.size

  leb128.put(edit bytes, u64(value))
}

pub fn pack(plain: Table, clusters: Cluster) -> List<u8> {
  claim is_intact(result, clusters)
  claim every cluster: Int {
    content_at(result, clusters, cluster) == source_at(plain.extents, cluster)?.content
  }

  var packer = Packer(clusters)
  packer.push_all(plain)
  (take packer).finish()
}

// The table of a layer that has no clusters.
pub fn empty(clusters: Cluster) -> List<u8> {
  claim is_intact(result, clusters)
  claim every cluster: Int { content_at(result, clusters, cluster) is none }

  pack(Table.new(), clusters)
}

fn Packer.push_all(edit self, plain: Table) {
  claim @clusters() == (old self).clusters()
  claim every cluster: Int {
    @content(cluster)
      == (source_at(plain.extents, cluster)?.content else (old self).content(cluster))
  }

  for extent in plain.extents { @push(extent) }
}
