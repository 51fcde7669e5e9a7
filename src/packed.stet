// A layer's table as it's saved, at about a byte for each extent. A command unpacks only the part
// that it needs, and checks each extent as it does.
//
// The bytes are a count of marks, the marks and then the steps. A step is a varint, which has a
// length in clusters above two bits for its kind. A mark lets a reader start partway through.
import leb128
import ./damage { Damage }
import ./extents { Cluster, Content, Extent, FileId, Source, Table }

const gap = 0
const zeroed = 1
const stored_next = 2  // in the slots that follow the last stored extent's
const stored_at = 3    // from the slot that the next varint gives

// A mark is three 64-bit numbers: a cluster, the next slot there, and its step's offset.
const mark_size = 24
const extents_per_mark = 256

// `clusters` is how many the disk has.
pub data Packed { bytes: [u8], file: FileId, clusters: Cluster }

// Reads a varint that has to be there.
pub inline fn number(bytes: [u8], edit at: Int) -> Int {
  first = bytes.get(at) else fail Damage.bad_catalog
  if first < 128 {
    at += 1
    return first
  }

  wide = leb128.read(bytes, edit at) else fail Damage.bad_catalog
  Int.of(wide) else fail Damage.bad_catalog
}

fn mark_field(marks: [u8], mark: Int, field: Int) -> Int {
  Int.of(marks.load_le64(mark * mark_size + field * 8)) else fail Damage.bad_catalog
}

// How many of the marks are at or before this cluster.
fn marks_up_to(marks: [u8], cluster: Cluster) -> Int {
  var low = 0, high = marks.size / mark_size
  while low < high {
    middle = (low + high) / 2
    if mark_field(marks, middle, 0) <= cluster { low = middle + 1 } else { high = middle }
  }

  low
}

// Returns the marks and the steps.
inline fn Packed.parts(self) -> ([u8], [u8]) {
  var at = 0
  count = number(@bytes, edit at)
  if count > (@bytes.size - at) / mark_size { fail Damage.bad_catalog }
  (@bytes[at..][..count * mark_size], @bytes[at + count * mark_size..])
}

// Visits the extents from `start` to `end`, in order, cut to fit.
pub inline fn Packed.each_in<E>(self, start: Cluster, end: Cluster, visit: fn(Extent) fails E) {
  (marks, steps) = @parts()
  var cluster = 0, slot = 0, at = 0
  passed = marks_up_to(marks, start)
  if passed > 0 {
    cluster = mark_field(marks, passed - 1, 0)
    slot = mark_field(marks, passed - 1, 1)
    at = mark_field(marks, passed - 1, 2)
    if at > steps.size { fail Damage.bad_catalog }
  }

  while at < steps.size and cluster < end {
    step = number(steps, edit at)
    (length, kind) = (step >> 2, step & 3)
    if length == 0 or length > @clusters - cluster { fail Damage.bad_catalog }
    first = cluster
    cluster += length
    if kind == gap { continue }

    if kind != zeroed {
      if kind == stored_at { slot = number(steps, edit at) }

      // New data goes beside the data that it replaces, so a file has up to two slots per cluster.
      if slot > 2 * @clusters - length { fail Damage.bad_catalog }
      slot += length
    }

    if max(first, start) < min(cluster, end) {
      content: Content = if kind == zeroed { :zeroed } else { :stored(slot - cluster) }
      source = Source { file: @file, content }
      visit(Extent { start: max(first, start), end: min(cluster, end), source })
    }
  }
}

pub fn Packed.window(self, start: Cluster, end: Cluster) -> Table {
  var part = Table.new()
  @each_in(start, end, extent => part.push(extent))
  part
}

// Returns a cluster after `start` that's about `count` extents on, or else the end of the disk.
pub fn Packed.reach(self, start: Cluster, count: Size) -> Cluster {
  require start < @clusters
  claim if succeeds { start < result <= @clusters }

  (marks, _) = @parts()
  mark = marks_up_to(marks, start) + count / extents_per_mark
  if mark >= marks.size / mark_size { return @clusters }
  cluster = mark_field(marks, mark, 0)
  if cluster <= start or cluster > @clusters { fail Damage.bad_catalog }
  cluster
}

// Work on a whole disk goes a window at a time, so that only about this many of a table's extents
// are unpacked at once.
pub const window_extents = 4096

// Lays one table of a layer over another, and packs the result.
pub fn overlay(upper: Packed, lower: Packed) -> List<u8> {
  var both = Packer(), start: Cluster = 0
  while start < upper.clusters {
    end = min(upper.reach(start, window_extents), lower.reach(start, window_extents))
    part = extents.overlay(upper.window(start, end), lower.window(start, end))
    for extent in part.extents { both.push(extent) }
    start = end
  }

  (take both).finish()
}

// In clusters. `slots` is how many the layer's file needs.
pub data Totals { stored: Int = 0, zeroed: Int = 0, slots: Int = 0 }

pub fn Packed.totals(self) -> Totals {
  var totals = Totals {}
  @each_in(0, @clusters, extent => match extent.source.content {
    :zeroed => totals.zeroed += extent.end - extent.start
    :stored(shift) => {
      totals.stored += extent.end - extent.start
      totals.slots = max(totals.slots, extent.end + shift)
    }
  })

  totals
}

// Builds a packed table. The last extent is held back, since the next may continue it.
pub type Packer {
  marks: List<u8> = [],
  steps: List<u8> = [],
  count: Int = 0,
  cluster: Cluster = 0,
  slot: Int = 0,
  last: Extent? = none,
}

pub fn Packer.new() -> Packer { Packer {} }

// Adds an extent after all the others.
pub fn Packer.push(edit self, extent: Extent) {
  if @last is some(last) {
    if last.end == extent.start and last.source == extent.source {
      @last = Extent { ..extent, start: last.start }
      return
    }

    @put(last)
  }

  @last = extent
}

pub fn Packer.finish(take self) -> List<u8> {
  if @last is some(last) { @put(last) }
  var bytes = List<u8>()
  leb128.put(edit bytes, u64(@marks.size / mark_size))
  bytes.extend(@marks)
  bytes.extend(@steps)
  bytes
}

fn Packer.put(edit self, extent: Extent) {
  require @cluster <= extent.start

  if @count > 0 and @count % extents_per_mark == 0 {
    for field in [Int(@cluster), @slot, @steps.size] { @marks.put_le64(u64(field)) }
  }

  if @cluster < extent.start { @put_step(extent.start - @cluster, gap) }
  length = extent.end - extent.start
  match extent.source.content {
    :zeroed => @put_step(length, zeroed)
    :stored(shift) => {
      if extent.start + shift == @slot {
        @put_step(length, stored_next)
      } else {
        @put_step(length, stored_at)
        leb128.put(edit @steps, u64(extent.start + shift))
      }

      @slot = extent.end + shift
    }
  }

  @cluster = extent.end
  @count += 1
}

fn Packer.put_step(edit self, length: Int, kind: Int) {
  leb128.put(edit @steps, u64(length * 4 + kind))
}

pub fn pack(plain: Table) -> List<u8> {
  var packer = Packer()
  for extent in plain.extents { packer.push(extent) }
  (take packer).finish()
}
