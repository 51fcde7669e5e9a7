// New clusters for one layer. They go in free slots of its file, where no disk sees them yet.
import io
import ./extents { Cluster, Content, Extent, FileId, Source }
import ./geometry { ClusterSize, sector_size }
import ./packed { Packed, Packer }
import ./slots { FreeSlots, Slots }
import ./store

// Clusters have to be added in order. The file is opened, or made, when one is first stored.
// `taken` counts the clusters that were added by their bytes.
pub type Draft {
  pub readonly taken: Int = 0,
  folder: Path,
  file: FileId,
  cluster_size: ClusterSize,
  free: FreeSlots,
  added: Packer,
  output: io.File? = none,

  // The bytes from `written` to `used` wait for one write, to the slots that end at `next_slot`.
  buffer: List<u8> = [],
  written: Size = 0,
  used: Size = 0,
  next_slot: Int = 0,
}

pub fn Draft.new(folder: Path, cluster_size: ClusterSize, own: Packed) -> Draft {
  var used = List<Slots>(), reader = own.reader(0, own.clusters)
  while reader.next() is some(extent) { slots.note_use(edit used, extent) }
  Draft { folder, file: own.file, cluster_size, free: FreeSlots(used), added: Packer(own.clusters) }
}

// Adds clusters that need no new data: zeroed ones, or those in the layer's file already.
pub fn Draft.mark(edit self, start: Cluster, end: Cluster, content: Content) {
  @added.push(Extent { start, end, source: Source { file: @file, content } })
}

// Adds up to a batch of clusters, whose bytes `fill` supplies, apart from those for which
// `is_needless` is true. One that's all zeros is marked as zeroed, and takes no room.
pub inline fn Draft.put<E>(
  edit self,
  start: Cluster,
  end: Cluster,
  fill: fn(edit [u8]) fails E,
  is_needless: fn(Cluster, [u8]) -> Bool,
) {
  size = @cluster_size
  length = (end - start) * size
  if @used + length > geometry.batch_size {
    @flush()
    (@written, @used) = (0, 0)
  }

  var from = @used
  @buffer.grow_to(from + length, 0)
  fill(edit @buffer[from..][..length])
  for cluster in start..end {
    if not is_needless(cluster, @buffer[from..][..size]) { @take_cluster(cluster, from) }
    from += size
  }
}

// The cluster's bytes are in the buffer at `from`. They move down to join those that are waiting.
fn Draft.take_cluster(edit self, cluster: Cluster, from: Size) {
  size = @cluster_size
  @taken += 1
  if is_zeros(@buffer[from..][..size]) {
    @mark(cluster, cluster + 1, :zeroed)
    return
  }

  slot = @free.allocate(1).start
  if slot != @next_slot { @flush() }
  if @used < from { move_down(edit @buffer[@used..from + size], size) }
  @used += size
  @next_slot = slot + 1
  @mark(cluster, cluster + 1, :stored(slot - cluster))
}

// Copies the last `size` bytes over the first.
fn move_down(edit bytes: [u8], size: Size) {
  last = bytes.size - size
  bytes[..last][..size].copy_from(bytes[last..])
}

fn Draft.flush(edit self) {
  if @written == @used { return }
  if @output is none { @output = @open() }
  output = @output else panic("the file was just opened")
  output.write_at(@next_slot * @cluster_size - (@used - @written), @buffer[@written..@used])
  @written = @used
}

// Writing past the end of a file that was cut short would turn its lost clusters into zeros.
fn Draft.open(self) -> io.File {
  output = io.open_to_write(store.data_path(@folder, @file), durable: false)
  slot_count = output.size() / @cluster_size
  if @free.used.any(used => used.end > slot_count) { fail store.short_file(@file) }
  output
}

// Makes the new data durable, and returns the packed table that points to it.
pub fn Draft.finish(take self) -> List<u8> {
  @flush()
  if @output is some(output) {
    store.sync_data(output)

    // The file's name is durable already if the layer had data.
    if @free.used.is_empty() { io.sync(@folder) }
  }

  (take @added).finish()
}

// Finishes, and returns the layer's table with the new clusters laid over it.
pub fn Draft.finish_over(take self, own: Packed) -> List<u8> {
  added = (take self).finish()
  packed.overlay(Packed { bytes: added, file: own.file, clusters: own.clusters }, own)
}

// Real data nearly always shows itself in the first sector, and the inner loop is vectorized.
pub simd fn is_zeros(data: [u8]) -> Bool {
  for sector in data.chunks(sector_size) {
    var bits = u8(0)
    for byte in sector { bits |= byte }
    if bits != 0 { return false }
  }

  true
}
