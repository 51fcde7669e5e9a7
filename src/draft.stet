// New clusters for one layer. They go in free slots of its file, where no disk sees them yet.
import io
import ./extents { Cluster, Extent, FileId, Source, Table }
import ./geometry { ClusterSize, sector_size }
import ./packed { Packed }
import ./slots { FreeSlots }
import ./store

// Clusters have to be added in order. The file is opened, or made, when one is first stored.
pub type Draft {
  folder: Path,
  file: FileId,
  cluster_size: ClusterSize,
  free: FreeSlots,
  added: Table,
  output: io.File?,
}

pub fn Draft.new(folder: Path, cluster_size: ClusterSize, own: Packed) -> Draft {
  Draft {
    folder,
    file: own.file,
    cluster_size,
    free: FreeSlots(slots.used_by(own.window(0, own.clusters))),
    added: Table.new(),
    output: none,
  }
}

// Adds whole clusters, from `first` on. One that's all zeros is marked as zeroed, and takes no
// room.
pub fn Draft.put(edit self, first: Cluster, data: [u8]) {
  require data.size % @cluster_size == 0

  size = @cluster_size
  count = data.size / size
  var start = 0
  while start < count {
    is_blank = is_zeros(data[start * size..][..size])
    var end = start + 1
    while end < count and is_zeros(data[end * size..][..size]) == is_blank { end += 1 }
    if is_blank {
      @zero(first + start, first + end)
    } else {
      @write(first + start, data[start * size..end * size])
    }

    start = end
  }
}

pub fn Draft.zero(edit self, start: Cluster, end: Cluster) {
  @added.push(Extent { start, end, source: Source { file: @file, content: :zeroed } })
}

// Adds clusters that are in the layer's file already.
pub fn Draft.keep(edit self, extent: Extent) {
  require extent.source.file == @file

  @added.push(extent)
}

// Makes the new data durable, and returns the table that points to it.
pub fn Draft.finish(take self) -> Table {
  if @output is some(output) {
    store.sync_data(output)

    // The file's name is durable already if the layer had data.
    if @free.used.is_empty() { io.sync(@folder) }
  }

  take @added
}

// Writing past the end of a file that was cut short would turn its lost clusters into zeros.
fn Draft.open(self) -> io.File {
  output = io.open_to_write(store.data_path(@folder, @file), durable: false)
  slot_count = output.size() / @cluster_size
  if @free.used.any(used => used.end > slot_count) { fail store.short_file(@file) }
  output
}

fn Draft.write(edit self, first: Cluster, data: [u8]) {
  if @output is none { @output = @open() }
  output = @output else panic("the file was just opened")

  var cluster = first, rest = data
  while not rest.is_empty() {
    room = @free.allocate(rest.size / @cluster_size)
    count = room.end - room.start
    output.write_at(room.start * @cluster_size, rest[..count * @cluster_size])
    @added.push(Extent {
      start: cluster,
      end: cluster + count,
      source: Source { file: @file, content: :stored(room.start - cluster) },
    })

    cluster += count
    rest = rest[count * @cluster_size..]
  }
}

// Real data nearly always shows itself in the first sector, and the inner loop is vectorized.
pub fn is_zeros(data: [u8]) -> Bool {
  for sector in data.chunks(sector_size) {
    var bits = u8(0)
    for byte in sector { bits |= byte }
    if bits != 0 { return false }
  }

  true
}
