// Reads and writes one disk by bytes, which needn't line up with its clusters.
import io
import ./catalog { Catalog, Name }
import ./data_files { DataFiles }
import ./draft { Draft }
import ./extents { Table }
import ./geometry { Offset, Span }
import ./packed
import ./store

// Returns where the disk's clusters come from, for those that the span touches.
pub fn view(family: Catalog, name: Name, span: Span) -> Table {
  size = family.geometry.cluster_size
  family.view(family.chain(family.find(name)), span.start / size, span.end.ceil_div(size))
}

pub fn read<E>(folder: Path, family: Catalog, name: Name, span: Span, add: fn([u8]) fails E) {
  var files = DataFiles(folder, family.geometry)
  files.each_batch(view(family, name, span), span.start, span.end, (_, batch) => add(batch))
}

// Saves what comes through a pipe, so that `write` never waits for it while it has the lock. In
// `vdisk lab read a | vdisk lab write b`, each command would otherwise wait for the other.
pub fn spooled(folder: Path, name: Name, start: Offset, take input: io.Reader) -> io.Reader {
  if input.size() is not none { return input }

  // `write` checks again under the lock. This is so that a mistake is reported at once.
  family = store.load(folder)
  family.check_changeable(family.find(name))

  spool = store.scratch_file(folder)
  var size = 0
  while input.next() is some(chunk) {
    _ = family.geometry.span(start, size + chunk.size)
    if not draft.is_zeros(chunk) { spool.write_at(size, chunk) }
    size += chunk.size
  }

  spool.resize(size)
  (take spool).into_reader()
}

// Writes all of the input from `start` on.
pub fn write(folder: Path, edit family: Catalog, name: Name, start: Offset, edit input: io.Reader) {
  geometry = family.geometry
  size = geometry.cluster_size
  var changes = begin(folder, family, name), at = start
  loop {
    // This is less than a cluster only at the end of the input.
    available = input.fill(geometry.batch_size())
    _ = geometry.span(at, available)
    if available == 0 { break }

    count = next_step(at, available, size)
    data = input.buffered()[..count]
    if count < size {
      changes.put(at / size, patched_cluster(folder, family, name, at, data))
    } else {
      changes.put(at / size, data)
    }

    input.skip(count)
    at += count
  }

  apply(edit family, name, changes)
}

// Marks the span's whole clusters as zeroed, and writes zeros into those that it only partly
// covers.
pub fn zero(folder: Path, edit family: Catalog, name: Name, span: Span) {
  size = family.geometry.cluster_size
  var changes = begin(folder, family, name), at = span.start
  while at < span.end {
    count = next_step(at, span.end - at, size)
    if count < size {
      changes.put(at / size, patched_cluster(folder, family, name, at, List.filled(count, u8(0))))
    } else {
      changes.zero(at / size, (at + count) / size)
    }

    at += count
  }

  apply(edit family, name, changes)
}

// How many of the bytes that are left to take next: whole clusters, or else a part of just one.
fn next_step(at: Offset, left: Int, cluster_size: Int) -> Int {
  require left > 0, cluster_size > 0

  into = at % cluster_size
  if into == 0 and left >= cluster_size {
    left - left % cluster_size
  } else {
    min(left, cluster_size - into)
  }
}

// Returns the cluster that has the byte `at`, as the disk reads it now, with `data` written there.
fn patched_cluster(folder: Path, family: Catalog, name: Name, at: Offset, data: [u8]) -> List<u8> {
  into = at % family.geometry.cluster_size
  var files = DataFiles(folder, family.geometry)
  var cluster = List.filled(family.geometry.cluster_size, u8(0))
  files.read(view(family, name, Span { start: at, end: at + data.size }), at - into, edit cluster)
  cluster[into..][..data.size].copy_from(data)
  cluster
}

fn begin(folder: Path, family: Catalog, name: Name) -> Draft {
  disk = family.find(name)
  family.check_changeable(disk)
  Draft(folder, family.geometry.cluster_size, family.own(disk))
}

fn apply(edit family: Catalog, name: Name, take changes: Draft) {
  disk = family.find(name)
  layer = family.layers[disk]
  own = extents.overlay((take changes).finish(), family.view([disk], 0, family.clusters))
  family.update(disk, layer.file, layer.parent, packed.pack(own))
}
