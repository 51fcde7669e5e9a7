// Reads a disk's bytes from the data files of its layers.
import io
import ./extents { FileId, Table }
import ./family_files
import ./geometry { Geometry }

// A chain can have more layers than a process may have open files.
const max_open_files = 128

pub type DataFiles {
  pub readonly folder: read io.Folder,
  pub readonly geometry: Geometry,
  open: Map<FileId, io.File>,
}

pub fn DataFiles.new(folder: io.Folder, geometry: Geometry) -> DataFiles {
  DataFiles { folder, geometry, open: Map() }
}

// Fills `into` with the bytes that `view` has from `offset` on, with one read for each extent.
pub fn DataFiles.read(edit self, view: Table, offset: Int, edit into: [u8]) {
  if into.is_empty() { return }
  size = @geometry.cluster_size
  var filled = 0
  for extent in view.window(offset / size, (offset + into.size).ceil_div(size)).extents {
    :stored(shift) = extent.source.content else continue
    start = max(extent.start * size - offset, 0)
    end = min(extent.end * size - offset, into.size)
    into[filled..start].fill(0)
    @read_stored(extent.source.file, offset + start + shift * size, edit into[start..end])
    filled = end
  }

  into[filled..].fill(0)
}

// Fails as a read of those slots would if the file is missing or too short, but reads nothing.
pub fn DataFiles.check_slots(self, file: FileId, count: Int) {
  if count == 0 { return }
  if @folder.open(family_files.data_name(file)).size() < count * @geometry.cluster_size {
    fail family_files.short_file(file)
  }
}

fn DataFiles.read_stored(edit self, file: FileId, at: Int, edit into: [u8]) {
  if not @open.has(file) {
    if @open.size == max_open_files { @open.clear() }
    @open[file] = @folder.open(family_files.data_name(file))
  }

  if @open[file].read_at(at, edit into) < into.size { fail family_files.short_file(file) }
}
