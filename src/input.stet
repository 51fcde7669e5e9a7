// What a write is given, in a form that can be read at any offset.
import io
import ./catalog { Name }
import ./catalog_file
import ./extents { FileId }
import ./family_files
import ./geometry { Geometry, Offset, Span }
import ./holes
import ./refusal { Refusal }
import ./zeros { is_zeros }

const max_held = 256 << 10

// `holes` are parts of the file, in order, that were all zeros when it was opened.
pub type Input = held(List<u8>) | file(io.File, size: Size, holes: List<Span>)

// Opens the file, or else standard input, which is to be written to this disk from `start` on.
pub fn open(path: Path?, folder: io.Folder, name: Name, start: Offset) -> Input {
  file = plain_file(path) else return spooled(io.reader_or_stdin(path), folder, name, start)
  size = file.size()
  if size <= max_held and not ends_at(file, size) {
    return spooled((take file).into_reader(), folder, name, start)
  }

  found = find_holes(file, size, folder, name, start)
  :file(file, size, found)
}

fn plain_file(path: Path?) -> io.File? {
  named = path else return io.open_stdin()
  if io.stat(named)?.kind is some(:file) { io.open(named) } else { none }
}

// A file in /proc has more bytes than its size says.
fn ends_at(file: io.File, size: Size) -> Bool {
  var last_and_next = [u8(0); 2]
  file.read_at(max(size - 1, 0), edit last_and_next) == min(size, 1)
}

// The search can take minutes, so a write that's sure to be refused doesn't start it.
fn find_holes(
  file: io.File,
  size: Size,
  folder: io.Folder,
  name: Name,
  start: Offset,
) -> List<Span> {
  if not holes.are_likely(file, size) { return [] }
  geometry_if_writable(folder, name).check_fits(start, size)
  holes.find(file, size)
}

// Refuses a disk that can't be written, before a long wait. The write checks again under the lock.
fn geometry_if_writable(folder: io.Folder, name: Name) -> Geometry {
  family = catalog_file.load(folder)
  family.check_changeable(family.find(name))
  family.geometry
}

// Keeps what comes through a pipe, so that a write never waits for it while it has the lock. In
// `vdisk lab read a | vdisk lab write b`, each command would otherwise wait for the other.
fn spooled(take source: io.Reader, folder: io.Folder, name: Name, start: Offset) -> Input {
  shape = geometry_if_writable(folder, name)
  var held = List<u8>()
  while held.size <= max_held {
    chunk = source.next() else return :held(held)
    shape.check_fits(start, held.size + chunk.size)
    held.extend(chunk)
  }

  spool = family_files.scratch_file(folder)
  spool.write_at(0, held)
  var size = held.size, skipped = List<Span>()
  while source.next() is some(chunk) {
    shape.check_fits(start, size + chunk.size)
    if is_zeros(chunk) {
      holes.add_and_prune(edit skipped, size, size + chunk.size)
    } else {
      spool.write_at(size, chunk)
    }

    size += chunk.size
  }

  spool.resize(size)
  :file(spool, size, skipped)
}

pub fn Input.size(self) -> Size {
  match self {
    :held(bytes) => bytes.size
    :file(_, size, _) => size
  }
}

pub fn Input.holes(self) -> [Span] {
  match self {
    :held(_) => []
    :file(_, _, found) => found
  }
}

// A write to this layer changes its data file and the catalog, so it can't read from either.
pub fn Input.check_apart(self, folder: io.Folder, layer: FileId) {
  :file(file, _, _) = self else return
  source = file.stat()
  for name in [family_files.data_name(layer), family_files.catalog_name] {
    if folder.stat(name) is some(changed) and changed.is_same_file(source) {
      fail Refusal.changes_input(name)
    }
  }
}

pub fn Input.read(self, at: Size, edit into: [u8]) {
  match self {
    :held(bytes) => into.copy_from(bytes[at..][..into.size])
    :file(file, _, _) => if file.read_at(at, edit into) < into.size { fail file.error(:changed) }
  }
}
