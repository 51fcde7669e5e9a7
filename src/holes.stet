// Finds the parts of a write's input that are sure to be zeros, so they needn't be read while the
// family is locked.
import file_details
import io
import ./draft
import ./geometry { Offset, Span, sector_size }

// A shorter hole is quicker to read than to skip.
const min_hole_size = 64 << 10

// It's only worth looking for holes if they seem to add up to this many bytes.
const min_saving = 4 << 20

// Adds a hole after the others, and joins it to the last if it follows on.
pub fn note(edit holes: List<Span>, start: Offset, end: Offset) {
  if holes.last() is some(last) and last.end == start {
    holes[holes.size - 1] = Span { start: last.start, end }
    return
  }

  if holes.last() is some(last) and last.end - last.start < min_hole_size { _ = holes.pop() }
  holes.push(Span { start, end })
}

// Whether the file seems worth looking through. This only decides how long a write takes.
pub fn are_likely(file: io.File, size: Size) -> Bool {
  size >= min_saving and (is_thin(file, size) or samples_are_zeros(file, size))
}

// Whether the file takes much less room than its size, as it also may if it's compressed.
fn is_thin(file: io.File, size: Size) -> Bool {
  file_details.metadata_of(file).blocks <= (size - min_saving) / 512
}

// Some file systems count a hole as room that's taken.
fn samples_are_zeros(file: io.File, size: Size) -> Bool {
  var block = List.filled(min_hole_size, u8(0))
  [1, 3, 5, 7, 9, 11, 13, 15].all(sixteenths => is_blank(file, size / 16 * sixteenths, edit block))
}

// Returns holes in the file's first `size` bytes, in order.
pub fn find(file: io.File, size: Size) -> List<Span> {
  var holes = List<Span>(), block = List.filled(min_hole_size, u8(0))
  for start in 0..=size - min_hole_size by min_hole_size {
    if is_blank(file, start, edit block) { note(edit holes, start, start + min_hole_size) }
  }

  holes
}

// Whether the block at this offset is all zeros. Real data nearly always shows itself in the first
// sector, and then the rest isn't read.
fn is_blank(file: io.File, at: Size, edit block: [u8]) -> Bool {
  for count in [sector_size, block.size] {
    if file.read_at(at, edit block[..count]) < count { fail file.error(:changed) }
    if not draft.is_zeros(block[..count]) { return false }
  }

  true
}
