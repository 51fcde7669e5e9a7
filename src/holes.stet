// Finds the parts of a write's input that are sure to be zeros, so they needn't be read while the
// family is locked.
import exec { Exec }
import file_details
import io
import ./geometry { Offset, Span, sector_size }
import ./zeros { is_zeros }

// A shorter hole is quicker to read than to skip.
const min_hole_size = 64 << 10

// It's only worth looking for holes if they seem to add up to this many bytes.
const min_saving = 4 << 20

// Adds a hole after the others, and joins it to the last if it follows on. Otherwise the last can't
// grow any more, so it's discarded if it's short. Only the final hole is ever kept when it's short.
pub fn add_and_prune(edit holes: List<Span>, start: Offset, end: Offset) {
  if holes.last() is some(last) and last.end == start {
    holes[holes.size - 1] = Span { start: last.start, end }
    return
  }

  if holes.last() is some(last) and last.end - last.start < min_hole_size { _ = holes.pop() }
  holes.push(Span { start, end })
}

// Whether the file seems worth looking through. This only decides how long a write takes.
pub fn are_likely(file: io.File, size: Size) -> Bool {
  size >= min_saving and (is_thin(file, size) or samples_are_zeros(file, size))
}

// Whether the file takes much less room than its size, as it also may if it's compressed.
fn is_thin(file: io.File, size: Size) -> Bool {
  file_details.metadata_of(file).blocks <= (size - min_saving) / 512
}

// Some file systems count a hole as room that's taken.
fn samples_are_zeros(file: io.File, size: Size) -> Bool {
  var block = List.filled(min_hole_size, u8(0))
  [1, 3, 5, 7, 9, 11, 13, 15].all(sixteenths => is_blank(file, size / 16 * sixteenths, edit block))
}

// Returns holes in the file's first `size` bytes, in order.
pub fn find(file: io.File, size: Size) -> List<Span> {
  // A file system that can't tell says that there are none.
  if is_thin(file, size) and ask_system(file, size) is some(holes) and not holes.is_empty() {
    return holes
  }

  look_through(file, size)
}

// Prints where each hole of its input starts and ends, and leaves the position at the end, as a
// redirected file's was. On Linux, 3 is SEEK_DATA, 4 is SEEK_HOLE and the error 6 is ENXIO.
const list_holes = `
  $^O eq "linux" or die;
  $size = shift;
  for ($at = 0; $at < $size; $at = $end) {
    $start = sysseek(STDIN, $at, 4) or die;
    $end = sysseek(STDIN, $start, 3) || ($! == 6 ? $size : die);
    $end > $at or die;
    printf "%d %d\n", $start, $end if $start < $size;
  }
  END { sysseek(STDIN, $size, 0) }
  `

// Stet has no lseek, so perl makes those calls. It's given the open file, and no name or other text
// from outside. Returns none if it's missing or doesn't give a whole answer.
fn ask_system(file: io.File, size: Size) -> List<Span>? {
  claim never uses programs except [Exec.from_file, exec.run]
  claim exec.run.calls.size <= 1

  :ok(shared_file) = Exec.from_file(file.handle, size) else return none
  options = exec.Start {
    input: :conn(shared_file.id()),
    input_permit: exec.any_input(),
    inherits: false,
  }

  ran = exec.run("perl -e {exec.any_argument(list_holes)} {size}", options) catch _ { return none }
  parse(try ran.output_if_ok(), size)
}

// Returns none unless the holes are in order, and within the size.
fn parse(printed: [u8], size: Size) -> List<Span>? {
  var holes = List<Span>(), at = 0
  for line in (try printed.utf8()).lines() {
    (first, second) = line.cut(' ')
    (start, end) = (try first.to_int(), try (try second).to_int())
    if not (at <= start <= end <= size) { return none }
    add_and_prune(edit holes, start, end)
    at = end
  }

  holes
}

fn look_through(file: io.File, size: Size) -> List<Span> {
  var holes = List<Span>(), block = List.filled(min_hole_size, u8(0))
  for start in 0..=size - min_hole_size by min_hole_size {
    if is_blank(file, start, edit block) { add_and_prune(edit holes, start, start + min_hole_size) }
  }

  holes
}

// Whether the block at this offset is all zeros. Real data nearly always shows itself in the first
// sector, and then the rest isn't read.
fn is_blank(file: io.File, at: Size, edit block: [u8]) -> Bool {
  for count in [sector_size, block.size] {
    if file.read_at(at, edit block[..count]) < count { fail file.error(:changed) }
    if not is_zeros(block[..count]) { return false }
  }

  true
}
