// The plain version of a packed table is a Table.
import random
import sim
import tasks

const clusters = 1 << 40

// Most extents are short, and most stored ones follow the last in the file.
fn scattered(edit rng: random.Rng, count: Int, file: FileId) -> Table {
  var built = Table.new(), slot = 0
  for _ in 0..count {
    start = built.end() + [0, 0, 1, 700][rng.below(4)]
    end = start + 1 + rng.below([3, 40, 5000][rng.below(3)])
    if rng.below(4) == 0 { slot = rng.below(clusters) }
    content: Content = if rng.below(3) == 0 { :zeroed } else { :stored(slot - start) }
    if content is not :zeroed { slot += end - start }
    built.push(Extent { start, end, source: Source { file, content } })
  }

  built
}

test "any window of a packed table is that of the plain one" {
  var rng = random.new(each(0..4))
  plain = scattered(edit rng, each(0, 1, 20, 256, 257, 1500), 7)
  bytes = pack(plain, clusters)
  own = Packed { bytes, file: 7, clusters }
  expect own.window(0, clusters).extents == plain.extents
  for extent in plain.extents {
    start = max(extent.start - 1 + rng.below(3), 0)
    end = start + rng.below(3000)
    expect own.window(start, end).extents == plain.window(start, end).extents
  }
}

fn stored(start: Int, end: Int, shift: Int) -> Extent {
  Extent { start, end, source: Source { file: 0, content: :stored(shift) } }
}

test "extents that continue each other are joined, and counted" {
  var packer = Packer(8)
  for extent in [stored(0, 2, 5), stored(2, 3, 5), stored(3, 4, -3)] { packer.push(extent) }
  packer.push(Extent { start: 6, end: 8, source: Source { file: 0, content: :zeroed } })
  bytes = (take packer).finish()
  own = Packed { bytes, file: 0, clusters: 8 }
  expect own.window(0, 4).extents == [stored(0, 3, 5), stored(3, 4, -3)]
  expect own.totals() == Totals { stored: 4, zeroed: 2, slots: 8 }
}

test "an extent past the disk's end or the file's is damage" {
  var plain = Table.new()
  plain.push(each(stored(3, 5, 0), stored(0, 1, 8)))
  bytes = pack(plain, clusters)
  expect Packed { bytes, file: 0, clusters: 4 }.totals() fails :bad_catalog
}

test "an altered table is either damage or still in bounds" (seed: u8, place: u16, byte: u8) {
  var rng = random.new(seed)
  var bytes = pack(scattered(edit rng, 300, 0), clusters)
  bytes[Int(place) % bytes.size] = byte
  part = Packed { bytes, file: 0, clusters }.window(place, clusters) catch _ { return }
  for extent in part.extents {
    expect extent.end <= clusters
    if extent.source.content is :stored(shift) {
      expect extent.start + shift >= 0 and extent.end + shift <= 2 * clusters
    }
  }
}

test "packed tables are laid over each other as plain ones are" {
  var rng = random.new(1)
  upper = scattered(edit rng, each(0, 5, 10_000), 0)
  lower = scattered(edit rng, each(0, 5, 10_000), 0)
  (above, beneath) = (pack(upper, clusters), pack(lower, clusters))
  expect overlay(
    Packed { bytes: above, file: 0, clusters },
    Packed { bytes: beneath, file: 0, clusters },
  ) == pack(extents.overlay(upper, lower), clusters)
}

test "an extent that's out of order or out of bounds is never packed" {
  sim.allow_panics(1)
  second = each(stored(1, 3, 0), stored(3, 5, 0), stored(2, 3, 6), stored(2, 3, -3))
  expect tasks.isolated(() => {
    var packer = Packer(4)
    for extent in [stored(0, 2, 1), second] { packer.push(extent) }
    (take packer).finish()
  }) fails tasks.StopReport { .. }
}
