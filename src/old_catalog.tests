// The old catalog is also the plain version of the new one.
import random
import ./extents { Content, Extent, Source }

fn Catalog.encode(self) -> List<u8> {
  body = bytes.encode(self)
  concat([crc.crc32c(0, body).le_bytes(), body])
}

fn sample() -> Catalog {
  var family = Catalog { geometry: Geometry { disk_size: 4096, cluster_size: 1024 } }
  family.layers["base"] = Layer { file: 0, parent: none, own: Table.new() }
  family.layers["left"] = Layer { file: 1, parent: "base", own: Table.new() }
  family.layers["right"] = Layer { file: 2, parent: "base", own: Table.new() }
  family.layers["tip"] = Layer { file: 3, parent: "left", own: Table.new() }
  family.layers["left"].own.push(stored(1, 3, file: 1, shift: -1))
  family
}

fn stored(start: Int, end: Int, file: Int, shift: Int) -> Extent {
  Extent { start, end, source: Source { file, content: :stored(shift) } }
}

test "an old catalog reads back, unless it's cut short or a bit is flipped" {
  saved = sample().encode()
  expect decode(saved) == sample()
  for at in 0..saved.size {
    expect decode(saved[..at]) is none
    for bit in 0..8 {
      var damaged = copy saved
      damaged[at] ^= u8(1) << bit
      expect decode(damaged) is none
    }
  }
}

type Flaw = cycle | lost_parent | shared_file | other_file | past_end | low_slot | high_slot

test "an old catalog that makes no sense is refused, even with the right checksum" {
  var family = sample()
  match each(Flaw.all) {
    :cycle => family.layers["left"].parent = "tip"
    :lost_parent => family.layers["tip"].parent = "other"
    :shared_file => family.layers["tip"].file = 0
    :other_file => family.layers["base"].own.push(stored(0, 1, file: 1, shift: 0))
    :past_end => family.layers["base"].own.push(stored(3, 5, file: 0, shift: 0))
    :low_slot => family.layers["base"].own.push(stored(0, 1, file: 0, shift: -1))
    :high_slot => family.layers["base"].own.push(stored(0, 1, file: 0, shift: 8))
  }

  expect decode(family.encode()) is none
}

// Parents may come before or after their layers, as they do after a rebase.
fn scattered(edit rng: random.Rng) -> Catalog {
  var family = Catalog { geometry: Geometry { disk_size: 3000 * 512, cluster_size: 512 } }
  var files = List.filled_by(12, file => file)
  rng.shuffle(edit files)
  for file in files {
    var own = Table.new()
    longest_gap = [2, 50, 2000][rng.below(3)]
    loop {
      start = own.end() + rng.below(longest_gap)
      end = start + 1 + rng.below(5)
      if end > 3000 { break }
      content: Content = if rng.below(3) == 0 { :zeroed } else { :stored(rng.below(3)) }
      own.push(Extent { start, end, source: Source { file, content } })
    }

    parent: Name? = if file > 1 { "d{rng.below(file)}" } else { none }
    family.layers["d{file}"] = Layer { file, parent, own }
  }

  family
}

fn Catalog.look_up(self, name: Name, cluster: Int) -> Source? {
  layer = @layers[name]
  layer.own.extents.first_where(extent => extent.start <= cluster < extent.end)?.source
    else @look_up(try layer.parent, cluster)
}

test "an upgraded catalog has the same disks, and finds the same clusters" {
  var rng = random.new(each(0..10))
  plain = scattered(edit rng)
  fast = catalog.decode(plain.upgraded().dump())
  expect fast.tree_order().map(layer => Text(fast.name(layer)))
    == plain.tree_order().map(n => Text(n))
  for name, _ in plain.layers {
    start = rng.below(2800)
    view = fast.view(fast.chain(fast.find(name)), start, start + 200)
    for cluster in start..start + 200 {
      found = view.extents.first_where(extent => extent.start <= cluster < extent.end)?.source
      expect found == plain.look_up(name, cluster)
    }
  }
}
