import random
import tasks
import ./create { create }
import ./extents { Extent, Source }

fn sample() -> Catalog {
  var family = Catalog(Geometry { disk_size: 4096, cluster_size: 1024 })
  create(edit family, "base", none)
  create(edit family, "left", "base")
  create(edit family, "right", "base")
  create(edit family, "tip", "left")
  family.update(1, 1, 0, stored(1, 3, shift: -1))
  family.layers[1].is_checkpoint = true
  family
}

// A packed table of one extent.
fn stored(start: Int, end: Int, shift: Int) -> List<u8> {
  var own = Table.new()
  own.push(Extent { start, end, source: Source { file: 0, content: :stored(shift) } })
  packed.pack(own, extents.cluster_limit)
}

fn Catalog.names(self, layers: [Size]) -> List<Text> { layers.map(layer => Text(@name(layer))) }

test "a chain runs from the disk down to its base" {
  family = sample()
  expect family.names(family.chain(family.find("tip"))) == ["tip", "left", "base"]
  expect family.names(family.chain(family.find("base"))) == ["base"]
  expect family.find("other") fails :no_such_disk("other")
}

test "each disk is listed before those that stand on it" {
  expect sample().names(sample().tree_order()) == ["base", "left", "tip", "right"]
}

test "a new disk needs a free name, and a parent that exists" {
  var family = sample()
  expect create(edit family, "tip", none) fails :name_taken("tip")
  expect create(edit family, "new", "new") fails :no_such_disk("new")
  expect family == sample()
}

test "compacting frees the tables that were replaced, and changes no layer" {
  var family = sample()
  size = family.compacted().bytes.size
  for _ in 0..10 { family.update(1, 1, 0, stored(1, 3, shift: -1)) }
  expect family.compacted().bytes.size == size and family.bytes.size > size
  expect family.compacted().dump() == family.dump()
}

test "a name is one printable word" {
  expect is_name("débian-12.4") and not is_name(each("", "-", "-a", "a b", "a\n", "\u{1b}"))
}

test "the quick check of a saved name agrees with the full one" {
  for byte in 0..256 {
    for name in [[u8(byte), 'a'], ['a', u8(byte)]] {
      expect is_saved_name(name) == (name.utf8() is some(text) and is_name(text))
    }
  }
}

test "a dump reads back, unless it's cut short or a bit is flipped" {
  saved = sample().dump()
  expect decode(saved).dump() == saved
  expect decode(saved).layers.map(layer => layer.is_checkpoint) == [false, true, false, false]
  for at in 0..saved.size {
    expect decode(copy saved[..at]) fails :bad_catalog
    for bit in 0..8 {
      var damaged = copy saved
      damaged[at] ^= u8(1) << bit
      expect decode(damaged) fails :bad_catalog
    }
  }
}

type Flaw = cycle | own_parent | lost_parent | shared_file | shared_name | bad_name

test "a catalog that makes no sense is refused, even with the right checksum" {
  var family = sample()
  match each(Flaw.all) {
    :cycle => family.layers[1].parent = 3
    :own_parent => family.layers[0].parent = 0
    :lost_parent => family.layers[3].parent = 4
    :shared_file => family.layers[3].file = 0
    :shared_name => family.layers[3].name = family.keep("left")
    :bad_name => family.layers[3].name = family.keep("a b")
  }

  expect decode(family.dump()) fails :bad_catalog
}

// The plain version compares every two layers, and walks down from each.
fn is_plainly_sound(family: Catalog) -> Bool {
  for start, layer in family.layers {
    for other in 0..start {
      if family.layers[other].file == layer.file { return false }
      if family.name(other) == family.name(start) { return false }
    }

    var at = start, steps = 0
    while family.layers[at].parent is some(parent) {
      if parent >= family.layers.size or steps == family.layers.size { return false }
      (at, steps) = (parent, steps + 1)
    }
  }

  true
}

// The proofs take it from this check that no two layers share a file. With files from a wide range,
// their hashes often collide.
test "the check of a catalog agrees with a plain one" {
  var rng = random.new(each(1, 2)), sound = 0
  for _ in 0..1000 {
    count = 1 + rng.below(40)
    var family = Catalog(Geometry { disk_size: 4096, cluster_size: 1024 })
    var order = List.filled_by(count, layer => layer)
    rng.shuffle(edit order)
    for layer in 0..count { family.add("d{layer}", rng.below(1 << 40), none, []) }
    for rank in 1..count { family.layers[order[rank]].parent = order[rng.below(rank)] }

    (a, b) = (rng.below(count), rng.below(count))
    match rng.below(4) {
      0 => family.layers[a].file = family.layers[b].file
      1 => family.layers[a].name = family.keep("d{b}")
      else => family.layers[a].parent = rng.below(count + 1)
    }

    expect family.is_sound() == is_plainly_sound(family)
    if family.is_sound() { sound += 1 }
  }

  expect 200 < sound < 800
}

// Looking through the chain for each cluster would take over a billion steps.
test "a view through 50,000 layers is quick" {
  depth = 50_000
  var family = Catalog(Geometry { disk_size: depth * 512, cluster_size: 512 })
  for file in 0..depth {
    parent: Size? = if file > 0 { file - 1 } else { none }
    family.add("layer{file}", file, parent, stored(file, file + 1, shift: -file))
  }

  saved = family.dump()
  files = tasks.isolated(limits: tasks.Limits { cpu: :total(5s) }, () => {
    loaded = decode(saved)
    loaded.view(loaded.chain(depth - 1), 0, depth).extents.map(e => e.source.file)
  })

  expect files == List.filled_by(depth, cluster => cluster)
}
