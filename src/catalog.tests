import tasks
import ./extents { Source }

fn sample() -> Catalog {
  var catalog = Catalog { geometry: Geometry { disk_size: 4096, cluster_size: 1024 } }
  catalog.create("base", none)
  catalog.create("left", "base")
  catalog.create("right", "base")
  catalog.create("tip", "left")
  catalog.layer("left").own.push(stored(1, 3, file: 1, shift: -1))
  catalog
}

fn stored(start: Int, end: Int, file: Int, shift: Int) -> Extent {
  Extent { start, end, source: Source { file, content: :stored(shift) } }
}

test "a chain runs from the disk down to its base" {
  expect sample().chain("tip") == ["tip", "left", "base"]
  expect sample().chain("base") == ["base"]
  expect sample().chain("other") fails :no_such_disk("other")
}

test "each disk is listed before those that stand on it" {
  expect sample().tree_order() == ["base", "left", "tip", "right"]
}

test "a new disk needs a free name, and a parent that exists" {
  var catalog = sample()
  expect catalog.create("tip", none) fails :name_taken("tip")
  expect catalog.create("new", "new") fails :no_such_disk("new")
  expect catalog == sample()
}

test "a name is one printable word" {
  expect is_name("débian-12.4") and not is_name(each("", "-", "-a", "a b", "a\n", "\u{1b}"))
}

test "a catalog reads back, unless it's cut short or a bit is flipped" {
  saved = sample().encode()
  expect decode(saved) == sample()
  for at in 0..saved.size {
    expect decode(saved[..at]) is none
    for bit in 0..8 {
      var damaged = copy saved
      damaged[at] ^= u8(1) << bit
      expect decode(damaged) is none
    }
  }
}

type Flaw = cycle | lost_parent | shared_file | other_file | past_end | low_slot | high_slot

test "a catalog that makes no sense is refused, even with the right checksum" {
  var catalog = sample()
  match each(Flaw.all) {
    :cycle => catalog.layer("left").parent = "tip"
    :lost_parent => catalog.layer("tip").parent = "other"
    :shared_file => catalog.layer("tip").file = 0
    :other_file => catalog.layer("base").own.push(stored(0, 1, file: 1, shift: 0))
    :past_end => catalog.layer("base").own.push(stored(3, 5, file: 0, shift: 0))
    :low_slot => catalog.layer("base").own.push(stored(0, 1, file: 0, shift: -1))
    :high_slot => catalog.layer("base").own.push(stored(0, 1, file: 0, shift: 8))
  }

  expect decode(catalog.encode()) is none
}

// Looking through the chain for each cluster would take over a billion steps.
test "a view through 50,000 layers is quick" {
  depth = 50_000
  var catalog = Catalog { geometry: Geometry { disk_size: depth * 512, cluster_size: 512 } }
  for file in 0..depth {
    var own = Table.new()
    own.push(stored(file, file + 1, file, shift: -file))
    parent: Name? = if file > 0 { "layer{file - 1}" } else { none }
    catalog.layers["layer{file}"] = Layer { file, parent, own }
  }

  saved = catalog.encode()
  files = tasks.isolated(limits: tasks.Limits { cpu: :total(5s) }, () => {
    loaded = decode(saved) else panic("the catalog doesn't read back")
    loaded.view(loaded.chain("layer{depth - 1}"), 0, depth).extents.map(e => e.source.file)
  })

  expect files == List.filled_by(depth, cluster => cluster)
}
