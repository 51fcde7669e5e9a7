import ./catalog { Name }
import ./create { create }
import ./extents { Content, Extent, Source, Table }
import ./geometry { Geometry }
import ./packed

// A chain of top, middle and base, each with these clusters.
fn chain(top: (Int, Int), middle: (Int, Int), base: (Int, Int), top_has: Content) -> Catalog {
  var family = Catalog(Geometry { disk_size: 51200, cluster_size: 512 })
  add(edit family, "base", none, base, :stored(0))
  add(edit family, "middle", "base", middle, :stored(0))
  add(edit family, "top", "middle", top, top_has)
  family
}

fn add(edit family: Catalog, name: Name, parent: Name?, range: (Int, Int), content: Content) {
  create(edit family, name, parent)
  disk = family.find(name)
  layer = family.layers[disk]
  var own = Table.new()
  own.push(Extent { start: range.0, end: range.1, source: Source { file: layer.file, content } })
  family.update(disk, layer.file, layer.parent, packed.pack(own, family.clusters))
}

fn keeper_of(family: Catalog) -> Text {
  chosen = plan(family, family.chain(family.find("top")))
  family.name(chosen.folded[chosen.keeper])
}

test "the layer that holds the most is kept" {
  expect keeper_of(chain((0, 1), (1, 2), (2, 9), :stored(0))) == "base"
  expect keeper_of(chain((0, 1), (1, 8), (8, 9), :stored(0))) == "middle"
  expect keeper_of(chain((0, 7), (7, 8), (8, 9), :stored(0))) == "top"
}

test "hidden and zeroed clusters don't count, and a tie goes upward" {
  expect keeper_of(chain((0, 2), (2, 9), (0, 10), :stored(0))) == "middle"
  expect keeper_of(chain((0, 50), (50, 52), (0, 53), :zeroed)) == "middle"
  expect keeper_of(chain((0, 3), (3, 6), (6, 9), :stored(0))) == "top"
}

test "a merge doesn't go down into a shared layer, or past one" {
  var family = chain((0, 1), (1, 3), (3, 90), :stored(0))
  create(edit family, "on_top", "top")
  expect keeper_of(family) == "base"
  create(edit family, "on_base", "base")
  expect keeper_of(family) == "middle"
  create(edit family, "on_middle", "middle")
  expect keeper_of(family) == "top"
}

// The top's clusters fill several windows, and the base's are all in the first or all in the last.
test "every window counts toward the direction" {
  (first, count) = (each(0, 30_000), each(9999, 10_000, 10_001))
  var family = Catalog(Geometry { disk_size: 50_000 * 512, cluster_size: 512 })
  add(edit family, "base", none, (first, first + count), :stored(-first))
  var striped = Table.new()
  for stripe in 0..10_000 {
    start = 10_001 + 2 * stripe
    source = Source { file: 1, content: :stored(stripe - start) }
    striped.push(Extent { start, end: start + 1, source })
  }

  family.add("top", 1, 0, packed.pack(striped, family.clusters))
  expect family.windows([1, 0], 0, family.clusters).size > 2
  expect plan(family, [1, 0]).supplied == [10_000, count]
  expect keeper_of(family) == if count > 10_000 { "base" } else { "top" }
}
