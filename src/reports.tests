import random
import ./extents { Content, Extent, Source, Table }
import ./geometry { Geometry }
import ./packed

const cluster_count = 40_000

// The base has enough extents for several windows.
fn scattered(edit rng: random.Rng) -> Catalog {
  var family = Catalog(Geometry { disk_size: cluster_count * 1024 - 512, cluster_size: 1024 })
  for file, name in ["bäse", "top"] {
    var own = Table.new()
    while own.end() < cluster_count - 500 {
      start = own.end() + rng.below(2 + file * 400)
      content: Content = if rng.below(3) == 0 { :zeroed } else { :stored(rng.below(3)) }
      own.push(Extent { start, end: start + 1 + rng.below(4), source: Source { file, content } })
    }

    family.add(name, file, if file > 0 { 0 } else { none }, packed.pack(own, family.clusters))
  }

  family
}

// The plain version looks at each cluster of one whole view, and has a library line up the columns.
fn plain_map(family: Catalog, span: Span) -> Text {
  var labels = List<(Text, Text)>.filled(cluster_count, ("empty", "-"))
  for extent in family.view([1, 0], 0, cluster_count).extents {
    kind = if extent.source.content is :zeroed { "zeroed" } else { "data" }
    for cluster in extent.start..extent.end {
      labels[cluster] = (kind, family.name(extent.source.file))
    }
  }

  var rows: List<List<Text>> = [["START", "LENGTH", "KIND", "LAYER"]], start = span.start
  while start < span.end {
    label = labels[start / 1024]
    var end = start
    while end < span.end and labels[end / 1024] == label {
      end = min((end / 1024 + 1) * 1024, span.end)
    }

    rows.push(["{start}", "{end - start}", label.0, label.1])
    start = end
  }

  unicode.format_table(rows, [:right, :right, :left, :left])
}

test "the map is the plain one's, byte for byte" {
  var rng = random.new(each(0..2))
  family = scattered(edit rng)
  expect family.windows([1, 0], 0, cluster_count).size > 2
  span = family.geometry.span(each(0, 700_001), each(none, some(0), some(1), some(9000)))
  var printed = List<u8>()
  map(family, "top", span, rows => printed.extend(rows))
  expect printed == plain_map(family, span).bytes
}
