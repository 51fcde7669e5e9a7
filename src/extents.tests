// With few sources and short tables, extents often touch, join and overlap.
type Cell = absent | zeroed | here | elsewhere

fn source_of(cell: Cell, file: FileId) -> Source? {
  match cell {
    :absent => none
    :zeroed => Source { file, content: :zeroed }
    :here => Source { file, content: :stored(0) }
    :elsewhere => Source { file, content: :stored(100) }
  }
}

fn table_of(cells: [Cell], file: FileId) -> Table {
  var built = Table.new()
  for cluster, cell in cells {
    source = source_of(cell, file) else continue
    built.push(Extent { start: cluster, end: cluster + 1, source })
  }

  built
}

fn look_up(searched: Table, cluster: Int) -> Source? {
  searched.extents.first_where(extent => extent.start <= cluster < extent.end)?.source
}

test "extents that continue each other are joined" {
  built = table_of([:here, :here, :elsewhere, :absent, :elsewhere, :zeroed, :zeroed], 1)
  expect built.extents.map(extent => (extent.start, extent.end)) == [(0, 2), (2, 3), (4, 5), (5, 7)]
}

test "the upper table wins wherever it has the cluster" (upper: List<Cell>, lower: List<Cell>) {
  both = overlay(table_of(upper, 1), table_of(lower, 2))
  for cluster in 0..=max(upper.size, lower.size) {
    above = source_of(upper.get(cluster) else :absent, 1)
    beneath = source_of(lower.get(cluster) else :absent, 2)
    expect look_up(both, cluster) == (above else beneath)
  }
}

test "a window keeps just its clusters" (cells: List<Cell>, start: u8, length: u8) {
  end = Int(start) + length
  part = table_of(cells, 1).window(start, end)
  for cluster in 0..=cells.size {
    cell = if start <= cluster < end { cells.get(cluster) else :absent } else { :absent }
    expect look_up(part, cluster) == source_of(cell, 1)
  }
}

test "each cluster comes from the nearest table that has it" (layers: List<List<Cell>>) {
  flat = flatten(List.filled_by(layers.size, depth => table_of(layers[depth], depth)))
  for cluster in 0..=(layers.map(cells => cells.size).max() else 0) {
    depth = layers.find_where(cells => (cells.get(cluster) else :absent) is not :absent)
    expected = if depth is some(found) { source_of(layers[found][cluster], found) } else { none }
    expect look_up(flat, cluster) == expected
  }
}

test "a zeroed cluster hides all that's beneath it" {
  flat = flatten([table_of([:absent], 1), table_of([:zeroed], 2), table_of([:here], 3)])
  expect look_up(flat, 0) == Source { file: 2, content: :zeroed }
}
