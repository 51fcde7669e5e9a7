// Looks up clusters through a chain of layers, each in the nearest one that has it.
part of catalog

// The source of a cluster in the first of these layers that has it.
pub spec fn Catalog.supplier(self, chain: [Size], cluster: Int) -> Source? {
  claim result is none or 0 <= cluster < @clusters

  top = chain.first() else return none
  content = @content(top, cluster) else return @supplier(chain[1..], cluster)
  Source { file: @layers[top].file, content }
}

// A source that names a layer's file came from that layer.
pub proof fn known_by_file(family: Catalog, chain: [Size], layer: Size) {
  require family.is_consistent(), layer < family.layers.size
  claim every cluster: Int {
    if family.supplier(chain, cluster) is some(source)
        and source.file == family.layers[layer].file {
      family.content(layer, cluster) == source.content
    }
  }

  if chain.size > 0 { known_by_file(family, chain[1..], layer) }
}

// Returns the disk and all that it stands on, from the top down.
pub fn Catalog.chain(self, disk: Size) -> List<Size> {
  require disk < @layers.size
  claim @is_descent(result) and result[0] == disk
  claim @layers[result[result.size - 1]].parent is none
  claim every lower in 0..result.size {
    every upper in 0..lower { result[upper] != result[lower] }
  }

  var chain: List<Size> = [disk]
  while @layers[chain[chain.size - 1]].parent is some(parent) {
    if parent >= @layers.size { panic("the parents were checked as they were loaded") }
    chain.push(parent)
  }

  prove every lower in 0..chain.size {
    every upper in 0..lower { chain[upper] != chain[lower] }
  } by {
    no_layer_repeats(self, chain, upper, lower)
  }

  chain
}

// Whether each of the layers stands directly on the next.
pub spec fn Catalog.is_descent(self, chain: [Size]) -> Bool {
  chain.size > 0
    and (every layer in chain { layer < @layers.size })
    and every i in 1..chain.size { @layers[chain[i - 1]].parent == chain[i] }
}

// A chain that ends at a base has no layer twice.
proof fn no_layer_repeats(family: Catalog, chain: [Size], upper: Int, lower: Int) {
  require family.is_descent(chain), family.layers[chain[chain.size - 1]].parent is none
  require 0 <= upper < lower < chain.size
  decreases chain.size - lower
  claim chain[upper] != chain[lower]

  if lower + 1 < chain.size { no_layer_repeats(family, chain, upper + 1, lower + 1) }
}

// Returns where the clusters from `start` to `end` come from, in these layers, top first. It takes
// one search in each layer, and after that a read's cost doesn't depend on the depth.
pub fn Catalog.view(self, chain: [Size], start: Cluster, end: Cluster) -> Table {
  claim if @is_intact() {
    succeeds and every cluster in 0..cluster_limit {
      source_at(result.extents, cluster)
        == if start <= cluster < end { @supplier(chain, cluster) } else { none }
    }
  }

  var windows = List<Table>()
  for depth, layer in chain {
    invariant if @is_intact() {
      every cluster: Int {
        if start <= cluster < end {
          (nearest(windows, cluster) else @supplier(chain[depth..], cluster))
            == @supplier(chain, cluster)
        } else {
          nearest(windows, cluster) is none
        }
      }
    }

    window = @own(layer).window(start, end)
    proof extents.put_beneath(windows, window)
    if not window.extents.is_empty() { windows.push(window) }
  }

  extents.flatten(windows)
}

// Splits the clusters from `start` to `end` into ranges, in each of which these layers have a view
// of modest size. Each range costs a search in every layer, so a deep chain gets longer ones.
pub fn Catalog.windows(
  self,
  layers: [Size],
  start: Cluster,
  end: Cluster,
) -> List<(Cluster, Cluster)> {
  require end <= @clusters
  claim if @is_intact() { succeeds }
  claim if succeeds and start <= end { are_parts_of(result, start, end) }

  count = max(packed.window_extents, 4 * layers.size)
  var windows = List<(Cluster, Cluster)>(), at = start
  while at < end {
    invariant if start <= end { at <= end and are_parts_of(windows, start, at) }

    var until = end
    if end - at > count {
      for layer in layers { until = min(until, @own(layer).reach(at, count)) }
    }

    windows.push((at, until))
    at = until
  }

  windows
}

// Whether the ranges run from `start` to `end`, with no gap and no overlap.
pub spec fn are_parts_of(ranges: [(Cluster, Cluster)], start: Int, end: Int) -> Bool {
  boundary(ranges, start, ranges.size) == end and every i in 0..ranges.size {
    ranges[i].0 == boundary(ranges, start, i) and start <= ranges[i].0 < ranges[i].1 <= end
  }
}

// Where the first `count` ranges end.
pub spec fn boundary(ranges: [(Cluster, Cluster)], start: Int, count: Int) -> Int {
  if 0 < count <= ranges.size { ranges[count - 1].1 } else { start }
}
