// A family's disks: what each stands on, and which clusters it has. It's everything but the data.
import bytes { Bytes }
import crc
import ./extents { Cluster, Extent, FileId, Source, Table, source_at }
import ./geometry { Geometry }
import ./refusal { Refusal }

// A name is one word of the output, where "-" stands for no disk.
pub type Name = Text
  where is_name(it), "has to be one printable word that doesn't start with a dash"

fn is_name(text: Str) -> Bool {
  not text.is_empty()
    and not text.starts_with("-")
    and text.chars.all(c => not c.is_space() and not c.is_unsafe_to_print())
}

// A base is a layer with no parent. `own` has the clusters that the layer itself supplies.
pub data Layer { file: FileId, parent: Name?, own: Table }

pub data Catalog { geometry: Geometry, layers: Map<Name, Layer> = Map() }

Catalog is Bytes { is_saved = true }

pub fn Catalog.layer(self, name: Name) -> edit Layer fails Refusal {
  @layers.get(name) else fail Refusal.no_such_disk(name)
}

// Adds a layer that has no clusters yet, so it reads the same as its parent.
pub fn Catalog.create(edit self, name: Name, parent: Name?) {
  if @layers.has(name) { fail Refusal.name_taken(name) }
  if parent is some(beneath) and not @layers.has(beneath) { fail Refusal.no_such_disk(beneath) }

  taken = Set.of(@layers.map((_, layer) => layer.file))
  var file = 0
  while taken.has(file) { file += 1 }
  @layers[name] = Layer { file, parent, own: Table.new() }
}

// Only a disk that nothing stands on may be written or removed, as that would spoil its layers.
pub fn Catalog.check_changeable(self, name: Name) {
  claim succeeds == (@layers.has(name) and every _, layer in @layers { layer.parent != name })

  if not @layers.has(name) { fail Refusal.no_such_disk(name) }
  for child, layer in @layers {
    if layer.parent == name { fail Refusal.has_dependent(name, child) }
  }
}

pub fn Catalog.remove(edit self, name: Name) {
  @check_changeable(name)
  @layers.retain((each_name, _) => each_name != name)
}

// Returns the disk and all that it stands on, from the top down.
pub fn Catalog.chain(self, name: Name) -> List<Name> {
  claim if succeeds { @is_descent(result) and result[0] == name }
  claim if succeeds { @layers[result[result.size - 1]].parent is none }

  var names: List<Name> = [name]
  while @layer(names[names.size - 1]).parent is some(parent) { names.push(parent) }
  names
}

// Whether each of the disks stands directly on the next.
pub spec fn Catalog.is_descent(self, names: [Name]) -> Bool {
  names.size > 0
    and (every name in names { @layers.has(name) })
    and every i in 1..names.size { @layers[names[i - 1]].parent == names[i] }
}

// Returns where the clusters from `start` to `end` come from, in these layers, top first. It takes
// one binary search in each layer, and after that a read's cost doesn't depend on the depth.
pub fn Catalog.view(self, names: [Name], start: Cluster, end: Cluster) -> Table {
  claim every cluster in start..end {
    source_at(result.extents, cluster) == @supplier(names, cluster)
  }

  windows = names.map(name => @layers[name].own.window(start, end))
  prove every cluster in start..end {
    extents.nearest(windows, cluster) == @supplier(names, cluster)
  } by {
    windows_agree(self, names, windows, cluster)
  }

  extents.flatten(windows)
}

// The source of a cluster in the first of these layers that has it, whether stored or zeroed.
pub spec fn Catalog.supplier(self, names: [Name], cluster: Int) -> Source? {
  top = names.first() else return none
  layer = @layers.get(top) else return none
  source_at(layer.own.extents, cluster) else @supplier(names[1..], cluster)
}

proof fn windows_agree(family: Catalog, names: [Name], windows: [Table], cluster: Int) {
  require windows.size == names.size
  require every i in 0..names.size {
    family.layers.get(names[i]) is some(layer)
      and source_at(windows[i].extents, cluster) == source_at(layer.own.extents, cluster)
  }

  claim extents.nearest(windows, cluster) == family.supplier(names, cluster)

  if names.size > 0 { windows_agree(family, names[1..], windows[1..], cluster) }
}

// Returns the names so that each disk is followed by all that stand on it. It leaves out any that
// don't lead down to a base, of which a sound catalog has none.
pub fn Catalog.tree_order(self) -> List<Name> {
  var children = Map<Name?, List<Name>>()
  for name, layer in @layers { children.get_or_insert(layer.parent, []).push(name) }

  var order = List<Name>(), waiting = (children.swap_remove(none) else []).reversed()
  while waiting.pop() is some(name) {
    waiting.append((children.swap_remove(name) else []).reversed())
    order.push(name)
  }

  order
}

// Whether every chain ends at a base, no two layers share a file, and each keeps to its own.
pub fn Catalog.is_sound(self) -> Bool {
  clusters = @geometry.cluster_count()
  @tree_order().size == @layers.size
    and Set.of(@layers.map((_, layer) => layer.file)).size == @layers.size
    and @layers.all((_, layer) => layer.own.extents.all(e => is_in_bounds(e, layer.file, clusters)))
}

// New data goes beside the data that it replaces, so a file has up to two slots for each cluster.
fn is_in_bounds(extent: Extent, file: FileId, clusters: Cluster) -> Bool {
  extent.source.file == file and extent.end <= clusters and match extent.source.content {
    :zeroed => true
    :stored(shift) => 0 <= extent.start + shift and extent.end + shift <= 2 * clusters
  }
}

// The catalog's file has a CRC-32C of the rest, and then the catalog in Stet's binary format.
pub fn Catalog.encode(self) -> List<u8> {
  body = bytes.encode(self)
  concat([crc.crc32c(0, body).le_bytes(), body])
}

// Returns none if the bytes are damaged.
pub fn decode(saved: [u8]) -> Catalog? {
  claim if result is some(catalog) { catalog.is_sound() }

  checksum = try saved.le32(0)
  if crc.crc32c(0, saved[4..]) != checksum { return none }
  catalog = try bytes.try_decode<Catalog>(saved[4..])
  if catalog.is_sound() { catalog } else { none }
}
