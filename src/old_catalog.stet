// Reads a catalog as earlier versions saved it: a CRC-32C of the rest, and then these types in
// Stet's binary format. The first change to such a family saves it in today's format.
import bytes { Bytes }
import crc
import ./catalog { Name }
import ./extents { FileId, Table }
import ./geometry { Geometry }
import ./packed

// A base is a layer with no parent. `own` has the clusters that the layer itself supplies.
pub data Layer { file: FileId, parent: Name?, own: Table }

pub data Catalog { geometry: Geometry, layers: Map<Name, Layer> = Map() }

Catalog is Bytes { is_saved = true }

// Returns the names so that each disk is followed by all that stand on it. It leaves out any that
// don't lead down to a base, of which a sound catalog has none.
pub fn Catalog.tree_order(self) -> List<Name> {
  var children = Map<Name?, List<Name>>()
  for name, layer in @layers { children.get_or_insert(layer.parent, []).push(name) }

  var order = List<Name>(), waiting = (children.swap_remove(none) else []).reversed()
  while waiting.pop() is some(name) {
    waiting.append((children.swap_remove(name) else []).reversed())
    order.push(name)
  }

  order
}

// Whether every chain ends at a base, no two layers share a file, and each keeps to its own.
pub fn Catalog.is_sound(self) -> Bool {
  clusters = @geometry.cluster_count()
  @tree_order().size == @layers.size
    and Set.of(@layers.map((_, layer) => layer.file)).size == @layers.size
    and @layers.all((_, layer) => {
      layer.own.extents.all(e => e.source.file == layer.file and e.is_in_bounds(clusters))
    })
}

// Returns none if the bytes are damaged.
pub fn decode(saved: [u8]) -> Catalog? {
  claim if result is some(family) { family.is_sound() }

  checksum = try saved.le32(0)
  if crc.crc32c(0, saved[4..]) != checksum { return none }
  family = try bytes.try_decode<Catalog>(saved[4..])
  if family.is_sound() { family } else { none }
}

// `self` has to be sound.
pub fn Catalog.upgraded(self) -> catalog.Catalog {
  var positions = Map<Name, Size>(), family = catalog.Catalog(@geometry)
  for name, _ in @layers { positions[name] = positions.size }
  for name, layer in @layers {
    parent = layer.parent.map(beneath => positions[beneath])
    family.add(name, layer.file, parent, packed.pack(layer.own, family.clusters))
  }

  family
}
