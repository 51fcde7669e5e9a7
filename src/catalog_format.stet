// The catalog as it's saved, and the checks that it has to pass on its way to and from the file.
part of catalog

// A *dump* is the whole catalog. It has this mark, a CRC-32C of the rest and the size of its body.
// The body has the geometry, the number of layers and a record for each.
pub const mark = "vdisk 2\n"
const checksum_at = 8
const size_at = 12
const body_at = 20

pub fn Catalog.dump(self) -> List<u8> {
  var saved = copy mark.bytes
  saved.grow_to(body_at, 0)
  for field in [Int(@geometry.disk_size), @geometry.cluster_size, @layers.size] {
    leb128.put(edit saved, u64(field))
  }

  for layer in 0..@layers.size { @put_record(edit saved, layer) }
  saved.store_le64(size_at, u64(saved.size - body_at))
  saved.store_le32(checksum_at, crc.crc32c(0, saved[size_at..]))
  saved
}

// A change is a layer's position and its new record.
pub fn Catalog.put_change(self, edit saved: List<u8>, position: Size) {
  leb128.put(edit saved, u64(position))
  @put_record(edit saved, position)
}

// A checkpoint's record has this byte before the size of its name, which is never zero. So records
// from before there were checkpoints read as they did, and those versions can't take a checkpoint
// for a disk that may be written.
const checkpoint_flag: u8 = 0

fn Catalog.put_record(self, edit saved: List<u8>, position: Size) {
  layer = @layers[position]
  leb128.put(edit saved, u64(layer.file))
  leb128.put(edit saved, u64(layer.parent.map(parent => parent + 1) else 0))
  if layer.is_checkpoint { saved.push(checkpoint_flag) }
  for piece in [layer.name, layer.own] {
    leb128.put(edit saved, u64(piece.end - piece.start))
    saved.extend(@piece(piece))
  }
}

inline fn read_record(saved: [u8], edit at: Int) -> Layer {
  file = number(saved, edit at)
  link = Size.of(number(saved, edit at)) else fail Damage.bad_catalog
  is_checkpoint = saved.get(at) == checkpoint_flag
  if is_checkpoint { at += 1 }
  name = read_piece(saved, edit at)
  own = read_piece(saved, edit at)
  Layer { file, parent: if link > 0 { link - 1 } else { none }, name, own, is_checkpoint }
}

inline fn read_piece(saved: [u8], edit at: Int) -> Piece {
  size = number(saved, edit at)
  if size > saved.size - at { fail Damage.bad_catalog }
  at += size
  Piece { start: at - size, end: at }
}

// Returns where the dump that these bytes begin with ends.
pub fn dump_end(saved: [u8]) -> Size {
  size = saved.le64(size_at) else fail Damage.bad_catalog
  if size > u64(saved.size - body_at) { fail Damage.bad_catalog }
  body_at + Int(size)
}

// Reads the dump, and then the changes that are in these parts of the bytes.
pub fn decode(take saved: List<u8>, changes: [Piece] = []) -> Catalog {
  claim if succeeds { result.is_sound() }

  dump = saved[..dump_end(saved)]
  if not saved.starts_with(mark) or saved.le32(checksum_at) != crc.crc32c(0, dump[size_at..]) {
    fail Damage.bad_catalog
  }

  var at = body_at
  disk_size = DiskSize.of(number(dump, edit at)) else fail Damage.bad_catalog
  cluster_size = ClusterSize.of(number(dump, edit at)) else fail Damage.bad_catalog
  count = number(dump, edit at)
  if count > dump.size { fail Damage.bad_catalog }
  var layers = List<Layer>()
  layers.reserve(count + changes.size + 1)
  for _ in 0..count { layers.push(read_record(dump, edit at)) }
  if at != dump.size { fail Damage.bad_catalog }

  for change in changes {
    at = change.start
    position = number(saved[..change.end], edit at)
    layer = read_record(saved[..change.end], edit at)
    if position > layers.size or at != change.end { fail Damage.bad_catalog }
    if position == layers.size { layers.push(layer) } else { layers[position] = layer }
  }

  family = Catalog { ..Catalog(Geometry { disk_size, cluster_size }), layers, bytes: saved }
  if not family.is_sound() { fail Damage.bad_catalog }
  family
}

// Whether every chain ends at a base, and each layer has a name and a file of its own.
pub fn Catalog.is_sound(self) -> Bool {
  @has_no_loops()
    and @layers.all(layer => is_saved_name(@piece(layer.name)))
    and are_distinct(@layers.size, layer => u64(@layers[layer].file), (_, _) => true)
    and are_distinct(
      @layers.size,
      layer => distinct.hash(@piece(@layers[layer].name)),
      (a, b) => @piece(@layers[a].name) == @piece(@layers[b].name),
    )
}

fn Catalog.has_no_loops(self) -> Bool {
  // A walk down from each layer stops at the first that any walk has reached.
  var reached_from = List.filled(@layers.size, -1)
  for start in 0..@layers.size {
    var layer = start
    while reached_from[layer] < 0 {
      reached_from[layer] = start
      layer = @layers[layer].parent else break
      if layer >= @layers.size or reached_from[layer] == start { return false }
    }
  }

  true
}

inline fn is_saved_name(name: [u8]) -> Bool {
  is_plain = name.size > 0 and name[0] != '-' and name.all(byte => byte is '!'..='~')
  is_plain or (name.utf8() is some(text) and is_name(text))
}
