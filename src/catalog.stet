// A family's disks: what each stands on, and which clusters it has. It's everything but the data.
//
// Every command loads the catalog, so that has to be quick. The names and the packed tables stay in
// the bytes that were read, and a layer is known by its position.
import crc
import leb128
import ./damage { Damage }
import ./extents { Cluster, Content, FileId, Source, Table, cluster_limit, nearest, source_at }
import ./geometry { ClusterSize, DiskSize, Geometry }
import ./packed { Packed, number }
import ./refusal { Refusal }

// A name is one word of the output, where "-" stands for no disk.
pub type Name = Text
  where is_name(it), "has to be one printable word that doesn't start with a dash"

fn is_name(text: Str) -> Bool {
  not text.is_empty()
    and not text.starts_with("-")
    and text.chars.all(c => not c.is_space() and not c.is_unsafe_to_print())
}

// A part of the catalog's bytes.
pub data Piece { start: Size, end: Size }

// A base is a layer with no parent. `own` has the clusters that the layer itself supplies.
pub data Layer { file: FileId, parent: Size?, name: Piece, own: Piece, is_checkpoint: Bool }

// What has changed since the catalog was loaded.
pub type Changed = nothing | one(layer: Size) | more

// The layers are in the order that they were created.
pub type Catalog {
  pub readonly geometry: Geometry,
  pub readonly clusters: Cluster,
  pub readonly layers: List<Layer> = [],
  pub readonly changed: Changed = :nothing,
  bytes: List<u8> = [],
}
  claim every layer in @layers { layer.name.fits(@bytes.size) and layer.own.fits(@bytes.size) }

spec fn Piece.fits(self, size: Int) -> Bool { @start <= @end <= size }

// All that the catalog says of one layer, wherever its bytes are kept.
pub spec data Record { name: [u8], file: FileId, parent: Int?, own: [u8], is_checkpoint: Bool }

pub spec fn Catalog.record(self, position: Int) -> Record {
  require 0 <= position < @layers.size

  layer = @layers[position]
  Record {
    name: @bytes[layer.name.start..layer.name.end],
    file: layer.file,
    parent: layer.parent,
    own: @bytes[layer.own.start..layer.own.end],
    is_checkpoint: layer.is_checkpoint,
  }
}

// Whether no layer's table is damaged.
pub spec fn Catalog.is_intact(self) -> Bool {
  every layer in 0..@layers.size { packed.is_intact(@record(layer).own, @clusters) }
}

// Whether every table is intact, and no two clusters anywhere share a slot of a file.
pub spec fn Catalog.is_consistent(self) -> Bool {
  every layer in 0..@layers.size {
    packed.is_consistent(@record(layer).own, @clusters) and every other in 0..@layers.size {
      other == layer or @layers[other].file != @layers[layer].file
    }
  }
}

// Whether all is as it was `before`, apart from this layer's table and its parent.
pub spec fn Catalog.differs_only_in(self, before: Catalog, layer: Int) -> Bool {
  @layers.size == before.layers.size
    and @clusters == before.clusters
    and every other in 0..@layers.size {
      if other == layer {
        @record(layer).name == before.record(layer).name
          and @record(layer).file == before.record(layer).file
          and @record(layer).is_checkpoint == before.record(layer).is_checkpoint
      } else {
        @record(other) == before.record(other)
      }
    }
}

// What the layer itself has at a cluster.
pub spec fn Catalog.content(self, layer: Int, cluster: Int) -> Content? {
  if layer < 0 or layer >= @layers.size { return none }
  packed.content_at(@record(layer).own, @clusters, cluster)
}

// The source of a cluster in the first of these layers that has it.
pub spec fn Catalog.supplier(self, chain: [Size], cluster: Int) -> Source? {
  claim result is none or 0 <= cluster < @clusters

  top = chain.first() else return none
  content = @content(top, cluster) else return @supplier(chain[1..], cluster)
  Source { file: @layers[top].file, content }
}

// A source that names a layer's file came from that layer.
pub proof fn known_by_file(family: Catalog, chain: [Size], layer: Size) {
  require family.is_consistent(), layer < family.layers.size
  claim every cluster: Int {
    if family.supplier(chain, cluster) is some(source)
        and source.file == family.layers[layer].file {
      family.content(layer, cluster) == source.content
    }
  }

  if chain.size > 0 { known_by_file(family, chain[1..], layer) }
}

pub spec fn Catalog.has_disk(self, name: Str) -> Bool {
  any layer in 0..@layers.size { @record(layer).name == name.bytes }
}

pub spec fn Catalog.has_dependents(self, disk: Int) -> Bool {
  any layer in @layers { layer.parent == disk }
}

pub fn Catalog.new(geometry: Geometry) -> Catalog {
  Catalog { geometry, clusters: geometry.cluster_count() }
}

inline fn Catalog.piece(self, piece: Piece) -> [u8] { @bytes[piece.start..piece.end] }

fn Catalog.keep(edit self, bytes: [u8]) -> Piece {
  start = @bytes.size
  @bytes.extend(bytes)
  Piece { start, end: @bytes.size }
}

pub fn Catalog.name(self, layer: Size) -> Str {
  @piece(@layers[layer].name).utf8() else panic("the names were checked as they were loaded")
}

pub inline fn Catalog.own(self, layer: Size) -> Packed {
  Packed { bytes: @piece(@layers[layer].own), file: @layers[layer].file, clusters: @clusters }
}

fn Catalog.position(self, name: Str) -> Size? {
  @layers.find_last_where(layer => @piece(layer.name) == name.bytes)
}

pub fn Catalog.find(self, name: Str) -> Size {
  claim succeeds == @has_disk(name)
  claim if succeeds { result < @layers.size and @record(result).name == name.bytes }

  @position(name) else fail Refusal.no_such_disk(name)
}

// Whether these are layers of the family, with none repeated.
pub spec fn Catalog.are_apart(self, layers: [Size]) -> Bool {
  every later in 0..layers.size {
    layers[later] < @layers.size and every earlier in 0..later { layers[earlier] != layers[later] }
  }
}

// Finds the layers in the order given. A name that's repeated counts only where it first appears.
pub fn Catalog.find_all(self, names: [Name]) -> List<Size> {
  claim succeeds == every name in names { @has_disk(name) }
  claim if succeeds { @are_apart(result) }
  claim if succeeds {
    every layer in 0..@layers.size {
      result.has(layer) == any name in names { @position(name) == layer }
    }
  }

  var found = List<Size>()
  for name in names { found.push_unique(@find(name)) }
  found
}

pub fn Catalog.check_name_free(self, name: Str) {
  claim succeeds == not @has_disk(name)

  if @position(name) is not none { fail Refusal.name_taken(name) }
}

pub fn Catalog.unused_file(self) -> FileId {
  claim every layer in @layers { layer.file != result }

  var is_taken = List.filled(@layers.size + 1, false)
  for done, layer in @layers {
    invariant every each in @layers[..done] { each.file >= is_taken.size or is_taken[each.file] }

    if layer.file < is_taken.size { is_taken[layer.file] = true }
  }

  is_taken.find(false) else panic("there are more numbers than layers")
}

pub fn Catalog.add(
  edit self,
  name: Name,
  file: FileId,
  parent: Size?,
  own: [u8],
  is_checkpoint: Bool = false,
) {
  claim @layers.size == old @layers.size + 1 and @clusters == old @clusters
  claim @record(old @layers.size) == Record { name: name.bytes, file, parent, own, is_checkpoint }
  claim every other in 0..old @layers.size { @record(other) == (old self).record(other) }

  layer = Layer { file, parent, name: @keep(name), own: @keep(own), is_checkpoint }
  @layers.push(layer)
  @note_change(@layers.size - 1)
}

fn Catalog.note_change(edit self, layer: Size) {
  @changed = if @changed is :nothing { :one(layer) } else { :more }
}

// The layer keeps its name, and stays a checkpoint if it's one.
pub fn Catalog.update(edit self, layer: Size, file: FileId, parent: Size?, own: [u8]) {
  require layer < @layers.size
  claim @layers.size == old @layers.size and @clusters == old @clusters
  claim @record(layer) == Record { ..(old self).record(layer), file, parent, own }
  claim every other in 0..@layers.size {
    other == layer or @record(other) == (old self).record(other)
  }

  kept = @keep(own)
  @layers[layer] = Layer { ..@layers[layer], file, parent, own: kept }
  @note_change(layer)
}

// Returns the same catalog without the bytes of the tables that `update` has replaced.
pub fn Catalog.compacted(self) -> Catalog {
  claim result.layers.size == @layers.size and result.clusters == @clusters
  claim every layer in 0..@layers.size { result.record(layer) == @record(layer) }

  var compact = Catalog { geometry: @geometry, clusters: @clusters, changed: @changed }
  for layer in @layers {
    (name, own) = (compact.keep(@piece(layer.name)), compact.keep(@piece(layer.own)))
    compact.layers.push(Layer { ..layer, name, own })
  }

  compact
}

// Finds a disk that may be given other contents.
pub fn Catalog.find_changeable(self, name: Str) -> Size {
  claim if succeeds { @find(name) returns disk and result == disk }
  claim succeeds
    == (@find(name) returns disk and not @layers[disk].is_checkpoint and not @has_dependents(disk))

  disk = @find(name)
  if @layers[disk].is_checkpoint { fail Refusal.is_checkpoint(name) }
  @check_no_dependents(disk)
  disk
}

// Only a disk that nothing stands on may be written or removed, as that would spoil its layers.
pub fn Catalog.check_no_dependents(self, disk: Size) {
  claim succeeds == not @has_dependents(disk)

  for child, layer in @layers {
    if layer.parent == disk { fail Refusal.has_dependent(@name(disk), @name(child)) }
  }
}

pub spec fn Catalog.is_consistent_without(self, gone: [Size]) -> Bool {
  every layer in 0..@layers.size {
    gone.has(layer)
      or (packed.is_consistent(@record(layer).own, @clusters) and every other in 0..@layers.size {
        other == layer or gone.has(other) or @layers[other].file != @layers[layer].file
      })
  }
}

// The position that a layer has once those in `gone` are taken out.
pub spec fn renumbered(position: Int, gone: [Size]) -> Int {
  range_list(0, position).count(earlier => not gone.has(earlier))
}

pub spec fn Record.renumbered(self, gone: [Size]) -> Record {
  beneath = @parent else return self
  Record { ..self, parent: renumbered(beneath, gone) }
}

// Whether this has just the layers of `before` that aren't gone, each on the same parent as before.
pub spec fn Catalog.is_rest_of(self, before: Catalog, gone: [Size]) -> Bool {
  @layers.size == renumbered(before.layers.size, gone) and every layer in 0..before.layers.size {
    gone.has(layer) or @has_at(renumbered(layer, gone), before.record(layer).renumbered(gone))
  }
}

pub spec fn Catalog.has_at(self, position: Int, record: Record) -> Bool {
  0 <= position < @layers.size and @record(position) == record
}

// Takes out layers that no others stand on. Those after them get new positions.
pub fn Catalog.take_out(edit self, gone: [Size]) {
  proved require every position, layer in @layers {
    if layer.parent is some(parent) and gone.has(parent) { gone.has(position) }
  }

  claim @is_rest_of(old self, gone) and @clusters == old @clusters
  claim if (old self).is_consistent_without(gone) { @is_consistent() }

  var moved_to = List<Size?>.filled(@layers.size, 0), kept = List<Layer>()
  for layer in gone { moved_to[layer] = none }

  for position, layer in @layers {
    invariant moved_to.size == @layers.size and kept.size == renumbered(position, gone)
    invariant every to in 0..kept.size {
      any i in 0..position { moved_to[i] == to }
    }

    invariant every i in 0..@layers.size { (moved_to[i] is none) == gone.has(i) }
    invariant every i in 0..position {
      if moved_to[i] is some(to) {
        to == renumbered(i, gone) and to < kept.size and kept[to] == @layers[i]
      }
    }

    invariant every each in kept { each.name.fits(@bytes.size) and each.own.fits(@bytes.size) }

    if moved_to[position] is none { continue }
    moved_to[position] = kept.size
    kept.push(layer)
  }

  spec unmoved = kept
  for done, edit layer in kept {
    invariant every i in 0..done {
      if unmoved[i].parent is some(parent) {
        kept[i].parent is some(to) and to == renumbered(parent, gone)
      } else {
        kept[i].parent is none
      }
    }

    beneath = layer.parent else continue
    position = moved_to[beneath] else panic("a layer was taken from under another")
    layer.parent = position
  }

  @layers = kept
  @changed = :more
}

// Returns the disk and all that it stands on, from the top down.
pub fn Catalog.chain(self, disk: Size) -> List<Size> {
  require disk < @layers.size
  claim @is_descent(result) and result[0] == disk
  claim @layers[result[result.size - 1]].parent is none
  claim every lower in 0..result.size {
    every upper in 0..lower { result[upper] != result[lower] }
  }

  var chain: List<Size> = [disk]
  while @layers[chain[chain.size - 1]].parent is some(parent) {
    if parent >= @layers.size { panic("the parents were checked as they were loaded") }
    chain.push(parent)
  }

  prove every lower in 0..chain.size {
    every upper in 0..lower { chain[upper] != chain[lower] }
  } by {
    no_layer_repeats(self, chain, upper, lower)
  }

  chain
}

// Whether each of the layers stands directly on the next.
pub spec fn Catalog.is_descent(self, chain: [Size]) -> Bool {
  chain.size > 0
    and (every layer in chain { layer < @layers.size })
    and every i in 1..chain.size { @layers[chain[i - 1]].parent == chain[i] }
}

// A chain that ends at a base has no layer twice.
proof fn no_layer_repeats(family: Catalog, chain: [Size], upper: Int, lower: Int) {
  require family.is_descent(chain), family.layers[chain[chain.size - 1]].parent is none
  require 0 <= upper < lower < chain.size
  decreases chain.size - lower
  claim chain[upper] != chain[lower]

  if lower + 1 < chain.size { no_layer_repeats(family, chain, upper + 1, lower + 1) }
}

// Returns where the clusters from `start` to `end` come from, in these layers, top first. It takes
// one search in each layer, and after that a read's cost doesn't depend on the depth.
pub fn Catalog.view(self, chain: [Size], start: Cluster, end: Cluster) -> Table {
  claim if @is_intact() {
    succeeds and every cluster in 0..cluster_limit {
      source_at(result.extents, cluster)
        == if start <= cluster < end { @supplier(chain, cluster) } else { none }
    }
  }

  var windows = List<Table>()
  for depth, layer in chain {
    invariant if @is_intact() {
      every cluster: Int {
        if start <= cluster < end {
          (nearest(windows, cluster) else @supplier(chain[depth..], cluster))
            == @supplier(chain, cluster)
        } else {
          nearest(windows, cluster) is none
        }
      }
    }

    window = @own(layer).window(start, end)
    proof extents.put_beneath(windows, window)
    if not window.extents.is_empty() { windows.push(window) }
  }

  extents.flatten(windows)
}

// Splits the clusters from `start` to `end` into ranges, in each of which these layers have a view
// of modest size. Each range costs a search in every layer, so a deep chain gets longer ones.
pub fn Catalog.windows(
  self,
  layers: [Size],
  start: Cluster,
  end: Cluster,
) -> List<(Cluster, Cluster)> {
  require end <= @clusters
  claim if @is_intact() { succeeds }
  claim if succeeds and start <= end { are_parts_of(result, start, end) }

  count = max(packed.window_extents, 4 * layers.size)
  var windows = List<(Cluster, Cluster)>(), at = start
  while at < end {
    invariant if start <= end { at <= end and are_parts_of(windows, start, at) }

    var until = end
    if end - at > count {
      for layer in layers { until = min(until, @own(layer).reach(at, count)) }
    }

    windows.push((at, until))
    at = until
  }

  windows
}

// Whether the ranges run from `start` to `end`, with no gap and no overlap.
pub spec fn are_parts_of(ranges: [(Cluster, Cluster)], start: Int, end: Int) -> Bool {
  boundary(ranges, start, ranges.size) == end and every i in 0..ranges.size {
    ranges[i].0 == boundary(ranges, start, i) and start <= ranges[i].0 < ranges[i].1 <= end
  }
}

// Where the first `count` ranges end.
pub spec fn boundary(ranges: [(Cluster, Cluster)], start: Int, count: Int) -> Int {
  if 0 < count <= ranges.size { ranges[count - 1].1 } else { start }
}

// Returns the layers so that each is followed by all that stand on it.
pub fn Catalog.tree_order(self) -> List<Size> {
  var children = List.filled(@layers.size, List<Size>()), waiting = List<Size>()
  for position, layer in reverse @layers {
    if layer.parent is some(parent) {
      children[parent].push(position)
    } else {
      waiting.push(position)
    }
  }

  var order = List<Size>()
  while waiting.pop() is some(layer) {
    waiting.extend(children[layer])
    order.push(layer)
  }

  order
}

// Whether every chain ends at a base, and each layer has a name and a file of its own.
pub fn Catalog.is_sound(self) -> Bool {
  @has_no_loops()
    and @layers.all(layer => is_saved_name(@piece(layer.name)))
    and are_distinct(@layers.size, layer => u64(@layers[layer].file), (_, _) => true)
    and are_distinct(
      @layers.size,
      layer => hash(@piece(@layers[layer].name)),
      (a, b) => @piece(@layers[a].name) == @piece(@layers[b].name),
    )
}

fn Catalog.has_no_loops(self) -> Bool {
  // A walk down from each layer stops at the first that any walk has reached.
  var reached_from = List.filled(@layers.size, -1)
  for start in 0..@layers.size {
    var layer = start
    while reached_from[layer] < 0 {
      reached_from[layer] = start
      layer = @layers[layer].parent else break
      if layer >= @layers.size or reached_from[layer] == start { return false }
    }
  }

  true
}

inline fn is_saved_name(name: [u8]) -> Bool {
  is_plain = name.size > 0 and name[0] != '-' and name.all(byte => byte is '!'..='~')
  is_plain or (name.utf8() is some(text) and is_name(text))
}

// This is FNV-1a.
inline fn hash(name: [u8]) -> u64 {
  var state = u64(0xcbf2_9ce4_8422_2325)
  for byte in name { state = (state ^ u64(byte)) *% 0x100_0000_01b3 }
  state
}

// Whether no two items have the same key and are also the same. It's a hash table of positions.
inline fn are_distinct(count: Size, key: fn(Size) -> u64, is_same: fn(Size, Size) -> Bool) -> Bool {
  var bits = 1
  while (1 << bits) < 2 * count { bits += 1 }
  var places = List.filled(1 << bits, -1)
  for item in 0..count {
    item_key = key(item)
    var place = Int((item_key *% 0x9e37_79b9_7f4a_7c15) >> (64 - bits))
    while places[place] >= 0 {
      if key(places[place]) == item_key and is_same(places[place], item) { return false }
      place = (place + 1) & (places.size - 1)
    }

    places[place] = item
  }

  true
}

// A *dump* is the whole catalog as it's saved. It has this mark, a CRC-32C of the rest and the size
// of its body. The body has the geometry, the number of layers and a record for each.
pub const mark = "vdisk 2\n"
const checksum_at = 8
const size_at = 12
const body_at = 20

pub fn Catalog.dump(self) -> List<u8> {
  var saved = copy mark.bytes
  saved.grow_to(body_at, 0)
  for field in [Int(@geometry.disk_size), @geometry.cluster_size, @layers.size] {
    leb128.put(edit saved, u64(field))
  }

  for layer in 0..@layers.size { @put_record(edit saved, layer) }
  saved.store_le64(size_at, u64(saved.size - body_at))
  saved.store_le32(checksum_at, crc.crc32c(0, saved[size_at..]))
  saved
}

// A change is a layer's position and its new record.
pub fn Catalog.put_change(self, edit saved: List<u8>, position: Size) {
  leb128.put(edit saved, u64(position))
  @put_record(edit saved, position)
}

// A checkpoint's record has this byte before the size of its name, which is never zero. So records
// from before there were checkpoints read as they did, and those versions can't take a checkpoint
// for a disk that may be written.
const checkpoint_flag: u8 = 0

fn Catalog.put_record(self, edit saved: List<u8>, position: Size) {
  layer = @layers[position]
  leb128.put(edit saved, u64(layer.file))
  leb128.put(edit saved, u64(layer.parent.map(parent => parent + 1) else 0))
  if layer.is_checkpoint { saved.push(checkpoint_flag) }
  for piece in [layer.name, layer.own] {
    leb128.put(edit saved, u64(piece.end - piece.start))
    saved.extend(@piece(piece))
  }
}

inline fn read_record(saved: [u8], edit at: Int) -> Layer {
  file = number(saved, edit at)
  link = Size.of(number(saved, edit at)) else fail Damage.bad_catalog
  is_checkpoint = saved.get(at) == checkpoint_flag
  if is_checkpoint { at += 1 }
  name = read_piece(saved, edit at)
  own = read_piece(saved, edit at)
  Layer { file, parent: if link > 0 { link - 1 } else { none }, name, own, is_checkpoint }
}

inline fn read_piece(saved: [u8], edit at: Int) -> Piece {
  size = number(saved, edit at)
  if size > saved.size - at { fail Damage.bad_catalog }
  at += size
  Piece { start: at - size, end: at }
}

// Returns where the dump that these bytes begin with ends.
pub fn dump_end(saved: [u8]) -> Size {
  size = saved.le64(size_at) else fail Damage.bad_catalog
  if size > u64(saved.size - body_at) { fail Damage.bad_catalog }
  body_at + Int(size)
}

// Reads the dump, and then the changes that are in these parts of the bytes.
pub fn decode(take saved: List<u8>, changes: [Piece] = []) -> Catalog {
  claim if succeeds { result.is_sound() }

  dump = saved[..dump_end(saved)]
  if not saved.starts_with(mark) or saved.le32(checksum_at) != crc.crc32c(0, dump[size_at..]) {
    fail Damage.bad_catalog
  }

  var at = body_at
  disk_size = DiskSize.of(number(dump, edit at)) else fail Damage.bad_catalog
  cluster_size = ClusterSize.of(number(dump, edit at)) else fail Damage.bad_catalog
  count = number(dump, edit at)
  if count > dump.size { fail Damage.bad_catalog }
  var layers = List<Layer>()
  layers.reserve(count + changes.size + 1)
  for _ in 0..count { layers.push(read_record(dump, edit at)) }
  if at != dump.size { fail Damage.bad_catalog }

  for change in changes {
    at = change.start
    position = number(saved[..change.end], edit at)
    layer = read_record(saved[..change.end], edit at)
    if position > layers.size or at != change.end { fail Damage.bad_catalog }
    if position == layers.size { layers.push(layer) } else { layers[position] = layer }
  }

  family = Catalog { ..Catalog(Geometry { disk_size, cluster_size }), layers, bytes: saved }
  if not family.is_sound() { fail Damage.bad_catalog }
  family
}
