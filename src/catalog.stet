// A family's disks: what each stands on, and which clusters it has. It's everything but the data.
//
// Every command loads the catalog, so that has to be quick. The names and the packed tables stay in
// the bytes that were read, and a layer is known by its position.
part catalog_chains, catalog_format

import crc
import leb128
import ./damage { Damage }
import ./distinct { are_distinct }
import ./extents { Cluster, Content, FileId, Source, Table, cluster_limit, nearest, source_at }
import ./geometry { ClusterSize, DiskSize, Geometry }
import ./packed { Packed, number }
import ./refusal { Refusal }

// A name is one word of the output, where "-" stands for no disk.
pub type Name = Text
  where is_name(it), "has to be one printable word that doesn't start with a dash"

fn is_name(text: Str) -> Bool {
  not text.is_empty()
    and not text.starts_with("-")
    and text.chars.all(c => not c.is_space() and not c.is_unsafe_to_print())
}

// A part of the catalog's bytes.
pub data Piece { start: Size, end: Size }

// A base is a layer with no parent. `own` has the clusters that the layer itself supplies.
pub data Layer { file: FileId, parent: Size?, name: Piece, own: Piece, is_checkpoint: Bool }

// What has changed since the catalog was loaded.
pub type Changed = nothing | one(layer: Size) | more

// The layers are in the order that they were created.
pub type Catalog {
  pub readonly geometry: Geometry,
  pub readonly clusters: Cluster,
  pub readonly layers: List<Layer> = [],
  pub readonly changed: Changed = :nothing,
  bytes: List<u8> = [],
}
  claim every layer in @layers { layer.name.fits(@bytes.size) and layer.own.fits(@bytes.size) }

spec fn Piece.fits(self, size: Int) -> Bool { @start <= @end <= size }

// All that the catalog says of one layer, wherever its bytes are kept.
pub spec data Record { name: [u8], file: FileId, parent: Int?, own: [u8], is_checkpoint: Bool }

pub spec fn Catalog.record(self, position: Int) -> Record {
  require 0 <= position < @layers.size

  layer = @layers[position]
  Record {
    name: @bytes[layer.name.start..layer.name.end],
    file: layer.file,
    parent: layer.parent,
    own: @bytes[layer.own.start..layer.own.end],
    is_checkpoint: layer.is_checkpoint,
  }
}

// Whether no layer's table is damaged.
pub spec fn Catalog.is_intact(self) -> Bool {
  every layer in 0..@layers.size { packed.is_intact(@record(layer).own, @clusters) }
}

// Whether every table is intact, and no two clusters anywhere share a slot of a file.
pub spec fn Catalog.is_consistent(self) -> Bool {
  every layer in 0..@layers.size {
    packed.is_consistent(@record(layer).own, @clusters) and every other in 0..@layers.size {
      other == layer or @layers[other].file != @layers[layer].file
    }
  }
}

// Whether all is as it was `before`, apart from this layer's table and its parent.
pub spec fn Catalog.differs_only_in(self, before: Catalog, layer: Int) -> Bool {
  @layers.size == before.layers.size
    and @clusters == before.clusters
    and every other in 0..@layers.size {
      if other == layer {
        @record(layer).name == before.record(layer).name
          and @record(layer).file == before.record(layer).file
          and @record(layer).is_checkpoint == before.record(layer).is_checkpoint
      } else {
        @record(other) == before.record(other)
      }
    }
}

// What the layer itself has at a cluster.
pub spec fn Catalog.content(self, layer: Int, cluster: Int) -> Content? {
  if layer < 0 or layer >= @layers.size { return none }
  packed.content_at(@record(layer).own, @clusters, cluster)
}

pub spec fn Catalog.has_disk(self, name: Str) -> Bool {
  any layer in 0..@layers.size { @record(layer).name == name.bytes }
}

pub spec fn Catalog.has_dependents(self, disk: Int) -> Bool {
  any layer in @layers { layer.parent == disk }
}

pub fn Catalog.new(geometry: Geometry) -> Catalog {
  Catalog { geometry, clusters: geometry.cluster_count() }
}

inline fn Catalog.piece(self, piece: Piece) -> [u8] { @bytes[piece.start..piece.end] }

fn Catalog.keep(edit self, bytes: [u8]) -> Piece {
  start = @bytes.size
  @bytes.extend(bytes)
  Piece { start, end: @bytes.size }
}

pub fn Catalog.name(self, layer: Size) -> Str {
  @piece(@layers[layer].name).utf8() else panic("the names were checked as they were loaded")
}

pub inline fn Catalog.own(self, layer: Size) -> Packed {
  Packed { bytes: @piece(@layers[layer].own), file: @layers[layer].file, clusters: @clusters }
}

fn Catalog.position(self, name: Str) -> Size? {
  @layers.find_last_where(layer => @piece(layer.name) == name.bytes)
}

pub fn Catalog.find(self, name: Str) -> Size {
  claim succeeds == @has_disk(name)
  claim if succeeds { result < @layers.size and @record(result).name == name.bytes }

  @position(name) else fail Refusal.no_such_disk(name)
}

// Whether these are layers of the family, with none repeated.
pub spec fn Catalog.are_apart(self, layers: [Size]) -> Bool {
  every later in 0..layers.size {
    layers[later] < @layers.size and every earlier in 0..later { layers[earlier] != layers[later] }
  }
}

// Finds the layers in the order given. A name that's repeated counts only where it first appears.
pub fn Catalog.find_all(self, names: [Name]) -> List<Size> {
  claim succeeds == every name in names { @has_disk(name) }
  claim if succeeds { @are_apart(result) }
  claim if succeeds {
    every layer in 0..@layers.size {
      result.has(layer) == any name in names { @position(name) == layer }
    }
  }

  var found = List<Size>()
  for name in names { found.push_unique(@find(name)) }
  found
}

pub fn Catalog.check_name_free(self, name: Str) {
  claim succeeds == not @has_disk(name)

  if @position(name) is not none { fail Refusal.name_taken(name) }
}

pub fn Catalog.unused_file(self) -> FileId {
  claim every layer in @layers { layer.file != result }

  var is_taken = List.filled(@layers.size + 1, false)
  for done, layer in @layers {
    invariant every each in @layers[..done] { each.file >= is_taken.size or is_taken[each.file] }

    if layer.file < is_taken.size { is_taken[layer.file] = true }
  }

  is_taken.find(false) else panic("there are more numbers than layers")
}

pub fn Catalog.add(
  edit self,
  name: Name,
  file: FileId,
  parent: Size?,
  own: [u8],
  is_checkpoint: Bool = false,
) {
  claim @layers.size == old @layers.size + 1 and @clusters == old @clusters
  claim @record(old @layers.size) == Record { name: name.bytes, file, parent, own, is_checkpoint }
  claim every other in 0..old @layers.size { @record(other) == (old self).record(other) }

  layer = Layer { file, parent, name: @keep(name), own: @keep(own), is_checkpoint }
  @layers.push(layer)
  @note_change(@layers.size - 1)
}

fn Catalog.note_change(edit self, layer: Size) {
  @changed = if @changed is :nothing { :one(layer) } else { :more }
}

// The layer keeps its name, and stays a checkpoint if it's one.
pub fn Catalog.update(edit self, layer: Size, file: FileId, parent: Size?, own: [u8]) {
  require layer < @layers.size
  claim @layers.size == old @layers.size and @clusters == old @clusters
  claim @record(layer) == Record { ..(old self).record(layer), file, parent, own }
  claim every other in 0..@layers.size {
    other == layer or @record(other) == (old self).record(other)
  }

  kept = @keep(own)
  @layers[layer] = Layer { ..@layers[layer], file, parent, own: kept }
  @note_change(layer)
}

// Returns the same catalog without the bytes of the tables that `update` has replaced.
pub fn Catalog.compacted(self) -> Catalog {
  claim result.layers.size == @layers.size and result.clusters == @clusters
  claim every layer in 0..@layers.size { result.record(layer) == @record(layer) }

  var compact = Catalog { geometry: @geometry, clusters: @clusters, changed: @changed }
  for layer in @layers {
    (name, own) = (compact.keep(@piece(layer.name)), compact.keep(@piece(layer.own)))
    compact.layers.push(Layer { ..layer, name, own })
  }

  compact
}

// Finds a disk that may be given other contents.
pub fn Catalog.find_changeable(self, name: Str) -> Size {
  claim if succeeds { @find(name) returns disk and result == disk }
  claim succeeds
    == (@find(name) returns disk and not @layers[disk].is_checkpoint and not @has_dependents(disk))

  disk = @find(name)
  @check_changeable(disk)
  disk
}

pub fn Catalog.check_changeable(self, disk: Size) {
  require disk < @layers.size
  claim succeeds == (not @layers[disk].is_checkpoint and not @has_dependents(disk))

  if @layers[disk].is_checkpoint { fail Refusal.is_checkpoint(@name(disk)) }
  @check_no_dependents(disk)
}

// Only a disk that nothing stands on may be written or removed, as that would spoil its layers.
pub fn Catalog.check_no_dependents(self, disk: Size) {
  claim succeeds == not @has_dependents(disk)

  for child, layer in @layers {
    if layer.parent == disk { fail Refusal.has_dependent(@name(disk), @name(child)) }
  }
}

pub spec fn Catalog.is_consistent_without(self, gone: [Size]) -> Bool {
  every layer in 0..@layers.size {
    gone.has(layer)
      or (packed.is_consistent(@record(layer).own, @clusters) and every other in 0..@layers.size {
        other == layer or gone.has(other) or @layers[other].file != @layers[layer].file
      })
  }
}

// The position that a layer has once those in `gone` are taken out.
pub spec fn renumbered(position: Int, gone: [Size]) -> Int {
  range_list(0, position).count(earlier => not gone.has(earlier))
}

pub spec fn Record.renumbered(self, gone: [Size]) -> Record {
  beneath = @parent else return self
  Record { ..self, parent: renumbered(beneath, gone) }
}

// Whether this has just the layers of `before` that aren't gone, each on the same parent as before.
pub spec fn Catalog.is_rest_of(self, before: Catalog, gone: [Size]) -> Bool {
  @layers.size == renumbered(before.layers.size, gone) and every layer in 0..before.layers.size {
    gone.has(layer) or @has_at(renumbered(layer, gone), before.record(layer).renumbered(gone))
  }
}

pub spec fn Catalog.has_at(self, position: Int, record: Record) -> Bool {
  0 <= position < @layers.size and @record(position) == record
}

// Takes out layers that no others stand on. Those after them get new positions.
pub fn Catalog.take_out(edit self, gone: [Size]) {
  proved require every position, layer in @layers {
    if layer.parent is some(parent) and gone.has(parent) { gone.has(position) }
  }

  claim @is_rest_of(old self, gone) and @clusters == old @clusters
  claim if (old self).is_consistent_without(gone) { @is_consistent() }

  var moved_to = List<Size?>.filled(@layers.size, 0), kept = List<Layer>()
  for layer in gone { moved_to[layer] = none }

  for position, layer in @layers {
    invariant moved_to.size == @layers.size and kept.size == renumbered(position, gone)
    invariant every to in 0..kept.size {
      any i in 0..position { moved_to[i] == to }
    }

    invariant every i in 0..@layers.size { (moved_to[i] is none) == gone.has(i) }
    invariant every i in 0..position {
      if moved_to[i] is some(to) {
        to == renumbered(i, gone) and to < kept.size and kept[to] == @layers[i]
      }
    }

    invariant every each in kept { each.name.fits(@bytes.size) and each.own.fits(@bytes.size) }

    if moved_to[position] is none { continue }
    moved_to[position] = kept.size
    kept.push(layer)
  }

  spec unmoved = kept
  for done, edit layer in kept {
    invariant every i in 0..done {
      if unmoved[i].parent is some(parent) {
        kept[i].parent is some(to) and to == renumbered(parent, gone)
      } else {
        kept[i].parent is none
      }
    }

    beneath = layer.parent else continue
    position = moved_to[beneath] else panic("a layer was taken from under another")
    layer.parent = position
  }

  @layers = kept
  @changed = :more
}

// Returns the layers so that each is followed by all that stand on it.
pub fn Catalog.tree_order(self) -> List<Size> {
  var children = List.filled(@layers.size, List<Size>()), waiting = List<Size>()
  for position, layer in reverse @layers {
    if layer.parent is some(parent) {
      children[parent].push(position)
    } else {
      waiting.push(position)
    }
  }

  var order = List<Size>()
  while waiting.pop() is some(layer) {
    waiting.extend(children[layer])
    order.push(layer)
  }

  order
}
