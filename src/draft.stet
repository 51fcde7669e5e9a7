// New clusters for one layer. They go in free slots of its file, where no disk sees them yet.
import io
import ./extents { Cluster, Content, Extent, FileId, Source, slot_of }
import ./family_files
import ./geometry { ClusterSize }
import ./packed { Packed, Packer, content_at }
import ./slots { FreeSlots, Slots, is_used }
import ./zeros { is_zeros }

// Clusters have to be added in order. The file is opened, or made, when one is first stored.
// `taken` counts the clusters that were added by their bytes.
pub type Draft {
  pub readonly taken: Int = 0,
  folder: read io.Folder,
  file: FileId,
  cluster_size: ClusterSize,
  free: FreeSlots,
  added: Packer,
  output: io.File? = none,
  own: ProofOnly<List<u8>>,

  // The bytes from `written` to `used` wait for one write, to the slots that end at `next_slot`.
  buffer: List<u8> = [],
  written: Size = 0,
  used: Size = 0,
  next_slot: Int = 0,
}
  // The bytes that are waiting would land on no slot that's in use.
  claim @written <= @used and every slots in @free.used {
    @written == @used
      or slots.end <= slots.start
      or @next_slot <= slots.start
      or slots.end * @cluster_size <= @next_slot * @cluster_size - (@used - @written)
  }

// The layer's table as it's saved now.
pub spec data Base { own: [u8], clusters: Cluster }

pub spec fn Base.content(self, cluster: Int) -> Content? { content_at(@own, @clusters, cluster) }

pub spec fn Draft.base(self) -> Base { Base { own: @own, clusters: @added.clusters() } }

// What has been added at a cluster.
pub spec fn Draft.content(self, cluster: Int) -> Content? { @added.content(cluster) }

// Whether each slot has at most one cluster, whether that's from the base or was added.
pub spec fn Draft.is_consistent(self) -> Bool {
  packed.is_consistent(@own, @added.clusters())
    and (every a: Int {
      if slot_of(@base().content(a), a) is some(slot) { is_used(@free.used, slot) }
    })
    and every a: Int {
      if slot_of(@content(a), a) is some(slot) {
        (slot < @free.next or is_used(@free.used, slot)) and every b: Int {
          a == b or (slot_of(@content(b), b) != slot and slot_of(@base().content(b), b) != slot)
        }
      }
    }
}

pub fn Draft.new(folder: io.Folder, cluster_size: ClusterSize, own: Packed) -> Draft {
  claim if succeeds {
    result.base() == Base { own: own.bytes, clusters: own.clusters }
  }

  claim if succeeds {
    every cluster: Int { result.content(cluster) is none }
  }

  claim if packed.is_consistent(own.bytes, own.clusters) { succeeds and result.is_consistent() }

  // Every slot that the layer uses is noted as in use.
  claim if own.is_intact() {
    succeeds and every cluster: Int {
      if slot_of(own.content(cluster), cluster) is some(slot) { is_used(result.free.used, slot) }
    }
  }

  var used = List<Slots>(), reader = own.reader(0, own.clusters)
  while reader.next() is some(extent) {
    invariant if own.is_intact() {
      reader.is_intact() and every cluster: Int {
        if slot_of(own.content(cluster), cluster) is some(slot) {
          is_used(used, slot) or reader.left(cluster) == own.content(cluster)
        }
      }
    }

    slots.note_use(edit used, extent)
  }

  Draft {
    folder,
    file: own.file,
    cluster_size,
    free: FreeSlots(used),
    added: Packer(own.clusters),
    own: proof_only(own.bytes),
  }
}

// Adds clusters that need no new data: zeroed ones, or those in the layer's file already.
pub fn Draft.mark(edit self, start: Cluster, end: Cluster, content: Content) {
  claim @base() == (old self).base()
  claim every cluster: Int {
    @content(cluster)
      == if start <= cluster < end { some(content) } else { (old self).content(cluster) }
  }

  claim if (old self).is_consistent()
      and (content is :zeroed
        or every cluster in start..end { @base().content(cluster) == content }) {
    @is_consistent()
  }

  @added.push(Extent { start, end, source: Source { file: @file, content } })
}

// Adds up to a batch of clusters, whose bytes `fill` supplies, apart from those for which
// `is_needless` is true. One that's all zeros is marked as zeroed, and takes no room.
pub inline fn Draft.put<E>(
  edit self,
  start: Cluster,
  end: Cluster,
  fill: fn(edit [u8]) fails E,
  is_needless: fn(Cluster, [u8]) -> Bool,
) {
  claim @base() == (old self).base()
  claim if (old self).is_consistent() { @is_consistent() }
  claim every cluster: Int {
    start <= cluster < end or @content(cluster) == (old self).content(cluster)
  }

  claim if succeeds {
    every cluster in start..end {
      @content(cluster) is not none or any bytes: List<u8> { is_needless(cluster, bytes) }
    }
  }

  size = @cluster_size
  length = (end - start) * size
  if @used + length > geometry.batch_size {
    @flush()
    (@written, @used) = (0, 0)
  }

  var from = @used
  @buffer.grow_to(from + length, 0)
  fill(edit @buffer[from..][..length])
  for cluster in start..end {
    invariant @base() == (old self).base()
    invariant if (old self).is_consistent() { @is_consistent() }
    invariant every other: Int {
      start <= other < cluster or @content(other) == (old self).content(other)
    }

    invariant every done in start..cluster {
      @content(done) is not none or any bytes: List<u8> { is_needless(done, bytes) }
    }

    if not is_needless(cluster, @buffer[from..][..size]) { @take_cluster(cluster, from) }
    from += size
  }
}

// The cluster's bytes are in the buffer at `from`. They move down to join those that are waiting.
fn Draft.take_cluster(edit self, cluster: Cluster, from: Size) {
  claim @base() == (old self).base()
  claim if (old self).is_consistent() { @is_consistent() }
  claim every other: Int {
    other == cluster or @content(other) == (old self).content(other)
  }

  claim if succeeds { @content(cluster) is not none }

  size = @cluster_size
  @taken += 1
  if is_zeros(@buffer[from..][..size]) {
    @mark(cluster, cluster + 1, :zeroed)
    return
  }

  slot = @free.allocate()
  if slot != @next_slot { @flush() }
  if @used < from { move_down(edit @buffer[@used..from + size], size) }
  @used += size
  @next_slot = slot + 1
  @mark(cluster, cluster + 1, :stored(slot - cluster))
}

// Copies the last `size` bytes over the first.
fn move_down(edit bytes: [u8], size: Size) {
  last = bytes.size - size
  bytes[..last][..size].copy_from(bytes[last..])
}

fn Draft.flush(edit self) {
  // Nothing is written over a slot that's in use.
  claim before io.File.write_at(_, at, bytes) {
    every slots in old @free.used {
      slots.end <= slots.start
        or at + bytes.size <= slots.start * old @cluster_size
        or slots.end * old @cluster_size <= at
    }
  }

  claim if succeeds { @written == @used }

  if @written == @used { return }
  if @output is none { @output = @open() }
  output = @output else panic("the file was just opened")
  output.write_at(@next_slot * @cluster_size - (@used - @written), @buffer[@written..@used])
  @written = @used
}

// Writing past the end of a file that was cut short would turn its lost clusters into zeros.
fn Draft.open(self) -> io.File {
  if @free.used.is_empty() { return family_files.create_data_file(@folder, @file) }
  output = family_files.open_in_place(@folder, family_files.data_name(@file))
  slot_count = output.size() / @cluster_size
  if @free.used.any(used => used.end > slot_count) { fail family_files.short_file(@file) }
  output
}

// Makes the new data durable, and returns the packed table that points to it.
pub fn Draft.finish(take self) -> List<u8> {
  spec clusters = (old self).base().clusters
  claim if succeeds { packed.is_intact(result, clusters) }
  claim if succeeds {
    every cluster: Int {
      content_at(result, clusters, cluster) == (old self).content(cluster)
    }
  }

  claim if succeeds and (old self).is_consistent() { packed.is_consistent(result, clusters) }

  @flush()
  if @output is some(output) {
    family_files.sync_data(output)

    // The file's name is durable already if the layer had data.
    if @free.used.is_empty() { @folder.sync() }
  }

  (take @added).finish()
}

// Finishes, and returns the layer's table with the new clusters laid over it.
pub fn Draft.finish_over(take self, own: Packed) -> List<u8> {
  spec is_base = (old self).base() == Base { own: own.bytes, clusters: own.clusters }
  claim if succeeds and is_base and (old self).is_consistent() {
    packed.is_consistent(result, own.clusters) and every cluster: Int {
      content_at(result, own.clusters, cluster)
        == ((old self).content(cluster) else own.content(cluster))
    }
  }

  added = (take self).finish()
  packed.overlay(Packed { bytes: added, file: own.file, clusters: own.clusters }, own)
}
