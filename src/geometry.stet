// The shape that all the disks of a family share.
import ./extents { Cluster }
import ./refusal { Refusal }

pub const sector_size = 512

// A data file can grow to twice the disk's size, and a file's offsets end at 2^62.
pub const max_disk_size = 1 << 60

// A cluster has to fit in memory.
pub const max_cluster_size = 64 << 20

// Data moves in batches of about this many bytes, which stay in the processor's cache.
pub const batch_size = 256 << 10

// A position or a length on a disk, in bytes.
pub type Offset = Int where 0 <= it <= max_disk_size

pub type DiskSize = Int where sector_size <= it <= max_disk_size and it % sector_size == 0
pub type ClusterSize = Int where sector_size <= it <= max_cluster_size and it % sector_size == 0

// The disk may end partway through its last cluster. The rest of that cluster is always zeros.
pub data Geometry { disk_size: DiskSize, cluster_size: ClusterSize }

pub fn Geometry.cluster_count(self) -> Cluster { @disk_size.ceil_div(@cluster_size) }

// The size of a batch of whole clusters, in bytes.
pub fn Geometry.batch_size(self) -> Int { max(batch_size / @cluster_size, 1) * @cluster_size }

// The bytes from `start` up to, but not including, `end`.
pub data Span { start: Offset, end: Offset } where start <= end

pub fn Geometry.check_fits(self, start: Offset, length: Offset) {
  claim fails == (start + length > @disk_size)

  if start + length > @disk_size { fail Refusal.past_end(@disk_size) }
}

// With no length, the span runs to the end of the disk.
pub fn Geometry.span(self, start: Offset, length: Offset?) -> Span {
  claim fails == (start + (length else 0) > @disk_size)
  claim if succeeds { result.start == start and result.end <= @disk_size }
  claim if succeeds {
    result.end - result.start == (length else @disk_size - start)
  }

  @check_fits(start, length else 0)
  Span { start, end: if length is some(count) { start + count } else { @disk_size } }
}
