import system { FakeDisk }
import ./geometry { Geometry }
import ./store

with Fs, Disk, FileInfo, FileControl = FakeDisk.new()

// Makes a family whose catalog is read as zeros the next `count` times, though at its full size.
fn garble_reads(count: Int) {
  store.init("lab", Geometry { disk_size: 4096, cluster_size: 1024 })
  size = io.read("lab/catalog").size
  for _ in 0..count { Disk.read_at_yielding.answer_next(:ok(size)) }
}

// The first read is the quick try, so it takes two more that agree.
test "a catalog isn't called damaged while its bytes are still changing" {
  garble_reads(each(1, 2))
  expect load(store.open("lab")).clusters == 4
}

test "a catalog is damaged if the same bad bytes are found again" {
  garble_reads(3)
  expect load(store.open("lab")) fails :bad_catalog
}
