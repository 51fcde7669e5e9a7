import ./create { create }
import ./geometry { Geometry }

fn blank() -> Catalog { Catalog(Geometry { disk_size: 4096, cluster_size: 1024 }) }

// Creates a disk by an entry, and returns where that starts, or none if the journal is full.
fn add_disk(edit saved: List<u8>, name: catalog.Name, status: Status) -> Size? {
  (loaded, journal) = decode(saved)
  var family = copy loaded
  create(edit family, name, none)
  entry = try journal.entry(family, family.layers.size - 1, 77)
  saved[journal.next..][..entry.size].copy_from(entry)
  saved[journal.next] = status.byte
  journal.next
}

test "entries are replayed, until there's no room for more" {
  var saved = encode(blank()), plain = blank()
  while add_disk(edit saved, "d{plain.layers.size}", :confirmed) is not none {
    create(edit plain, "d{plain.layers.size}", none)
  }

  (family, journal) = decode(saved)
  expect plain.layers.size > 200 and family.dump() == plain.dump()
  expect journal.status is :unused and journal.stamp == 77
}

test "a flipped bit or a short file is damage once an entry is confirmed" {
  var saved = encode(blank())
  start = add_disk(edit saved, "base", :confirmed) else panic("there's room")
  body = body_at(saved, start) else panic("it's whole")
  for at in start..body.end {
    for bit in 0..8 {
      var damaged = copy saved
      damaged[at] ^= u8(1) << bit
      expect decode(damaged) fails :bad_catalog
    }
  }

  for size in 0..saved.size { expect decode(copy saved[..size]) fails :bad_catalog }
}

test "an entry that isn't confirmed counts only if it's whole" {
  var saved = encode(blank())
  start = add_disk(edit saved, "base", :written) else panic("there's room")
  expect decode(saved).0.layers.size == 1
  saved[start + each(1..20)] ^= 1
  expect decode(saved).0.layers.size == 0
}

test "what an earlier try left after a begun mark doesn't count" {
  var saved = encode(blank())
  _ = add_disk(edit saved, "base", :begun)
  expect decode(saved).0.layers.size == 0
}
