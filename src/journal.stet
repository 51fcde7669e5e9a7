// The end of the catalog's file, after the dump of the whole catalog. A change to one layer is
// saved as an entry here, which takes one small write in place. When there's no more room, a new
// dump is saved.
//
// An entry has a status byte, its body's size, a CRC-32C and the body. The body has the folder's
// time of change, and then the layer. Entries start at multiples of 8, so a power cut can't part a
// status from its checksum.
import crc
import ./catalog { Catalog }
import ./damage { Damage }

const room = 8 << 10
const alignment = 8
const header_size = 7
const stamp_size = 8

// Any other byte is damage, even a zero, and no single flipped bit turns one of these into another.
pub table Status | byte: u8 {
  unused         | 0xa5
  begun          | 0xc3  // a change is writing its data, or was cut short
  written        | 0x96  // the entry may be torn, and may not be durable
  confirmed      | 0x5a  // the entry is durable, and the change has cleared up after itself
}

// `status` is that of the place `next`. `stamp` is from the last confirmed entry.
pub data Journal { next: Size, end: Size, status: Status, stamp: u64? }

// The whole file, with an empty journal.
pub fn encode(family: Catalog) -> List<u8> {
  var saved = family.dump()
  saved.grow_to(saved.size.round_up(alignment) + room, Status.unused.byte)
  saved
}

pub fn decode(take saved: List<u8>) -> (Catalog, Journal) {
  start = catalog.dump_end(saved).round_up(alignment)
  if saved.size != start + room { fail Damage.bad_catalog }

  var journal = Journal { next: start, end: saved.size, status: :unused, stamp: none }
  var changes = List<catalog.Piece>()
  loop {
    byte = saved.get(journal.next) else fail Damage.bad_catalog
    journal.status =
      Status.all.first_where(status => status.byte == byte) else fail Damage.bad_catalog
    if journal.status is :unused | :begun { break }

    body = body_at(saved, journal.next)
    if body is some(found) {
      changes.push(catalog.Piece { ..found, start: found.start + stamp_size })
    }

    if journal.status is :written { break }

    confirmed = body else fail Damage.bad_catalog
    journal.stamp = saved.le64(confirmed.start)
    journal.next = confirmed.end.round_up(alignment)
  }

  (catalog.decode(saved, changes), journal)
}

// Returns none unless the entry is whole.
fn body_at(saved: [u8], at: Size) -> catalog.Piece? {
  size = Int(try saved.le16(at + 1))
  body = try saved.slice(at + header_size, at + header_size + size)
  if size < stamp_size or saved.le32(at + 3) != crc.crc32c(0, body) { return none }
  catalog.Piece { start: at + header_size, end: at + header_size + size }
}

// Returns what to write at `next`, or none if it doesn't fit. It ends with the following status,
// since a torn entry may have left anything there.
pub fn Journal.entry(self, family: Catalog, layer: Size, stamp: u64) -> List<u8>? {
  if family.own(layer).bytes.size > room { return none }
  var entry = List.filled(header_size, Status.written.byte)
  entry.put_le64(stamp)
  family.put_change(edit entry, layer)
  size = entry.size.round_up(alignment) + 1
  if @next + size > @end { return none }

  entry.store_le16(1, u16(entry.size - header_size))
  entry.store_le32(3, crc.crc32c(0, entry[header_size..]))
  entry.grow_to(size, Status.unused.byte)
  entry
}
