// Looks for a repeat among many items, quickly enough to do it each time the catalog is loaded.

// This is FNV-1a.
pub inline fn hash(name: [u8]) -> u64 {
  var state = u64(0xcbf2_9ce4_8422_2325)
  for byte in name { state = (state ^ u64(byte)) *% 0x100_0000_01b3 }
  state
}

// Whether no two items have the same key and are also the same. It's a hash table of positions.
pub inline fn are_distinct(
  count: Size,
  key: fn(Size) -> u64,
  is_same: fn(Size, Size) -> Bool,
) -> Bool {
  var bits = 1
  while (1 << bits) < 2 * count { bits += 1 }
  var places = List.filled(1 << bits, -1)
  for item in 0..count {
    item_key = key(item)
    var place = Int((item_key *% 0x9e37_79b9_7f4a_7c15) >> (64 - bits))
    while places[place] >= 0 {
      if key(places[place]) == item_key and is_same(places[place], item) { return false }
      place = (place + 1) & (places.size - 1)
    }

    places[place] = item
  }

  true
}
