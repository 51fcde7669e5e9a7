// Finds room for new clusters in a layer's data file.
//
// New data never goes over data that the saved catalog points to. So until the next catalog is
// saved, every disk reads as it did, and a command that's cut short has changed nothing.
import ./extents { Extent }

// The slots from `start` up to, but not including, `end`.
pub data Slots { start: Int, end: Int }

pub spec fn is_used(used: [Slots], slot: Int) -> Bool {
  any slots in used { slots.start <= slot < slots.end }
}

// Hands out the gaps between the slots in use, lowest first. `passed` counts those below `next`.
pub type FreeSlots { pub readonly used: List<Slots>, pub readonly next: Int, passed: Size }
  claim every j in 0..@used.size {
    every i in 0..j { @used[i].start <= @used[j].start }
  }
  claim @passed <= @used.size and every i in 0..@passed { @used[i].end <= @next }

// Adds the slots that an extent has to those in use, and joins them to the last if they follow on.
pub fn note_use(edit used: List<Slots>, extent: Extent) {
  claim every slot: Int {
    is_used(used, slot)
      == (is_used(old used, slot)
        or (extent.source.content is :stored(shift) and extent.has(slot - shift)))
  }

  :stored(shift) = extent.source.content else return
  slots = Slots { start: extent.start + shift, end: extent.end + shift }
  if used.last() is some(last) and last.start <= last.end and last.end == slots.start {
    used[used.size - 1] = Slots { ..slots, start: last.start }
  } else {
    used.push(slots)
  }
}

pub fn FreeSlots.new(take used: List<Slots>) -> FreeSlots {
  claim is_permutation(result.used, old used) and result.next == 0

  used.sort_by(slots => slots.start)
  FreeSlots { used, next: 0, passed: 0 }
}

// Returns the lowest slot that's free.
pub fn FreeSlots.allocate(edit self) -> Int {
  // It isn't in use, and is never handed out again.
  claim every slots in @used { result < slots.start or slots.end <= result }
  claim @used == old @used and old @next <= result and result + 1 == @next

  while @passed < @used.size and @used[@passed].start <= @next {
    @next = max(@next, @used[@passed].end)
    @passed += 1
  }

  @next += 1
  @next - 1
}

test "the gaps are filled in order, and then the file grows" {
  var free = FreeSlots([Slots { start: 6, end: 7 }, Slots { start: 2, end: 3 }])
  for slot in [0, 1, 3, 4, 5, 7, 8, 9, 10, 11] { expect free.allocate() == slot }
}
