// Decides which way each disk on a dropped layer merges with it, without touching any data.
//
// The layer has one file, so at most one of them can go down into it.
import ./catalog { Catalog }
import ./merge_plan { copies }

// A disk that stands directly on the layer, and how many clusters it would copy either way.
pub data Heir { disk: Size, upward_cost: Int, downward_cost: Int }

fn Heir.saving(self) -> Int { @upward_cost - @downward_cost }

// The heirs merge in this order. Only the last may go down, since the others need the layer.
pub data Plan { layer: Size, heirs: List<Heir>, last_goes_down: Bool }

pub fn Plan.goes_down(self, turn: Size) -> Bool { @last_goes_down and turn == @heirs.size - 1 }

// The layer whose file the heir ends up with.
pub fn Plan.keeper(self, turn: Size) -> Size {
  if @goes_down(turn) { @layer } else { @heirs[turn].disk }
}

// Whether the heirs are just the disks that stand directly on the layer, each once.
pub spec fn are_heirs_of(family: Catalog, layer: Size, heirs: [Heir]) -> Bool {
  (every heir in heirs {
    heir.disk < family.layers.size and family.layers[heir.disk].parent == layer
  })
    and (every later in 0..heirs.size {
      every earlier in 0..later { heirs[earlier].disk != heirs[later].disk }
    })
    and every disk in 0..family.layers.size {
      if family.layers[disk].parent == layer {
        any heir in heirs { heir.disk == disk }
      }
    }
}

// How many fewer clusters the disk copies if it keeps the layer's file instead of its own.
pub spec fn saved_by(family: Catalog, layer: Size, disk: Size) -> Int {
  require layer < family.layers.size, disk < family.layers.size

  copies(family, [disk, layer], family.layers[disk].file)
    - copies(family, [disk, layer], family.layers[layer].file)
}

pub fn plan(family: Catalog, layer: Size) -> Plan {
  proved require layer < family.layers.size
  claim if succeeds {
    result.layer == layer and are_heirs_of(family, layer, result.heirs)
  }

  // One goes down only if that saves something, and no other would save more. So the total is the
  // least possible.
  claim if family.is_intact() {
    succeeds
      and if result.last_goes_down {
        result.heirs.last() is some(last)
          and saved_by(family, layer, last.disk) > 0
          and every heir in result.heirs {
            saved_by(family, layer, heir.disk) <= saved_by(family, layer, last.disk)
          }
      } else {
        every heir in result.heirs { saved_by(family, layer, heir.disk) <= 0 }
      }
  }

  var heirs = find_heirs(family, layer)
  best = heirs.find_min_by(heir => (-heir.saving(), family.name(heir.disk)))
  if best is some(turn) and heirs[turn].saving() > 0 {
    heirs.swap(turn, heirs.size - 1)
    return Plan { layer, heirs, last_goes_down: true }
  }

  Plan { layer, heirs, last_goes_down: false }
}

fn find_heirs(family: Catalog, layer: Size) -> List<Heir> {
  proved require layer < family.layers.size
  claim if succeeds { are_heirs_of(family, layer, result) }
  claim if family.is_intact() {
    succeeds and every heir in result {
      heir.upward_cost - heir.downward_cost == saved_by(family, layer, heir.disk)
    }
  }

  var heirs = List<Heir>()
  for disk in 0..family.layers.size {
    if family.layers[disk].parent != layer { continue }
    supplied = merge_plan.count_supplied(family, [disk, layer])

    // Either way, a merge copies what the other layer supplies.
    proof merge_plan.fuller_copies_less(family, [disk, layer], family.layers[disk].file)
    heirs.push(Heir { disk, upward_cost: supplied[1], downward_cost: supplied[0] })
  }

  heirs
}
