// Decides which way each disk on a dropped layer merges with it, without touching any data.
//
// The layer has one file, so at most one of them can go down into it.
import ./catalog { Catalog }
import ./merge_plan

// A disk that stands directly on the layer, and how many clusters it would copy either way.
pub data Heir { disk: Size, upward_cost: Int, downward_cost: Int }

fn Heir.saving(self) -> Int { @upward_cost - @downward_cost }

// The heirs merge in this order. Only the last may go down, since the others need the layer.
pub data Plan { layer: Size, heirs: List<Heir>, last_goes_down: Bool }

pub fn Plan.goes_down(self, turn: Size) -> Bool { @last_goes_down and turn == @heirs.size - 1 }

// The layer whose file the heir ends up with.
pub fn Plan.keeper(self, turn: Size) -> Size {
  if @goes_down(turn) { @layer } else { @heirs[turn].disk }
}

pub fn plan(family: Catalog, layer: Size) -> Plan {
  var heirs = find_heirs(family, layer)
  best = heirs.find_min_by(heir => (-heir.saving(), family.name(heir.disk)))
  if best is some(turn) and heirs[turn].saving() > 0 {
    heirs.swap(turn, heirs.size - 1)
    return Plan { layer, heirs, last_goes_down: true }
  }

  Plan { layer, heirs, last_goes_down: false }
}

fn find_heirs(family: Catalog, layer: Size) -> List<Heir> {
  var heirs = List<Heir>()
  for disk in 0..family.layers.size {
    if family.layers[disk].parent != layer { continue }
    supplied = merge_plan.count_supplied(family, [disk, layer])
    heirs.push(Heir { disk, upward_cost: supplied[1], downward_cost: supplied[0] })
  }

  heirs
}
