// Folds a disk and the layers beneath it into one, as merge_plan decides.
import file_details
import io
import ./catalog { Catalog, Name, renumbered }
import ./extents { FileId }
import ./fold { Outcome }
import ./merge_plan { Plan, copies, is_safe }
import ./preflight
import ./refusal { Refusal }

pub data Merged { outcome: Outcome, removed: List<Text>, kept: List<Kept> }

// A layer that was folded in, and stays.
pub data Kept { name: Text, is_checkpoint: Bool }

// Whether `after` is `before` with these layers folded into the first, and those in `gone` removed.
spec fn is_folded(before: Catalog, after: Catalog, folded: [Size], gone: [Size]) -> Bool {
  before.is_descent(folded)
    and after.layers.size == renumbered(before.layers.size, gone)
    and fold.has_merged_disk(before, after, folded, gone)
    and every layer in 0..before.layers.size {
      // Every other disk keeps its name, its table and its file, and stands on the same disk.
      if layer != folded[0] and not gone.has(layer) {
        after.has_at(renumbered(layer, gone), before.record(layer).renumbered(gone))
          and if before.layers[layer].parent is some(parent) { not gone.has(parent) }
      }
    }
}

// Whether keeping this file takes no more copying than keeping that of any safe layer.
spec fn copies_least(before: Catalog, folded: [Size], kept: FileId) -> Bool {
  require before.is_descent(folded)

  every depth, layer in folded {
    if is_safe(before, folded, depth) {
      copies(before, folded, kept) <= copies(before, folded, before.layers[layer].file)
    }
  }
}

// Folds in every layer down to `through`, or else just the parent.
pub fn merge(folder: io.Folder, edit family: Catalog, name: Name, through: Name?) -> Merged {
  spec before = old family
  claim if fails { identical(family, before) }
  claim if succeeds and before.is_consistent() { family.is_consistent() }
  claim if succeeds and before.is_consistent() {
    before.find(name) returns disk and {
      chain = before.chain(disk)
      count = 1 + result.removed.size + result.kept.size
      gone = chain[1..min(1 + result.removed.size, chain.size)]
      2 <= count <= chain.size
        and (if through is some(lowest) {
          before.record(chain[count - 1]).name == lowest.bytes
        } else {
          count == 2
        })
        and is_folded(before, family, chain[..count], gone)
        and (every layer in gone { not before.layers[layer].is_checkpoint })
        and copies_least(before, chain[..count], family.layers[renumbered(disk, gone)].file)
    }
  }

  plan = plan_for(family, name, through)
  preflight.check_merge(folder, family, plan)
  (own, copied) = fold.gather(folder, family, plan.folded, plan.folded[plan.keeper])
  merged = describe(family, plan, copied)
  prove if family.is_consistent() {
    copies_least(family, plan.folded, family.layers[plan.folded[plan.keeper]].file)
  }

  apply_plan(edit family, plan, own)
  merged
}

// Returns what `merge` would, or fails as it would, and reads no cluster.
pub fn preview(folder: io.Folder, family: Catalog, name: Name, through: Name?) -> Merged {
  claim never uses files except [io.Folder.open, io.File.size, file_details.metadata_in]

  plan = plan_for(family, name, through)
  preflight.check_merge_dry_run(folder, family, plan)
  describe(family, plan, plan.supplied.sum() - plan.supplied[plan.keeper])
}

inline fn plan_for(family: Catalog, name: Name, through: Name?) -> Plan {
  chain = family.chain(family.find(name))
  if chain.size == 1 { fail Refusal.is_base(name) }
  bottom = if through is some(lowest) { family.find(lowest) } else { chain[1] }
  depth = chain[1..].find(bottom) else fail Refusal.not_beneath(family.name(bottom), name)
  merge_plan.plan(family, copy chain[..depth + 2])
}

fn describe(family: Catalog, plan: Plan, copied: Int) -> Merged {
  outcome = Outcome {
    disk: family.name(plan.folded[0]),
    down_into: if plan.keeper > 0 { family.name(plan.folded[plan.keeper]) } else { none },
    copied,
    upward_cost: plan.supplied[1..].sum(),
  }

  Merged {
    outcome,
    removed: plan.folded[1..plan.safe].map(layer => Text(family.name(layer))),
    kept: plan.folded[plan.safe..].map(layer => {
      Kept { name: family.name(layer), is_checkpoint: family.layers[layer].is_checkpoint }
    }),
  }
}

// Gives the disk its new table, and takes out the layers that only it needed.
fn apply_plan(edit family: Catalog, plan: Plan, own: [u8]) {
  proved require family.is_descent(plan.folded) and plan.keeper < plan.safe <= plan.folded.size
  proved require not plan.folded[1..plan.safe].has(plan.folded[0])
  proved require if family.layers[plan.folded[plan.folded.size - 1]].parent is some(parent) {
    not plan.folded[1..plan.safe].has(parent)
  }

  proved require every child, layer in family.layers {
    if layer.parent is some(parent) and plan.folded[1..plan.safe].has(parent) {
      child == plan.folded[0] or plan.folded[1..plan.safe].has(child)
    }
  }

  spec is_ready = (old family).is_consistent()
    and fold.is_gathered(old family, plan.folded, plan.folded[plan.keeper], own)
  claim if is_ready { family.is_consistent() }
  claim if is_ready {
    is_folded(old family, family, plan.folded, plan.folded[1..plan.safe])
      and family.layers[renumbered(plan.folded[0], plan.folded[1..plan.safe])].file
        == (old family).layers[plan.folded[plan.keeper]].file
  }

  (keeper, lowest) = (plan.folded[plan.keeper], plan.folded[plan.folded.size - 1])
  family.update(plan.folded[0], family.layers[keeper].file, family.layers[lowest].parent, own)
  family.take_out(plan.folded[1..plan.safe])
}
