// Runs random commands on the real program and on a plain model, which keeps a whole image of every
// disk. Only a write or a revert changes an image, so any other command that alters one is caught.
import random
import server/scenarios { run_command }
import ./catalog { Catalog }
import ./helpers { in_lab, listed, mapped, run_after_dry_run, vdisk }
import ./journal

type Mark = absent | zeroed | data
data Disk { parent: Text?, image: List<u8>, marks: List<Mark>, is_checkpoint: Bool = false }

// Striped writes leave every second, third or fourth cluster as zeros, which makes many extents.
data Model { size: Size, cluster: Size, is_striped: Bool = false, disks: Map<Text, Disk> = Map() }

fn Model.clusters(self) -> Size { @size.ceil_div(@cluster) }

fn part(cluster: Size, image: [u8], index: Int) -> [u8] {
  image[index * cluster..min((index + 1) * cluster, image.size)]
}

fn mark_for(bytes: [u8]) -> Mark {
  if bytes.all(byte => byte == 0) { :zeroed } else { :data }
}

fn counted(count: Int) -> Text {
  if count == 1 { "1 cluster" } else { "{count} clusters" }
}

// Like `vdisk`, with a dry run first.
fn foretold(arguments: Str) -> Text {
  outcome = run_after_dry_run(arguments)
  expect outcome.exit_code == 0 and outcome.stderr == ""
  outcome.stdout
}

fn Model.image(self, name: Text?) -> List<u8> {
  if name is some(disk) { @disks[disk].image } else { List.filled(@size, u8(0)) }
}

fn Model.chain(self, name: Text?) -> List<Text> {
  top = name else return []
  var names: List<Text> = [top]
  names + @chain(@disks[top].parent)
}

fn Model.dependents(self, name: Text) -> Int { @disks.count((_, disk) => disk.parent == name) }

fn Model.is_writable(self, name: Text) -> Bool {
  @dependents(name) == 0 and not @disks[name].is_checkpoint
}

fn Model.supplier(self, chain: [Text], index: Int) -> Text? {
  chain.first_where(name => @disks[name].marks[index] is not :absent)
}

fn Model.create(edit self, name: Text, parent: Text?) {
  _ = vdisk(if parent is some(beneath) { "create {name} --on {beneath}" } else { "create {name}" })
  @disks[name] = Disk {
    parent,
    image: @image(parent),
    marks: List.filled(@clusters(), Mark.absent),
  }
}

// A `fill` of none uses the zero command.
fn Model.write(edit self, name: Text, start: Int, length: Size, fill: u8?) {
  // The bytes vary, so that data that's put in the wrong place shows.
  seed = Int(fill else 0)
  var bytes = List.filled_by(length, i => u8(seed * (1 + i / 100 % 7) % 127))
  if @is_striped {
    for at in start.round_up(@cluster) - start..length by (seed + 1) * @cluster {
      bytes[at..min(at + @cluster, length)].fill(0)
    }
  }

  outcome = if fill is none {
    run_command("lab zero {name} --at {start} --length {length}")
  } else {
    run_command("lab write {name} --at {start}", bytes)
  }

  is_allowed = @is_writable(name) and start + length <= @size
  expect outcome.exit_code == if is_allowed { 0 } else { 1 }
  if not is_allowed or length == 0 { return }

  edit disk = @disks[name]
  disk.image[start..start + length].copy_from(bytes)
  for index in start / @cluster..=(start + length - 1) / @cluster {
    disk.marks[index] = mark_for(part(@cluster, disk.image, index))
  }
}

fn Model.snapshot(edit self, name: Text, checkpoint: Text) {
  is_allowed = @is_writable(name)
  expect run_command("lab snapshot {name} {checkpoint}").exit_code == if is_allowed { 0 } else { 1 }
  if not is_allowed { return }

  @disks[checkpoint] = Disk { ..@disks[name], is_checkpoint: true }
  @disks[name].parent = checkpoint
  @disks[name].marks.fill(:absent)
}

fn Model.revert(edit self, name: Text, to: Text?) {
  command = if to is some(layer) { "revert {name} --to {layer}" } else { "revert {name}" }
  parent = to else @disks[name].parent
  if not @is_writable(name) or parent is none or parent == name {
    expect run_after_dry_run(command).exit_code == 1
    return
  }

  discarded = @disks[name].marks.count(mark => mark is not :absent)
  expect foretold(command)
    == "reverted {name} to {parent else "-"}, and discarded {counted(discarded)}\n"
  @disks[name] = Disk {
    parent,
    image: @image(parent),
    marks: List.filled(@clusters(), Mark.absent),
  }
}

fn Model.merge(edit self, folded: [Text]) {
  name = folded[0]
  var safe = 1
  while safe < folded.size
      and @dependents(folded[safe]) == 1
      and not @disks[folded[safe]].is_checkpoint {
    safe += 1
  }

  var marks = List.filled(@clusters(), Mark.absent), holders = List<Text>()
  for index in 0..@clusters() {
    holder = @supplier(folded, index) else continue
    marks[index] = @disks[holder].marks[index]
    if marks[index] is :data { holders.push(holder) }
  }

  costs = folded[..safe].map(keeper => holders.count(holder => holder != keeper))
  least = costs.min() else panic("a merge can always go upward")
  keeper = folded[costs.find(least) else panic("it's one of them")]
  direction = if keeper == name { "up into {name}" } else { "{name} down into {keeper}" }
  expect foretold("merge {name} --through {folded[folded.size - 1]}")
    .starts_with("merged {direction}, and copied {least} cluster")

  @disks[name].parent = @disks[folded[folded.size - 1]].parent
  @disks[name].marks = marks
  for gone in folded[1..safe] { @disks.swap_remove(gone) }
}

// The stored clusters that show through a disk and its parent, other than the keeper's.
fn Model.cost(self, disk: Text, parent: Text, keeper: Text) -> Int {
  var copied = 0
  for index in 0..@clusters() {
    holder = @supplier([disk, parent], index) else continue
    if holder != keeper and @disks[holder].marks[index] is :data { copied += 1 }
  }

  copied
}

// A name counts only where it first appears.
fn Model.drop(edit self, layers: [Text]) {
  var summary = ""
  for layer in layers {
    if @disks.has(layer) { summary.add(@drop_one(layer)) }
  }

  expect foretold("drop {layers.join(" ")}") == summary
}

// Adds up the cost of every choice of a disk to go down, and takes the first of the cheapest.
// Returns the lines for the layer.
fn Model.drop_one(edit self, layer: Text) -> Text {
  heirs = @disks.keys().filter(name => @disks[name].parent == layer).sorted()
  var choices: List<Text?> = [none]
  for heir in heirs { choices.push(heir) }
  chosen = choices.find_min_by(down => heirs.sum(heir => {
    @cost(heir, layer, if heir == down { layer } else { heir })
  }))

  var summary = ""
  dropped = @disks[layer]
  for heir in heirs {
    (upward, downward) = (@cost(heir, layer, heir), @cost(heir, layer, layer))
    summary.add(
      if heir == choices[chosen else panic("all can go upward")] {
        "merged {heir} down into {layer}, and copied {counted(downward)} instead of {upward}\n"
      } else {
        "merged up into {heir}, and copied {counted(upward)}\n"
      }
    )

    @disks[heir].parent = dropped.parent
    for index, edit mark in @disks[heir].marks {
      if mark is :absent { mark = dropped.marks[index] }
    }
  }

  @disks.swap_remove(layer)
  "{summary}removed: {layer}\n"
}

fn Model.rebase(edit self, name: Text, parent: Text?) {
  command = if parent is some(onto) { "rebase {name} --onto {onto}" } else { "detach {name}" }
  would_loop = @chain(parent).has(name)
  expect run_command("lab {command}").exit_code == if would_loop { 1 } else { 0 }
  if would_loop { return }

  beneath = @image(parent)
  edit disk = @disks[name]
  disk.parent = parent
  for index in 0..disk.marks.size {
    bytes = part(@cluster, disk.image, index)
    if disk.marks[index] is :absent and bytes != part(@cluster, beneath, index) {
      disk.marks[index] = mark_for(bytes)
    }
  }
}

fn Model.remove(edit self, name: Text) {
  is_allowed = @dependents(name) == 0
  expect run_command("lab remove {name}").exit_code == if is_allowed { 0 } else { 1 }
  if is_allowed { @disks.swap_remove(name) }
}

fn Model.map(self, name: Text) -> List<Text> {
  labels = List.filled_by(@clusters(), index => match @supplier(@chain(name), index) {
    some(layer) => "{@disks[layer].marks[index].name} {layer}"
    none => "empty -"
  })

  var rows = List<Text>(), first = 0
  for next in 1..=@clusters() {
    if next < @clusters() and labels[next] == labels[first] { continue }
    rows.push("{first * @cluster} {min(next * @cluster, @size) - first * @cluster} {labels[first]}")
    first = next
  }

  rows
}

fn Model.check(self) {
  var rows = List<Text>()
  for name, disk in @disks {
    expect vdisk("read {name}").bytes == disk.image
    counts = "{disk.marks.count(m => m is :data)} {disk.marks.count(m => m is :zeroed)}"
    rows.push(
      "{name} {disk.parent else "-"} {counts}{if disk.is_checkpoint { " checkpoint" } else { "" }}"
    )
  }

  expect listed().sorted() == rows.sorted()
  expect_slots_apart(saved_catalog())
}

fn saved_catalog() -> Catalog {
  journal.decode(scenarios.read_file_bytes("lab/catalog") else panic("init made it")).0
}

fn expect_slots_apart(family: Catalog) {
  for layer in 0..family.layers.size {
    var is_used = List.filled(2 * family.clusters, false)
    for extent in family.own(layer).window(0, family.clusters).extents {
      :stored(shift) = extent.source.content else continue
      expect not is_used[extent.start + shift..extent.end + shift].has(true)
      is_used[extent.start + shift..extent.end + shift].fill(true)
    }
  }
}

// Offsets and lengths are mostly at the edge of a sector, or a byte from one.
fn near_edge(edit rng: random.Rng, sectors: Int) -> Size {
  max(rng.below(sectors + 1) * 512 + [0, 0, 0, -1, 1, 200][rng.below(6)], 0)
}

fn Model.take_step(edit self, edit rng: random.Rng, step: Int) {
  names = @disks.keys()
  name = rng.choice(names) else return @create("d{step}", none)
  other: Text? = if rng.below(5) == 0 { none } else { names[rng.below(names.size)] }
  chain = @chain(name)
  start = near_edge(edit rng, @size / 512 - 1)
  length = near_edge(edit rng, @size / 512 - start / 512)
  match rng.below(17) {
    0..=3 => {
      @create("d{step}", other)
      @write("d{step}", start, length, u8(1 + rng.below(3)))
    }
    4..=5 => @write(name, start, length, u8(rng.below(4)))
    6 => @write(name, start, length, none)
    7..=9 => if chain.size > 1 { @merge(chain[..2 + rng.below(chain.size - 1)]) }
    10 => @rebase(name, other)
    11..=12 => @snapshot(name, "c{step}")
    13..=14 => @revert(name, if rng.below(2) == 0 { other } else { none })
    15 => @drop([chain[rng.below(chain.size)]])
    else => @remove(name)
  }

  disk = @disks.get(name) else return
  expect mapped(name) == @map(name)
  from = min(start, @size)
  count = min(length, @size - from)
  expect vdisk("read {name} --at {from} --length {count}").bytes == disk.image[from..][..count]
}

fn with_model(take blank: Model, scene: fn(edit Model)) {
  in_lab("--size {blank.size} --cluster {blank.cluster}", () => {
    var model = copy blank
    scene(edit model)
  })
}

fn Model.take_steps(edit self, seed: Int, count: Int) {
  var rng = random.new(seed)
  for step in 0..count {
    @take_step(edit rng, step)
    @check()
  }
}

// The last cluster is half of one.
test "random commands agree with a model of whole images" with scenarios {
  seed = each(0..24)
  with_model(Model { size: 5632, cluster: 1024 }, (edit model) => model.take_steps(seed, 60))
}

// Random commands seldom put several disks on the layer that they drop.
test "they agree on a drop with many disks on the layer" with scenarios {
  seed = each(0..24)
  with_model(Model { size: 5632, cluster: 1024 }, (edit model) => {
    var rng = random.new(seed)
    model.create("base", none)
    model.write("base", 0, model.size, 1)
    for fill, name in ["old", "c", "a", "d", "b"] {
      model.create(name, if name == "old" { "base" } else { "old" })
      start = near_edge(edit rng, 10)
      model.write(name, start, rng.below(model.size - start), u8(2 + fill))
      model.write(name, rng.below(5) * 1024, 1024, none)
    }

    model.drop(["old"])
    model.check()
  })
}

// The families run from one chain to a bush. The names come in any order, and some are repeated.
test "they agree on a drop of several layers" with scenarios {
  (reach, seed) = (each(1, 2, 8), each(0..24))
  with_model(Model { size: 5632, cluster: 512 }, (edit model) => {
    var rng = random.new(seed)
    for step in 0..8 {
      name = "n{step}"
      model.create(name, if step > 0 { "n{step - 1 - rng.below(min(reach, step))}" } else { none })
      for fill in [some(u8(1 + step)), some(u8(9 + step)), none] {
        start = rng.below(11)
        model.write(name, start * 512, rng.below(min(12 - start, 7)) * 512, fill)
      }

      if rng.below(4) == 0 { model.snapshot(name, "saved{step}") }
    }

    names = model.disks.keys()
    model.drop(List.filled_by(2 + rng.below(names.size), _ => names[rng.below(names.size)]))
    model.check()
    model.take_steps(seed, 4)
  })
}

// Every night goes down into the first one's file, which may only have two slots for each cluster.
test "they agree on a drop of nights that overwrite the whole disk twice" with scenarios {
  with_model(Model { size: 4096, cluster: 512 }, (edit model) => {
    model.create("vm", none)
    model.write("vm", 0, model.size, 1)
    nights = List.filled_by(9, night => "n{night}")
    for night, name in nights {
      model.snapshot("vm", name)
      model.write("vm", night % 4 * 1024, 1024, u8(2 + night))
    }

    model.drop(nights)
    model.check()
    expect helpers.file_size("0.clusters") == 2 * model.size
  })
}

// One size of cluster doesn't divide a batch, and the other is larger than one.
test "they agree on a disk of several batches" with scenarios {
  run_as_written()
  (cluster, seed) = (each(1536, 300 << 10), each(0..3))
  with_model(Model { size: 800 << 10, cluster }, (edit model) => model.take_steps(seed, 30))
}

test "they agree on a disk of several windows" with scenarios {
  run_as_written()
  set_time_limit(120s)
  opening = each(0..5)
  with_model(Model { size: 5 << 20, cluster: 512, is_striped: true }, (edit model) => {
    model.create("base", none)
    model.write("base", 0, model.size, 1)
    model.create("other", none)
    model.write("other", 700, model.size - 700, 2)
    model.create("top", "base")
    model.write("top", 4 << 20, 1 << 20, 3)
    expect saved_catalog().windows([0], 0, model.clusters()).size > 2

    match opening {
      0 => model.merge(["top", "base"])
      1 => model.rebase("top", "other")
      2 => model.rebase("top", none)
      3 => {
        model.create("side", "base")
        model.drop(["base"])
      }
      else => {
        model.create("side", "base")
        model.create("tip", "top")
        model.write("tip", 1 << 20, 1 << 20, 2)
        model.drop(["base", "top"])
      }
    }

    model.check()
    model.take_steps(opening, 8)
  })
}
