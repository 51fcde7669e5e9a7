// Runs random commands on the real program and on a plain model, which keeps a whole image of every
// disk. Only a write changes an image, so a merge or a rebase that alters a disk is caught.
import random
import server/scenarios { run_command }
import ./helpers { listed, mapped, vdisk }
import ./main

const cluster = 1024
const clusters = 6
const size = 5632  // The last cluster is half of one.

type Mark = absent | zeroed | data
data Disk { parent: Text?, image: List<u8>, marks: List<Mark> }
data Model { disks: Map<Text, Disk> = Map() }

fn part(image: [u8], index: Int) -> [u8] {
  image[index * cluster..min((index + 1) * cluster, size)]
}

fn mark_for(bytes: [u8]) -> Mark {
  if bytes.all(byte => byte == 0) { :zeroed } else { :data }
}

fn Model.image(self, name: Text?) -> List<u8> {
  if name is some(disk) { @disks[disk].image } else { List.filled(size, u8(0)) }
}

fn Model.chain(self, name: Text?) -> List<Text> {
  top = name else return []
  var names: List<Text> = [top]
  names + @chain(@disks[top].parent)
}

fn Model.dependents(self, name: Text) -> Int { @disks.count((_, disk) => disk.parent == name) }

fn Model.supplier(self, chain: [Text], index: Int) -> Text? {
  chain.first_where(name => @disks[name].marks[index] is not :absent)
}

fn Model.create(edit self, name: Text, parent: Text?) {
  _ = vdisk(if parent is some(beneath) { "create {name} --on {beneath}" } else { "create {name}" })
  @disks[name] = Disk { parent, image: @image(parent), marks: List.filled(clusters, Mark.absent) }
}

// A `fill` of none uses the zero command.
fn Model.write(edit self, name: Text, start: Int, length: Size, fill: u8?) {
  // The bytes vary, so that data that's put in the wrong place shows.
  bytes = List.filled_by(length, i => u8(Int(fill else 0) * (1 + i / 100 % 7) % 127))
  outcome = if fill is none {
    run_command("lab zero {name} --at {start} --length {length}")
  } else {
    run_command("lab write {name} --at {start}", bytes)
  }

  is_allowed = @dependents(name) == 0 and start + length <= size
  expect outcome.exit_code == if is_allowed { 0 } else { 1 }
  if not is_allowed or length == 0 { return }

  edit disk = @disks[name]
  disk.image[start..start + length].copy_from(bytes)
  for index in start / cluster..=(start + length - 1) / cluster {
    disk.marks[index] = mark_for(part(disk.image, index))
  }
}

fn Model.merge(edit self, folded: [Text]) {
  name = folded[0]
  var safe = 1
  while safe < folded.size and @dependents(folded[safe]) == 1 { safe += 1 }

  var marks = List.filled(clusters, Mark.absent), holders = List<Text>()
  for index in 0..clusters {
    holder = @supplier(folded, index) else continue
    marks[index] = @disks[holder].marks[index]
    if marks[index] is :data { holders.push(holder) }
  }

  costs = folded[..safe].map(keeper => holders.count(holder => holder != keeper))
  least = costs.min() else panic("a merge can always go upward")
  keeper = folded[costs.find(least) else panic("it's one of them")]
  direction = if keeper == name { "up into {name}" } else { "{name} down into {keeper}" }
  expect vdisk("merge {name} --through {folded[folded.size - 1]}")
    .starts_with("merged {direction}, and copied {least} cluster")

  @disks[name].parent = @disks[folded[folded.size - 1]].parent
  @disks[name].marks = marks
  for gone in folded[1..safe] { @disks.swap_remove(gone) }
}

fn Model.rebase(edit self, name: Text, parent: Text?) {
  command = if parent is some(onto) { "rebase {name} --onto {onto}" } else { "detach {name}" }
  would_loop = @chain(parent).has(name)
  expect run_command("lab {command}").exit_code == if would_loop { 1 } else { 0 }
  if would_loop { return }

  beneath = @image(parent)
  edit disk = @disks[name]
  disk.parent = parent
  for index in 0..clusters {
    if disk.marks[index] is :absent and part(disk.image, index) != part(beneath, index) {
      disk.marks[index] = mark_for(part(disk.image, index))
    }
  }
}

fn Model.remove(edit self, name: Text) {
  is_allowed = @dependents(name) == 0
  expect run_command("lab remove {name}").exit_code == if is_allowed { 0 } else { 1 }
  if is_allowed { @disks.swap_remove(name) }
}

fn Model.map(self, name: Text) -> List<Text> {
  labels = List.filled_by(clusters, index => match @supplier(@chain(name), index) {
    some(layer) => "{@disks[layer].marks[index].name} {layer}"
    none => "empty -"
  })

  var rows = List<Text>(), first = 0
  for next in 1..=clusters {
    if next < clusters and labels[next] == labels[first] { continue }
    rows.push("{first * cluster} {min(next * cluster, size) - first * cluster} {labels[first]}")
    first = next
  }

  rows
}

fn Model.check(self) {
  var rows = List<Text>()
  for name, disk in @disks {
    expect vdisk("read {name}").bytes == disk.image
    counts = "{disk.marks.count(m => m is :data)} {disk.marks.count(m => m is :zeroed)}"
    rows.push("{name} {disk.parent else "-"} {counts}")
  }

  expect listed().sorted() == rows.sorted()
}

// Offsets and lengths are mostly at the edge of a sector, or a byte from one.
fn near_edge(edit rng: random.Rng, sectors: Int) -> Size {
  max(rng.below(sectors + 1) * 512 + [0, 0, 0, -1, 1, 200][rng.below(6)], 0)
}

fn Model.take_step(edit self, edit rng: random.Rng, step: Int) {
  names = @disks.keys()
  name = rng.choice(names) else return @create("d{step}", none)
  other: Text? = if rng.below(5) == 0 { none } else { names[rng.below(names.size)] }
  chain = @chain(name)
  start = near_edge(edit rng, 10)
  length = near_edge(edit rng, 11 - start / 512)
  match rng.below(12) {
    0..=3 => {
      @create("d{step}", other)
      @write("d{step}", start, length, u8(1 + rng.below(3)))
    }
    4..=5 => @write(name, start, length, u8(rng.below(4)))
    6 => @write(name, start, length, none)
    7..=9 => if chain.size > 1 { @merge(chain[..2 + rng.below(chain.size - 1)]) }
    10 => @rebase(name, other)
    else => @remove(name)
  }

  disk = @disks.get(name) else return
  expect mapped(name) == @map(name)
  from = min(start, size)
  count = min(length, size - from)
  expect vdisk("read {name} --at {from} --length {count}").bytes == disk.image[from..][..count]
}

test "random commands agree with a model of whole images" with scenarios {
  var rng = random.new(each(0..24))
  scenarios.run(main.main, autostart: false, () => {
    _ = vdisk("init --size {size} --cluster {cluster}")
    var model = Model {}
    for step in 0..60 {
      model.take_step(edit rng, step)
      model.check()
    }
  })
}
