// These tests check what's left in the folder after a command is killed.
import io
import sim
import server/scenarios { read_file, write_file }
import ./create { create }
import ./helpers { files_in, in_lab, run_with_stop, stops, vdisk }
import ./journal

fn with_written_vm(scene: fn()) {
  in_lab("--size 1M --cluster 1s", () => {
    _ = vdisk("create vm")
    _ = vdisk("write vm", "secret")
    scene()
  })
}

const unfinished = ".catalog.f9928605e9a2ddd8.saving~"

const own_files: List<Text> = [
  ".catalog.notes",
  ".catalog.mine.saving~",
  ".catalog.old.f9928605e9a2ddd8.saving~",
  ".notes.f9928605e9a2ddd8.saving~",
  "{unfinished}.bak",
]

test "the next change removes an unfinished catalog, and none of the user's files" with scenarios {
  with_written_vm(() => {
    _ = vdisk("create other")
    write_file("lab/{unfinished}", "left by a killed command")
    for name in own_files { write_file("lab/{name}", "mine") }
    _ = vdisk(each("write vm", "create new", "zero other --length 1s"), "x")
    expect read_file("lab/{unfinished}") is none
    expect own_files.all(name => read_file("lab/{name}") == "mine")
  })
}

// The files that the saved catalog needs, with the sizes that it needs.
fn needed_files() -> Map<Text, Int> {
  saved = files_in("lab")["catalog"]
  var needed = Map<Text, Int>.of_pairs([("catalog", saved.size)])
  (family, _) = journal.decode(saved)
  for position, layer in family.layers {
    slots = family.own(position).totals().slots
    if slots > 0 { needed["{layer.file}.clusters"] = slots * 512 }
  }

  needed
}

const commands: List<(Text, Size)> = [
  ("write vm", 600),
  ("write side", 257 << 10),
  ("zero vm --length 1s", 0),
  ("create {"x".repeat(8200)}", 0),
  ("snapshot vm new", 0),
  ("revert vm", 0),
  ("merge side", 0),
  ("detach side", 0),
  ("remove vm", 0),
  ("drop cp", 0),
]

test "wherever a command is killed, the next change leaves only what's needed" with scenarios {
  run_as_written()
  ((command, length), stop) = (each(commands), each(stops(100)))
  with_written_vm(() => {
    _ = vdisk("snapshot vm cp")
    _ = vdisk("create side --on cp")
    _ = vdisk("write vm --at 1s", "more")
    (_, killed) = run_with_stop(stop, command, "x".repeat(length), running => sim.kill(running))
    if killed is none { return }
    _ = vdisk("create next")
    expect Map.of_pairs(files_in("lab").map((name, bytes) => (Text(name), Int(bytes.size))))
      == needed_files()
  })
}

// Adds a disk as the versions did that never cleared an unfinished catalog. Their stamp was the
// folder's time alone, and said that there was nothing to clear though one was there.
fn create_as_earlier_version() {
  var saved = files_in("lab")["catalog"]
  (loaded, found) = journal.decode(saved)
  var family = take loaded
  create(edit family, "earlier", none)
  time = scenarios.main_host().run_function(() => io.stat("lab")?.modified) else panic("it's there")
  stamp = u64.wrap(time.seconds) *% 1_000_000_000 +% u64(time.subsecond_nanos)
  var entry = found.entry(family, family.layers.size - 1, stamp) else panic("there's room")
  entry[0] = journal.Status.confirmed.byte
  scenarios.main_host()
    .run_function(() => io.open_to_write("lab/catalog").write_at(found.next, entry))
}

test "an unfinished catalog that an earlier version passed over is removed too" with scenarios {
  with_written_vm(() => {
    write_file("lab/{unfinished}", "left by a killed command")
    create_as_earlier_version()
    _ = vdisk("write earlier", "\0")
    expect read_file("lab/{unfinished}") is none
  })
}

test "a write clears up, and the user's hidden file is still there to be written" with scenarios {
  in_lab("--size 2K --cluster 512", () => {
    _ = vdisk("create vm")
    _ = vdisk("write vm", "secret")
    _ = vdisk("snapshot vm cp")
    write_file("image.raw", "\0".repeat(512) + "tail")
    write_file("lab/{unfinished}", "left by a killed command")
    write_file("lab/.catalog.notes", "mine")
    _ = vdisk("write vm image.raw")
    gone = scenarios.run_command("lab write vm lab/{unfinished} --at 1536")
    expect gone.exit_code == 3 and gone.stderr.contains("saving~")
    _ = vdisk("write vm lab/.catalog.notes --at 1024")
    expect helpers.mapped("vm") == ["0 512 zeroed vm", "512 1024 data vm", "1536 512 empty -"]
  })
}
