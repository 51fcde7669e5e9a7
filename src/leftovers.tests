// These tests check what's left in the folder after a command is killed.
import server/scenarios { read_file, write_file }
import ./helpers { files_in, vdisk }
import ./main

fn in_lab(scene: fn()) {
  scenarios.run(main.main, autostart: false, () => {
    _ = vdisk("init --size 1M --cluster 1s")
    _ = vdisk("create vm")
    _ = vdisk("write vm", "secret")
    scene()
  })
}

const unfinished = ".catalog.f9928605e9a2ddd8.saving~"

const own_files: List<Text> = [
  ".catalog.notes",
  ".catalog.mine.saving~",
  ".catalog.old.f9928605e9a2ddd8.saving~",
  ".notes.f9928605e9a2ddd8.saving~",
  "{unfinished}.bak",
]

test "the next change removes an unfinished catalog, and none of the user's files" with scenarios {
  in_lab(() => {
    _ = vdisk("create other")
    write_file("lab/{unfinished}", "left by a killed command")
    for name in own_files { write_file("lab/{name}", "mine") }
    _ = vdisk(each("write vm", "create new", "zero other --length 1s"), "x")
    expect read_file("lab/{unfinished}") is none
    expect own_files.all(name => read_file("lab/{name}") == "mine")
  })
}
