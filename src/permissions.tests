// These tests check who may open the files that a command makes.
import file_details
import io
import server/scenarios { main_host }
import ./helpers { on_machine, run_with_stop, stops, vdisk }

fn with_umask(umask: Int, scene: fn()) {
  on_machine(() => {
    main_host().edit_disk(disk => { disk.default_umask = umask })
    _ = vdisk("init --size 1M --cluster 1s")
    _ = vdisk("create vm")
    _ = vdisk("write vm", "secret")
    _ = vdisk("snapshot vm cp")
    scene()
  })
}

fn chmod(name: Str, mode: Int) {
  main_host().run_function(() => file_details.chmod("lab/{name}", mode))
}

fn modes() -> Map<Text, Int> {
  main_host().run_function(() => Map.of(io.list_names("lab"), name => {
    (name, file_details.metadata("lab/{name}", follow: false)?.mode else panic("it was listed"))
  }))
}

test "private files stay private" with scenarios {
  with_umask(0o022, () => {
    for name in modes().keys() { chmod(name, 0o600) }
    _ = vdisk("write vm --at 100", "x")
    expect modes()
      == Map.of_pairs([("catalog", 0o600), ("0.clusters", 0o600), ("1.clusters", 0o600)])
  })
}

// Each of these makes a file. The long write also makes one to keep its input in.
const commands: List<(Text, Size)> = [
  ("write vm --at 100", 1),
  ("write vm", 257 << 10),
  ("zero vm --length 1", 0),
  ("merge vm", 0),
  ("detach vm", 0),
  ("drop cp", 0),
]

test "a new data file gets the catalog's permissions, and the others keep theirs" with scenarios {
  run_as_written()
  (umask, mode) = (each(0, 0o022, 0o077), each(0o600, 0o640, 0o666))
  (command, length) = each(commands)
  with_umask(umask, () => {
    expect modes()["catalog"] == 0o666 & ~umask
    _ = vdisk("create twin --on cp")
    chmod("catalog", mode)
    chmod("0.clusters", 0o604)
    if each(true, false) {
      for left_by_kill in ["1.clusters", "2.clusters"] {
        scenarios.write_file("lab/{left_by_kill}", "x")
        chmod(left_by_kill, 0o777)
      }
    }

    _ = vdisk(command, "x".repeat(length))
    expect modes().size == 3
    for name, found in modes() {
      expect found == if name == "0.clusters" { 0o604 } else { mode }
    }
  })
}

test "no file is more open than the catalog at any point in a change" with scenarios {
  run_as_written()
  (command, length) = each(commands)
  stop = each(stops(100))
  with_umask(0, () => {
    _ = vdisk("create twin --on cp")
    for name in modes().keys() { chmod(name, 0o640) }
    (outcome, seen) = run_with_stop(stop, command, "x".repeat(length), _ => modes())
    found = seen else return
    expect outcome.exit_code == 0 and found.all((_, mode) => mode & ~0o640 == 0)
  })
}

// The input's file is made before the lock is taken, while the other command replaces the catalog
// and clears up.
test "a long piped write makes its file safely beside another change" with scenarios {
  with_umask(0o022, () => {
    scenarios.check_concurrent(
      "lab write vm",
      "lab snapshot vm new",
      ["lab list"],
      first_input: "x".repeat(257 << 10),
    )
  })
}
