// These tests kill commands, cut the power, fail the disk and run two commands at once.
import sim
import server/scenarios { check_all_or_nothing, check_concurrent, run_command, write_file }
import ./helpers { file_size, in_lab, on_machine, run_with_stop, stops, vdisk }

// `top` and `side` stand on `base`, and `top` has a free slot in its file.
fn with_two_layers(scene: fn()) {
  in_lab("--size 3K --cluster 1s", files: [("patch", "p".repeat(1200))], () => {
    _ = vdisk("create base")
    _ = vdisk("write base", "b".repeat(2560))
    _ = vdisk("create side --on base")
    _ = vdisk("create top --on base")
    _ = vdisk("write top", "t".repeat(1024))
    _ = vdisk("write top", "again")
    scene()
  })
}

const reads: List<Text> = ["lab list", "lab read top", "lab read side"]

table Change | arguments: Str {
  create     | "lab create new --on top"
  overwrite  | "lab write top patch --at 100"
  first_data | "lab write side patch"
  zero       | "lab zero top --at 300 --length 1K"
  merge      | "lab merge top --through base"
  detach     | "lab detach top"
  snapshot   | "lab snapshot top saved"
  revert     | "lab revert top --to side"
  drop       | "lab drop base"
}

test "whatever fails, a change happens completely or not at all" with scenarios {
  with_two_layers(() => check_all_or_nothing(each(Change.all).arguments, reads: reads))
}

// Tries every fault. That may leave the files of different runs behind, so a run of its own checks
// that the command takes the path that the test is about.
fn check_whole(arguments: Str, input: [u8], shown_by: [Text], check_outcome: fn()) {
  if each(true, false) {
    check_all_or_nothing("lab {arguments}", input, shown_by)
  } else {
    _ = vdisk(arguments, input)
    check_outcome()
  }
}

test "whatever fails, a merge downward happens completely or not at all" with scenarios {
  with_two_layers(() => {
    _ = vdisk("create tip --on top")
    _ = vdisk("write tip --at 1s", "the tip")
    _ = vdisk("write tip --at 5s", "the end")
    _ = vdisk("merge side")
    check_whole("merge tip --through base", [], ["lab list", "lab read tip"], () => {
      expect scenarios.read_file_bytes("lab/0.clusters") is not none  // That was the base's file.
    })
  })
}

// `top` has to copy one cluster, leave out two that are the same on `side`, and zero another.
fn before_rebase() {
  _ = vdisk("write side --at 3s", "s".repeat(512) + "b".repeat(512) + "s".repeat(512))
}

test "whatever fails, a disk moves onto another parent completely or not at all" with scenarios {
  with_two_layers(() => {
    before_rebase()
    check_whole("rebase top --onto side", [], reads, () => {
      expect helpers.listed() == ["base - 5 0", "side base 3 0", "top side 3 1"]
    })
  })
}

// `top` copies into its own file, `side` into that of the checkpoint, and `twin` into a new one.
test "whatever fails, a drop changes all of the disks on the layer or none" with scenarios {
  with_two_layers(() => {
    _ = vdisk("write side --at 1s", "s".repeat(2048))
    _ = vdisk("snapshot side saved")
    _ = vdisk("revert top --to saved")
    _ = vdisk("write top", "t".repeat(1024))
    _ = vdisk("create twin --on saved")
    _ = vdisk("write side --at 1s", "changed")
    _ = vdisk("zero twin --at 1s --length 3s")
    check_whole("drop saved", [], reads + ["lab read twin"], () => {
      expect helpers.listed() == ["base - 5 0", "side base 4 0", "top base 5 0", "twin base 1 3"]
      expect [1, 2, 3, 4].map(file => file_size("{file}.clusters")) == [5 * 512, 5 * 512, none, 512]
    })
  })
}

// The first turn frees two slots of the base's file, and the second has a cluster to put there.
// `side` copies from those slots.
test "whatever fails, a drop of several layers drops all of them or none" with scenarios {
  with_two_layers(() => {
    _ = vdisk("write side --at 3s", "s".repeat(1536))
    _ = vdisk("snapshot top saved")
    _ = vdisk("write top --at 5s", "the end")
    check_whole("drop base saved", [], reads + ["lab read base", "lab read saved"], () => {
      expect helpers.listed() == ["side - 6 0", "top - 6 0"]
      expect file_size("0.clusters") == 8 * 512
    })
  })
}

test "a change stands even if its summary is lost" with scenarios {
  with_two_layers(() => {
    before_rebase()
    (command, row) = each(
      ("rebase top --onto side", "top side 3 1"),
      ("merge top", "top - 5 0"),
      ("revert top", "top base 0 0"),
      ("drop base", "top - 5 0"),
    )

    var exit_code = 0
    simulate(replay: "error(Stdout.flush, 1, failed(other))", () => {
      exit_code = run_command("lab {command}").exit_code
    })

    scenarios.power_loss()
    expect exit_code == 3 and helpers.listed().has(row)
  })
}

test "a parent can't be written or removed while a disk is moving onto it" with scenarios {
  with_two_layers(() => {
    before_rebase()
    other = each("lab write side patch", "lab remove side", "lab rebase side --onto top")
    if each(true, false) {
      check_concurrent("lab rebase top --onto side", other, reads)
    } else {
      check_concurrent(other, "lab rebase top --onto side", reads)
    }
  })
}

// One long name leaves no room for another entry. Only a new dump changes the file's size.
fn fill_journal() {
  size = file_size("catalog")
  _ = vdisk("create {"x".repeat(7970)}")
  expect file_size("catalog") == size
}

test "whatever fails, a change to a full journal happens completely or not at all" with scenarios {
  with_two_layers(() => {
    fill_journal()
    size = file_size("catalog")
    check_whole("write top patch --at 100", [], reads, () => {
      expect file_size("catalog") != size
    })
  })
}

test "a command that waits while a full journal is replaced uses the new one" with scenarios {
  with_two_layers(() => {
    fill_journal()
    check_concurrent(Change.overwrite.arguments, each("lab write side patch", "lab map top"), reads)
  })
}

// More than 256K goes through a scratch file, and takes two batches. It ends in a hole there.
test "whatever fails, a long write from a pipe happens completely or not at all" with scenarios {
  in_lab("--size 448K --cluster 64K", () => {
    _ = vdisk("create top")
    _ = vdisk("write top --at 400000", "before")
    piped = "p".repeat(330_000) + "\0".repeat(70_003)
    check_whole("write top --at 1", piped, ["lab list", "lab read top"], () => {
      expect vdisk("read top --length 400006") == "\0{piped}re"
    })
  })
}

test "whatever fails, a write from a pipe happens completely or not at all" with scenarios {
  with_two_layers(() => check_all_or_nothing("lab write top --at 1s", "p".repeat(600), reads))
}

test "whatever fails, a disk is removed completely or not at all" with scenarios {
  with_two_layers(() => check_all_or_nothing("lab remove top", reads: reads))
}

test "whatever fails, init can be run again" with scenarios {
  on_machine(() => {
    check_all_or_nothing("lab init --size 1M", reads: ["lab list"])
  })
}

test "two changes at once act as if one ran after the other" with scenarios {
  with_two_layers(
    () => check_concurrent(each(Change.all).arguments, each(Change.all).arguments, reads)
  )
}

test "a read sees all of a change or none of it" with scenarios {
  with_two_layers(() => {
    change = each(Change.all).arguments
    if each(true, false) {
      check_concurrent("lab read top", change, reads)
    } else {
      check_concurrent(change, "lab read top", reads)
    }
  })
}

test "nothing comes between the turns of a drop" with scenarios {
  with_two_layers(() => {
    other = each("lab list", "lab read side", "lab write top patch", "lab drop top base")
    check_concurrent("lab drop base top", other, reads)
  })
}

test "a dry run sees all of a change or none of it" with scenarios {
  with_two_layers(
    () => check_concurrent("lab drop base --dry-run", each(Change.all).arguments, reads)
  )
}

test "a data file isn't removed under a read" with scenarios {
  with_two_layers(() => check_concurrent("lab read top", "lab zero top --length 3K", reads))
}

test "whatever fails, an old catalog is upgraded completely or not at all" with scenarios {
  in_lab("--size 8K --cluster 1K", () => {
    helpers.write_old_family()
    check_all_or_nothing("lab write top --at 2000", "t".repeat(100), ["lab list", "lab read top"])
  })
}

// Wherever the change to the file falls, the disk gets one whole version of it, or none.
test "a file that shrinks or grows during a write is never padded or torn" with scenarios {
  with_two_layers(() => {
    edited = "p".repeat(each(1199, 1201))
    before = vdisk("read top")
    var failed = 0
    for stop in stops(40) {
      write_file("patch", "p".repeat(1200))
      (outcome, _) = run_with_stop(stop, "write top patch", _ => write_file("patch", edited))
      after = vdisk("read top")
      if outcome.exit_code == 0 {
        expect [1200, edited.size].any(size => after == "p".repeat(size) + before[size..])
        _ = vdisk("write top", before)
      } else {
        expect outcome.exit_code == 3 and outcome.stderr.contains("changed") and after == before
        failed += 1
      }
    }

    expect (failed > 0) == (edited.size < 1200)
  })
}

test "the room that a killed write took is given back by a change to another disk" with scenarios {
  with_two_layers(() => {
    _ = run_with_stop(each(stops(40)), "write top patch", writer => sim.kill(writer))
    _ = vdisk("create new")
    slots = if vdisk("read top").starts_with("p") { 5 } else { 3 }
    expect file_size("2.clusters") == slots * 512
  })
}
