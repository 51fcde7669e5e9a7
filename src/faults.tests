// These tests kill commands, cut the power, fail the disk and run two commands at once.
import sim
import server/scenarios { check_all_or_nothing, check_concurrent, run_command, write_file }
import ./helpers { vdisk }
import ./main

// `top` and `side` stand on `base`, and `top` has a free slot in its file.
fn in_family(scene: fn()) {
  scenarios.run(main.main, autostart: false, files: [("patch", "p".repeat(1200))], () => {
    _ = vdisk("init --size 3K --cluster 1s")
    _ = vdisk("create base")
    _ = vdisk("write base", "b".repeat(2560))
    _ = vdisk("create side --on base")
    _ = vdisk("create top --on base")
    _ = vdisk("write top", "t".repeat(1024))
    _ = vdisk("write top", "again")
    scene()
  })
}

const reads: List<Text> = ["lab list", "lab read top", "lab read side"]

table Change | arguments: Str {
  create     | "lab create new --on top"
  overwrite  | "lab write top patch --at 100"
  first_data | "lab write side patch"
  zero       | "lab zero top --at 300 --length 1K"
  merge      | "lab merge top --through base"
  detach     | "lab detach top"
}

test "whatever fails, a change happens completely or not at all" with scenarios {
  in_family(() => check_all_or_nothing(each(Change.all).arguments, reads: reads))
}

test "whatever fails, a merge downward happens completely or not at all" with scenarios {
  in_family(() => {
    _ = vdisk("create tip --on top")
    _ = vdisk("write tip --at 1s", "the tip")
    _ = vdisk("write tip --at 5s", "the end")
    _ = vdisk("merge side")
    check_all_or_nothing("lab merge tip --through base", reads: ["lab list", "lab read tip"])
    expect scenarios.read_file_bytes("lab/0.clusters") is not none  // That was the base's file.
  })
}

test "whatever fails, a write from a pipe happens completely or not at all" with scenarios {
  in_family(() => check_all_or_nothing("lab write top --at 1s", "p".repeat(600), reads))
}

test "whatever fails, a disk is removed completely or not at all" with scenarios {
  in_family(() => check_all_or_nothing("lab remove top", reads: reads))
}

test "whatever fails, init can be run again" with scenarios {
  scenarios.run(main.main, autostart: false, () => {
    check_all_or_nothing("lab init --size 1M", reads: ["lab list"])
  })
}

test "two changes at once act as if one ran after the other" with scenarios {
  in_family(() => check_concurrent(each(Change.all).arguments, each(Change.all).arguments, reads))
}

test "a read sees all of a change or none of it" with scenarios {
  in_family(() => {
    change = each(Change.all).arguments
    if each(true, false) {
      check_concurrent("lab read top", change, reads)
    } else {
      check_concurrent(change, "lab read top", reads)
    }
  })
}

test "a data file isn't removed under a read" with scenarios {
  in_family(() => check_concurrent("lab read top", "lab zero top --length 3K", reads))
}

test "whatever fails, an old catalog is upgraded completely or not at all" with scenarios {
  scenarios.run(main.main, autostart: false, () => {
    _ = vdisk("init --size 8K --cluster 1K")
    helpers.write_old_family()
    check_all_or_nothing("lab write top --at 2000", "t".repeat(100), ["lab list", "lab read top"])
  })
}

// Wherever the change to the file falls, the disk gets one whole version of it, or none.
test "a file that shrinks or grows during a write is never padded or torn" with scenarios {
  in_family(() => {
    edited = "p".repeat(each(1199, 1201))
    before = vdisk("read top")
    var failed = 0
    for operation in 1..=40 {
      write_file("patch", "p".repeat(1200))
      (outcome, edit_made) = sim.pause_at_file_operation(
        operation,
        1m,
        () => run_command("lab write top patch"),
        _ => write_file("patch", edited),
      )

      if operation == 40 { expect edit_made is none }  // So no operation was left out.
      after = vdisk("read top")
      if outcome.exit_code == 0 {
        expect [1200, edited.size].any(size => after == "p".repeat(size) + before[size..])
        _ = vdisk("write top", before)
      } else {
        expect outcome.exit_code == 3 and outcome.stderr.contains("changed") and after == before
        failed += 1
      }
    }

    expect (failed > 0) == (edited.size < 1200)
  })
}
