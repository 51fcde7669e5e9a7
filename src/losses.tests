// These tests run commands on a family that has lost a data file, or the end of one.
import server/scenarios { CommandResult, read_file_bytes, run_command, write_file }
import ./helpers { copy_folder, files_in, in_lab, vdisk }

fn with_base(scene: fn()) {
  in_lab("--size 3K --cluster 1s", () => {
    _ = vdisk("create base")
    _ = vdisk("write base", "b".repeat(2048))
    scene()
  })
}

test "a write doesn't leave an empty file in the place of a missing one" with scenarios {
  with_base(() => {
    scenarios.remove_file("lab/0.clusters")
    expect run_command("lab write base", "x".repeat(512)).exit_code == 3
    expect read_file_bytes("lab/0.clusters") is none
  })
}

test "a merge doesn't remove a good base when the disk's own file is missing" with scenarios {
  with_base(() => {
    _ = vdisk("create top --on base")
    _ = vdisk("write top", "t".repeat(2048))
    scenarios.remove_file("lab/1.clusters")
    expect run_command("lab merge top").exit_code == 3
    expect vdisk("read base --length 2K") == "b".repeat(2048)
  })
}

test "a merge doesn't need a lost file whose clusters are all hidden" with scenarios {
  with_base(() => {
    _ = vdisk("create top --on base")
    _ = vdisk("write top", "t".repeat(2048))
    scenarios.remove_file("lab/0.clusters")
    _ = vdisk("merge top")
    expect vdisk("read top --length 2K") == "t".repeat(2048)
  })
}

// What `top` has of its own. They make a merge go each way, with and without anything to copy.
const own_clusters: List<Text> = [
  "",
  "t".repeat(512),
  "t".repeat(1536),
  "t".repeat(2048),
  "\0".repeat(512),
  "b".repeat(1536) + "\0".repeat(512),
]

// Takes bytes off the end of the file, or with none removes it.
fn lose(path: Str, count: Size?) {
  bytes = read_file_bytes(path) else return
  cut = count else return scenarios.remove_file(path)
  write_file(path, bytes[..bytes.size - cut])
}

// It's none if the disk is gone, or can't be read.
fn image(disk: Str) -> Text? {
  outcome = run_command("lab read {disk}")
  if outcome.exit_code == 0 { outcome.stdout } else { none }
}

test "whatever file is lost, a merge, a rebase or a drop loses nothing more" with scenarios {
  run_as_written()
  with_base(() => {
    _ = vdisk("create top --on base")
    _ = vdisk("write top", each(own_clusters))
    _ = vdisk("create near")
    _ = vdisk("write near", "b".repeat(1024) + "n".repeat(2048))
    whole = image("top")
    lose("lab/{each(0..3)}.clusters", each(none, some(1), some(512)))

    disks: List<Text> = ["base", "top", "near"]
    (images, files, rows) = (disks.map(disk => image(disk)), files_in("lab"), helpers.listed())
    command = each("merge top", "rebase top --onto near", "detach top", "drop base")
    outcome = run_command("lab {command}")
    if outcome.exit_code != 0 {
      expect outcome.exit_code == 3 and images.has(none)
      expect files_in("lab") == files and helpers.listed() == rows
      return
    }

    // A disk that could be read still can, unless it's been folded into one that's whole.
    for position, disk in disks {
      if images[position] is none or image(disk) == images[position] { continue }
      expect outcome.stdout.contains("removed: {disk}\n") and image("top") == whole
    }
  })
}

// The program never stores a cluster of zeros, but the data has no checksum.
test "a stored cluster that has turned to zeros takes no room when it's moved" with scenarios {
  with_base(() => {
    _ = vdisk("create top --on base")
    write_file("lab/0.clusters", "\0".repeat(512) + "b".repeat(1536))
    before = vdisk("read top")
    expect vdisk("detach top") == "detached top, copied 3 clusters and zeroed 0\n"
    expect vdisk("read top") == before and helpers.listed().has("top - 3 0")
  })
}

test "a disk whose own file is lost can be reverted" with scenarios {
  with_base(() => {
    _ = vdisk("snapshot base clean")
    _ = vdisk("write base", "changed")
    scenarios.remove_file("lab/1.clusters")
    _ = vdisk("revert base")
    expect vdisk("read base --length 2K") == "b".repeat(2048)
  })
}

// With `top` over the end of `base`, the clusters that are cut from the base's file are hidden.
test "whatever file is lost, a dry run fails just when the command does" with scenarios {
  run_as_written()
  with_base(() => {
    _ = vdisk("create top --on base")
    _ = vdisk("write top --at {each(0, 3)}s", each(own_clusters[..3]))
    if each(true, false) { _ = vdisk("create side --on base") }
    lose("lab/{each(0..2)}.clusters", each(none, some(1), some(512)))
    files = files_in("lab")
    outcome = helpers.run_after_dry_run(each("merge top", "drop base"))
    expect outcome.exit_code == 0 or (outcome.exit_code == 3 and files_in("lab") == files)
  })
}

// Runs a command on a copy of `lab`, and names its files as those of `lab`.
fn in_twin(command: Str) -> CommandResult {
  outcome = run_command("twin {command}")
  CommandResult { ..outcome, stderr: outcome.stderr.replace("twin/", "lab/") }
}

test "whatever file is lost, a list fails whole if one of its drops would" with scenarios {
  run_as_written()
  with_base(() => {
    _ = vdisk("create mid --on base")
    _ = vdisk("write mid --at {each(0, 3)}s", "m".repeat(each(512, 1536)))
    _ = vdisk("create top --on mid")
    _ = vdisk("write top", "t".repeat(each(0, 512, 2560)))
    lose("lab/{each(0..3)}.clusters", each(none, some(1)))
    copy_folder("lab", "twin")
    (first, second) = each(("base", "mid"), ("mid", "base"), ("mid", "top"), ("top", "base"))
    turns = [first, second].map(layer => in_twin("drop {layer}"))

    (files, rows) = (files_in("lab"), helpers.listed())
    outcome = helpers.run_after_dry_run("drop {first} {second}")
    if turns.all(turn => turn.exit_code == 0) {
      expect outcome == CommandResult { stdout: turns[0].stdout + turns[1].stdout }
      for command in ["list", "read base", "read mid", "read top"] {
        expect run_command("lab {command}") == in_twin(command)
      }
    } else {
      expect outcome.exit_code == 3 and files_in("lab") == files and helpers.listed() == rows
    }
  })
}

// Until the drop is saved, `base` still has that slot, and mustn't find other bytes there.
test "a list doesn't add to a short file, though an earlier turn hid what it lost" with scenarios {
  with_base(() => {
    _ = vdisk("create mid --on base")
    _ = vdisk("zero mid --at 3s --length 1s")
    _ = vdisk("create top --on mid")
    _ = vdisk("write top", "t")
    lose("lab/0.clusters", 512)
    (whole, files) = (vdisk("read top"), files_in("lab"))
    expect helpers.run_after_dry_run("drop base mid")
      == CommandResult { exit_code: 3, stderr: "vdisk: the data file 0.clusters is too short\n" }
    expect files_in("lab") == files
    for layer in ["base", "mid"] { _ = vdisk("drop {layer}") }
    expect vdisk("read top") == whole
  })
}
