// These tests run the real main on a simulated machine.
import file_details
import server/scenarios { CommandResult, run_command, write_file }
import ./helpers {
  add_disk, expect_refusal, file_size, in_lab, leaving_alone, listed, mapped, on_machine, vdisk,
}

const eight_clusters = "--size 8K --cluster 1K"

test "disks are listed under what they stand on" with scenarios {
  in_lab(eight_clusters, () => {
    for disk in ["base", "a --on base", "spare", "b --on base", "a2 --on a"] {
      _ = vdisk("create {disk}")
    }

    expect vdisk("list").starts_with("disks of 8192 bytes, in clusters of 1024\nDISK ")
    expect listed() == ["base - 0 0", "a base 0 0", "a2 a 0 0", "b base 0 0", "spare - 0 0"]
    expect_refusal("create a", "there's already a disk named a")
    expect_refusal("create c --on d", "there's no disk named d")
  })
}

test "init needs an empty folder, and the other commands need init" with scenarios {
  on_machine(files: [("home/notes", "mine")], () => {
    expect_refusal("list", "there are no disks in that folder. Start with init")
    expect_refusal("create a", "there are no disks in that folder. Start with init")
    expect run_command("home init --size 1M").exit_code == 1
    _ = vdisk("init --size 1M")
    expect vdisk("list").starts_with("disks of 1048576 bytes, in clusters of 65536\n")
    expect_refusal("init --size 2M", "that folder isn't empty")
  })
}

test "a mistake in the command line exits with 2" with scenarios {
  on_machine(() => {
    for options in ["", "--size 0", "--size 1000", "--size 2E", "--size 1M --cluster 65M"] {
      expect run_command("lab init {options}").exit_code == 2
    }

    expect run_command("lab init --size 1M --cluster 100").exit_code == 2
    expect run_command("lab create 'a b'").exit_code == 2
    expect run_command("--help").stdout.contains("usage")
    for command in ["drop", "drop --dry-run", "drop a 'b c'", "remove a b"] {
      expect run_command("lab {command}").exit_code == 2
    }

    expect run_command("--help").stdout.contains("drop LAYER...")
  })
}

test "a damaged catalog exits with 3" with scenarios {
  in_lab(eight_clusters, () => {
    write_file("lab/catalog", "not a catalog")
    expect run_command("lab list")
      == CommandResult { exit_code: 3, stderr: "vdisk: the catalog is damaged\n" }
  })
}

fn zeros(count: Size) -> Text { "\0".repeat(count) }

test "a layer reads its own writes, and the rest from beneath" with scenarios {
  in_lab(eight_clusters, () => {
    _ = vdisk("create base")
    expect vdisk("read base") == zeros(8192)
    write_file("image", "b".repeat(4096))
    _ = vdisk("write base image")
    _ = vdisk("create top --on base")
    _ = vdisk("write top --at 1000", "t".repeat(1100))
    expect vdisk("read top") == "b".repeat(1000) + "t".repeat(1100) + "b".repeat(1996) + zeros(4096)
    expect vdisk("read top --at 2098 --length 4") == "ttbb"
    expect vdisk("read base --length 4K") == "b".repeat(4096)
    expect listed() == ["base - 4 0", "top base 3 0"]
    expect_refusal("write base", "the disk base has to stay as it is, since top depends on it", "x")
  })
}

test "nothing goes past the end of a disk" with scenarios {
  in_lab(eight_clusters, () => {
    past_end = "that goes past the end of the disk, which has 8192 bytes"
    _ = vdisk("create base")
    _ = vdisk("write base --at 8190", "ab")
    expect_refusal("write base --at 8190", past_end, "xyz")
    expect_refusal("write base --at 8193", past_end)
    expect_refusal("read base --at 8190 --length 3", past_end)
    expect_refusal("read base --at 1E --length 1E", past_end)
    expect_refusal("read other --length 0", "there's no disk named other")
    expect vdisk("read base --at 8190") == "ab" and vdisk("read base --at 8K") == ""
  })
}

test "a data file that was cut short exits with 3" with scenarios {
  in_lab(eight_clusters, () => {
    _ = vdisk("create base")
    _ = vdisk("write base", "data")
    write_file("lab/0.clusters", "da")
    damaged = CommandResult {
      exit_code: 3,
      stderr: "vdisk: the data file 0.clusters is too short\n",
    }

    expect run_command("lab read base") == damaged

    // A write further on mustn't cover up the loss.
    expect run_command("lab write base --at 1K", "more") == damaged
    expect run_command("lab read base") == damaged
  })
}

test "zeroing hides the base, in whole clusters and in parts of them" with scenarios {
  in_lab(eight_clusters, () => {
    _ = vdisk("create base")
    _ = vdisk("write base", "b".repeat(8192))
    _ = vdisk("create middle --on base")
    _ = vdisk("zero middle --at 1000 --length 2100")
    _ = vdisk("create top --on middle")
    expect vdisk("read top") == "b".repeat(1000) + zeros(2100) + "b".repeat(5092)
    expect listed() == ["base - 8 0", "middle base 2 2", "top middle 0 0"]

    // A write into a zeroed cluster doesn't bring back the rest of it.
    _ = vdisk("write top --at 1025", "t")
    expect vdisk("read top --at 1K --length 1K") == "\0t" + zeros(1022)
    expect_refusal(
      "zero middle --length 1K",
      "the disk middle has to stay as it is, since top depends on it",
    )
  })
}

test "the map shows which layer supplies each range" with scenarios {
  in_lab(eight_clusters, () => {
    _ = vdisk("create base")
    _ = vdisk("write base --at 1K", "b".repeat(4096))
    _ = vdisk("write base", "first in the disk, and last in the file")
    _ = vdisk("create top --on base")
    _ = vdisk("write top --at 2K", "t".repeat(1024) + zeros(1024))
    expect mapped("top") == [
      "0 2048 data base",
      "2048 1024 data top",
      "3072 1024 zeroed top",
      "4096 1024 data base",
      "5120 3072 empty -",
    ]
    expect mapped("top --at 2000 --length 100") == ["2000 48 data base", "2048 52 data top"]
    expect mapped("top --at 5 --length 0").is_empty()
  })
}

test "space is reused and given back, and other files are left alone" with scenarios {
  in_lab(eight_clusters, () => {
    _ = vdisk("create base")
    for name in ["notes", "07.clusters", "9.clusters", ".incoming-1f"] {
      write_file("lab/{name}", "x")
    }

    for round in 0..4 {
      _ = vdisk("write base", "{round}".repeat(2048))
      expect file_size("0.clusters") == if round % 2 == 0 { 2048 } else { 4096 }
    }

    _ = vdisk("zero base --length 8K")
    expect file_size("0.clusters") is none and file_size("9.clusters") is none
    expect file_size(".incoming-1f") is none
    expect file_size("notes") == 1 and file_size("07.clusters") == 1
  })
}

test "a small layer is merged down into a large parent" with scenarios {
  in_lab(eight_clusters, () => {
    add_disk("base", none, 0, 8)
    add_disk("top", "base", 2, 1)
    add_disk("child", "top", 5, 1)
    expect leaving_alone(["top", "child"], "merge top")
      == "merged top down into base, and copied 1 cluster instead of 7\n"
        + "the result is named top\nremoved: base\n"
    expect listed() == ["top - 8 0", "child top 1 0"]
    expect file_size("0.clusters") == 9 * 1024 and file_size("1.clusters") is none
  })
}

test "a small parent is merged up into a large layer" with scenarios {
  in_lab(eight_clusters, () => {
    add_disk("base", none, 0, 3)
    add_disk("top", "base", 2, 6)
    expect leaving_alone(["top"], "merge top")
      == "merged up into top, and copied 2 clusters\nremoved: base\n"
    expect listed() == ["top - 8 0"] and file_size("0.clusters") is none
  })
}

test "a shared parent is left as it is, though that copies more" with scenarios {
  in_lab(eight_clusters, () => {
    add_disk("base", none, 0, 8)
    add_disk("top", "base", 2, 1)
    add_disk("side", "base", 3, 1)
    before = scenarios.read_file_bytes("lab/0.clusters")
    expect leaving_alone(["base", "top", "side"], "merge top")
      == "merged up into top, and copied 7 clusters\nkept for other layers: base\n"
    expect listed() == ["base - 8 0", "side base 1 0", "top - 8 0"]
    expect scenarios.read_file_bytes("lab/0.clusters") == before
  })
}

test "a chain is folded into its fullest layer, and zeroed clusters stay hidden" with scenarios {
  in_lab(eight_clusters, () => {
    add_disk("base", none, 0, 8)
    add_disk("low", "base", 0, 1)
    _ = vdisk("zero low --at 7K --length 1K")
    add_disk("middle", "low", 1, 4)
    add_disk("top", "middle", 5, 1)
    _ = vdisk("zero top --at 2K --length 1K")
    expect leaving_alone(["top", "base"], "merge top --through low")
      == "merged top down into middle, and copied 2 clusters instead of 4\n"
        + "the result is named top\nremoved: middle low\n"
    expect listed() == ["base - 8 0", "top base 5 2"]
    expect_refusal("merge base", "the disk base is a base, so there's nothing to merge it with")
    expect_refusal("merge top --through top", "the disk top isn't beneath top")
    expect_refusal("merge top --through low", "there's no disk named low")
  })
}

test "a zero ends inside a cluster, a merge would tie, and a detach copies the rest"
    with scenarios {
  in_lab("--size 2K --cluster 512", () => {
    expect vdisk("create base") == ""
    expect vdisk("write base --at 1020", "installed") == ""
    expect vdisk("create top --on base") == "" and vdisk("zero top --length 1022") == ""
    expect vdisk("merge top --dry-run")
      == "merged up into top, and copied 1 cluster\nremoved: base\ndry run: nothing changed\n"
    expect vdisk("detach top") == "detached top, copied 1 cluster and zeroed 0\n"
    expect vdisk("read top --at 1020 --length 9") == "\0\0stalled"
  })
}

test "a new base changes nothing that the disk or its layers read" with scenarios {
  in_lab(eight_clusters, () => {
    add_disk("old", none, 0, 4)
    add_disk("new", none, 2, 4)
    add_disk("top", "old", 0, 1)
    add_disk("child", "top", 7, 1)
    all_disks: List<Text> = ["old", "new", "top", "child"]
    expect leaving_alone(all_disks, "rebase top --onto new")
      == "moved top onto new, copied 3 clusters and zeroed 2\n"
    expect mapped("top") == ["0 4096 data top", "4096 2048 zeroed top", "6144 2048 empty -"]
    expect leaving_alone(all_disks, "detach child")
      == "detached child, copied 4 clusters and zeroed 0\n"
    expect listed() == ["old - 4 0", "new - 4 0", "top new 4 2", "child - 5 0"]
  })
}

test "a rebase copies only the clusters whose bytes differ" with scenarios {
  in_lab(eight_clusters, () => {
    add_disk("base", none, 0, 8)
    add_disk("base2", none, 0, 8)
    _ = vdisk("write base2 --at 3000", "patched")
    add_disk("top", "base", 0, 1)
    expect leaving_alone(["top"], "rebase top --onto base2")
      == "moved top onto base2, copied 1 cluster and zeroed 0\n"
  })
}

test "no disk can stand on itself" with scenarios {
  in_lab(eight_clusters, () => {
    add_disk("base", none, 0, 1)
    add_disk("top", "base", 1, 1)
    expect_refusal("rebase base --onto top", "on top, the disk base would stand on itself")
    expect_refusal("rebase top --onto top", "on top, the disk top would stand on itself")
    expect_refusal("rebase top --onto other", "there's no disk named other")
  })
}

test "only a disk that nothing stands on can be removed" with scenarios {
  in_lab(eight_clusters, () => {
    add_disk("base", none, 0, 1)
    add_disk("top", "base", 1, 1)
    expect_refusal("remove base", "the disk base has to stay as it is, since top depends on it")
    _ = leaving_alone(["base"], "remove top")
    expect listed() == ["base - 1 0"] and file_size("1.clusters") is none
    expect_refusal("remove top", "there's no disk named top")
  })
}

test "a family in the old format can be read and changed" with scenarios {
  in_lab(eight_clusters, () => {
    helpers.write_old_family()
    expect listed() == ["base - 2 0", "top base 0 1"]
    expect_refusal("create top", "there's already a disk named top")
    _ = vdisk("write top --at 2047", "tt")
    expect vdisk("read top --length 2050") == zeros(1024) + "b".repeat(1023) + "tt\0"
  })
}

test "changes go on when the journal is full" with scenarios {
  in_lab(eight_clusters, () => {
    _ = vdisk("create base")
    for round in 0..300 { _ = vdisk("write base --at {round * 27}", "{round % 10}") }
    image = vdisk("read base")
    for round in 0..300 { expect image[round * 27..][..1] == "{round % 10}" }
  })
}

// The file of `top` has free slots in the middle, which a write fills before it has read that far.
fn with_free_slots(scene: fn()) {
  in_lab("--size 2M --cluster 64K", () => {
    add_disk("base", none, 0, 64)
    add_disk("top", "base", 0, 256)
    _ = vdisk("write top --at 256K", "u".repeat(320 << 10))
    _ = vdisk("zero top --at 256K --length 256K")
    scene()
  })
}

// Returns whether the write is accepted. If it is, the disk has to get the bytes that `file` had.
fn write_true_copy(file: Str, named: Str) -> Bool {
  (bytes, before) = (scenarios.read_file_bytes(file), vdisk("read top"))
  outcome = run_command("lab write top {named} --at 1M")
  if outcome.exit_code == 0 {
    reader = scenarios.start_command("lab read top --at 1M --length {bytes?.size else 0}")
    expect reader.wait_for_exit(1m) == 0 and reader.stdout_bytes() == bytes
  } else {
    expect outcome.exit_code == 1 and vdisk("read top") == before
  }

  outcome.exit_code == 0
}

test "a write from the disk's own data file doesn't garble it" with scenarios {
  run_as_written()
  with_free_slots(() => { _ = write_true_copy("lab/1.clusters", "lab/1.clusters") })
}

test "none of a family's files is garbled as input, under any of its names" with scenarios {
  run_as_written()
  with_free_slots(() => {
    file = each("catalog", "0.clusters", "1.clusters")
    named = each("lab/{file}", "soft", "hard")
    scenarios.main_host().run_function(() => {
      file_details.make_symlink_below(io.Folder.open_to_edit("."), "soft", "lab/{file}")
      file_details.make_hard_link("lab/{file}", "hard")
    })

    // The write leaves the base's file alone, so it has no reason to refuse that.
    expect write_true_copy("lab/{file}", named) or file != "0.clusters"
  })
}
