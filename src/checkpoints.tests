// These tests run snapshot, revert and drop, and the other commands on checkpoints.
import codec
import server/scenarios { read_file_bytes, write_file }
import ./helpers { add_disk, expect_refusal, file_size, in_lab, leaving_alone, listed, vdisk }

const sixteen_clusters = "--size 16K --cluster 1K"

test "a snapshot moves a disk's clusters to a checkpoint, and copies none" with scenarios {
  in_lab(sixteen_clusters, () => {
    add_disk("base", none, 0, 12)
    add_disk("vm", "base", 2, 2)
    _ = vdisk("zero vm --length 1K")
    (image, file) = (vdisk("read vm"), read_file_bytes("lab/1.clusters"))
    expect leaving_alone(["base", "vm"], "snapshot vm clean") == ""
    expect read_file_bytes("lab/1.clusters") == file and file_size("2.clusters") is none
    expect vdisk("list").lines()[1..] == [
      "DISK   PARENT  STORED  ZEROED",
      "base   -           12       0",
      "clean  base         2       1  checkpoint",
      "vm     clean        0       0",
    ]

    _ = vdisk("write vm", "x".repeat(5000))
    expect vdisk("read clean") == image
  })
}

test "a snapshot needs a free name, and a disk that can be written" with scenarios {
  in_lab(sixteen_clusters, () => {
    add_disk("base", none, 0, 1)
    add_disk("vm", "base", 1, 1)
    expect_refusal("snapshot vm base", "there's already a disk named base")
    expect_refusal("snapshot vm vm", "there's already a disk named vm")
    expect_refusal("snapshot other new", "there's no disk named other")
    expect_refusal(
      "snapshot base new",
      "the disk base has to stay as it is, since vm depends on it",
    )
  })
}

test "a checkpoint can't be changed, even with nothing on it, but can be removed" with scenarios {
  in_lab(sixteen_clusters, () => {
    add_disk("vm", none, 0, 2)
    _ = vdisk("snapshot vm clean")
    expect_refusal("remove clean", "the disk clean has to stay as it is, since vm depends on it")
    _ = vdisk("remove vm")
    write_file("patch", "p")
    refusal = "the disk clean has to stay as it is, since it's a checkpoint"
    for command in [
      "write clean",
      "write clean patch",
      "zero clean --length 1K",
      "snapshot clean new",
    ] {
      expect_refusal(command, refusal, "piped")
    }

    _ = vdisk("remove clean")
    expect listed().is_empty() and file_size("0.clusters") is none
  })
}

test "a checkpoint can be built on, rebased and detached, and stays one" with scenarios {
  in_lab(sixteen_clusters, () => {
    add_disk("base", none, 0, 4)
    add_disk("other", none, 3, 2)
    add_disk("vm", "base", 0, 1)
    _ = vdisk("snapshot vm clean")
    add_disk("twin", "clean", 1, 1)
    _ = leaving_alone(["clean", "vm", "twin"], "rebase clean --onto other")
    expect listed()[2..] == ["clean other 4 1 checkpoint", "vm clean 0 0", "twin clean 1 0"]
    _ = leaving_alone(["clean", "vm", "twin"], "detach clean")
    expect listed()[2] == "clean - 4 1 checkpoint"
    expect helpers.mapped("clean --length 4K") == ["0 4096 data clean"]
  })
}

// The version before checkpoints saved this, with `base` in the dump and `top` in the journal.
test "a family from before checkpoints opens, and has none" with scenarios {
  in_lab(sixteen_clusters, () => {
    hex = "766469736b20320a482b2e0a0f0000000000000080408008010000046261736502000aa5a5a5a5a5"
      + "5a1100b5a20d0d924e9141c06ff81801010103746f7001005a120049ec4b0a924e9141c06ff81801"
      + "010103746f70020005"
    var saved = codec.from_hex(hex) else panic("it's hex")
    saved.grow_to(8232, 0xa5)
    write_file("lab/catalog", saved)
    write_file("lab/0.clusters", "b".repeat(2048))
    expect listed() == ["base - 2 0", "top base 0 1"]
    _ = leaving_alone(["base", "top"], "snapshot top saved")
    expect listed() == ["base - 2 0", "saved base 0 1 checkpoint", "top saved 0 0"]
  })
}

test "a merge never goes down into a checkpoint, or removes one" with scenarios {
  in_lab(sixteen_clusters, () => {
    add_disk("vm", none, 0, 8)
    _ = vdisk("snapshot vm clean")
    _ = vdisk("write vm", "changed")
    file = read_file_bytes("lab/0.clusters")
    expect leaving_alone(["clean", "vm"], "merge vm")
      == "merged up into vm, and copied 7 clusters\nkept as checkpoints: clean\n"
    expect listed() == ["vm - 8 0", "clean - 8 0 checkpoint"]
    expect read_file_bytes("lab/0.clusters") == file
  })
}

test "a merge names the checkpoints that it folds last, highest first" with scenarios {
  in_lab(sixteen_clusters, () => {
    add_disk("base", none, 0, 16)
    add_disk("vm", "base", 0, 1)
    _ = vdisk("snapshot vm old")
    _ = vdisk("snapshot vm new")
    _ = vdisk("create side --on new")
    _ = vdisk("write vm", "m".repeat(10 << 10))
    add_disk("top", "vm", 15, 1)
    expect leaving_alone(["base", "old", "new", "side", "top"], "merge top --through base")
      == "merged top down into vm, and copied 6 clusters instead of 15\nthe result is named top\n"
        + "removed: vm\nkept for other layers: base\nkept as checkpoints: new old\n"
  })
}

test "a checkpoint can be merged with what's beneath it, and stays one" with scenarios {
  in_lab(sixteen_clusters, () => {
    add_disk("base", none, 0, 8)
    add_disk("vm", "base", 0, 1)
    _ = vdisk("snapshot vm clean")
    expect leaving_alone(["clean", "vm"], "merge clean")
      == "merged clean down into base, and copied 1 cluster instead of 7\n"
        + "the result is named clean\nremoved: base\n"
    expect listed() == ["clean - 8 0 checkpoint", "vm clean 0 0"]
  })
}

test "a revert discards stored and zeroed clusters, and gives their room back" with scenarios {
  in_lab(sixteen_clusters, () => {
    add_disk("vm", none, 0, 4)
    _ = vdisk("snapshot vm clean")
    _ = vdisk("write vm", "x".repeat(2048))
    _ = vdisk("zero vm --at 3K --length 1K")
    expect file_size("1.clusters") == 2048
    expect leaving_alone(["clean"], "revert vm")
      == "reverted vm to clean, and discarded 3 clusters\n"
    expect vdisk("read vm") == vdisk("read clean") and file_size("1.clusters") is none
    expect vdisk("revert vm") == "reverted vm to clean, and discarded 0 clusters\n"
  })
}

test "a disk can go back, forward again, or onto any other disk" with scenarios {
  in_lab(sixteen_clusters, () => {
    add_disk("vm", none, 0, 4)
    _ = vdisk("snapshot vm old")
    _ = vdisk("write vm", "later")
    _ = vdisk("snapshot vm new")
    add_disk("other", none, 5, 1)
    for (disk, layer) in [("vm", "old"), ("vm", "new"), ("other", "vm")] {
      _ = vdisk("write {disk} --at 9K", "scratch")
      expect leaving_alone(["old", "new", layer], "revert {disk} --to {layer}")
        .starts_with("reverted {disk} to {layer}, and discarded ")
      expect vdisk("read {disk}") == vdisk("read {layer}") and listed().has("{disk} {layer} 0 0")
    }
  })
}

test "a revert needs a disk that can be written, and another to stand on" with scenarios {
  in_lab(sixteen_clusters, () => {
    add_disk("base", none, 0, 1)
    add_disk("vm", "base", 1, 1)
    _ = vdisk("snapshot vm clean")
    _ = vdisk("revert vm --to base")
    add_disk("alone", none, 0, 1)
    for (command, reason) in [
      ("revert clean", "the disk clean has to stay as it is, since it's a checkpoint"),
      ("revert base --to alone", "the disk base has to stay as it is, since vm depends on it"),
      ("revert vm --to vm", "on vm, the disk vm would stand on itself"),
      ("revert alone", "the disk alone is a base, so name a layer with --to"),
      ("revert vm --to other", "there's no disk named other"),
      ("revert other", "there's no disk named other"),
    ] {
      expect_refusal(command, reason)
    }
  })
}

test "a machine is saved, changed and reverted, and its checkpoint is dropped" with scenarios {
  in_lab("--size 2K --cluster 512", () => {
    expect vdisk("create vm") == ""
    expect vdisk("write vm --at 508", "installed") == ""
    expect vdisk("snapshot vm clean") == ""
    expect vdisk("write vm --at 512", "XX") == ""
    expect vdisk("revert vm") == "reverted vm to clean, and discarded 1 cluster\n"
    expect vdisk("list")
      == "disks of 2048 bytes, in clusters of 512\nDISK   PARENT  STORED  ZEROED\n"
        + "clean  -            2       0  checkpoint\nvm     clean        0       0\n"
    expect vdisk("drop clean")
      == "merged vm down into clean, and copied 0 clusters instead of 2\nremoved: clean\n"
    expect vdisk("read vm --at 508 --length 9") == "installed"
  })
}

test "the disk that saves most goes down into a dropped layer, and the rest go up" with scenarios {
  in_lab(sixteen_clusters, () => {
    add_disk("old", none, 0, 6)
    add_disk("b", "old", 6, 1)
    add_disk("a", "old", 7, 4)
    expect leaving_alone(["a", "b"], "drop old")
      == "merged up into a, and copied 6 clusters\n"
        + "merged b down into old, and copied 1 cluster instead of 6\nremoved: old\n"
    expect listed() == ["b - 7 0", "a - 10 0"]
    expect [0, 1, 2].map(file => file_size("{file}.clusters")) == [7 << 10, none, 10 << 10]
  })
}

test "in a tie the first name goes down, and names sort by bytes" with scenarios {
  in_lab(sixteen_clusters, () => {
    add_disk("old", none, 0, 2)
    for name in ["é", "a9", "a10", "Z"] { _ = vdisk("create {name} --on old") }
    expect vdisk("drop old").lines() == [
      "merged Z down into old, and copied 0 clusters instead of 2",
      "merged up into a10, and copied 2 clusters",
      "merged up into a9, and copied 2 clusters",
      "merged up into é, and copied 2 clusters",
      "removed: old",
    ]
  })
}

test "if no disk saves anything, a drop merges them all upward" with scenarios {
  in_lab(sixteen_clusters, () => {
    add_disk("old", none, 0, 2)
    add_disk("a", "old", 2, 2)
    add_disk("b", "old", 1, 1)
    expect leaving_alone(["a", "b"], "drop old")
      == "merged up into a, and copied 2 clusters\nmerged up into b, and copied 1 cluster\n"
        + "removed: old\n"
    expect file_size("0.clusters") is none
  })
}

test "a drop hands on zeroed clusters, and a checkpoint on the layer stays one" with scenarios {
  in_lab(sixteen_clusters, () => {
    add_disk("base", none, 0, 8)
    add_disk("vm", "base", 0, 2)
    _ = vdisk("zero vm --at 4K --length 2K")
    _ = vdisk("snapshot vm old")
    add_disk("side", "old", 4, 1)
    _ = vdisk("snapshot vm new")
    _ = leaving_alone(["base", "new", "vm", "side"], "drop old")
    expect listed() == ["base - 8 0", "side base 3 1", "new base 2 2 checkpoint", "vm new 0 0"]
  })
}

test "with nothing on the layer, a drop only removes it" with scenarios {
  in_lab(sixteen_clusters, () => {
    add_disk("base", none, 0, 2)
    add_disk("vm", "base", 0, 1)
    expect leaving_alone(["base"], "drop vm") == "removed: vm\n"
    expect listed() == ["base - 2 0"] and file_size("1.clusters") is none
    expect_refusal("drop vm", "there's no disk named vm")
  })
}

test "two nightly checkpoints are dropped with one command" with scenarios {
  in_lab("--size 2K --cluster 512", () => {
    expect vdisk("create vm") == ""
    expect vdisk("write vm --at 508", "installed") == "" and vdisk("snapshot vm mon") == ""
    expect vdisk("write vm --at 1024", "patched") == "" and vdisk("snapshot vm tue") == ""
    expect leaving_alone(["vm"], "drop mon tue")
      == "merged tue down into mon, and copied 1 cluster instead of 2\nremoved: mon\n"
        + "merged vm down into tue, and copied 0 clusters instead of 3\nremoved: tue\n"
    expect vdisk("list")
      == "disks of 2048 bytes, in clusters of 512\nDISK  PARENT  STORED  ZEROED\n"
        + "vm    -            3       0\n"
  })
}

// `mon` stores two clusters, `tue` one elsewhere, and `vm` none.
fn add_two_nights() {
  add_disk("vm", none, 0, 2)
  _ = vdisk("snapshot vm mon")
  _ = vdisk("write vm --at 2K", "patched")
  _ = vdisk("snapshot vm tue")
}

test "layers are dropped in the order given, and a repeated name counts once" with scenarios {
  in_lab(sixteen_clusters, () => {
    add_two_nights()
    expect leaving_alone(["vm"], each("drop tue mon", "drop tue tue mon tue")).lines() == [
      "merged vm down into tue, and copied 0 clusters instead of 1",
      "removed: tue",
      "merged vm down into mon, and copied 1 cluster instead of 2",
      "removed: mon",
    ]

    expect listed() == ["vm - 3 0"]
    expect [0, 1, 2].map(file => file_size("{file}.clusters")) == [3 << 10, none, none]
  })
}

test "a list with an unknown name drops nothing" with scenarios {
  in_lab(sixteen_clusters, () => {
    add_two_nights()
    expect_refusal("drop mon wed tue thu", "there's no disk named wed")
    expect file_size("0.clusters") == 2048
  })
}

test "a list can name every disk" with scenarios {
  in_lab(sixteen_clusters, () => {
    add_two_nights()
    expect vdisk("drop tue vm mon")
      == "merged vm down into tue, and copied 0 clusters instead of 1\n"
        + "removed: tue\nremoved: vm\nremoved: mon\n"
    expect listed().is_empty() and [0, 1, 2].all(file => file_size("{file}.clusters") is none)
  })
}

fn leave_room(bytes: Size) {
  scenarios.main_host().edit_disk((edit disk) => { disk.free_bytes = bytes })
}

test "a drop that fills the host changes nothing, and gives back what it took" with scenarios {
  in_lab(sixteen_clusters, () => {
    add_disk("base", none, 0, 15)
    for name in ["a", "b", "c"] { add_disk(name, "base", 15, 1) }
    (rows, image) = (listed(), vdisk("read c"))
    leave_room(each(20 << 10, 31 << 10))  // It runs out in a data file, or in the new catalog.
    expect scenarios.run_command("lab drop base").exit_code == 3
    expect listed() == rows and vdisk("read c") == image
    expect [0, 1, 2, 3].map(file => file_size("{file}.clusters")) == [15 << 10, 1024, 1024, 1024]
  })
}

test "a list that fills the host drops nothing, though its first layer would fit" with scenarios {
  in_lab(sixteen_clusters, () => {
    add_disk("base", none, 0, 15)
    for name in ["spare", "a", "b", "c"] { add_disk(name, "base", 15, 1) }
    rows = listed()
    leave_room(20 << 10)
    expect scenarios.run_command("lab drop spare base").exit_code == 3 and listed() == rows
    expect [0, 1, 2, 3, 4].map(file => file_size("{file}.clusters"))
      == [15 << 10, 1024, 1024, 1024, 1024]
    expect vdisk("drop spare") == "removed: spare\n"
  })
}

test "on a full host, a zero or a revert frees the room that remove needs" with scenarios {
  in_lab(sixteen_clusters, () => {
    add_disk("vm", none, 0, 1)
    _ = vdisk("snapshot vm clean")
    _ = vdisk("write vm", "x".repeat(16 << 10))
    leave_room(0)
    expect scenarios.run_command("lab remove vm").exit_code == 3
    _ = vdisk(each("zero vm --length 16K", "revert vm"))
    _ = vdisk("remove vm")
    expect listed() == ["clean - 1 0 checkpoint"]
  })
}

test "a dry run prints what the command would, or is refused as it would be" with scenarios {
  in_lab(sixteen_clusters, () => {
    add_disk("vm", none, 0, 4)
    _ = vdisk("snapshot vm clean")
    _ = vdisk("write vm", "changed")
    write_file("lab/9.clusters", "left by a killed command")
    expect vdisk("revert vm --dry-run")
      == "reverted vm to clean, and discarded 1 cluster\ndry run: nothing changed\n"
    (command, exit_code) = each(
      ("revert vm", 0),
      ("merge vm", 0),
      ("drop clean", 0),
      ("drop vm", 0),
      ("drop clean vm clean", 0),
      ("revert clean", 1),
      ("revert vm --to vm", 1),
      ("merge clean", 1),
      ("merge vm --through vm", 1),
      ("drop other", 1),
      ("drop clean other", 1),
    )

    expect helpers.run_after_dry_run(command).exit_code == exit_code
  })
}
