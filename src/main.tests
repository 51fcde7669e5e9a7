// These tests run the real main on a simulated machine.
import server/scenarios { CommandResult, run_command, write_file }
import ./helpers { expect_refusal, listed, vdisk }

// Runs a test's commands in a family whose disks have eight clusters of 1,024 bytes.
fn in_lab(scene: fn()) {
  scenarios.run(main, autostart: false, () => {
    _ = vdisk("init --size 8K --cluster 1K")
    scene()
  })
}

test "disks are listed under what they stand on" with scenarios {
  in_lab(() => {
    for disk in ["base", "a --on base", "spare", "b --on base", "a2 --on a"] {
      _ = vdisk("create {disk}")
    }

    expect vdisk("list").starts_with("disks of 8192 bytes, in clusters of 1024\nDISK ")
    expect listed() == ["base - 0 0", "a base 0 0", "a2 a 0 0", "b base 0 0", "spare - 0 0"]
    expect_refusal("create a", "there's already a disk named a")
    expect_refusal("create c --on d", "there's no disk named d")
  })
}

test "init needs an empty folder, and the other commands need init" with scenarios {
  scenarios.run(main, autostart: false, files: [("home/notes", "mine")], () => {
    expect_refusal("list", "there are no disks in that folder. Start with init")
    expect_refusal("create a", "there are no disks in that folder. Start with init")
    expect run_command("home init --size 1M").exit_code == 1
    _ = vdisk("init --size 1M")
    expect vdisk("list").starts_with("disks of 1048576 bytes, in clusters of 65536\n")
    expect_refusal("init --size 2M", "that folder isn't empty")
  })
}

test "a mistake in the command line exits with 2" with scenarios {
  scenarios.run(main, autostart: false, () => {
    for options in ["", "--size 0", "--size 1000", "--size 2E", "--size 1M --cluster 65M"] {
      expect run_command("lab init {options}").exit_code == 2
    }

    expect run_command("lab init --size 1M --cluster 100").exit_code == 2
    expect run_command("lab create 'a b'").exit_code == 2
    expect run_command("--help").stdout.contains("usage")
  })
}

test "a damaged catalog exits with 3" with scenarios {
  in_lab(() => {
    write_file("lab/catalog", "not a catalog")
    expect run_command("lab list")
      == CommandResult { exit_code: 3, stderr: "vdisk: the catalog is damaged\n" }
  })
}

fn zeros(count: Size) -> Text { "\0".repeat(count) }

test "a layer reads its own writes, and the rest from beneath" with scenarios {
  in_lab(() => {
    _ = vdisk("create base")
    expect vdisk("read base") == zeros(8192)
    write_file("image", "b".repeat(4096))
    _ = vdisk("write base image")
    _ = vdisk("create top --on base")
    _ = vdisk("write top --at 1000", "t".repeat(1100))
    expect vdisk("read top") == "b".repeat(1000) + "t".repeat(1100) + "b".repeat(1996) + zeros(4096)
    expect vdisk("read top --at 2098 --length 4") == "ttbb"
    expect vdisk("read base --length 4K") == "b".repeat(4096)
    expect listed() == ["base - 4 0", "top base 3 0"]
    expect_refusal("write base", "the disk base has to stay as it is, since top depends on it", "x")
  })
}

test "nothing goes past the end of a disk" with scenarios {
  in_lab(() => {
    past_end = "that goes past the end of the disk, which has 8192 bytes"
    _ = vdisk("create base")
    _ = vdisk("write base --at 8190", "ab")
    expect_refusal("write base --at 8190", past_end, "xyz")
    expect_refusal("write base --at 8193", past_end)
    expect_refusal("read base --at 8190 --length 3", past_end)
    expect_refusal("read base --at 1E --length 1E", past_end)
    expect_refusal("read other --length 0", "there's no disk named other")
    expect vdisk("read base --at 8190") == "ab" and vdisk("read base --at 8K") == ""
  })
}

test "a data file that was cut short exits with 3" with scenarios {
  in_lab(() => {
    _ = vdisk("create base")
    _ = vdisk("write base", "data")
    write_file("lab/0.clusters", "da")
    expect run_command("lab read base")
      == CommandResult { exit_code: 3, stderr: "vdisk: the data file 0.clusters is too short\n" }
  })
}
