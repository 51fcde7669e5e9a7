// These tests run the real main on a simulated machine.
import server/scenarios { CommandResult, run_command, write_file }
import ./helpers { expect_refusal, listed, vdisk }

// Runs a test's commands in a family whose disks have eight clusters of 1,024 bytes.
fn in_lab(scene: fn()) {
  scenarios.run(main, autostart: false, () => {
    _ = vdisk("init --size 8K --cluster 1K")
    scene()
  })
}

test "disks are listed under what they stand on" with scenarios {
  in_lab(() => {
    for disk in ["base", "a --on base", "spare", "b --on base", "a2 --on a"] {
      _ = vdisk("create {disk}")
    }

    expect vdisk("list").starts_with("disks of 8192 bytes, in clusters of 1024\nDISK ")
    expect listed() == ["base - 0 0", "a base 0 0", "a2 a 0 0", "b base 0 0", "spare - 0 0"]
    expect_refusal("create a", "there's already a disk named a")
    expect_refusal("create c --on d", "there's no disk named d")
  })
}

test "init needs an empty folder, and the other commands need init" with scenarios {
  scenarios.run(main, autostart: false, files: [("home/notes", "mine")], () => {
    expect_refusal("list", "there are no disks in that folder. Start with init")
    expect_refusal("create a", "there are no disks in that folder. Start with init")
    expect run_command("home init --size 1M").exit_code == 1
    _ = vdisk("init --size 1M")
    expect vdisk("list").starts_with("disks of 1048576 bytes, in clusters of 65536\n")
    expect_refusal("init --size 2M", "that folder isn't empty")
  })
}

test "a mistake in the command line exits with 2" with scenarios {
  scenarios.run(main, autostart: false, () => {
    for options in ["", "--size 0", "--size 1000", "--size 2E", "--size 1M --cluster 65M"] {
      expect run_command("lab init {options}").exit_code == 2
    }

    expect run_command("lab init --size 1M --cluster 100").exit_code == 2
    expect run_command("lab create 'a b'").exit_code == 2
    expect run_command("--help").stdout.contains("usage")
  })
}

test "a damaged catalog exits with 3" with scenarios {
  in_lab(() => {
    write_file("lab/catalog", "not a catalog")
    expect run_command("lab list")
      == CommandResult { exit_code: 3, stderr: "vdisk: the catalog is damaged\n" }
  })
}
