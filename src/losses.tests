// These tests run commands on a family that has lost a data file, or the end of one.
import server/scenarios { read_file_bytes, run_command }
import ./helpers { vdisk }
import ./main

fn in_lab(scene: fn()) {
  scenarios.run(main.main, autostart: false, () => {
    _ = vdisk("init --size 3K --cluster 1s")
    _ = vdisk("create base")
    _ = vdisk("write base", "b".repeat(2048))
    scene()
  })
}

test "a write doesn't leave an empty file in the place of a missing one" with scenarios {
  in_lab(() => {
    scenarios.remove_file("lab/0.clusters")
    expect run_command("lab write base", "x".repeat(512)).exit_code == 3
    expect read_file_bytes("lab/0.clusters") is none
  })
}

test "a merge doesn't remove a good base when the disk's own file is missing" with scenarios {
  in_lab(() => {
    _ = vdisk("create top --on base")
    _ = vdisk("write top", "t".repeat(2048))
    scenarios.remove_file("lab/1.clusters")
    expect run_command("lab merge top").exit_code == 3
    expect vdisk("read base --length 2K") == "b".repeat(2048)
  })
}
