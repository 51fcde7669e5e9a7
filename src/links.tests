// These tests run commands on a family whose files have second names, as after `cp -al`.
import file_details
import io
import server/scenarios { CommandResult, main_host, run_command }
import ./helpers { files_in, vdisk }
import ./main

fn in_lab(scene: fn()) {
  scenarios.run(main.main, autostart: false, () => {
    _ = vdisk("init --size 3K --cluster 1s")
    _ = vdisk("create vm")
    _ = vdisk("write vm", "AAAA")
    _ = vdisk("snapshot vm cp")
    scene()
  })
}

fn link_into_bak(names: [Text]) {
  main_host().run_function(() => {
    io.make_folders("bak")
    for name in names { file_details.make_hard_link("lab/{name}", "bak/{name}") }
  })
}

fn refusal(file: Str) -> CommandResult {
  CommandResult {
    exit_code: 1,
    stderr: "vdisk: the file {file} has a second hard link, so a change would show there too\n",
  }
}

test "changing a hard-linked copy doesn't spoil the original" with scenarios {
  in_lab(() => {
    link_into_bak(files_in("lab").keys())
    outcomes = [
      run_command("bak drop cp"),
      run_command("bak write vm", "BBBB"),
      run_command("bak write vm --at 512", "CCCC"),
    ]

    expect vdisk("read cp --length 4") == "AAAA"
    expect outcomes.all(outcome => outcome == refusal("catalog"))
    expect helpers.listed() == ["cp - 1 0 checkpoint", "vm cp 0 0"]
    expect helpers.mapped("vm") == ["0 512 data cp", "512 2560 empty -"]
  })
}
