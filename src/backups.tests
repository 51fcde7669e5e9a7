// These tests copy a family under a shared lock on its folder, as `flock -s lab cp -a` does.
import random
import server/scenarios { start_command }
import ./helpers {
  contents, copy_folder, files_in, in_lab, run_with_stop, stops, vdisk, while_locked,
}

test "every change waits for a backup's lock, and reads go on" with scenarios {
  run_as_written()
  seed = each(0..6)
  in_lab("--size 3K --cluster 1s", () => {
    var rng = random.new(seed)
    for step in 0..40 {
      (command, input) = helpers.random_change(edit rng, step)
      (files, before) = (files_in("lab"), contents("lab"))
      var started: scenarios.HostProcess? = none
      while_locked(() => {
        started = start_command("lab {command}", piped_input: input.bytes)
        scenarios.wait(5s)
        expect started?.exit_code() != 0 and files_in("lab") == files
        expect contents("lab") == before
      })

      expect started?.wait_for_exit(1m) is some(0 | 1)
    }
  })
}

test "a backup has all of a running change or none of it" with scenarios {
  run_as_written()
  command = each("write vm --at 100", "snapshot vm new", "drop cp")
  stop = each(stops(70))
  in_lab("--size 3K --cluster 1s", () => {
    _ = vdisk("create vm")
    _ = vdisk("write vm", "a".repeat(2048))
    _ = vdisk("snapshot vm cp")
    _ = vdisk("write vm", "b".repeat(1024))
    before = contents("lab")
    (outcome, copied) = run_with_stop(stop, command, "c".repeat(1024), timeout: 1s, _ => {
      while_locked(() => copy_folder("lab", "bak"))
    })

    if copied is none { return }
    expect outcome.exit_code == 0 and [before, contents("lab")].has(contents("bak"))
  })
}
