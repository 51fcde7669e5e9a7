// These tests copy a family under a shared lock on its folder, as `flock -s lab cp -a` does.
import random
import sim
import server/scenarios { run_command, start_command }
import ./helpers { contents, copy_folder, files_in, in_lab, vdisk, while_locked }

test "every change waits for a backup's lock, and reads go on" with scenarios {
  run_as_written()
  seed = each(0..6)
  in_lab("--size 3K --cluster 1s", () => {
    var rng = random.new(seed)
    for step in 0..40 {
      (command, input) = helpers.random_change(edit rng, step)
      (files, before) = (files_in("lab"), contents("lab"))
      var started: scenarios.HostProcess? = none
      while_locked(() => {
        started = start_command("lab {command}", piped_input: input.bytes)
        scenarios.wait(5s)
        expect started?.exit_code() != 0 and files_in("lab") == files
        expect contents("lab") == before
      })

      expect started?.wait_for_exit(1m) is some(0 | 1)
    }
  })
}

test "a backup has all of a running change or none of it" with scenarios {
  run_as_written()
  command = each("write vm --at 100", "snapshot vm new", "drop cp")
  operation = each(1..=70)
  in_lab("--size 3K --cluster 1s", () => {
    _ = vdisk("create vm")
    _ = vdisk("write vm", "a".repeat(2048))
    _ = vdisk("snapshot vm cp")
    _ = vdisk("write vm", "b".repeat(1024))
    before = contents("lab")
    (outcome, copied) = sim.pause_at_file_operation(
      operation,
      1s,
      () => run_command("lab {command}", "c".repeat(1024)),
      _ => while_locked(() => copy_folder("lab", "bak")),
    )

    if copied is none { return }
    expect operation < 70  // So no operation was left out.
    expect outcome.exit_code == 0 and [before, contents("lab")].has(contents("bak"))
  })
}
