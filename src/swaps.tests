// These tests put another family in the place of `lab` while a command is running there.
import io
import sim
import server/scenarios { CommandResult, main_host, run_command }
import ./main

// The two families have the same disks in the same files, but different bytes and tables.
fn in_two_families(scene: fn()) {
  scenarios.run(main.main, autostart: false, () => {
    for (folder, letter, length) in [("lab", "l", 512), ("other", "o", 1024)] {
      for (command, input) in [
        ("init --size 3K --cluster 1s", ""),
        ("create base", ""),
        ("write base", letter.repeat(2048)),
        ("create side --on base", ""),
        ("create top --on base", ""),
        ("write top", letter.upper_ascii().repeat(length)),
      ] {
        expect run_command("{folder} {command}", input) == CommandResult {}
      }
    }

    scene()
  })
}

fn contents(folder: Str) -> List<CommandResult> {
  ["list", "read base", "read side", "read top"].map(command => run_command("{folder} {command}"))
}

fn swap_folders() {
  main_host().run_function(() => {
    io.rename("lab", "aside")
    io.rename("other", "lab")
    io.rename("aside", "other")
  })
}

// Swaps the folders before one of the command's file operations. Returns none if it had ended.
fn run_with_swap(command: Str, operation: Int) -> CommandResult? {
  (outcome, swapped) = sim.pause_at_file_operation(
    operation,
    1m,
    () => run_command("lab {command}"),
    _ => swap_folders(),
  )

  swapped.map(_ => outcome)
}

test "a merge leaves alone a family that takes its folder's name" with scenarios {
  in_two_families(() => {
    before = contents("other")
    expect run_with_swap("merge top", 12) is not none
    expect contents("lab") == before
  })
}
