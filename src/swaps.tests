// These tests put another family in the place of `lab` while a command is running there.
import io
import server/scenarios { CommandResult, main_host, run_command }
import ./helpers { Stop, contents, on_machine, run_with_stop, stops }

// All have the same disks in the same files. The letter and the length make them differ.
fn make_family(folder: Str, letter: Str, length: Size) {
  for (command, input) in [
    ("init --size 3K --cluster 1s", ""),
    ("create base", ""),
    ("write base", letter.repeat(2048)),
    ("create side --on base", ""),
    ("create top --on base", ""),
    ("write top", letter.upper_ascii().repeat(length)),
  ] {
    expect run_command("{folder} {command}", input) == CommandResult {}
  }
}

fn with_two_families(scene: fn()) {
  on_machine(files: [("patch", "p".repeat(700))], () => {
    make_family("lab", "l", 512)
    make_family("other", "o", 1024)
    scene()
  })
}

fn swap_folders() {
  main_host().run_function(() => {
    io.rename("lab", "aside")
    io.rename("other", "lab")
    io.rename("aside", "other")
  })
}

const piped = "from a pipe"

// Swaps the folders before one of the command's file operations. Returns none if it had ended.
fn run_with_swap(command: Str, stop: Stop) -> CommandResult? {
  (outcome, swapped) = run_with_stop(stop, command, piped, _ => swap_folders())
  swapped.map(_ => outcome)
}

test "a merge leaves alone a family that takes its folder's name" with scenarios {
  with_two_families(() => {
    before = contents("other")
    expect run_with_swap("merge top", Stop { operation: 12 }) is not none
    expect contents("lab") == before
  })
}

const commands: List<Text> = [
  "list",
  "read top",
  "map top",
  "create new --on top",
  "write top patch --at 100",
  "write side",
  "zero top --at 300 --length 1K",
  "merge top",
  "rebase top --onto side",
  "detach top",
  "remove top",
  "snapshot top saved",
  "revert top",
  "drop side",
  "drop base --dry-run",
]

// The command acts on the family that was there before the swap, or on the one that's there after.
test "a command keeps to one family, whenever the folders are swapped" with scenarios {
  run_as_written()
  (command, stop) = (each(commands), each(stops(50)))
  with_two_families(() => {
    (first, second) = (contents("lab"), contents("other"))
    outcome = run_with_swap(command, stop) else return

    make_family("twin1", "l", 512)
    make_family("twin2", "o", 1024)
    on_first = (run_command("twin1 {command}", piped), contents("twin1"), second)
    on_second = (run_command("twin2 {command}", piped), first, contents("twin2"))
    found = (outcome, contents("other"), contents("lab"))
    expect found == on_first or found == on_second
  })
}

test "init never starts over in a family that takes its folder's name" with scenarios {
  run_as_written()
  stop = each(stops(50))
  on_machine(files: [("lab/.keep", "")], () => {
    make_family("other", "o", 1024)
    before = contents("other")
    outcome = run_with_swap("init --size 1M", stop) else return
    expect contents("lab") == before
    expect outcome.exit_code == if run_command("other list").exit_code == 0 { 0 } else { 1 }
  })
}
