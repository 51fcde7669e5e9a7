// These tests run commands on a family whose files have second names, as after `cp -al`.
import file_details
import io
import random
import sim
import server/scenarios { CommandResult, main_host, run_command }
import ./helpers {
  Stop, contents, copy_folder, files_in, in_lab, remove_folder, run_with_stop, stops, vdisk,
}

fn with_checkpoint(scene: fn()) {
  in_lab("--size 3K --cluster 1s", () => {
    _ = vdisk("create vm")
    _ = vdisk("write vm", "AAAA")
    _ = vdisk("snapshot vm cp")
    scene()
  })
}

fn link_into_bak(names: [Text]) {
  main_host().run_function(() => {
    io.make_folders("bak")
    for name in names { file_details.make_hard_link("lab/{name}", "bak/{name}") }
  })
}

fn refusal(file: Str) -> CommandResult {
  CommandResult {
    exit_code: 1,
    stderr: "vdisk: the file {file} has a second hard link, so a change would show there too\n",
  }
}

test "changing a hard-linked copy doesn't spoil the original" with scenarios {
  with_checkpoint(() => {
    link_into_bak(files_in("lab").keys())
    outcomes = [
      run_command("bak drop cp"),
      run_command("bak write vm", "BBBB"),
      run_command("bak write vm --at 512", "CCCC"),
    ]

    expect vdisk("read cp --length 4") == "AAAA"
    expect outcomes.all(outcome => outcome == refusal("catalog"))
    expect helpers.listed() == ["cp - 1 0 checkpoint", "vm cp 0 0"]
    expect helpers.mapped("vm") == ["0 512 data cp", "512 2560 empty -"]
  })
}

test "a linked catalog is refused before it's read, in a dry run too" with scenarios {
  with_checkpoint(() => {
    scenarios.write_file("lab/catalog", "not a catalog")
    link_into_bak(["catalog"])
    expect helpers.run_after_dry_run("drop cp") == refusal("catalog")
  })
}

// The command's outcome in `twin`, and the files there that it wrote bytes into.
fn try_in_twin(command: Str, input: Str) -> (CommandResult, List<Text>) {
  copy_folder("lab", "twin")
  before = files_in("twin")
  outcome = run_command("twin {command}", input)
  written = files_in("twin").filter_map((name, bytes) => {
    if before.get(name) is some(had) and not had.starts_with(bytes) { Text(name) } else { none }
  })

  (outcome, written)
}

fn run_in_lab(command: Str, input: Str) -> CommandResult {
  has_dry_run = ["merge", "drop", "revert"].any(word => command.starts_with(word))
  if has_dry_run { helpers.run_after_dry_run(command) } else { run_command("lab {command}", input) }
}

// Checks one command, while these files have a second name.
fn check_with_links(command: Str, input: Str, linked: [Text]) {
  (unlinked, written) = try_in_twin(command, input)
  link_into_bak(linked)
  (before, shared_files) = (files_in("lab"), files_in("bak"))
  var outcome = run_in_lab(command, input)
  expect files_in("bak") == shared_files
  remove_folder("bak")

  in_the_way = if linked.has("catalog") { ["catalog"] } else { linked.filter(f => written.has(f)) }
  if not in_the_way.is_empty() {
    is_refused_anyway = unlinked.exit_code == 1 and outcome == unlinked
    expect is_refused_anyway or in_the_way.any(file => outcome == refusal(file))
    expect files_in("lab").all((name, bytes) => before.get(name)?.starts_with(bytes) == true)
    outcome = run_in_lab(command, input)
  }

  expect outcome == unlinked and contents("lab") == contents("twin")
}

test "no change alters a linked file, and only one that would is refused" with scenarios {
  run_as_written()
  seed = each(0..24)
  with_checkpoint(() => {
    var rng = random.new(seed)
    for step in 0..40 {
      (command, input) = helpers.random_change(edit rng, step)
      var linked = List<Text>()
      for name in files_in("lab").keys() {
        if rng.below(if name == "catalog" { 8 } else { 2 }) == 0 { linked.push(name) }
      }

      check_with_links(command, input, linked)
    }
  })
}

// At its turn `mid` would go down into the base's file, but it's dropped before anything is copied.
test "a list of drops isn't refused for a file that only one of its turns would fill"
    with scenarios {
  with_checkpoint(() => {
    _ = vdisk("create base")
    _ = vdisk("write base", "b".repeat(2048))
    _ = vdisk("create mid --on base")
    _ = vdisk("write mid", "m")
    check_with_links("drop base mid", "", files_in("lab").keys().filter(name => name != "catalog"))
  })
}

test "a linked file that a killed command left is replaced, and not written to" with scenarios {
  with_checkpoint(() => {
    _ = vdisk("create side --on cp")
    scenarios.write_file("lab/{each(1, 2)}.clusters", "left behind")
    link_into_bak(files_in("lab").keys().filter(name => name != "catalog"))
    shared_files = files_in("bak")
    (command, input) = each(("write vm --at 4", "B"), ("merge vm", ""), ("drop cp", ""))
    expect run_in_lab(command, input).exit_code == 0 and files_in("bak") == shared_files
    expect vdisk("read vm --length 4") == "AAAA"
  })
}

// Links every file before one of a write's operations, and returns what `bak` reads just then. It's
// none if the write had ended.
fn link_during_write(stop: Stop, is_killed: Bool) -> CommandResult? {
  run_with_stop(stop, "write vm", "write {stop.operation}", writer => {
    if is_killed { sim.kill(writer) }
    link_into_bak(files_in("lab").keys())
    run_command("bak read vm")
  }).1
}

test "what a killed change left isn't repaired in linked files" with scenarios {
  run_as_written()
  stop = each(stops(50))
  with_checkpoint(() => {
    _ = link_during_write(stop, is_killed: true) else return
    before = files_in("lab")
    expect run_command("lab write vm", "BBBB") == refusal("catalog")
    expect files_in("lab") == before
  })
}

// No program can see a link that comes between its last look and its write.
test "a change notices a link that's made at any time before it's saved" with scenarios {
  run_as_written()
  with_checkpoint(() => {
    var missed = List<Int>()
    for stop in stops(50) {
      image = link_during_write(stop, is_killed: false) else break
      if run_command("bak read vm") != image { missed.push(stop.operation) }
      remove_folder("bak")
    }

    expect missed.size <= 1
  })
}
