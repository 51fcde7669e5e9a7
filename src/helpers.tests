// Helpers for tests that run the command on a simulated machine, in the folder `lab`.
import codec
import io
import random
import sim
import server/scenarios { CommandResult, run_command }
import ./main

// Runs the scene on a machine that has the program and these files, and no family yet.
pub fn on_machine(files: [(Str, [u8])] = [], scene: fn()) {
  scenarios.run(main.main, autostart: false, files: files, scene)
}

// Runs the scene once `lab` has a family with no disks. `shape` has the options for `init`.
pub fn in_lab(shape: Str, files: [(Str, [u8])] = [], scene: fn()) {
  on_machine(files, () => {
    expect vdisk("init {shape}") == ""
    scene()
  })
}

// Runs a command that has to succeed, and returns what it prints.
pub fn vdisk(arguments: Str, input: [u8] = []) -> Text { vdisk_in("lab", arguments, input) }

fn vdisk_in(folder: Str, arguments: Str, input: [u8] = []) -> Text {
  outcome = run_command("{folder} {arguments}", input)
  expect outcome.exit_code == 0 and outcome.stderr == ""
  outcome.stdout
}

// Runs a command that has to be refused with this message, and to change nothing.
pub fn expect_refusal(arguments: Str, message: Str, input: [u8] = []) {
  before = scenarios.read_file_bytes("lab/catalog")
  expect run_command("lab {arguments}", input)
    == CommandResult { exit_code: 1, stderr: "vdisk: {message}\n" }
  expect scenarios.read_file_bytes("lab/catalog") == before
}

// The rows of `list` and of `map`, without their headings and with single spaces.
pub fn listed() -> List<Text> { vdisk("list").lines()[2..].map(row => squeezed(row)) }

pub fn mapped(arguments: Str) -> List<Text> {
  vdisk("map {arguments}").lines()[1..].map(row => squeezed(row))
}

fn squeezed(row: Str) -> Text { row.words().list().join(" ") }

pub fn file_size(name: Str) -> Size? { scenarios.read_file_bytes("lab/{name}")?.size }

// Makes a disk, and fills some of its clusters with the first letter of its name.
pub fn add_disk(name: Str, parent: Str?, first: Int, count: Size) {
  _ = vdisk(if parent is some(beneath) { "create {name} --on {beneath}" } else { "create {name}" })
  _ = vdisk("write {name} --at {first}K", name[..1].repeat(count * 1024))
}

// Runs a command, checks that these disks read as they did, and returns what it printed.
pub fn leaving_alone(disks: [Text], arguments: Str) -> Text {
  before = disks.map(name => vdisk("read {name}"))
  printed = vdisk(arguments)
  expect disks.map(name => vdisk("read {name}")) == before
  printed
}

// Makes a family as the first version of this program saved it. `base` has two clusters of 1,024
// b's, and `top` has zeroed the first of them.
pub fn write_old_family() {
  hex = "ad512a6682e81efcaf64446261736583aa0a3016a9fd81805ba103241f1732f46102827c53a9fdc1"
    + "b393000000e00043746f7083aa0a3016a9fd81805ba103241f1732f46101827c53a9fdc0a8d70100"
    + "4462617365018260b726c8190004190020"
  scenarios.write_file("lab/catalog", codec.from_hex(hex) else panic("it's hex"))
  scenarios.write_file("lab/0.clusters", "b".repeat(2048))
}

// Every file in a folder, with its bytes.
pub fn files_in(folder: Str) -> Map<Text, List<u8>> {
  scenarios.main_host().run_function(() => {
    Map.of(io.list_names("./{folder}"), name => (name, io.read("./{folder}/{name}")))
  })
}

// Makes `to` a copy that shares no file with `from`.
pub fn copy_folder(from: Str, to: Str) {
  remove_folder(to)
  for name, bytes in files_in(from) { scenarios.write_file("{to}/{name}", bytes) }
}

pub fn remove_folder(folder: Str) {
  scenarios.main_host().run_function(() => io.remove_tree("./{folder}"))
}

// The list of a family's disks, and what each of them reads.
pub fn contents(folder: Str) -> List<Text> {
  listing = vdisk_in(folder, "list")
  [listing] + listing.lines()[2..].map(row => vdisk_in(folder, "read {row.cut(' ').0}"))
}

fn times_of_change() -> List<Text> {
  scenarios.main_host().run_function(() => io.list("lab").map(entry => "{entry.stat.modified}"))
}

// Runs a command, after a dry run that has to foretell its outcome and change no file.
pub fn run_after_dry_run(arguments: Str) -> CommandResult {
  before = (files_in("lab"), times_of_change())
  foretold = run_command("lab {arguments} --dry-run")
  expect (files_in("lab"), times_of_change()) == before
  outcome = run_command("lab {arguments}")
  last_line = if outcome.exit_code == 0 { "dry run: nothing changed\n" } else { "" }
  expect foretold == CommandResult { ..outcome, stdout: outcome.stdout + last_line }
  outcome
}

// Any change to the disks in `lab`, which have six clusters of one sector. It may be one that's
// refused. Returns its arguments and its input.
pub fn random_change(edit rng: random.Rng, step: Int) -> (Text, Text) {
  names = listed().map(row => Text(row.cut(' ').0))
  name = rng.choice(names) else return ("create d{step}", "")
  (other, newest) = (names[rng.below(names.size)], names[names.size - 1])
  (at, length) = (rng.below(4) * 512 + rng.below(2) * 100, rng.below(4) * 256)
  arguments = match rng.below(18) {
    0..=5 => return ("write {newest} --at {at}", "{step % 10}".repeat(length))
    6..=7 => "zero {newest} --at {at} --length {2 * length}"
    8 => "create d{step} --on {name}"
    9..=10 => "snapshot {newest} c{step}"
    11 => "revert {name}"
    12 => "merge {name}"
    13 => "rebase {name} --onto {other}"
    14 => "detach {name}"
    15 => "remove {name}"
    16 => "drop {name}"
    else => "drop {name} {other}"
  }

  (arguments, "")
}

// Holds a shared lock on the folder, as `flock -s lab` does.
pub fn while_locked(work: fn()) {
  _lock = scenarios.main_host().run_function(() => io.Folder.open_to_read("lab").lock(shared: true))
  work()
}

// The file operation that a command is stopped before. The first is 1.
pub data Stop { operation: Int, is_last: Bool = false }

// A stop at each file operation of a command that has fewer than `count`.
pub fn stops(count: Size) -> List<Stop> {
  List.filled_by(count, index => Stop { operation: index + 1, is_last: index + 1 == count })
}

// Runs a command, and holds it at the stop while `meanwhile` runs, or at most until the timeout.
// That's passed the command's process. Its result is none if the command ended before the stop.
pub fn run_with_stop<T>(
  stop: Stop,
  arguments: Str,
  input: [u8] = [],
  timeout: Duration = 1m,
  meanwhile: concurrent fn(Int) -> T,
) -> (CommandResult, T?) {
  (outcome, found) = sim.pause_at_file_operation(
    stop.operation,
    timeout,
    () => run_command("lab {arguments}", input),
    meanwhile,
  )

  if stop.is_last { expect found is none }  // So no operation was left out.
  (outcome, found)
}
