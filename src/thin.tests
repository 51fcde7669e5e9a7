// These tests write images that have holes. test/thin.sh tries them on a real file system.
import io
import sim
import server/scenarios { HostProcess, main_host, start_command }
import ./helpers { Stop, run_with_stop, vdisk, while_locked }
import ./main

// The program can't ask where the holes are. The family has one blank disk, `vm`.
fn with_failing_perl(scene: fn()) {
  scenarios.run(main.main, autostart: false, other_programs: _ => 1, () => {
    _ = vdisk("init --size 32M")
    _ = vdisk("create vm")
    scene()
  })
}

// Makes the file `image`, which is a hole apart from a word at each of these places.
fn make_image(size: Size, places: [Size]) {
  main_host().run_function(() => {
    file = io.open_to_write("image")
    file.resize(size)
    for at in places { file.write_at(at, "data") }
  })
}

// Starts a write, and returns once all that's left of it needs the lock.
fn start_write(is_piped: Bool, meanwhile: fn()) -> HostProcess {
  piped_input = if is_piped { scenarios.read_file_bytes("image") } else { none }
  var writer: HostProcess? = none
  while_locked(() => {
    writer = start_command(
      if is_piped { "lab write vm" } else { "lab write vm image" },
      piped_input: piped_input,
    )
    scenarios.wait(5s)
    meanwhile()
  })

  writer else panic("it was started")
}

// It would take 128 reads to go through the image.
test "the family isn't locked while a write goes through holes" with scenarios {
  run_as_written()
  with_failing_perl(() => {
    places: List<Size> = each([], [0], [9 << 20, (32 << 20) - 4])
    make_image(32 << 20, places)
    writer = start_write(is_piped: each(false, true), () => {})
    (exit_code, paused) =
      sim.pause_at_file_operation(64, 1m, () => writer.wait_for_exit(1m), _ => 0)
    expect exit_code == 0 and paused is none
    expect helpers.listed() == ["vm - {places.size} {512 - places.size}"]
    for at in places { expect vdisk("read vm --at {at} --length 4") == "data" }
  })
}

test "an image that loses the end of its last hole isn't padded" with scenarios {
  run_as_written()
  with_failing_perl(() => {
    make_image(8 << 20, [0])
    writer = start_write(is_piped: false, () => make_image(each(4, (8 << 20) - 1), []))
    expect writer.wait_for_exit(1m) == 3 and writer.stderr().contains("changed")
    expect helpers.listed() == ["vm - 0 0"]
  })
}

test "a write that's sure to be refused doesn't wait to go through holes" with scenarios {
  run_as_written()
  with_failing_perl(() => {
    _ = vdisk("snapshot vm clean")
    make_image(32 << 20, [])
    (arguments, reason) = each(
      ("write other image", "there's no disk named other"),
      ("write clean image", "the disk clean has to stay as it is, since it's a checkpoint"),
      ("write vm image --at 1", "that goes past the end of the disk, which has 33554432 bytes"),
    )

    (outcome, stopped) = run_with_stop(Stop { operation: 64 }, arguments, _ => 0)
    expect stopped is none and outcome.exit_code == 1 and outcome.stderr == "vdisk: {reason}\n"
  })
}
