import exec { FakeExec, FakeStreams, Script, Scripts }
import system { FakeDisk }

test "the system's holes are joined, and short ones are left out" {
  expect parse("0 4096\n8192 50000\n50000 90000\n100000 200000\n", 200_000)
    == [Span { start: 8192, end: 90_000 }, Span { start: 100_000, end: 200_000 }]
}

test "an answer that doesn't fit the file isn't used" {
  printed = each("0 200001\n", "0 90000\n80000 200000\n", "9 8\n", "-1 8\n", "0\n", "0 x\n")
  expect parse(printed, 200_000) is none
}

// This is written out again, so that a change to the program's copy has to be made here too.
const fixed_script = `
  $^O eq "linux" or die;
  $size = shift;
  for ($at = 0; $at < $size; $at = $end) {
    $start = sysseek(STDIN, $at, 4) or die;
    $end = sysseek(STDIN, $start, 3) || ($! == 6 ? $size : die);
    $end > $at or die;
    printf "%d %d\n", $start, $end if $start < $size;
  }
  END { sysseek(STDIN, $size, 0) }
  `

test "perl is given nothing but the fixed script and the size" (size: Size, code: u8)
    with Fs, Disk, FileInfo, FileControl = FakeDisk.new(),
      Exec, Scripts = FakeExec.new(),
      Net = FakeStreams.new() {
  io.save("image", "data")
  Exec.register("perl", Script { code })
  _ = ask_system(io.open("image"), size)
  expect Exec.calls == [["perl", "-e", fixed_script, "{size}"]]

  // A variable such as PERL5OPT could make it run other code.
  options = Exec.start_settings[0]
  expect not options.inherits and options.env.is_empty() and options.settings.is_empty()
}
