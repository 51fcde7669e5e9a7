// A number of bytes as the user writes it: 4096, 8s for sectors, or 64K.
import ./geometry { Offset, max_disk_size, sector_size }

pub data Amount { bytes: Offset }

table unit_size(suffix: Str) -> Int? {
  ""   => 1
  "s"  => sector_size
  "K"  => 1 << 10
  "M"  => 1 << 20
  "G"  => 1 << 30
  "T"  => 1 << 40
  "P"  => 1 << 50
  "E"  => 1 << 60
  else => none
}

const digits = ascii_set("0123456789")

fn parse(text: Str) -> Amount? {
  suffix_at = text.skip(0, digits)
  count = try text[..suffix_at].to_int()
  Amount { bytes: try Offset.of(try count.checked_mul(try unit_size(text[suffix_at..]))) }
}

pub Amount is Shown {
  fn text(self) -> Text { "{@bytes}" }
}

pub Amount is FromText {
  misfit = "must be a number of bytes up to 1E, such as 4096, 64K, 10G or 8s (sectors)"
  fn read(text: Str) -> Amount? { parse(text) }
}

expect parse("0")?.bytes == 0 and parse("8s")?.bytes == 4096 and parse("64K")?.bytes == 65536
expect parse("1E")?.bytes == max_disk_size

test "anything else is refused" {
  expect parse(each("", "K", "-1", "+1", "1.5K", "1 K", "1KB", "2E", "99E", "1é")) is none
}
