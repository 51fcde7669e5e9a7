test "the system's holes are joined, and short ones are left out" {
  expect parse("0 4096\n8192 50000\n50000 90000\n100000 200000\n", 200_000)
    == [Span { start: 8192, end: 90_000 }, Span { start: 100_000, end: 200_000 }]
}

test "an answer that doesn't fit the file isn't used" {
  printed = each("0 200001\n", "0 90000\n80000 200000\n", "9 8\n", "-1 8\n", "0\n", "0 x\n")
  expect parse(printed, 200_000) is none
}
