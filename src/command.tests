import ./samples { ladder }

test "commands are read in either case, with any spacing" {
  expect parse(" \t") == :blank
  expect parse(" DONE ") == :keyword(:done)
  expect parse("b  c1 F6") == :assign(1, [2, 35])
  expect parse("Swap C2  a3") == :swap(8, 12)
  expect parse("ab LK") == :pair([(0, 1), (11, 10)])
  expect parse("Map AAABBB CCCDDD EEEFFF GGGHHH IIIJJJKKKLLL") == :replace(ladder())
}

test "a line with any mistake in it is refused" {
  line =
    each("done now", "A", "M a1", "A a1 g1", "AB C", "AB CM", "ABC", "map", "map AAAB", "a1", "é")
  expect parse(line) fails Refusal { .. }
}

test "a swap of anything but two blocks is refused" {
  expect parse(each("swap", "swap c2", "swap c2 a3 b3", "swap c2 g7", "swap A B")) fails Refusal {
    ..,
  }
}

test "a refusal quotes the word at fault, without its control characters" {
  expect parse("A a1 a7") fails Refusal { message: "\"a7\" isn't a block from a1 to f6." }
  _ = parse("\u{1b}[2J") catch refusal {
    expect not refusal.message.has(0x1b)
    return
  }

  panic("it should have been refused")
}

test "no line makes the reader panic" (line: Text) {
  _ = parse(line) catch _ {}
}
