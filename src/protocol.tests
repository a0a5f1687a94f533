fn parse(line: [u8]) -> Command? { parse_command(line, Layout(19, 8, 2)) }

expect parse("HAVE 0 9") == :have(Span { start: 0, end: 10 })
expect parse("HAVE 4 4") == :have(Span { start: 4, end: 5 })
expect parse_answer("BLOCK 7", 7) == :block and parse_answer("LACK 7", 7) == :lack
expect parse_answer("BLOCK 8", 7) is none and parse_answer("LACK 8", 7) is none
expect parse_answer("BLANK 7", 7) == :blank and parse_answer("BLANK 8", 7) is none

test "a range has to be inside the image, and in order" {
  expect parse(each("HAVE 0 10", "HAVE -1 3", "HAVE 4 3", "HAVE 4", "HAVE 0 9223372036854775807"))
    is none
}

test "no line makes a parser panic" (bytes: List<u8>) {
  _ = parse(concat([each("", "HAVE ", "HAVE 0 "), bytes]))
  _ = parse_answer(bytes, 7)
}
