const sizes = "size 5\npiece-size 4\nblock-size 2\n"

fn checksum(text: Str) -> Text { codec.hex(sha256.sha256(text)) }

test "comments, blank lines, capitals and file names make no difference" {
  plain = parse("{sizes}{checksum("abcd")}\n{checksum("e")}")
  expect plain.checksums == [sha256.sha256("abcd"), sha256.sha256("e")]

  noisy = parse("# 0.9\r\n\n{sizes}{checksum("abcd")}  -\r\n {checksum("e").upper_ascii()} xab\n")
  expect noisy.identity() == plain.identity()
}

test "another checksum, order of checksums or size is another release" {
  checksums = "{checksum("abcd")}\n{checksum("e")}"
  other = each(
    "{sizes}{checksum("abcd")}\n{checksum("f")}",
    "{sizes}{checksum("e")}\n{checksum("abcd")}",
    "size 6\npiece-size 4\nblock-size 2\n{checksums}",
    "size 5\npiece-size 4\nblock-size 1\n{checksums}",
  )
  expect parse(other).identity() != parse("{sizes}{checksums}").identity()
}

test "another piece size alone is another release" {
  rest = "size 5\nblock-size 1\n{checksum("abcd")}\n{checksum("e")}"
  expect parse("piece-size 3\n{rest}").identity() != parse("piece-size 4\n{rest}").identity()
}

fn complaint(text: Str) -> Text {
  _ = parse(text) catch e { return e.reason }
  "none"
}

expect complaint("") == "size is missing"
expect complaint("size 5\nsize 5") == "line 2 repeats size"
expect complaint("size five") == "line 1 needs a number"
expect complaint("{sizes}abcd") == "line 4 isn't a size or a SHA-256"
expect complaint("{sizes}{checksum("abcd")}") == "it needs 2 checksums, and has 1"
expect complaint("{sizes}{"{checksum("e")}\n".repeat(3)}") == "it needs 2 checksums, and has 3"
expect complaint("size 5\npiece-size 4") == "block-size is missing"
expect complaint("size 5\npiece-size 4\nblock-size 3") == "block-size must divide piece-size"

test "a checksum of another length, such as a SHA-1, is refused" {
  expect complaint("{sizes}{"ab".repeat(each(20, 31, 33))}") == "line 4 isn't a size or a SHA-256"
}

test "no text makes the parser panic" (text: Text) { _ = complaint("{sizes}{text}") }
