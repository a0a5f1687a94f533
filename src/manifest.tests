const sizes = "size 5\npiece-size 4\nblock-size 2\n"

fn checksum(text: Str) -> Text { codec.hex(sha256.sha256(text)) }

test "comments, blank lines, capitals and file names make no difference" {
  plain = parse("{sizes}{checksum("abcd")}\n{checksum("e")}")
  expect plain.checksums == [sha256.sha256("abcd"), sha256.sha256("e")]

  noisy = parse("# 0.9\r\n\n{sizes}{checksum("abcd")}  -\r\n {checksum("e").upper_ascii()} xab\n")
  expect noisy.identity() == plain.identity()
}

test "another checksum or block size is another release" {
  identity = parse("{sizes}{checksum("abcd")}\n{checksum("e")}").identity()
  expect parse("{sizes}{checksum("abcd")}\n{checksum("f")}").identity() != identity

  finer = "size 5\npiece-size 4\nblock-size 1\n{checksum("abcd")}\n{checksum("e")}"
  expect parse(finer).identity() != identity
}

fn complaint(text: Str) -> Text {
  _ = parse(text) catch e { return e.reason }
  "none"
}

expect complaint("") == "size is missing"
expect complaint("size 5\nsize 5") == "line 2 repeats size"
expect complaint("size five") == "line 1 needs a number"
expect complaint("{sizes}abcd") == "line 4 isn't a size or a SHA-256"
expect complaint("{sizes}{checksum("abcd")}") == "it needs 2 checksums, and has 1"
expect complaint("size 5\npiece-size 4\nblock-size 3") == "block-size must divide piece-size"

test "no text makes the parser panic" (text: Text) { _ = complaint("{sizes}{text}") }
