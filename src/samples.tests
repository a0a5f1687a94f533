// A tiny release for the tests. Each letter pair is a block, and four blocks make a piece.
import codec
import sha256

pub const image = "aabbccddeeffgghhiij"

pub fn manifest_of(contents: Str) -> Text {
  var text = "size {contents.size}\npiece-size 8\nblock-size 2\n"
  for piece in contents.bytes.chunks(8) { text.add("{codec.hex(sha256.sha256(piece))}\n") }
  text
}
