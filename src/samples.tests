// A tiny release for the tests. Each letter pair is a block, and four blocks make a piece.
import codec
import sha256
import ./piece { Combination, Piece, SentBlock }
import ./trial

pub const image = "aabbccddeeffgghhiij"

pub fn manifest_of(contents: Str, piece_size: Size = 8, block_size: Size = 2) -> Text {
  var text = "size {contents.size}\npiece-size {piece_size}\nblock-size {block_size}\n"
  for piece in with_zeros(contents).bytes.chunks(piece_size) {
    text.add("{codec.hex(sha256.sha256(piece))}\n")
  }

  text
}

// In a copy or an image, `.` stands for a zero byte.
pub fn with_zeros(contents: Str) -> Text { contents.replace(".", "\0") }

// In these, each letter is a block, and `_` is one that the volunteer doesn't send.

pub fn blocks_of(letters: Str) -> List<List<u8>> {
  with_zeros(letters).bytes.map(letter => [letter])
}

pub fn combination_of(letters: Str) -> Combination {
  blocks_of(letters).map(block => sha256.sha256(block))
}

// A name such as "ann again" stands for a call in which ann said AGAIN.
pub fn add_copies(edit piece: Piece, caller: Str, letters: Str) {
  (volunteer, again) = caller.cut(' ')
  blocks = blocks_of(letters)
  all = List.filled_by(blocks.size, position => SentBlock { position, bytes: blocks[position] })
  sent = all.filter(block => block.bytes != "_")
  _ = piece.add_copies(volunteer, sent, may_correct: again == "again")
}

// Returns the piece whose true contents are `truth`, once these volunteers have sent their copies.
pub fn piece_of(truth: Str, sent: [(Str, Str)]) -> Piece {
  var piece = Piece(sha256.sha256(with_zeros(truth)), truth.size)
  piece.set_blanks(combination_of("."))
  for (volunteer, letters) in sent { add_copies(edit piece, volunteer, letters) }
  piece
}

pub fn mark_verified(edit piece: Piece, truth: Str) {
  piece.record_success(trial.verify(piece.checksum, blocks_of(truth)) else panic("a wrong truth"))
}
