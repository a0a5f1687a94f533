import ./samples { combination_of, mark_verified, piece_of }

fn wanted_from(
  volunteer: Str,
  piece: Piece,
  held: [Size] = [0, 1, 2, 3],
  may_correct: Bool = false,
) -> List<Size> {
  wanted(piece, volunteer, held, Reputations { spoiled: Map.of_pairs([("cy", 1)]) }, may_correct)
}

// Block 0 is confirmed, 1 is unconfirmed, 2 is tainted and 3 is disputed.
fn mixed_piece(failures: [Str]) -> Piece {
  var piece = piece_of("abcd", [("ann", "ab_X"), ("bob", "a__Y"), ("cy", "__Z_")])
  for letters in failures { piece.record_failure(combination_of(letters), piece.stamp()) }

  piece
}

test "no second copy is wanted until the piece has failed" {
  expect wanted_from("dee", piece_of("abcd", [("ann", "a_X_")])) == [1, 3]
  expect wanted_from("dee", mixed_piece([])) == []
}

test "the most suspect blocks that a volunteer holds are asked for first" {
  piece = mixed_piece(["abZX"])
  expect wanted_from("dee", piece) == [3]
  expect wanted_from("dee", piece, [0, 1, 2]) == [2]
  expect wanted_from("dee", piece, [0, 1]) == [1]
  expect wanted_from("dee", piece, [0]) == [0]
}

test "confirmed blocks are doubted in the end, those with the fewest copies first" {
  var piece = piece_of("abcd", [("ann", "XXXX"), ("bob", "XXXX"), ("cy", "ab__")])
  piece.record_failure(combination_of("XXXX"), piece.stamp())
  expect wanted_from("dee", piece) == [2, 3, 0, 1]
}

test "blocks with only blanks come first, and a blank counts for nothing in the rest of the order" {
  // Block 0 is confirmed, 1 is unconfirmed, 2 is tainted, 3 is disputed and 4 is blank.
  var piece =
    piece_of("abcde", [("ann", "ab.X."), ("bob", "a..Y."), ("cy", "..Z.."), ("eve", ".....")])
  piece.record_failure(combination_of("abZX."), piece.stamp())
  last = each(0..5)
  expect wanted_from(each("dee", "eve"), piece, List.filled_by(last + 1, at => at)) == [last]
}

test "blanks don't put a block behind those with more real copies" {
  var piece = piece_of("ab", [("ann", "Xb"), ("bob", "Xb"), ("cy", "X."), ("eve", "_.")])
  piece.record_failure(combination_of("Xb"), piece.stamp())
  expect wanted_from("dee", piece, [0, 1]) == [1, 0]
}

test "a blank isn't asked for again before its piece has failed" {
  expect wanted_from(each("ann", "dee"), piece_of("abcd", [("ann", "a._d")])) == [2]
}

test "without AGAIN, nobody is asked again for a block that they sent real bytes for" {
  expect wanted_from("ann", mixed_piece(["abZX", "abZY"])) == [2]
}

test "nothing is wanted for a verified piece" {
  var piece = piece_of("abcd", [("ann", "abcd")])
  mark_verified(edit piece, "abcd")
  expect wanted_from("dee", piece) == []
}

test "after AGAIN, the blocks that a volunteer has sent take their place in the same order" {
  held: List<Size> = List.filled_by(each(1..=4), at => at)
  expect wanted_from("ann", mixed_piece(["abZX"]), held, may_correct: true) == [held.size - 1]
}

test "AGAIN makes no difference unless the piece is failing" {
  var piece = piece_of("abcd", [("ann", "a_X_")])
  expect wanted_from("ann", piece, may_correct: true) == [1, 3]
  expect wanted_from("ann", mixed_piece([]), may_correct: true) == []

  piece = piece_of("abcd", [("ann", "abcd")])
  mark_verified(edit piece, "abcd")
  expect wanted_from("ann", piece, may_correct: true) == []
}

test "a replaced copy counts for nothing in the order" {
  // Block 0 is confirmed, 1 is unconfirmed, 2 is tainted, 3 is disputed and 4 is blank.
  var piece =
    piece_of("abcde", [("ann", "XXXXX"), ("bob", "a__X_"), ("cy", "__Z__"), ("ann again", "ab.Y.")])
  piece.record_failure(combination_of("abZY."), piece.stamp())
  last = each(0..5)
  expect wanted_from("dee", piece, List.filled_by(last + 1, at => at)) == [last]

  // Ann's present copies of two blocks are blanks, so she's asked for those without AGAIN.
  expect wanted_from("ann", piece, [last]) == if last is 2 | 4 { [last] } else { [] }
}

test "replaced copies don't put a block behind those with more real copies" {
  var piece = piece_of("ab", [("ann", "XY"), ("bob", "XY"), ("cy", "X_")])
  for name in ["ann again", "bob again"] { samples.add_copies(edit piece, name, "_Z") }
  piece.record_failure(combination_of("XZ"), piece.stamp())
  expect wanted_from("dee", piece, [0, 1]) == [1, 0]
}
