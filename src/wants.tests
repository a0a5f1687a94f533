import ./samples { combination_of, mark_verified, piece_of }

fn wanted_from(volunteer: Str, piece: Piece, held: [Size] = [0, 1, 2, 3]) -> List<Size> {
  wanted(piece, volunteer, held, Reputations { spoiled: Map.of_pairs([("cy", 1)]) })
}

// Block 0 is confirmed, 1 is unconfirmed, 2 is tainted and 3 is disputed.
fn mixed_piece(failures: [Str]) -> Piece {
  var piece = piece_of("abcd", [("ann", "ab_X"), ("bob", "a__Y"), ("cy", "__Z_")])
  for letters in failures {
    piece.record_failure(combination_of(letters), piece.copy_count())
  }

  piece
}

test "no second copy is wanted until the piece has failed" {
  expect wanted_from("dee", piece_of("abcd", [("ann", "a_X_")])) == [1, 3]
  expect wanted_from("dee", mixed_piece([])) == []
}

test "the most suspect blocks that a volunteer holds are asked for first" {
  piece = mixed_piece(["abZX"])
  expect wanted_from("dee", piece) == [3]
  expect wanted_from("dee", piece, [0, 1, 2]) == [2]
  expect wanted_from("dee", piece, [0, 1]) == [1]
  expect wanted_from("dee", piece, [0]) == [0]
}

test "confirmed blocks are doubted in the end, those with the fewest copies first" {
  var piece = piece_of("abcd", [("ann", "XXXX"), ("bob", "XXXX"), ("cy", "ab__")])
  piece.record_failure(combination_of("XXXX"), piece.copy_count())
  expect wanted_from("dee", piece) == [2, 3, 0, 1]
}

test "blocks with only blanks come first, and a blank counts for nothing in the rest of the order" {
  // Block 0 is confirmed, 1 is unconfirmed, 2 is tainted, 3 is disputed and 4 is blank.
  var piece =
    piece_of("abcde", [("ann", "ab.X."), ("bob", "a..Y."), ("cy", "..Z.."), ("eve", ".....")])
  piece.record_failure(combination_of("abZX."), piece.copy_count())
  last = each(0..5)
  expect wanted_from(each("dee", "eve"), piece, List.filled_by(last + 1, at => at)) == [last]
}

test "blanks don't put a block behind those with more real copies" {
  var piece = piece_of("ab", [("ann", "Xb"), ("bob", "Xb"), ("cy", "X."), ("eve", "_.")])
  piece.record_failure(combination_of("Xb"), piece.copy_count())
  expect wanted_from("dee", piece, [0, 1]) == [1, 0]
}

test "a blank isn't asked for again before its piece has failed" {
  expect wanted_from(each("ann", "dee"), piece_of("abcd", [("ann", "a._d")])) == [2]
}

test "nobody is asked again for a block that they sent real bytes for" {
  expect wanted_from("ann", mixed_piece(["abZX", "abZY"])) == [2]
}

test "nothing is wanted for a verified piece" {
  var piece = piece_of("abcd", [("ann", "abcd")])
  mark_verified(edit piece, "abcd")
  expect wanted_from("dee", piece) == []
}
