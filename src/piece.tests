import codec
import ./samples { add_copies, blocks_of, combination_of, mark_verified, piece_of }

fn Piece.verdicts(self, position: Size) -> List<Verdict> {
  @copies[position].map(sent => @verdict(position, sent))
}

fn Piece.presence(self, position: Size) -> List<Bool> {
  List.filled_by(@copies[position].size, at => @is_present(position, at))
}

test "only the right blocks, in the right order, pass" {
  checksum = sha256.sha256("abc")
  expect trial.verify(checksum, blocks_of("abc"))?.digests == combination_of("abc")
  expect trial.verify(checksum, blocks_of(each("abX", "acb", "ab"))) is none
}

test "the search begins once every block has a copy" {
  var piece = piece_of("abc", [("ann", "a_c"), ("bob", "a__")])
  expect piece.progress == :gathering
  add_copies(edit piece, "bob", "_b_")
  expect piece.progress == :searching(Tries {})
}

test "without AGAIN, a volunteer can't replace a copy, or vote twice" {
  expect piece_of("ab", [("ann", "aX"), ("ann", "ab")]) == piece_of("ab", [("ann", "aX")])
}

test "a new copy renews the tries, but failures are remembered" {
  var piece = piece_of("ab", [("ann", "aX")])
  for _ in 0..2 { piece.record_failure(combination_of("aX"), piece.stamp()) }
  expect piece.progress == :searching(Tries { used: 1 })
  piece.record_exhaustion(piece.stamp())
  expect piece.progress == :exhausted

  add_copies(edit piece, "bob", "_b")
  expect piece.progress == :searching(Tries {})
  expect piece.has_failed(combination_of("aX")) and not piece.has_failed(combination_of("Xa"))
}

// If this changed, an upgrade would forget every failure that had been saved.
test "a fingerprint is the same as in earlier releases" {
  expect codec.hex(fingerprint(combination_of("abc")))
    == "3a050f1d08fb8581d3d72ae727651e981043de0d6ca8e744328758f716602beb"
}

test "a copy that comes during a try isn't overlooked" {
  var piece = piece_of("ab", [("ann", "aX")])
  stamp = piece.stamp()
  add_copies(edit piece, "bob", "_b")
  piece.record_failure(combination_of("aX"), stamp)
  piece.record_exhaustion(stamp)
  expect piece.progress == :searching(Tries {}) and piece.has_failed(combination_of("aX"))
}

test "a search isn't exhausted by a stamp from before a copy came and went" {
  var piece = piece_of("ab", [("ann", "aX")])
  stamp = piece.stamp()
  for letters in ["Yb", "aX"] { add_copies(edit piece, "ann again", letters) }
  piece.record_exhaustion(stamp)
  expect piece.is_at(stamp) and piece.progress == :searching(Tries {})
}

test "nobody is blamed until the piece is verified, and then even a majority may be" {
  var piece = piece_of("ab", [("ann", "aX"), ("bob", "aX"), ("cy", "_b")])
  piece.record_failure(combination_of("aX"), piece.stamp())
  expect piece.verdicts(1) == [:unjudged, :unjudged, :unjudged]

  mark_verified(edit piece, "ab")
  expect piece.verdicts(0) == [:good, :good] and piece.verdicts(1) == [:bad, :bad, :good]
}

test "a late copy is judged, and doesn't alter the piece" {
  var piece = piece_of("ab", [("ann", "ab")])
  mark_verified(edit piece, "ab")
  progress = copy piece.progress
  add_copies(edit piece, "bob", "Xb")
  expect piece.progress == progress
  expect piece.verdicts(0) == [:good, :bad] and piece.verdicts(1) == [:good, :good]
}

test "a blank is good if it matches, and is otherwise a gap that spoils nothing" {
  var piece = piece_of("a.", [("ann", ".."), ("bob", "aX")])
  expect piece.verdicts(0) == [:unjudged, :unjudged]

  mark_verified(edit piece, "a.")
  expect piece.verdicts(0) == [:gap, :good] and piece.verdicts(1) == [:good, :bad]
  expect piece.spoilers().keys() == ["bob"]
}

test "without AGAIN, real bytes may follow a blank, and nothing else may follow a copy" {
  (first, second) = (each("a", "X", "."), each("a", "X", "."))
  var piece = piece_of("a", [("ann", first)])
  piece.record_failure(combination_of(first), piece.stamp())
  earlier = copy piece
  add_copies(edit piece, "ann", second)
  if first != "." or second == "." {
    expect piece == earlier
  } else {
    expect piece.progress == :searching(Tries {})
    expect piece.copies[0].map(sent => sent.digest) == combination_of(".{second}")
    expect piece.presence(0) == [false, true]
    third = BlockCopy.of("ann", blocks_of(each("a", "b", "."))[0])
    expect not piece.add_copy(0, third, may_correct: false)
  }
}

test "a correction replaces its sender's copy and nobody else's, unless it's the same" {
  (first, second) = (each("a", "X", "."), each("a", "X", "."))
  var piece = piece_of("a", [("ann", first), ("bob", "Y")])
  piece.record_failure(combination_of(first), piece.stamp())
  earlier = copy piece
  add_copies(edit piece, "ann again", second)
  if first == second {
    expect piece == earlier
  } else {
    expect piece.progress == :searching(Tries {})
    expect piece.copies[0].map(sent => sent.digest) == combination_of("{first}Y{second}")
    expect piece.presence(0) == [false, true, true]
  }
}

test "a volunteer who goes back to an earlier copy still has just one present" {
  piece = piece_of("a", [("ann", "X"), ("ann again", each("Y", ".")), ("ann again", "X")])
  expect piece.presence(0) == [false, false, true]
}

test "a blank that replaced real bytes can be followed by more, without AGAIN" {
  piece = piece_of("a", [("ann", "X"), ("ann again", "."), ("ann", "a"), ("ann", "Y")])
  expect piece.copies[0].map(sent => sent.digest) == combination_of("X.a")
}

test "a replaced copy disputes nothing, and doesn't hide a blank" {
  piece = piece_of("abc", [("ann", "XXc"), ("bob", "a_c"), ("ann again", "a.Y")])
  expect piece.trouble_at(0) is none
  expect piece.trouble_at(1) == :blank and piece.trouble_at(2) == :disputed
}

test "only a present copy can spoil a piece" {
  var piece = piece_of("a", [("ann", "X"), ("bob", "a"), ("ann again", "a"), ("bob again", "Y")])
  mark_verified(edit piece, "a")
  expect piece.spoilers().keys() == ["bob"]
}
