import ./samples { add_copies, combination_of, piece_of }

fn letters_of(combination: [Digest]) -> Text {
  alphabet = "abcdefXYZ."
  digests = combination_of(alphabet)
  var letters = ""
  for digest in combination {
    letters.push(alphabet[digests.find(digest) else panic("nobody sent that block")])
  }

  letters
}

// Returns the next tries, up to `limit` of them, and fails each one.
fn fail_tries(edit piece: Piece, limit: Size, reputations: Reputations) -> List<Text> {
  var tried = List<Text>()
  while tried.size < limit and next_combination(piece, reputations) is some(combination) {
    piece.record_failure(combination, piece.copy_count())
    tried.push(letters_of(combination))
  }

  tried
}

fn first_tries(limit: Size, sent: [(Str, Str)], spoiled: [(Text, Size)] = []) -> List<Text> {
  var piece = piece_of("abcdef"[..sent[0].1.size], sent)
  fail_tries(edit piece, limit, Reputations { spoiled: Map.of_pairs(copy spoiled) })
}

test "the same bytes from two volunteers are one combination" {
  expect first_tries(9, [("ann", "aXc"), ("bob", "aXc")]) == ["aXc"]
}

test "one volunteer's whole piece is tried before a majority of fragments" {
  sent: [(Str, Str)] = [("bob", "XX_"), ("cy", "_XX"), ("dee", "X_X"), ("ann", "abc")]
  expect first_tries(2, sent) == ["abc", "XXX"]
}

test "three copies that are damaged in different places outvote each other" {
  sent: [(Str, Str)] = [("ann", "XXcdef"), ("bob", "abYYef"), ("cy", "abcdZZ")]
  expect first_tries(4, sent) == ["XXcdef", "abYYef", "abcdZZ", "abcdef"]
}

test "a spoiler is left out, even if no one other volunteer covers the piece" {
  sent: [(Str, Str)] = [("ann", "XXXXXX"), ("bob", "abc___"), ("cy", "___def")]
  expect first_tries(4, sent) == ["XXXXXX", "abcXXX", "XXXdef", "abcdef"]
}

test "a volunteer who has spoiled other pieces loses a tie" {
  sent: [(Str, Str)] = [("ann", "XX__"), ("bob", "__YY"), ("cy", "a__d"), ("dee", "_bc_")]
  expect first_tries(1, sent) == ["XXYY"]
  expect first_tries(1, sent, spoiled: [("ann", 1), ("bob", 3)]) == ["abcd"]
}

test "known spoilers who agree with each other don't keep winning the vote" {
  sent: [(Str, Str)] = [("ann", "XXX"), ("bob", "XXX"), ("cy", "a__"), ("dee", "_bc")]
  expect first_tries(2, sent, spoiled: [("ann", 1), ("bob", 1)]) == ["XXX", "abc"]
}

test "after the theories, fewer changes come before more" {
  expect first_tries(9, [("ann", "abc"), ("bob", "XYZ")])
    == ["abc", "XYZ", "Xbc", "aYc", "abZ", "XYc", "XbZ", "aYZ"]
}

test "the closest vote is overturned first" {
  // Block 0 was won by three votes to one, and block 1 by two to one. Eve lost both.
  sent: [(Str, Str)] = [("ann", "ab"), ("bob", "ab"), ("cy", "a_"), ("eve", "XY")]
  expect first_tries(4, sent) == ["ab", "XY", "aY", "Xb"]
}

test "a whole piece is tried with its blanks, and then they have no vote" {
  sent: [(Str, Str)] = [("ann", "a.."), ("bob", "a.."), ("cy", "..c")]
  expect first_tries(3, sent) == ["a..", "..c", "a.c"]
}

test "no other theory takes a blank over a real copy" {
  // Bob's blank is cleaner than ann's copy, and is what's left if she's distrusted or he's trusted.
  sent: [(Str, Str)] = [("ann", "a_"), ("bob", "._"), ("cy", "_X"), ("dee", "_b")]
  expect first_tries(9, sent, spoiled: [("ann", 1)]) == ["aX", "ab", ".X", ".b"]
}

test "a volunteer's whole piece has the real bytes that followed its blank, which is tried last" {
  sent: [(Str, Str)] = [("bob", "X_"), ("cy", "X_"), ("ann", "a."), ("ann", "_b")]
  expect first_tries(9, sent) == ["ab", "Xb", "X.", "a."]
}

// A plain model, which lists every way to pick one of the sent letters for each block.
fn all_combinations(sent: [Text]) -> List<Text> {
  var prefixes: List<Text> = [""]
  for position in 0..sent[0].size {
    letters = Set.of(sent.map(letters => letters[position]).filter(letter => letter != '_')).keys()
    prefixes = prefixes.flat_map(prefix => letters.map(letter => "{prefix}{Char(letter)}"))
  }

  prefixes
}

type Letter = Int where 0 <= it <= 4
type Call { blocks: [Letter; 4], tries_before: u8, spoiled: Letter }

test "however copies and tries interleave, each combination is tried exactly once" (
  calls: [Call; 3],
) {
  var sent: List<Text> = ["aaaa"], tried = List<Text>(), reputations = Reputations {}
  var piece = piece_of("ffff", [("first", "aaaa")])
  for at, call in calls {
    tried += fail_tries(edit piece, call.tries_before % 8, reputations)
    sent.push(call.blocks.map(letter => "{Char("_abc."[letter])}").join(""))
    add_copies(edit piece, "caller-{at}", sent[at + 1])
    reputations.spoiled["caller-{at}"] = call.spoiled
  }

  tried += fail_tries(edit piece, 1_000, reputations)
  expect tried.sorted() == all_combinations(sent).sorted()
}
