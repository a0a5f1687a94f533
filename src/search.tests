import random
import ./manifest { Digest }
import ./samples { add_copies, combination_of, piece_of }

fn letters_of(combination: [Digest]) -> Text {
  alphabet = "abcdefXYZ."
  digests = combination_of(alphabet)
  var letters = ""
  for digest in combination {
    letters.push(alphabet[digests.find(digest) else panic("nobody sent that block")])
  }

  letters
}

// Returns the next tries, up to `limit` of them, and fails each one.
fn fail_tries(
  edit piece: Piece,
  limit: Size,
  reputations: Reputations,
  max_tries: Size = 64,
) -> List<Text> {
  var tried = List<Text>()
  while tried.size < limit and next_guess(piece, reputations, max_tries) is some(guess) {
    piece.record_failure(guess.combination, piece.stamp(), guess.is_of_runs)
    tried.push(letters_of(guess.combination))
  }

  tried
}

fn first_tries(limit: Size, sent: [(Str, Str)], spoiled: [(Text, Size)] = []) -> List<Text> {
  var piece = piece_of("abcdef"[..sent[0].1.size], sent)
  fail_tries(edit piece, limit, Reputations { spoiled: Map.of_pairs(copy spoiled) })
}

test "the same bytes from two volunteers are one combination" {
  expect first_tries(9, [("ann", "aXc"), ("bob", "aXc")]) == ["aXc"]
}

test "one volunteer's whole piece is tried before a majority of fragments" {
  sent: [(Str, Str)] = [("bob", "XX_"), ("cy", "_XX"), ("dee", "X_X"), ("ann", "abc")]
  expect first_tries(2, sent) == ["abc", "XXX"]
}

test "three copies that are damaged in different places outvote each other" {
  sent: [(Str, Str)] = [("ann", "XXcdef"), ("bob", "abYYef"), ("cy", "abcdZZ")]
  expect first_tries(4, sent) == ["XXcdef", "abYYef", "abcdZZ", "abcdef"]
}

test "a spoiler is left out, even if no one other volunteer covers the piece" {
  sent: [(Str, Str)] = [("ann", "XXXXXX"), ("bob", "abc___"), ("cy", "___def")]
  expect first_tries(4, sent) == ["XXXXXX", "abcXXX", "XXXdef", "abcdef"]
}

test "a volunteer who has spoiled other pieces loses a tie" {
  sent: [(Str, Str)] = [("ann", "XX__"), ("bob", "__YY"), ("cy", "a__d"), ("dee", "_bc_")]
  expect first_tries(1, sent) == ["XXYY"]
  expect first_tries(1, sent, spoiled: [("ann", 1), ("bob", 3)]) == ["abcd"]
}

test "known spoilers who agree with each other don't keep winning the vote" {
  sent: [(Str, Str)] = [("ann", "XXX"), ("bob", "XXX"), ("cy", "a__"), ("dee", "_bc")]
  expect first_tries(2, sent, spoiled: [("ann", 1), ("bob", 1)]) == ["XXX", "abc"]
}

test "after the theories, fewer changes come before more" {
  expect first_tries(9, [("ann", "abc"), ("bob", "XYZ")])
    == ["abc", "XYZ", "Xbc", "aYc", "abZ", "XYc", "XbZ", "aYZ"]
}

test "the closest vote is overturned first" {
  // Block 0 was won by three votes to one, and block 1 by two to one. Eve lost both.
  sent: [(Str, Str)] = [("ann", "ab"), ("bob", "ab"), ("cy", "a_"), ("eve", "XY")]
  expect first_tries(4, sent) == ["ab", "XY", "aY", "Xb"]
}

test "a whole piece is tried with its blanks, and then they have no vote" {
  sent: [(Str, Str)] = [("ann", "a.."), ("bob", "a.."), ("cy", "..c")]
  expect first_tries(3, sent) == ["a..", "..c", "a.c"]
}

test "no other theory takes a blank over a real copy" {
  // Bob's blank is cleaner than ann's copy, and is what's left if she's distrusted or he's trusted.
  sent: [(Str, Str)] = [("ann", "a_"), ("bob", "._"), ("cy", "_X"), ("dee", "_b")]
  expect first_tries(9, sent, spoiled: [("ann", 1)]) == ["aX", "ab", ".X", ".b"]
}

test "a volunteer's whole piece has the real bytes that followed its blank, which is tried later" {
  sent: [(Str, Str)] = [("bob", "X_"), ("cy", "X_"), ("ann", "a."), ("ann", "_b")]
  expect first_tries(9, sent) == ["ab", "Xb", "a.", "X."]
}

test "whole runs are tried before single blocks" {
  expect first_tries(5, [("ann", "XXcde"), ("bob", "abcYY")])
    == ["XXcde", "abcYY", "abcde", "XXcYY", "aXcde"]
}

test "a run ends where its senders divide in another way" {
  // Ann is outvoted in blocks 0 and 1, and cy in blocks 2 and 3.
  sent: [(Str, Str)] = [("ann", "abXX"), ("bob", "YYXX"), ("cy", "YYcd")]
  expect first_tries(5, sent) == ["abXX", "YYXX", "YYcd", "abcd", "aYXX"]
}

test "a run isn't split by the order of its copies, or by a blank, even a replaced one" {
  sent: [(Str, Str)] = [("bob", "a_.___"), ("ann", "X.Xdef"), ("bob", "_bcdYY")]
  theories: List<Text> = ["abcdYY", "X.Xdef", "abXdef", "XbXdef"]
  expect first_tries(6, sent) == theories + ["abcdef", "X.XdYY"]
}

test "runs get half of the tries, and a new copy renews their share" {
  (max_tries, share) = each((1, 0), (2, 1), (7, 3), (10, 5))
  var piece = piece_of("aabaabaabaa", [("ann", "aabaabaabaa"), ("bob", "XXbXXbXXbXX")])
  _ = fail_tries(edit piece, 2, Reputations {}, max_tries)
  for name in ["cy", "dee"] {
    tried = fail_tries(edit piece, share + 1, Reputations {}, max_tries)
    expect tried.map(letters => letters.split('b').all(run => run[0] == run[1]))
      == List.filled(share, true) + [false]
    add_copies(edit piece, name, "__b")
  }
}

test "a volunteer's whole piece has its corrections, even a blank, and its first reading is a run" {
  sent: [(Str, Str)] = [("bob", "Y_"), ("ann", "XX"), ("ann again", "a.")]
  expect first_tries(9, sent) == ["a.", "Y.", "XX", "X.", "YX", "aX"]
}

test "a replaced copy that isn't in the only whole sender's first reading is tried last" {
  (sent, expected): (List<(Str, Str)>, List<Text>) = each(
    ([("bob", "X_c"), ("cy", "X__"), ("ann", "a._"), ("ann", "_b_")], ["Xbc", "abc", "X.c", "a.c"]),
    (
      [("bob", "Y_c"), ("ann", "XX_"), ("ann again", "a._")],
      ["Y.c", "a.c", "X.c", "YXc", "aXc", "XXc"],
    ),
    ([("bob", "Y."), ("ann", "XX"), ("ann again", "a.")], ["Y.", "a.", "X.", "YX", "aX", "XX"]),
    ([("ann", "X"), ("ann again", "Y"), ("ann again", "Z")], ["Z", "X", "Y"]),
  )
  expect first_tries(9, sent) == expected
}

test "a replaced copy has no vote" {
  sent: [(Str, Str)] = [
    ("ann", "X_"),
    ("bob", "X_"),
    ("cy", "a_"),
    ("dee", "_b"),
    ("ann again", "a_"),
  ]
  expect first_tries(1, sent) == ["ab"]
}

test "corrections don't make half of a piece count as the whole" {
  sent: [(Str, Str)] = [
    ("ann", "X_"),
    ("ann again", "Y_"),
    ("bob", "a_"),
    ("cy", "a_"),
    ("dee", "_b"),
  ]
  expect first_tries(1, sent) == ["ab"]
}

test "a run isn't split by a replaced copy" {
  sent: [(Str, Str)] = [("ann", "ZbZdZ"), ("ann again", "XXcde"), ("bob", "abcYY")]
  expect first_tries(4, sent) == ["XXcde", "abcYY", "abcde", "XXcYY"]
}

// A plain model, which lists every way to pick one of the sent letters for each block.
fn all_combinations(sent: [Text]) -> List<Text> {
  var prefixes: List<Text> = [""]
  for position in 0..sent[0].size {
    letters = Set.of(sent.map(letters => letters[position]).filter(letter => letter != '_')).keys()
    prefixes = prefixes.flat_map(prefix => letters.map(letter => "{prefix}{Char(letter)}"))
  }

  prefixes
}

type Letter = Int where 0 <= it <= 4
type Call { blocks: [Letter; 4], tries_before: u8, spoiled: Letter, corrects_first: Bool }

test "however copies and tries interleave, each combination is tried exactly once" (
  calls: [Call; 3],
) {
  var sent: List<Text> = ["aaaa"], tried = List<Text>(), reputations = Reputations {}
  var piece = piece_of("ffff", [("first", "aaaa")])
  for at, call in calls {
    tried += fail_tries(edit piece, call.tries_before % 8, reputations)
    sent.push(call.blocks.map(letter => "{Char("_abc."[letter])}").join(""))
    caller = if call.corrects_first { "first again" } else { "caller-{at}" }
    add_copies(edit piece, caller, sent[at + 1])
    reputations.spoiled["caller-{at}"] = call.spoiled
  }

  tried += fail_tries(edit piece, 1_000, reputations)
  expect tried.sorted() == all_combinations(sent).sorted()
}

// ## What's promised with the default tries

fn is_recovered(truth: Str, sent: [(Text, Text)], spoiled: Map<Text, Size>) -> Bool {
  var piece = piece_of(truth, sent.map(((name, letters)) => (name[..], letters[..])))
  fail_tries(edit piece, 64, Reputations { spoiled }).has(truth)
}

test "a piece whose only damage is blanks is recovered from 30 volunteers" (seed: u64) {
  var rng = random.new(seed), sent = List<(Text, Text)>(), spoiled = Map<Text, Size>()
  truth = "abc.def..abcdef."
  keepers = truth.bytes.map(_ => rng.below(30))
  for volunteer in 0..30 {
    fillers = if rng.below(8) == 0 { "._" } else { "." }
    letters = List.filled_by(truth.size, at => {
      is_kept = keepers[at] == volunteer or rng.below(4) == 0
      "{Char(if is_kept { truth[at] } else { fillers[rng.below(fillers.size)] })}"
    })

    sent.push(("caller-{volunteer}", letters.join("")))
    spoiled["caller-{volunteer}"] = rng.below(3)
  }

  expect is_recovered(truth, sent, spoiled)
}

// Returns a piece, and two copies that differ in so many runs. Any of the three may have zeros.
fn scratched_pair(edit rng: random.Rng, run_count: Size = 5) -> (Text, List<(Text, Text)>) {
  var truth = "", copies: List<(Text, Text)> = [("ann", ""), ("bob", "")]
  for _run in 0..run_count {
    scratched = rng.below(2)
    for _ in 0..=rng.below(4) {
      (right, wrong) = [('a', 'X'), ('a', 'X'), ('a', '.'), ('.', 'X')][rng.below(4)]
      truth.push_char(right)
      copies[scratched].1.push_char(wrong)
      copies[1 - scratched].1.push_char(right)
    }

    between = ["b", ".", "bc"][rng.below(3)]
    truth.add(between)
    for edit sent in copies { sent.1.add(between) }
  }

  (truth, copies)
}

test "two whole copies that differ in five runs are recovered" (seed: u64) {
  var rng = random.new(seed)
  (truth, sent) = scratched_pair(edit rng)
  expect is_recovered(truth, sent, Map.of(sent, ((name, _)) => (name, rng.below(2))))
}

test "they're still recovered when 14 others have sent parts, which split the runs" (seed: u64) {
  var rng = random.new(seed)
  (truth, pair) = scratched_pair(edit rng)
  others = List.filled_by(14, other => {
    letters = List.filled_by(truth.size - 1, _ => "{Char("______aXYZ."[rng.below(11)])}")
    ("caller-{other}", letters.join(""))
  })

  sent = others + pair
  expect is_recovered(truth, sent, Map.of(sent, ((name, _)) => (name, rng.below(2))))
}

test "they're still recovered when both have replaced copies that were quite different" (
  seed: u64,
) {
  var rng = random.new(seed)
  (truth, pair) = scratched_pair(edit rng)
  var sent = List<(Text, Text)>()
  for (name, letters) in pair {
    sent.push((name, truth.bytes.map(_ => "{Char("aXYZ."[rng.below(5)])}").join("")))
    sent.push(("{name} again", letters))
  }

  expect is_recovered(truth, sent, Map.of(pair, ((name, _)) => (name, rng.below(2))))
}

test "copies that share their gaps, or that were replaced, aren't taken for the closest" {
  others: List<(Str, Str)> = each(
    [("cy", "Z.Z....Z.Z"), ("dee", "..d....d..")],
    [("cy", "XXXXcYYYYc"), ("cy again", "Z.Z.Z.Z.Z.")],
  )
  var piece = piece_of("aaaacbbbbc", others + [("ann", "XXXXcbbbbc"), ("bob", "aaaacYYYYc")])
  two = pair.find(piece, Reputations {}) else panic("there are whole copies")
  var mixes = List<Text>()
  while two.next_mix(piece) is some(mix) {
    piece.record_failure(mix, piece.stamp())
    mixes.push(letters_of(mix))
  }

  expect mixes.sorted() == ["XXXXcYYYYc", "XXXXcbbbbc", "aaaacYYYYc", "aaaacbbbbc"]
}

fn same_real_blocks(one: Str, other: Str) -> Size {
  List.filled_by(one.size, at => one[at] == other[at] and one[at] != '.').count(is_same => is_same)
}

// Returns a copy that's zeros, junk, partly downloaded, or like `model` but for some damage.
fn poor_copy(edit rng: random.Rng, model: Str) -> Text {
  fillers = [".", "XYZ", "....=", "XYZ.====", "Z====="][rng.below(5)]
  letters = model.bytes.map(letter => {
    filler = fillers[rng.below(fillers.size)]
    "{Char(if filler == '=' { letter } else { filler })}"
  })

  letters.join("")
}

// Returns most of a copy, with damage that's all its own or shared with a few others.
fn damaged_part(edit rng: random.Rng, size: Size) -> Text {
  List.filled_by(size - 1, _ => "{Char("______adefXYZ."[rng.below(14)])}").join("")
}

// Adds as many others as the promise allows, and shuffles them all. A further whole copy counts as
// two, and is never as close to another as the pair are.
fn among_others(edit rng: random.Rng, truth: Str, pair: [(Text, Text)]) -> List<(Text, Text)> {
  var sent = copy pair
  for other in 0..rng.below(8) {
    letters = poor_copy(edit rng, [truth, pair[0].1[..], pair[1].1[..]][rng.below(3)])
    closest = same_real_blocks(pair[0].1, pair[1].1)
    if sent.all(((_, whole)) => same_real_blocks(whole, letters) < closest) {
      sent.push(("{Char("az"[rng.below(2)])}-whole-{other}", letters))
    }
  }

  for other in 0..14 - 2 * (sent.size - 2) {
    sent.push(("part-{other}", damaged_part(edit rng, truth.size)))
  }

  rng.shuffle(edit sent)
  sent
}

test "the two closest whole copies are recovered, whatever else has been offered" (seed: u64) {
  var rng = random.new(seed)
  (truth, pair) = scratched_pair(edit rng)
  sent = among_others(edit rng, truth, pair)
  expect is_recovered(truth, sent, Map.of(sent, ((name, _)) => (name, rng.below(2))))
}

// Makes the pair into one volunteer's two readings, with up to 14 others' parts around them.
fn as_readings(edit rng: random.Rng, truth: Str, pair: [(Text, Text)]) -> List<(Text, Text)> {
  var sent: List<(Text, Text)> = [("ann", pair[0].1), ("ann again", pair[1].1)]
  for other in 0..[0, 1, 14][rng.below(3)] {
    part = damaged_part(edit rng, truth.size)
    sent.insert(rng.below(sent.size + 1), ("part-{other}", part))
  }

  sent
}

test "the only whole sender's two readings are recovered as two whole copies are" (seed: u64) {
  var rng = random.new(seed)
  (truth, pair) = scratched_pair(edit rng)
  sent = as_readings(edit rng, truth, pair)
  expect is_recovered(truth, sent, Map.of(sent, ((name, _)) => (name, rng.below(2))))
}

// Returns a piece that meets the promise, by two volunteers' copies or by one's two readings.
fn promised_piece(edit rng: random.Rng, run_count: Size = 5) -> (Text, Piece) {
  (truth, pair) = scratched_pair(edit rng, run_count)
  sent = match rng.below(3) {
    0 => among_others(edit rng, truth, pair)
    1 => as_readings(edit rng, truth, pair)
    else => pair + [("cy", "_{truth[1..2]}")]
  }

  piece = piece_of(truth, sent.map(((name, letters)) => (name[..], letters[..])))
  (truth, piece)
}

// Fails tries up to the limit, and returns them. Other pieces may be verified between any two, so
// everyone's reputation is drawn afresh for each.
fn search_among_others(edit rng: random.Rng, edit piece: Piece, max_tries: Size) -> List<Text> {
  names = Set.of(piece.copies.flat_map(block => block.map(sent => sent.volunteer))).keys()
  var tried = List<Text>()
  while piece.progress is :searching(tries) and tries.used < max_tries {
    spoiled: Map<Text, Size> = Map.of(names, name => (name, rng.below(9)))
    [letters] = fail_tries(edit piece, 1, Reputations { spoiled }, max_tries) else break
    tried.push(letters)
  }

  tried
}

test "a promised piece is recovered, whatever happens to other pieces meanwhile" (seed: u64) {
  var rng = random.new(seed)
  var (truth, piece) = promised_piece(edit rng)
  expect search_among_others(edit rng, edit piece, 64).has(truth)
}

// Searches a promised piece under some lower limits, and then under the one that it needs.
fn expect_recovery_after_restarts(seed: u64, run_count: Size, last_limit: Size) {
  var rng = random.new(seed)
  var (truth, piece) = promised_piece(edit rng, run_count)
  var limits = List.filled_by(rng.below(3), _ => 1 + rng.below(last_limit))
  for limit in [last_limit / 2, last_limit - 1] {
    if rng.below(2) == 0 { limits.push(limit) }
  }

  var tried = List<Text>()
  for limit in limits.sorted() + [last_limit] {
    tried += search_among_others(edit rng, edit piece, limit)
  }

  expect tried.has(truth)
}

test "a promised piece is recovered at its limit, whatever lower ones came before" (seed: u64) {
  (run_count, limit) = each((4, 64), (5, 64), (6, 128))
  expect_recovery_after_restarts(seed, run_count, limit)
}

test "so is one with seven or eight runs, which are the most that any limit covers" {
  set_time_limit(120s)
  (run_count, limit) = each((7, 256), (8, 512))
  expect_recovery_after_restarts(u64(each(0..4)), run_count, limit)
}

test "while the limit stays the same, runs get at most half, whatever the pair needs" (seed: u64) {
  var rng = random.new(seed)
  var (_, piece) = promised_piece(edit rng, run_count: 1 + rng.below(6))
  limit = 1 + rng.below(130)
  _ = search_among_others(edit rng, edit piece, limit)
  expect piece.progress is :searching(tries) and 2 * tries.on_runs <= limit
}
