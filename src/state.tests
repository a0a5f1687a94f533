import random
import ./manifest
import ./samples { blocks_of, combination_of, manifest_of, mark_verified, piece_of }

fn State.add_letters(edit self, volunteer: Str, letters: Str, may_correct: Bool = false) -> Size {
  blocks = blocks_of(letters)
  sent = List.filled_by(blocks.size, position => SentBlock { position, bytes: blocks[position] })
  @add_blocks(0, volunteer, sent, may_correct).size
}

// One piece, of which nothing has been sent. It hasn't been told of blanks yet.
fn adopted_state(truth: Str) -> State {
  var state = State {}
  expect state.adopt(manifest.parse(manifest_of(truth, piece_size: truth.size, block_size: 1)))
  state
}

// The same piece, as it is once the server takes calls.
fn state_of(truth: Str) -> State {
  var state = adopted_state(truth)
  expect state.set_blanks(0, 1, combination_of(".")) == 1
  state
}

// One piece, of which ann has sent a damaged copy and bob a good one.
fn disputed_state() -> State {
  var state = adopted_state("abcd")
  expect state.add_letters("ann", "aXcd") == 4 and state.add_letters("bob", "abcd") == 4
  state
}

test "each version's bytes are kept once, and a repeat is ignored" {
  var state = disputed_state()
  expect state.add_letters("ann", "YYYY") == 0
  expect state.versions.size() == 5

  letters = each("abcd", "aXcd")
  expect state.assemble(0, combination_of(letters)) == blocks_of(letters)
}

test "a repeated blank changes nothing, and the real bytes that follow are saved" {
  var state = disputed_state()
  expect state.set_blanks(0, 1, combination_of(".")) == 1
  expect state.add_letters("cy", "..") == 2
  revision = state.revision
  expect state.add_letters("cy", "..") == 0 and state.revision == revision
  expect state.add_letters("cy", ".Y") == 1
  letters = each("aYcd", "a.cd")
  expect state.assemble(0, combination_of(letters)) == blocks_of(letters)
}

test "a correction counts the blocks that differ, and the bytes that it replaced are kept" {
  var state = disputed_state()
  revision = state.revision
  expect state.add_letters("ann", "aXcd", may_correct: true) == 0 and state.revision == revision
  expect state.add_letters("ann", "aYcZ", may_correct: true) == 2
  letters = each("aXcd", "aYcZ")
  expect state.assemble(0, combination_of(letters)) == blocks_of(letters)
}

// Records that each of these combinations failed, as a guess at runs.
fn State.fail_tries(edit self, tried: [Str]) {
  for letters in tried {
    guess = Guess { combination: combination_of(letters), is_of_runs: true }
    @record(0, :failed(guess, @piece(0).stamp()))
  }
}

fn State.exhaust(edit self) { @record(0, :exhausted(@piece(0).stamp())) }

// Has ann correct her copy, and returns how many tries the piece has then used, all of them on
// runs.
fn State.used_after(edit self, letters: Str) -> Size? {
  expect @add_letters("ann", letters, may_correct: true) > 0
  :searching(tries) = @piece(0).progress else return none
  expect tries.on_runs == tries.used
  tries.used
}

test "copies that a piece has had before only get the tries that they had left" {
  var state = disputed_state()
  state.fail_tries(["aXcd", "XXXX"])
  expect state.used_after("abYY") == 0
  state.fail_tries(["abYY"])
  expect state.used_after("aXcd") == 2
  state.fail_tries(["YYYY"])
  expect state.used_after("abYY") == 1 and state.used_after("aXcd") == 3
}

test "earlier blocks renew the tries if they make a new whole, or others have come since" {
  var state = disputed_state()
  state.fail_tries(["aXcd"])
  expect state.used_after("abYY") == 0
  state.fail_tries(["abYY"])
  if each(true, false) {
    expect state.used_after("aXcY") == 0
  } else {
    expect state.add_letters("cy", "Z") == 1
    state.fail_tries(["ZXcd"])
    expect state.used_after("aXcd") == 0
  }
}

test "going back to copies that were exhausted leaves the search as it is" {
  var state = disputed_state()
  state.exhaust()
  expect state.used_after("abYY") == 0
  state.fail_tries(["abYY", "aXYY"])
  if each(true, false) {
    expect state.used_after("aXcd") == 2
  } else {
    state.exhaust()
    expect state.used_after("aXcd") is none and state.piece(0).progress == :exhausted
  }
}

// Plays the checker up to the point where it would save how a try ended. Even the truth fails.
fn State.begin_try(self, max_tries: Size) -> Outcome? {
  piece = @piece(try @next_to_try(max_tries))
  guess = search.next_guess(piece, Reputations {}, max_tries) else return :exhausted(piece.stamp())
  :failed(guess, piece.stamp())
}

fn State.finish_search(edit self, max_tries: Size) {
  while @begin_try(max_tries) is some(outcome) { @record(0, outcome) }
}

test "however corrections and tries interleave, each new file earns just one set of tries" (
  seed: u64,
  is_alone: Bool,
) {
  var rng = random.new(seed), state = state_of("abcdefgh")
  files = ["XXXXXXXX", "VVVVVVVV", "........", "WWWWWWWW"][..2 + rng.below(3)]
  limit = 1 + rng.below(8)

  // By itself, the first file runs out of combinations after one try.
  if not is_alone { _ = state.add_letters("bob", "YYYYYYY") }
  _ = state.add_letters("ann", files[0])
  state.finish_search(limit)
  first_tries = state.piece(0).failed.size

  var under_way: Outcome? = none
  for _ in 0..60 {
    if rng.below(3) > 0 {
      _ = state.add_letters("ann", files[rng.below(files.size)], may_correct: true)
    } else if under_way.take() is some(outcome) {
      // A save that seems to have failed is repeated.
      for _ in 0..=rng.below(2) { state.record(0, outcome) }
    } else {
      under_way = state.begin_try(limit)
    }
  }

  if under_way is some(outcome) { state.record(0, outcome) }
  for file in files {
    _ = state.add_letters("ann", file, may_correct: true)
    state.finish_search(limit)
  }

  expect state.piece(0).failed.size == first_tries + limit * (files.size - 1)
}

test "tries that a promised pair lends to exhausted copies still find the truth" {
  truth = "aaabaaabaaabaaabaaa"
  (anns, bobs) = ("XXXbXXXbXXXbaaabaaa", "aaabaaabaaabYYYbYYY")
  var state = state_of(truth)
  for name in ["ann", "bob"] { _ = state.add_letters(name, anns) }
  state.finish_search(64)
  expect state.piece(0).progress == :exhausted

  for file in [bobs, anns, bobs] {
    _ = state.add_letters("bob", file, may_correct: true)
    if file == anns { state.finish_search(64) }
  }

  state.finish_search(64)
  expect state.piece(0).failed.size == 1 + 64 and state.piece(0).has_failed(combination_of(truth))
}

test "a piece is due until it has used up its tries" {
  var state = disputed_state()
  expect state.next_to_try(1) == 0
  state.record(0, :failed(Guess { combination: combination_of("aXcd") }, state.piece(0).stamp()))
  expect state.next_to_try(1) is none and state.next_to_try(2) == 0
  state.exhaust()
  expect state.next_to_try(2) is none
}

test "a volunteer's reputation counts the verified pieces that it spoiled" {
  var state = disputed_state()
  expect state.reputations(state.piece(0)).spoiled_by("ann") == 0
  expect state.pieces.update(0, piece => mark_verified(edit piece, "abcd"))
  expect state.reputations(state.piece(0)).spoiled == Map.of_pairs([("ann", 1), ("bob", 0)])
}

test "zeros that were saved before the server knew of blanks no longer harm a reputation" {
  var state = disputed_state()
  expect state.add_letters("cy", "a.cd") == 4
  expect state.pieces.update(0, piece => mark_verified(edit piece, "abcd"))
  expect state.reputations(state.piece(0)).spoiled_by("cy") == 1

  expect state.set_blanks(0, 1, combination_of(".")) == 1
  expect state.reputations(state.piece(0)).spoiled
    == Map.of_pairs([("ann", 1), ("bob", 0), ("cy", 0)])
}

test "a large image is told of blanks in batches, and only once" {
  sizes = "size {100 * 1_024}\npiece-size 1024\nblock-size 1\n"
  var state = State {}
  expect state.adopt(manifest.parse(sizes + "{"0".repeat(64)}\n".repeat(100)))
  blanks = combination_of(".")
  expect state.set_blanks(0, 100, blanks) == 64 and state.set_blanks(64, 100, blanks) == 100
  for number in 0..100 { expect state.piece(number).blanks == blanks }

  revision = state.revision
  expect state.set_blanks(0, 100, blanks) == 100 and state.revision == revision
}

// The tests below break each of the rules on purpose, which the server never does.

// Returns the first rule that the edit breaks, or "" if it's allowed.
fn broken_rule(before: State, make_edit: fn(edit State)) -> Text {
  var after = copy before, tx = saved_state.fake_tx("", Moment.epoch())
  make_edit(edit after)
  saved_state.run_rules(before, after, edit tx)
  tx.broken_rule.map(broken => "{broken.text()}") else ""
}

fn broken_by_put(before: State, piece: Piece) -> Text {
  broken_rule(before, state => state.put_piece(0, piece))
}

test "a verified piece can get more copies, but can't be undone" {
  var before = disputed_state()
  unverified = before.piece(0)
  expect before.pieces.update(0, piece => mark_verified(edit piece, "abcd"))

  expect broken_rule(before, state => { _ = state.add_letters("cy", "YYYY") }) == ""
  expect broken_by_put(before, unverified) == "a verified piece is never altered"
  expect broken_rule(before, state => state.pieces.remove(0)) == "a piece keeps its checksum"
}

test "a failure can't be forgotten" {
  var before = disputed_state()
  untried = before.piece(0)
  expect before.pieces.update(
    0,
    piece => piece.record_failure(combination_of("aXcd"), piece.stamp()),
  )
  expect broken_by_put(before, untried) == "a failed combination is never forgotten"
}

test "a piece can't get its tries back without a new copy" {
  var before = disputed_state()
  before.record(0, :failed(Guess { combination: combination_of("aXcd") }, before.piece(0).stamp()))
  if each(true, false) { before.exhaust() }
  expect broken_rule(before, state => { _ = state.add_letters("cy", "a") }) == ""

  // This failure is remembered but not counted, since it was tried on fewer copies.
  var renewed = disputed_state().piece(0)
  renewed.record_failure(combination_of("aXcd"), piece_of("abcd", [("ann", "aXcd")]).stamp())
  expect broken_by_put(before, renewed) == "only a new copy renews a piece's tries"
}

const copies_rule = "a copy is never dropped, changed or renamed"

test "a copy can't be dropped, changed, moved or put under another name" {
  before = disputed_state()
  ann: (Str, Str) = ("ann", "aXcd")
  expect broken_by_put(before, piece_of("abcd", [ann, ("bob", "abcd"), ("cy", "a")])) == ""

  sent: List<(Str, Str)> = each(
    [ann],
    [ann, ("bob", "abc_")],
    [ann, ("bob", "aYcd")],
    [ann, ("bob", "bacd")],
    [ann, ("cy", "abcd")],
    [("bob", "aXcd"), ("ann", "abcd")],
  )
  expect broken_by_put(before, piece_of("abcd", sent)) == copies_rule
}

test "a piece that isn't verified can't get another checksum or size, or be removed" {
  before = adopted_state("abcd")
  checksum = before.piece(0).checksum

  expect broken_by_put(before, Piece(checksum, 4)) == ""
  expect broken_by_put(before, piece_of("aXcd", [])) == "a piece keeps its checksum"
  expect broken_by_put(before, Piece(checksum, each(3, 5))) == copies_rule
  expect broken_rule(before, state => state.pieces.remove(0)) == "a piece keeps its checksum"
}

test "a piece can't forget its blanks, or get others" {
  var before = adopted_state("abcd")
  var piece = before.piece(0)
  expect broken_rule(before, state => { _ = state.set_blanks(0, 1, combination_of(".")) }) == ""
  expect before.set_blanks(0, 1, combination_of(".")) == 1

  piece.set_blanks(combination_of(each("", "X")))
  expect broken_by_put(before, piece) == "a blank stays a blank"
}

test "a piece can't change without the output hearing of it" {
  before = disputed_state()
  var verified = before.piece(0)
  mark_verified(edit verified, "abcd")
  expect broken_by_put(before, verified) == ""
  expect broken_rule(before, state => state.pieces.put(0, verified))
    == "a change to a piece raises the revision"
}

test "a saved block can't be changed, and nor can the release" {
  key: VersionKey = (0, 0, combination_of("a")[0])
  before = disputed_state()
  rule = "a saved block is never changed or removed"
  expect broken_rule(before, state => state.versions.put(key, Contents { bytes: ['X'] })) == rule
  expect broken_rule(before, state => state.versions.remove(key)) == rule
  expect broken_rule(before, state => { state.release = none }) == "the data stays with one release"
}
