// README.md promises to recover a piece from two whole copies, if each run is right in one of them.
// This finds those two and mixes them by themselves, since other copies would split their runs.
import ./manifest { Digest }
import ./piece { Combination, Piece, Tries }
import ./reputations { Reputations }
import ./runs { Run }
import ./versions { Version }

pub type Pair { blocks: List<List<Version>>, runs: List<Run> }

pub fn find(piece: Piece, reputations: Reputations) -> Pair? {
  claim terminates
  claim if result is some(pair) { versions.were_sent(piece, pair.blocks) }

  names = whole_senders(piece)
  blocks = if names is [only] {
    both_readings(piece, reputations, only)
  } else {
    (one, other) = try closest_two(piece, names.map(name => present_copy(piece, name)))
    versions.present_versions(
      piece,
      reputations,
      name => name == names[one] or name == names[other],
    )
  }

  Pair { blocks, runs: runs.runs_in(blocks) }
}

// Returns the volunteer's present copy of each block, and its first one if that differs.
fn both_readings(piece: Piece, reputations: Reputations, volunteer: Str) -> List<List<Version>> {
  claim versions.were_sent(piece, result)

  var blocks = versions.present_versions(piece, reputations, name => name == volunteer)
  for position, copies in piece.copies {
    first =
      copies.first_where(sent => sent.volunteer == volunteer) else panic("it sent the whole piece")
    if blocks[position].any(version => version.digest == first.digest) { continue }
    blocks[position].push(versions.replaced_version(piece, first.digest))
  }

  blocks
}

// They're sorted, so that the same present copies always have the same pair, even in a tie.
fn whole_senders(piece: Piece) -> List<Text> {
  versions.senders_of(piece).filter(sender => sender.is_whole).map(sender => sender.name).sorted()
}

fn present_copy(piece: Piece, volunteer: Str) -> Combination {
  List.filled_by(piece.copies.size, position => {
    piece.present_from(volunteer, position) else panic("it sent the whole piece")
  })
}

// Returns the places of the two copies that have the same real bytes in the most blocks.
fn closest_two(piece: Piece, copies: [Combination]) -> (Size, Size)? {
  claim (result is none) == (copies.size < 2)
  claim if result is some((one, other)) {
    other < one < copies.size and every a in 0..copies.size {
      every b in 0..a {
        same_real_blocks(piece, copies[a], copies[b])
          <= same_real_blocks(piece, copies[one], copies[other])
      }
    }
  }

  var places = List<(Size, Size)>()
  for one in 0..copies.size {
    invariant every place in places { place.1 < place.0 < one }
    invariant every a in 0..one {
      every b in 0..a { places.has((a, b)) }
    }

    for other in 0..one { places.push((one, other)) }
  }

  places.max_by(((one, other)) => agreement(piece, copies[one], copies[other]))
}

// Blanks don't count, or two unfinished downloads would agree best of all.
fn agreement(piece: Piece, one: [Digest], other: [Digest]) -> Size {
  claim result == same_real_blocks(piece, one, other)

  var count: Size = 0
  for position, digest in one {
    if digest == other[position] and not piece.is_blank(digest) { count += 1 }
  }

  count
}

spec fn same_real_blocks(piece: Piece, one: [Digest], other: [Digest]) -> Int {
  range_list(0, one.size).count(at => other.get(at) == one[at] and not piece.blanks.has(one[at]))
}

// How many ways there are to take each run from one of the two. It's none if that overflows.
fn Pair.mix_count(self) -> Int? { 2.checked_pow(@runs.size) }

pub fn Pair.next_mix(self, piece: Piece) -> Combination? { runs.next_choice(piece, @blocks, @runs) }

// ## When mixes go first
// The promise allows twice as many tries as there are mixes. Other guesses could use them all up,
// since they change with reputations. So mixes go first in two cases, which are early and overdue.

// Returns a mix to try ahead of other guesses at runs, if mixes could become overdue under this
// limit. That keeps them within the runs' share. Otherwise everyone's runs are the better guess.
pub fn early_mix(piece: Piece, reputations: Reputations, max_tries: Size) -> Combination? {
  claim terminates
  claim if result is some(mix) {
    not piece.has_failed(mix) and versions.is_combination_of(piece, mix)
  }

  pair = try find(piece, reputations)
  mixes = try pair.mix_count()
  if mixes < max_tries { pair.next_mix(piece) } else { none }
}

// Returns a mix to try ahead of every other guess, once those that are untried need all that's left
// of the promise's tries.
pub fn overdue_mix(piece: Piece) -> Combination? {
  claim terminates
  claim if result is some(mix) {
    not piece.has_failed(mix) and versions.is_combination_of(piece, mix)
  }

  :searching(Tries { used, .. }) = piece.progress else return none
  if used == 0 { return none }  // Most pieces pass at once, and needn't pay for finding a pair.

  // Reputations only put mixes in order, and now there are tries for them all, in any order.
  unranked = Reputations {}

  // Earlier copies that have lent their tries may come back, and then the promise is about them.
  pair = try if piece.lender() is some(lender) {
    find(lender, unranked)
  } else {
    find(piece, unranked)
  }

  mixes = try pair.mix_count()

  // Testing `used` first saves counting a vast number of mixes.
  is_overdue =
    used >= mixes and used + runs.untried_count(piece, pair.blocks, pair.runs) >= 2 * mixes
  if is_overdue { pair.next_mix(piece) } else { none }
}
