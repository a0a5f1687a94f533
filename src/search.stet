// Chooses which combination of a piece's copies to try next. Tries are limited, so the likeliest
// come first.
import ./manifest { Digest }
import ./pair
import ./piece { Combination, Piece }
import ./runs

// How many verified pieces each volunteer sent a bad block for. This only orders guesses.
pub data Reputations { spoiled: Map<Text, Size> = Map() }

pub fn Reputations.spoiled_by(self, volunteer: Str) -> Size { @spoiled.get(volunteer) else 0 }

// What one or more volunteers say that a block holds. `spoiled` is its cleanest sender's count.
pub data Version { digest: Digest, senders: List<Text>, spoiled: Size, is_real: Bool }

pub fn Version.votes(self) -> Size {
  if @is_real { @senders.size } else { 0 }
}

// A replaced copy has no senders, and so no votes.
pub fn replaced_version(piece: Piece, digest: Digest) -> Version {
  Version { digest, senders: [], spoiled: 0, is_real: not piece.is_blank(digest) }
}

// Returns a block's present versions, with the most votes first. The cleanest sender breaks a tie.
fn ranked_versions(
  piece: Piece,
  position: Size,
  reputations: Reputations,
  is_included: fn(Str) -> Bool,
) -> List<Version> {
  claim every at, sent in piece.copies[position] {
    if is_included(sent.volunteer) and piece.is_present(position, at) {
      any version in result { version.digest == sent.digest }
    }
  }

  claim every version in result {
    any sent in piece.copies[position] { sent.digest == version.digest }
  }

  var senders = Map<Digest, List<Text>>()
  for at, sent in piece.copies[position] {
    invariant every done, earlier in piece.copies[position][..at] {
      if is_included(earlier.volunteer) and piece.is_present(position, done) {
        senders.has(earlier.digest)
      }
    }

    invariant every digest, _ in senders {
      any earlier in piece.copies[position] { earlier.digest == digest }
    }

    if is_included(sent.volunteer) and piece.is_present(position, at) {
      senders.get_or_insert(sent.digest, []).push(sent.volunteer)
    }
  }

  versions = senders.map((digest, names) => {
    spoiled = names.map(name => reputations.spoiled_by(name)).min() else panic("it has a sender")
    Version { digest, senders: names, spoiled, is_real: not piece.is_blank(digest) }
  })

  versions.sorted_by(version => (-version.votes(), version.spoiled))
}

// A guess at what's wrong with a piece. Where it says nothing, a block gets its leading version.
// Only a whole piece can take a blank over a real copy.
type Theory =
  | whole(Text)  // This volunteer sent every block, and even its blanks are right.
  | majority
  | reputation      // Those who spoiled other pieces are wrong here too, however many they are.
  | trust(Text)     // All that this volunteer sent is right.
  | distrust(Text)  // Whatever only this volunteer sent is wrong.

fn Theory.choose(self, versions: [Version]) -> Digest {
  claim any version in versions { version.digest == result }

  preferred = match self {
    :whole(name) => versions.find_where(version => version.senders.has(name))
    :majority => none
    :reputation => versions.find_min_by(version => (not version.is_real, version.spoiled))
    :trust(name) => versions.find_where(version => version.is_real and version.senders.has(name))
    :distrust(name) => versions.find_where(
      version => version.is_real and version.senders.any(other => other != name)
    )
  }

  versions[preferred else 0].digest
}

pub fn blocks_sent(piece: Piece) -> Map<Text, Int> {
  var counts = Map<Text, Int>()
  for position, block in piece.copies {
    for at, sent in block {
      if piece.is_present(position, at) { counts.increment(sent.volunteer) }
    }
  }

  counts
}

// A volunteer's whole piece comes first, so that no amount of bad copies can crowd out a good one.
fn theories(piece: Piece, reputations: Reputations) -> List<Theory> {
  counts = blocks_sent(piece)
  cleanest_first = counts.keys().sorted_by(name => reputations.spoiled_by(name))
  var whole = List<Theory>(), partial = List<Theory>()
  for name in cleanest_first {
    if counts.get(name) == piece.copies.size {
      whole.push(:whole(name))
    } else {
      partial.push(:trust(name))
    }
  }

  suspects = cleanest_first.reversed().map(name => Theory.distrust(name))
  whole + [Theory.majority, Theory.reputation] + partial + suspects
}

// Whether the combination has one of the copies that were sent for each of the piece's blocks.
pub spec fn is_combination_of(piece: Piece, combination: [Digest]) -> Bool {
  combination.size == piece.copies.size and every position, digest in combination {
    any sent in piece.copies[position] { sent.digest == digest }
  }
}

// Whether each of the piece's blocks has a list of versions, all of which were sent for it.
pub spec fn were_sent(piece: Piece, blocks: [List<Version>]) -> Bool {
  blocks.size == piece.copies.size and every position, versions in blocks {
    every version in versions {
      any sent in piece.copies[position] { sent.digest == version.digest }
    }
  }
}

pub spec fn has_all_failed(piece: Piece) -> Bool {
  every combination: Combination {
    if is_combination_of(piece, combination) { piece.rules_out(combination) }
  }
}

pub data Guess { combination: Combination, is_of_runs: Bool = false }

// Even with this try, runs have had no more than half, unless the promise can't wait for it.
pub spec fn keeps_to_share(piece: Piece, guess: Guess, max_tries: Int) -> Bool {
  not guess.is_of_runs
    or 2 * (piece.run_failures + 1) <= max_tries
    or pair.overdue_mix(piece) == guess.combination
}

// Returns none if every combination has failed.
pub fn next_guess(piece: Piece, reputations: Reputations, max_tries: Size) -> Guess? {
  require piece.copies.all(block => not block.is_empty())

  // A combination that has already failed is never chosen again.
  claim if result is some(guess) { not piece.has_failed(guess.combination) }
  claim if result is some(guess) { is_combination_of(piece, guess.combination) }
  claim if result is some(guess) { keeps_to_share(piece, guess, max_tries) }

  // It only gives up when there's nothing left to try.
  claim if result is none { has_all_failed(piece) }
  claim terminates

  // This ignores the share for runs, which other guesses may have spent under a lower limit.
  if pair.overdue_mix(piece) is some(combination) { return Guess { combination, is_of_runs: true } }

  blocks = present_versions(piece, reputations, _ => true)
  for theory in theories(piece, reputations) {
    combination = blocks.map(versions => theory.choose(versions))
    if not piece.has_failed(combination) { return Guess { combination } }
  }

  has_share = piece.run_failures < max_tries / 2
  if has_share and guess_at_runs(piece, reputations, max_tries) is some(combination) {
    return Guess { combination, is_of_runs: true }
  }

  // A replaced copy may still be the truth. But a real one was taken back by its sender, so
  // unless it's in the pair, it doesn't get any of the tries that the others could use.
  combination = try (change_majority(piece, with_replaced(piece, blocks, only_blanks: true))
    else change_majority(piece, with_replaced(piece, blocks, only_blanks: false)))
  Guess { combination }
}

// Adds the versions that are nobody's present copy. They come last.
fn with_replaced(
  piece: Piece,
  take blocks: List<List<Version>>,
  only_blanks: Bool,
) -> List<List<Version>> {
  proved require were_sent(piece, blocks)

  claim were_sent(piece, result)
  claim if not only_blanks {
    every position, copies in piece.copies {
      every sent in copies {
        any version in result[position] { version.digest == sent.digest }
      }
    }
  }

  for position, copies in piece.copies {
    for sent in copies {
      if only_blanks and not piece.is_blank(sent.digest) { continue }
      if blocks[position].any(version => version.digest == sent.digest) { continue }
      blocks[position].push(replaced_version(piece, sent.digest))
    }
  }

  blocks
}

// Starts from each block's leading version, and tries fewer changes before more.
fn change_majority(piece: Piece, blocks: [List<Version>]) -> Combination? {
  claim terminates
  claim if result is some(combination) {
    not piece.has_failed(combination) and runs.is_among(combination, blocks)
  }

  claim if result is none {
    every target: Combination {
      if runs.is_among(target, blocks) { piece.rules_out(target) }
    }
  }

  majority = blocks.map(versions => versions[0].digest)
  disputes = disputes_in(blocks)
  for changes in 0..=disputes.size {
    invariant every target: Combination {
      if is_within(target, majority, disputes) and changes_for(target, disputes) < changes {
        piece.rules_out(target)
      }
    }

    if first_untried(piece, majority, disputes, changes) is some(combination) { return combination }
  }

  none
}

fn guess_at_runs(piece: Piece, reputations: Reputations, max_tries: Size) -> Combination? {
  claim terminates
  claim if result is some(combination) {
    not piece.has_failed(combination) and is_combination_of(piece, combination)
  }

  // Mixes that could become overdue under this limit come first, so that they stay within the
  // share. Otherwise everyone's runs are the better guess.
  if pair.find(piece, reputations) is some(two) {
    is_in_reach = two.mix_count() is some(mixes) and mixes < max_tries
    if is_in_reach and two.first_untried(piece) is some(mix) { return mix }
  }

  blocks = present_versions(piece, reputations, _ => true)
  runs.first_untried(piece, blocks, runs.runs_in(blocks))
}

// Returns each block's versions, among the present copies of the volunteers who are included.
pub fn present_versions(
  piece: Piece,
  reputations: Reputations,
  is_included: fn(Str) -> Bool,
) -> List<List<Version>> {
  List.filled_by(
    piece.copies.size,
    position => ranked_versions(piece, position, reputations, is_included),
  )
}

// A block that has other versions than its leading one.
data Dispute { position: Size, alternatives: List<Digest>, lead: Int }

// The closest votes come first.
fn disputes_in(blocks: [List<Version>]) -> List<Dispute> {
  claim every dispute in result {
    dispute.position < blocks.size
      and blocks[dispute.position].size > 1
      and dispute.alternatives == blocks[dispute.position][1..].map(version => version.digest)
  }

  claim every position, versions in blocks {
    versions.size < 2 or any dispute in result { dispute.position == position }
  }

  var disputes = List<Dispute>()
  for position, versions in blocks {
    if versions.size < 2 { continue }
    disputes.push(Dispute {
      position,
      alternatives: versions[1..].map(version => version.digest),
      lead: versions[0].votes() - versions[1].votes(),
    })
  }

  disputes.sorted_by(dispute => dispute.lead)
}

// Whether `target` can be made from `base`, by taking alternatives in some of the disputes.
spec fn is_within(target: [Digest], base: [Digest], disputes: [Dispute]) -> Bool {
  target.size == base.size and every position, digest in target {
    digest == base[position] or any dispute in disputes {
      dispute.position == position and dispute.alternatives.has(digest)
    }
  }
}

// How many alternatives that takes.
spec fn changes_for(target: [Digest], disputes: [Dispute]) -> Int {
  disputes.count(
    dispute => dispute.position < target.size and dispute.alternatives.has(target[dispute.position])
  )
}

spec fn is_sought(target: [Digest], base: [Digest], disputes: [Dispute], changes: Int) -> Bool {
  is_within(target, base, disputes) and changes_for(target, disputes) == changes
}

// Looks among the combinations that differ from `base` in exactly `changes` of the disputes.
fn first_untried(piece: Piece, base: [Digest], disputes: [Dispute], changes: Size) -> Combination? {
  claim terminates
  claim if result is some(combination) { not piece.has_failed(combination) }
  claim if result is some(combination) { is_within(combination, base, disputes) }
  claim if result is none {
    every target: Combination {
      if is_sought(target, base, disputes, changes) { piece.rules_out(target) }
    }
  }

  if changes == 0 {
    return if piece.has_failed(base) { none } else { copy base }
  }

  var changed = copy base
  for at, dispute in disputes {
    // Whatever is left to try agrees with `base` in the earlier disputes.
    invariant changed == base and every target: Combination {
      if is_sought(target, base, disputes, changes) and not piece.rules_out(target) {
        changes_for(target, disputes[..at]) == 0
      }
    }

    for done, digest in dispute.alternatives {
      // Nor does it have one of the earlier alternatives in this one.
      invariant every target: Combination {
        if is_sought(target, base, disputes, changes) and not piece.rules_out(target) {
          every earlier in dispute.alternatives[..done] { target.get(dispute.position) != earlier }
        }
      }

      changed[dispute.position] = digest

      // allow(deep-input): a depth of n is reached only once 2^n - 1 combinations have failed.
      found = first_untried(piece, changed, disputes[at + 1..], changes - 1)
      if found is not none { return found }
    }

    changed[dispute.position] = base[dispute.position]
  }

  none
}
