// Chooses which combination of a piece's copies to try next. Tries are limited, so the likeliest
// come first.
import ./manifest { Digest }
import ./pair
import ./piece { Combination, Piece }
import ./reputations { Reputations }
import ./runs
import ./versions {
  is_among, is_combination_of, present_versions, senders_of, Version, with_replaced,
}

// A guess at what's wrong with a piece. Where it says nothing, a block gets its leading version.
// Only a whole piece can take a blank over a real copy.
type Theory =
  | whole(Text)  // This volunteer sent every block, and even its blanks are right.
  | majority
  | reputation      // Those who spoiled other pieces are wrong here too, however many they are.
  | trust(Text)     // All that this volunteer sent is right.
  | distrust(Text)  // Whatever only this volunteer sent is wrong.

fn Theory.choose(self, versions: [Version]) -> Digest {
  claim any version in versions { version.digest == result }

  preferred = match self {
    :whole(name) => versions.find_where(version => version.senders.has(name))
    :majority => none
    :reputation => versions.find_min_by(version => (not version.is_real, version.spoiled))
    :trust(name) => versions.find_where(version => version.is_real and version.senders.has(name))
    :distrust(name) => versions.find_where(
      version => version.is_real and version.senders.any(other => other != name)
    )
  }

  versions[preferred else 0].digest
}

// A volunteer's whole piece comes first, so that no amount of bad copies can crowd out a good one.
fn theories(piece: Piece, reputations: Reputations) -> List<Theory> {
  cleanest_first = senders_of(piece).sorted_by(sender => reputations.spoiled_by(sender.name))
  var whole = List<Theory>(), partial = List<Theory>()
  for sender in cleanest_first {
    if sender.is_whole {
      whole.push(:whole(sender.name))
    } else {
      partial.push(:trust(sender.name))
    }
  }

  suspects = cleanest_first.reversed().map(sender => Theory.distrust(sender.name))
  whole + [Theory.majority, Theory.reputation] + partial + suspects
}

pub spec fn has_all_failed(piece: Piece) -> Bool {
  every combination: Combination {
    if is_combination_of(piece, combination) { piece.rules_out(combination) }
  }
}

pub data Guess { combination: Combination, is_of_runs: Bool = false }

// Even with this try, runs have had no more than half, unless the promise can't wait for it.
pub spec fn keeps_to_share(piece: Piece, guess: Guess, max_tries: Int) -> Bool {
  not guess.is_of_runs
    or 2 * (piece.run_failures + 1) <= max_tries
    or pair.overdue_mix(piece) == guess.combination
}

// Returns none if every combination has failed.
pub fn next_guess(piece: Piece, reputations: Reputations, max_tries: Size) -> Guess? {
  require piece.copies.all(block => not block.is_empty())

  // A combination that has already failed is never chosen again.
  claim if result is some(guess) { not piece.has_failed(guess.combination) }
  claim if result is some(guess) { is_combination_of(piece, guess.combination) }
  claim if result is some(guess) { keeps_to_share(piece, guess, max_tries) }

  // It only gives up when there's nothing left to try.
  claim if result is none { has_all_failed(piece) }
  claim terminates

  // This ignores the share for runs, which other guesses may have spent under a lower limit.
  if pair.overdue_mix(piece) is some(combination) { return Guess { combination, is_of_runs: true } }

  blocks = present_versions(piece, reputations, _ => true)
  for theory in theories(piece, reputations) {
    combination = blocks.map(versions => theory.choose(versions))
    if not piece.has_failed(combination) { return Guess { combination } }
  }

  has_share = piece.run_failures < max_tries / 2
  if has_share and guess_at_runs(piece, reputations, max_tries) is some(combination) {
    return Guess { combination, is_of_runs: true }
  }

  // A replaced copy may still be the truth. But a real one was taken back by its sender, so
  // unless it's in the pair, it doesn't get any of the tries that the others could use.
  combination = try (change_majority(piece, with_replaced(piece, blocks, only_blanks: true))
    else change_majority(piece, with_replaced(piece, blocks, only_blanks: false)))
  Guess { combination }
}

// Starts from each block's leading version, and tries fewer changes before more.
fn change_majority(piece: Piece, blocks: [List<Version>]) -> Combination? {
  claim terminates
  claim if result is some(combination) {
    not piece.has_failed(combination) and is_among(combination, blocks)
  }

  claim if result is none {
    every target: Combination {
      if is_among(target, blocks) { piece.rules_out(target) }
    }
  }

  majority = blocks.map(versions => versions[0].digest)
  disputes = disputes_in(blocks)
  for changes in 0..=disputes.size {
    invariant every target: Combination {
      if is_within(target, majority, disputes) and changes_for(target, disputes) < changes {
        piece.rules_out(target)
      }
    }

    if first_untried(piece, majority, disputes, changes) is some(combination) { return combination }
  }

  none
}

fn guess_at_runs(piece: Piece, reputations: Reputations, max_tries: Size) -> Combination? {
  claim terminates
  claim if result is some(combination) {
    not piece.has_failed(combination) and is_combination_of(piece, combination)
  }

  // Mixes that could become overdue under this limit come first, so that they stay within the
  // share. Otherwise everyone's runs are the better guess.
  if pair.find(piece, reputations) is some(two) {
    is_in_reach = two.mix_count() is some(mixes) and mixes < max_tries
    if is_in_reach and two.first_untried(piece) is some(mix) { return mix }
  }

  blocks = present_versions(piece, reputations, _ => true)
  runs.first_untried(piece, blocks, runs.runs_in(blocks))
}

// A block that has other versions than its leading one.
data Dispute { position: Size, alternatives: List<Digest>, lead: Int }

// The closest votes come first.
fn disputes_in(blocks: [List<Version>]) -> List<Dispute> {
  claim every dispute in result {
    dispute.position < blocks.size
      and blocks[dispute.position].size > 1
      and dispute.alternatives == blocks[dispute.position][1..].map(version => version.digest)
  }

  claim every position, versions in blocks {
    versions.size < 2 or any dispute in result { dispute.position == position }
  }

  var disputes = List<Dispute>()
  for position, versions in blocks {
    if versions.size < 2 { continue }
    disputes.push(Dispute {
      position,
      alternatives: versions[1..].map(version => version.digest),
      lead: versions[0].votes() - versions[1].votes(),
    })
  }

  disputes.sorted_by(dispute => dispute.lead)
}

// Whether `target` can be made from `base`, by taking alternatives in some of the disputes.
spec fn is_within(target: [Digest], base: [Digest], disputes: [Dispute]) -> Bool {
  target.size == base.size and every position, digest in target {
    digest == base[position] or any dispute in disputes {
      dispute.position == position and dispute.alternatives.has(digest)
    }
  }
}

// How many alternatives that takes.
spec fn changes_for(target: [Digest], disputes: [Dispute]) -> Int {
  disputes.count(
    dispute => dispute.position < target.size and dispute.alternatives.has(target[dispute.position])
  )
}

spec fn is_sought(target: [Digest], base: [Digest], disputes: [Dispute], changes: Int) -> Bool {
  is_within(target, base, disputes) and changes_for(target, disputes) == changes
}

// Looks among the combinations that differ from `base` in exactly `changes` of the disputes.
fn first_untried(piece: Piece, base: [Digest], disputes: [Dispute], changes: Size) -> Combination? {
  claim terminates
  claim if result is some(combination) { not piece.has_failed(combination) }
  claim if result is some(combination) { is_within(combination, base, disputes) }
  claim if result is none {
    every target: Combination {
      if is_sought(target, base, disputes, changes) { piece.rules_out(target) }
    }
  }

  if changes == 0 {
    return if piece.has_failed(base) { none } else { copy base }
  }

  var changed = copy base
  for at, dispute in disputes {
    // Whatever is left to try agrees with `base` in the earlier disputes.
    invariant changed == base and every target: Combination {
      if is_sought(target, base, disputes, changes) and not piece.rules_out(target) {
        changes_for(target, disputes[..at]) == 0
      }
    }

    for done, digest in dispute.alternatives {
      // Nor does it have one of the earlier alternatives in this one.
      invariant every target: Combination {
        if is_sought(target, base, disputes, changes) and not piece.rules_out(target) {
          every earlier in dispute.alternatives[..done] { target.get(dispute.position) != earlier }
        }
      }

      changed[dispute.position] = digest

      // allow(deep-input): a depth of n is reached only once 2^n - 1 combinations have failed.
      found = first_untried(piece, changed, disputes[at + 1..], changes - 1)
      if found is not none { return found }
    }

    changed[dispute.position] = base[dispute.position]
  }

  none
}
