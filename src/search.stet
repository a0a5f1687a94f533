// Chooses which combination of a piece's copies to try next. Tries are limited, so the likeliest
// come first.
import ./manifest { Digest }
import ./piece { BlockCopy, Combination, Piece }

// How many verified pieces each volunteer sent a bad block for. This only orders guesses.
pub data Reputations { spoiled: Map<Text, Size> = Map() }

pub fn Reputations.spoiled_by(self, volunteer: Str) -> Size { @spoiled.get(volunteer) else 0 }

// What one or more volunteers say that a block holds. `spoiled` is its cleanest sender's count.
data Version { digest: Digest, senders: List<Text>, spoiled: Size }

// Returns a block's versions, with the most senders first. The cleanest sender breaks a tie.
fn ranked_versions(copies: [BlockCopy], reputations: Reputations) -> List<Version> {
  var senders = Map<Digest, List<Text>>()
  for sent in copies { senders.get_or_insert(sent.digest, []).push(sent.volunteer) }

  versions = senders.map((digest, names) => {
    spoiled = names.map(name => reputations.spoiled_by(name)).min() else panic("it has a sender")
    Version { digest, senders: names, spoiled }
  })

  versions.sorted_by(version => (-version.senders.size, version.spoiled))
}

// A guess at what's wrong with a piece. Where it says nothing, a block gets its leading version.
type Theory =
  | majority
  | reputation      // Those who spoiled other pieces are wrong here too, however many they are.
  | trust(Text)     // All that this volunteer sent is right.
  | distrust(Text)  // Whatever only this volunteer sent is wrong.

fn Theory.choose(self, versions: [Version]) -> Digest {
  preferred = match self {
    :majority => none
    :reputation => versions.find_min_by(version => version.spoiled)
    :trust(name) => versions.find_where(version => version.senders.has(name))
    :distrust(name) => versions.find_where(version => version.senders.any(other => other != name))
  }

  versions[preferred else 0].digest
}

// A volunteer's whole piece comes first, so that no amount of bad copies can crowd out a good one.
fn theories(piece: Piece, reputations: Reputations) -> List<Theory> {
  var blocks_sent = Map<Text, Int>()
  for block in piece.copies {
    for sent in block { blocks_sent.increment(sent.volunteer) }
  }

  cleanest_first = blocks_sent.keys().sorted_by(name => reputations.spoiled_by(name))
  var whole = List<Theory>(), partial = List<Theory>()
  for name in cleanest_first {
    edit group = if blocks_sent.get(name) == piece.copies.size { whole } else { partial }
    group.push(:trust(name))
  }

  suspects = cleanest_first.reversed().map(name => Theory.distrust(name))
  whole + [Theory.majority, Theory.reputation] + partial + suspects
}

// Returns none if every combination has failed.
pub fn next_combination(piece: Piece, reputations: Reputations) -> Combination? {
  require piece.copies.all(block => not block.is_empty())

  // A combination that has already failed is never chosen again.
  claim if result is some(combination) { not piece.has_failed(combination) }

  blocks = piece.copies.map(copies => ranked_versions(copies, reputations))
  for theory in theories(piece, reputations) {
    combination = blocks.map(versions => theory.choose(versions))
    if not piece.has_failed(combination) { return combination }
  }

  majority = blocks.map(versions => versions[0].digest)
  disputes = disputes_in(blocks)
  for changes in 1..=disputes.size {
    if first_untried(piece, majority, disputes, changes) is some(combination) { return combination }
  }

  none
}

// A block that has other versions than its leading one.
data Dispute { position: Size, alternatives: List<Digest>, lead: Int }

// The closest votes come first.
fn disputes_in(blocks: [List<Version>]) -> List<Dispute> {
  var disputes = List<Dispute>()
  for position, versions in blocks {
    if versions.size < 2 { continue }
    disputes.push(Dispute {
      position,
      alternatives: versions[1..].map(version => version.digest),
      lead: versions[0].senders.size - versions[1].senders.size,
    })
  }

  disputes.sorted_by(dispute => dispute.lead)
}

// Looks among the combinations that differ from `base` in exactly `changes` of the disputes.
fn first_untried(piece: Piece, base: [Digest], disputes: [Dispute], changes: Size) -> Combination? {
  claim terminates
  claim if result is some(combination) { not piece.has_failed(combination) }

  if changes == 0 {
    return if piece.has_failed(base) { none } else { copy base }
  }

  var changed = copy base
  for at, dispute in disputes {
    for digest in dispute.alternatives {
      changed[dispute.position] = digest

      // allow(deep-input): a depth of n is reached only once 2^n - 1 combinations have failed.
      found = first_untried(piece, changed, disputes[at + 1..], changes - 1)
      if found is not none { return found }
    }

    changed[dispute.position] = base[dispute.position]
  }

  none
}
