// The last guesses at a piece, which change the majority's version in ever more of its blocks. In
// the end they reach every combination.
import ./manifest { Digest }
import ./piece { Combination, Piece }
import ./versions { is_among, Version }

// Starts from each block's leading version, and tries fewer changes before more.
pub fn next_change(piece: Piece, blocks: [List<Version>]) -> Combination? {
  claim terminates
  claim if result is some(combination) {
    not piece.has_failed(combination) and is_among(combination, blocks)
  }

  claim if result is none {
    every target: Combination {
      if is_among(target, blocks) { piece.rules_out(target) }
    }
  }

  majority = blocks.map(versions => versions[0].digest)
  disputes = disputes_in(blocks)
  for changes in 0..=disputes.size {
    invariant every target: Combination {
      if is_within(target, majority, disputes) and changes_for(target, disputes) < changes {
        piece.rules_out(target)
      }
    }

    if with_alternatives(piece, majority, disputes, changes) is some(combination) {
      return combination
    }
  }

  none
}

// A block that has other versions than its leading one.
data Dispute { position: Size, alternatives: List<Digest>, lead: Int }

// The closest votes come first.
fn disputes_in(blocks: [List<Version>]) -> List<Dispute> {
  claim every dispute in result {
    dispute.position < blocks.size
      and blocks[dispute.position].size > 1
      and dispute.alternatives == blocks[dispute.position][1..].map(version => version.digest)
  }

  claim every position, versions in blocks {
    versions.size < 2 or any dispute in result { dispute.position == position }
  }

  var disputes = List<Dispute>()
  for position, versions in blocks {
    if versions.size < 2 { continue }
    disputes.push(Dispute {
      position,
      alternatives: versions[1..].map(version => version.digest),
      lead: versions[0].votes() - versions[1].votes(),
    })
  }

  disputes.sorted_by(dispute => dispute.lead)
}

// Whether `target` can be made from `base`, by taking alternatives in some of the disputes.
spec fn is_within(target: [Digest], base: [Digest], disputes: [Dispute]) -> Bool {
  target.size == base.size and every position, digest in target {
    digest == base[position] or any dispute in disputes {
      dispute.position == position and dispute.alternatives.has(digest)
    }
  }
}

// How many alternatives that takes.
spec fn changes_for(target: [Digest], disputes: [Dispute]) -> Int {
  disputes.count(
    dispute => dispute.position < target.size and dispute.alternatives.has(target[dispute.position])
  )
}

spec fn is_sought(target: [Digest], base: [Digest], disputes: [Dispute], changes: Int) -> Bool {
  is_within(target, base, disputes) and changes_for(target, disputes) == changes
}

// Looks among the combinations that differ from `base` in exactly `changes` of the disputes.
fn with_alternatives(
  piece: Piece,
  base: [Digest],
  disputes: [Dispute],
  changes: Size,
) -> Combination? {
  claim terminates
  claim if result is some(combination) { not piece.has_failed(combination) }
  claim if result is some(combination) { is_within(combination, base, disputes) }
  claim if result is none {
    every target: Combination {
      if is_sought(target, base, disputes, changes) { piece.rules_out(target) }
    }
  }

  if changes == 0 {
    return if piece.has_failed(base) { none } else { copy base }
  }

  var changed = copy base
  for at, dispute in disputes {
    // Whatever is left to try agrees with `base` in the earlier disputes.
    invariant changed == base and every target: Combination {
      if is_sought(target, base, disputes, changes) and not piece.rules_out(target) {
        changes_for(target, disputes[..at]) == 0
      }
    }

    for done, digest in dispute.alternatives {
      // Nor does it have one of the earlier alternatives in this one.
      invariant every target: Combination {
        if is_sought(target, base, disputes, changes) and not piece.rules_out(target) {
          every earlier in dispute.alternatives[..done] { target.get(dispute.position) != earlier }
        }
      }

      changed[dispute.position] = digest

      // allow(deep-input): a depth of n is reached only once 2^n - 1 combinations have failed.
      found = with_alternatives(piece, changed, disputes[at + 1..], changes - 1)
      if found is not none { return found }
    }

    changed[dispute.position] = base[dispute.position]
  }

  none
}
