// Groups a piece's copies into the versions of each block, which every kind of guess chooses among.
import ./manifest { Digest }
import ./piece { Piece }
import ./reputations { Reputations }

// What one or more volunteers say that a block holds. `spoiled` is its cleanest sender's count.
pub data Version { digest: Digest, senders: List<Text>, spoiled: Size, is_real: Bool }

pub fn Version.votes(self) -> Size {
  if @is_real { @senders.size } else { 0 }
}

// A replaced copy has no senders, and so no votes.
pub fn replaced_version(piece: Piece, digest: Digest) -> Version {
  Version { digest, senders: [], spoiled: 0, is_real: not piece.is_blank(digest) }
}

// Returns each block's versions, among the present copies of the volunteers who are included.
pub fn present_versions(
  piece: Piece,
  reputations: Reputations,
  is_included: fn(Str) -> Bool,
) -> List<List<Version>> {
  List.filled_by(
    piece.copies.size,
    position => ranked_versions(piece, position, reputations, is_included),
  )
}

// Returns a block's present versions, with the most votes first. The cleanest sender breaks a tie.
fn ranked_versions(
  piece: Piece,
  position: Size,
  reputations: Reputations,
  is_included: fn(Str) -> Bool,
) -> List<Version> {
  claim every at, sent in piece.copies[position] {
    if is_included(sent.volunteer) and piece.is_present(position, at) {
      any version in result { version.digest == sent.digest }
    }
  }

  claim every version in result {
    any sent in piece.copies[position] { sent.digest == version.digest }
  }

  var senders = Map<Digest, List<Text>>()
  for at, sent in piece.copies[position] {
    invariant every done, earlier in piece.copies[position][..at] {
      if is_included(earlier.volunteer) and piece.is_present(position, done) {
        senders.has(earlier.digest)
      }
    }

    invariant every digest, _ in senders {
      any earlier in piece.copies[position] { earlier.digest == digest }
    }

    if is_included(sent.volunteer) and piece.is_present(position, at) {
      senders.get_or_insert(sent.digest, []).push(sent.volunteer)
    }
  }

  versions = senders.map((digest, names) => {
    spoiled = names.map(name => reputations.spoiled_by(name)).min() else panic("it has a sender")
    Version { digest, senders: names, spoiled, is_real: not piece.is_blank(digest) }
  })

  versions.sorted_by(version => (-version.votes(), version.spoiled))
}

// Adds the versions that are nobody's present copy. They come last.
pub fn with_replaced(
  piece: Piece,
  take blocks: List<List<Version>>,
  only_blanks: Bool,
) -> List<List<Version>> {
  proved require were_sent(piece, blocks)

  claim were_sent(piece, result)
  claim if not only_blanks {
    every position, copies in piece.copies {
      every sent in copies {
        any version in result[position] { version.digest == sent.digest }
      }
    }
  }

  for position, copies in piece.copies {
    for sent in copies {
      if only_blanks and not piece.is_blank(sent.digest) { continue }
      if blocks[position].any(version => version.digest == sent.digest) { continue }
      blocks[position].push(replaced_version(piece, sent.digest))
    }
  }

  blocks
}

// ## Senders

// Someone who has sent copies for a piece. `is_whole` says that it has sent every block.
pub data Sender { name: Text, is_whole: Bool }

// They're in the order of their first present copies in the piece.
pub fn senders_of(piece: Piece) -> List<Sender> {
  var counts = Map<Text, Int>()
  for position, block in piece.copies {
    for at, sent in block {
      if piece.is_present(position, at) { counts.increment(sent.volunteer) }
    }
  }

  counts.map((name, count) => Sender { name, is_whole: count == piece.copies.size })
}

// ## Terms for claims

// Whether the combination has one of the copies that were sent for each of the piece's blocks.
pub spec fn is_combination_of(piece: Piece, combination: [Digest]) -> Bool {
  combination.size == piece.copies.size and every position, digest in combination {
    any sent in piece.copies[position] { sent.digest == digest }
  }
}

// Whether each of the piece's blocks has a list of versions, all of which were sent for it.
pub spec fn were_sent(piece: Piece, blocks: [List<Version>]) -> Bool {
  blocks.size == piece.copies.size and every position, versions in blocks {
    every version in versions {
      any sent in piece.copies[position] { sent.digest == version.digest }
    }
  }
}

pub spec fn is_among(combination: [Digest], blocks: [List<Version>]) -> Bool {
  combination.size == blocks.size and every position, digest in combination {
    any version in blocks[position] { version.digest == digest }
  }
}
