// Decides which blocks of a piece to ask a volunteer for.
import ./piece { BlockCopy, Piece }
import ./search { Reputations }

// Why the server might want another copy of a block in a failed piece. The highest rank goes first.
// Only real copies are counted.
table Doubt   | rank: Int {
  blank       | 5  // There are only blanks.
  disputed    | 4  // Two versions are tied.
  tainted     | 3  // The only copy is from a volunteer who has spoiled another piece.
  unconfirmed | 2  // There's only one copy.
  confirmed   | 1  // One version has won a vote, though its senders may share the same damage.
}

// This runs for every block that a waiting caller holds, so it allocates nothing.
fn doubt_about(piece: Piece, position: Size, reputations: Reputations) -> Doubt {
  first =
    piece.copies[position].first_where(sent => not piece.is_blank(sent.digest)) else return :blank
  if real_count(piece, position) > 1 {
    return if is_tied(piece, position) { :disputed } else { :confirmed }
  }

  if reputations.spoiled_by(first.volunteer) > 0 { :tainted } else { :unconfirmed }
}

fn real_count(piece: Piece, position: Size) -> Size {
  piece.copies[position].count(sent => not piece.is_blank(sent.digest))
}

fn is_tied(piece: Piece, position: Size) -> Bool {
  copies = piece.copies[position]
  leader = copies.max_by(sent => votes_for(piece, sent, copies)) else return false
  most_votes = votes_for(piece, leader, copies)
  copies.any(sent => sent.digest != leader.digest and votes_for(piece, sent, copies) == most_votes)
}

fn votes_for(piece: Piece, sent: BlockCopy, copies: [BlockCopy]) -> Size {
  if piece.is_blank(sent.digest) { 0 } else { copies.count(other => other.digest == sent.digest) }
}

// A new copy gets one try before any more are fetched, since that's usually all it takes.
pub fn awaits_try(piece: Piece) -> Bool { piece.progress is :searching(0) }

// Returns positions in the piece, out of the `held` ones that the volunteer can supply. Those with
// the fewest real copies come first, or a crowd of callers would all be asked for the same few.
pub fn wanted(piece: Piece, volunteer: Str, held: [Size], reputations: Reputations) -> List<Size> {
  // While the piece is failing, a volunteer is only let go once it has sent real bytes for every
  // block that it holds. So a blank never shuts it out.
  claim if result.is_empty() and piece.progress is :exhausted | :searching(1..) {
    has_sent_real(piece, volunteer, held)
  }

  if piece.is_verified() or awaits_try(piece) { return [] }
  if piece.progress is :gathering { return held.filter(at => piece.copies[at].is_empty()) }

  var most_doubted = List<Size>(), top_rank = 0
  for at, position in held {
    invariant if most_doubted.is_empty() {
      top_rank == 0 and has_sent_real(piece, volunteer, held[..at])
    }

    if piece.has_real_copy_from(volunteer, position) { continue }
    rank = doubt_about(piece, position, reputations).rank
    if rank < top_rank { continue }

    if rank > top_rank { most_doubted.clear() }
    top_rank = rank
    most_doubted.push(position)
  }

  most_doubted.sorted_by(position => real_count(piece, position))
}

spec fn has_sent_real(piece: Piece, volunteer: Str, positions: [Size]) -> Bool {
  every position in positions {
    piece.copies.get(position) is some(copies) and any sent in copies {
      sent.volunteer == volunteer and not piece.blanks.has(sent.digest)
    }
  }
}
