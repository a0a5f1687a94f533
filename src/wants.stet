// Decides which blocks of a piece to ask a volunteer for.
import ./piece { BlockCopy, latest_from, Piece, Tries }
import ./reputations { Reputations }

// Why the server might want another copy of a block in a failed piece. The highest rank goes first.
// Only present, real copies are counted.
table Doubt   | rank: Int {
  blank       | 5  // There are only blanks.
  disputed    | 4  // Two versions are tied.
  tainted     | 3  // The only copy is from a volunteer who has spoiled another piece.
  unconfirmed | 2  // There's only one copy.
  confirmed   | 1  // One version has won a vote, though its senders may share the same damage.
}

// This runs for every block that a waiting caller holds, so it reuses one list.
fn find_voters(piece: Piece, position: Size, edit voters: List<Size>) {
  voters.clear()
  for at in 0..piece.copies[position].size {
    if piece.has_vote(position, at) { voters.push(at) }
  }
}

// `voters` says which of the block's copies have a vote.
fn doubt_about(copies: [BlockCopy], voters: [Size], reputations: Reputations) -> Doubt {
  first = voters.first() else return :blank
  if voters.size > 1 {
    return if is_tied(copies, voters) { :disputed } else { :confirmed }
  }

  if reputations.spoiled_by(copies[first].volunteer) > 0 { :tainted } else { :unconfirmed }
}

fn is_tied(copies: [BlockCopy], voters: [Size]) -> Bool {
  leader = voters.max_by(at => votes_for(copies[at], copies, voters)) else return false
  most_votes = votes_for(copies[leader], copies, voters)
  voters.any(at => {
    copies[at].digest != copies[leader].digest
      and votes_for(copies[at], copies, voters) == most_votes
  })
}

fn votes_for(sent: BlockCopy, copies: [BlockCopy], voters: [Size]) -> Size {
  voters.count(at => copies[at].digest == sent.digest)
}

// A new copy gets one try before any more are fetched, since that's usually all it takes.
pub fn awaits_try(piece: Piece) -> Bool { piece.progress is :searching(tries) and tries.used == 0 }

// Returns positions in the piece, out of the `held` ones that the volunteer can supply. Those with
// the fewest real copies come first, or a crowd of callers would all be asked for the same few.
pub fn wanted(
  piece: Piece,
  volunteer: Str,
  held: [Size],
  reputations: Reputations,
  may_correct: Bool = false,
) -> List<Size> {
  // While the piece is failing, a volunteer is only let go once its present copy of every block
  // that it holds is real. So a blank never shuts it out, and after AGAIN, nothing does.
  claim if result.is_empty()
      and piece.progress is :exhausted | :searching(Tries { used: 1.., .. }) {
    if may_correct { held.is_empty() } else { has_sent_real(piece, volunteer, held) }
  }

  if piece.is_verified() or awaits_try(piece) { return [] }
  if piece.progress is :gathering { return held.filter(at => piece.copies[at].is_empty()) }

  // Each position is kept with its number of real copies.
  var most_doubted = List<(Size, Size)>(), top_rank = 0, voters = List<Size>()
  for at, position in held {
    invariant if most_doubted.is_empty() {
      top_rank == 0
        and if may_correct { at == 0 } else { has_sent_real(piece, volunteer, held[..at]) }
    }

    if not may_correct and piece.has_real_copy_from(volunteer, position) { continue }
    find_voters(piece, position, edit voters)
    rank = doubt_about(piece.copies[position], voters, reputations).rank
    if rank < top_rank { continue }

    if rank > top_rank { most_doubted.clear() }
    top_rank = rank
    most_doubted.push((position, voters.size))
  }

  most_doubted.sorted_by(((_, count)) => count).map(((position, _)) => position)
}

spec fn has_sent_real(piece: Piece, volunteer: Str, positions: [Size]) -> Bool {
  every position in positions {
    piece.copies.get(position) is some(copies)
      and latest_from(copies, volunteer) is some(digest)
      and not piece.blanks.has(digest)
  }
}
