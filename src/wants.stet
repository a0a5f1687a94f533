// Decides which blocks of a piece to ask a volunteer for.
import ./piece { BlockCopy, Piece }
import ./search { Reputations }

// Why the server might want a copy of a block. It asks for the highest rank first.
table Need    | rank: Int {
  missing     | 5  // There's no copy.
  disputed    | 4  // Two versions are tied.
  tainted     | 3  // The only copy is from a volunteer who has spoiled another piece.
  unconfirmed | 2  // There's only one copy.
  confirmed   | 1  // One version has won a vote, though its senders may share the same damage.
}

fn need_for(copies: [BlockCopy], reputations: Reputations) -> Need {
  match copies {
    [] => :missing
    [only] => if reputations.spoiled_by(only.volunteer) > 0 { :tainted } else { :unconfirmed }
    else => {
      versions = search.ranked_versions(copies, reputations)
      is_tied = versions is [first, second, ..] and first.senders.size == second.senders.size
      if is_tied { :disputed } else { :confirmed }
    }
  }
}

fn is_worth_asking(piece: Piece, need: Need, max_tries: Size) -> Bool {
  match piece.progress {
    :gathering => need is :missing
    :searching(0) | :verified(_) => false  // A new copy gets one try before any more are fetched.
    :searching(_) => need is not :confirmed or not piece.has_tries_left(max_tries)
    :exhausted => true
  }
}

// Returns positions in the piece, out of the `held` ones that the volunteer can supply.
pub fn wanted(
  piece: Piece,
  volunteer: Str,
  held: [Size],
  reputations: Reputations,
  max_tries: Size,
) -> List<Size> {
  var most_needed = List<Size>(), top_rank = 0
  for position in held {
    if piece.has_copy_from(volunteer, position) { continue }
    need = need_for(piece.copies[position], reputations)
    if need.rank < top_rank or not is_worth_asking(piece, need, max_tries) { continue }

    if need.rank > top_rank { most_needed.clear() }
    top_rank = need.rank
    most_needed.push(position)
  }

  most_needed
}
