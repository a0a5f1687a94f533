// Decides which blocks of a piece to ask a volunteer for.
import ./piece { Piece }

// Returns positions in the piece, out of the `held` ones that the volunteer can supply.
pub fn wanted(piece: Piece, held: [Size]) -> List<Size> {
  held.filter(position => piece.copies[position].is_empty())
}
