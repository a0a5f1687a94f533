// Says which of a volunteer's blocks are good, bad, gaps or not judged yet, for the reports'
// claims. None of it runs, and it shares no code with the reports, so that one slip can't change
// both.
import ./layout { Layout }
import ./piece { BlockCopy, Piece, Verdict }
import ./state { State }

// What one copy deserves. Its block is numbered across the whole image.
pub spec data Judgment { volunteer: Text, block: Int, verdict: Verdict }

// Has a judgment for every present copy, in the order of the image.
pub spec fn of_image(state: State, layout: Layout) -> [Judgment] {
  of_first_pieces(state, layout, piece_count(layout))
}

pub spec fn blocks(judgments: [Judgment], volunteer: Str, verdict: Verdict) -> [Int] {
  judgments.filter(it => it.volunteer == volunteer and it.verdict == verdict).map(it => it.block)
}

pub spec fn names_everyone(names: [Text], judgments: [Judgment]) -> Bool {
  every volunteer: Text {
    every verdict: Verdict {
      names.has(volunteer) or blocks(judgments, volunteer, verdict).is_empty()
    }
  }
}

// A volunteer is blamed for a block exactly when its present copy is real, and differs from the
// same block of a verified piece.
pub proof fn is_fair(state: State, layout: Layout, volunteer: Text, block: Int) {
  claim blocks(of_image(state, layout), volunteer, :bad).has(block)
    == any number in 0..piece_count(layout) {
      state.pieces.row(number) is some(piece)
        and spoils(piece, volunteer, block - first_block(layout, number))
    }

  blame_in_pieces(state, layout, piece_count(layout), volunteer, block)
}

spec fn spoils(piece: Piece, volunteer: Str, position: Int) -> Bool {
  piece.progress is :verified(verified)
    and piece.copies.get(position) is some(copies)
    and any at, sent in copies {
      sent.volunteer == volunteer
        and is_present(copies, at)
        and not piece.blanks.has(sent.digest)
        and verified.digests.get(position) != sent.digest
    }
}

proof fn blame_in_pieces(state: State, layout: Layout, count: Size, volunteer: Text, block: Int) {
  claim of_first_pieces(state, layout, count).has(Judgment { volunteer, block, verdict: :bad })
    == any number in 0..count {
      state.pieces.row(number) is some(piece)
        and spoils(piece, volunteer, block - first_block(layout, number))
    }

  if count == 0 { return }
  blame_in_pieces(state, layout, count - 1, volunteer, block)
  if state.pieces.row(count - 1) is some(piece) {
    blame_in_blocks(piece, first_block(layout, count - 1), piece.copies.size, volunteer, block)
  }
}

proof fn blame_in_blocks(piece: Piece, start: Int, count: Size, volunteer: Text, block: Int) {
  require count <= piece.copies.size

  claim of_first_blocks(piece, start, count).has(Judgment { volunteer, block, verdict: :bad })
    == (block - start < count and spoils(piece, volunteer, block - start))

  if count > 0 { blame_in_blocks(piece, start, count - 1, volunteer, block) }
}

pub spec fn piece_count(layout: Layout) -> Int { layout.image_size.ceil_div(layout.piece_size) }

pub spec fn first_block(layout: Layout, number: Int) -> Int {
  number * (layout.piece_size / layout.block_size)
}

pub spec fn of_first_pieces(state: State, layout: Layout, count: Size) -> [Judgment] {
  if count == 0 { return [] }
  earlier = of_first_pieces(state, layout, count - 1)
  piece = state.pieces.row(count - 1) else return earlier
  earlier + of_first_blocks(piece, first_block(layout, count - 1), piece.copies.size)
}

// `start` is the number of the piece's first block.
pub spec fn of_first_blocks(piece: Piece, start: Int, count: Int) -> [Judgment] {
  copies = piece.copies.get(count - 1) else return []
  of_first_blocks(piece, start, count - 1) + of_copies(piece, start, count - 1, copies, copies.size)
}

// Judges the first `count` of a block's copies.
pub spec fn of_copies(
  piece: Piece,
  start: Int,
  position: Int,
  copies: [BlockCopy],
  count: Int,
) -> [Judgment] {
  sent = copies.get(count - 1) else return []
  earlier = of_copies(piece, start, position, copies, count - 1)
  if not is_present(copies, count - 1) { return earlier }

  verdict = deserved(piece, position, sent)
  earlier + [Judgment { volunteer: sent.volunteer, block: start + position, verdict }]
}

// A copy only counts until its sender's next copy of that block.
pub spec fn is_present(copies: [BlockCopy], at: Int) -> Bool {
  copies.get(at) is some(sent)
    and every later, other in copies { later <= at or other.volunteer != sent.volunteer }
}

spec fn deserved(piece: Piece, position: Int, sent: BlockCopy) -> Verdict {
  :verified(verified) = piece.progress else return :unjudged
  if verified.digests.get(position) == sent.digest { return :good }
  if piece.blanks.has(sent.digest) { :gap } else { :bad }
}
