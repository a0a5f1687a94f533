// Keeps callers from all being asked for the same blocks at once. It only saves them work, so it
// isn't saved to disk.
import shared_state { SharedState, Table, Visitor }
import ./piece { Piece, SentBlock }

const reservation_time = 30s

pub shared port Shared = SharedState<Reservations>

// An entry stays even once it has run out, until `settle` removes it. So a reservation is never
// renewed, and a caller who stalls can't keep a block from the others.
pub type Reservations { ends: Table<Size, MonotonicTime> = Table() }

fn Reservations.visit_tables(edit self, edit visitor: Visitor) { @ends.visit(edit visitor) }

pub fn new() -> SharedState<Reservations> {
  shared_state.new(Reservations {}, Reservations.visit_tables)
}

// Returns the first `limit` of the blocks that aren't reserved, for the caller to ask for.
pub fn reserve(blocks: [Size], limit: Size) -> List<Size> {
  now = Clock.monotonic()
  shared_state.change(Shared, (state, _) => {
    free = blocks.filter(block => not (state.ends.get(block) is some(end) and now < end))
    granted = free.first_items(limit)
    for block in granted {
      if not state.ends.has(block) { state.ends.put(block, now + reservation_time) }
    }

    copy granted
  })
}

// The caller doesn't have this block after all.
pub fn give_up(block: Size) {
  now = Clock.monotonic()
  shared_state.change(Shared, (state, _) => state.run_out(block, now))
}

// Anyone may be asked for the block from now on.
fn Reservations.run_out(edit self, block: Size, now: MonotonicTime) {
  if @ends.has(block) { @ends.put(block, now) }
}

// Ends the reservations of the blocks that a volunteer has sent, once those at the `added`
// positions are saved in the piece. Only its first blank or first real copy lets a block be
// reserved again. If a repeat or a correction did, one volunteer could keep it reserved forever.
pub fn settle(piece: Piece, first_block: Size, volunteer: Str, sent: [SentBlock], added: [Size]) {
  now = Clock.monotonic()
  shared_state.change(Shared, (state, _) => {
    for SentBlock { position, .. } in sent {
      if added.has(position) and not has_corrected(piece, volunteer, position) {
        state.ends.remove(first_block + position)
      } else {
        state.run_out(first_block + position, now)
      }
    }
  })
}

// Whether the volunteer has ever replaced a real copy of this block.
fn has_corrected(piece: Piece, volunteer: Str, position: Size) -> Bool {
  copies = piece.copies[position]
  first = copies.find_where(held => held.volunteer == volunteer and not piece.is_blank(held.digest))
  first is some(at) and not piece.is_present(position, at)
}
