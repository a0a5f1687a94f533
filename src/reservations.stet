// Keeps callers from all being asked for the same blocks at once. It only saves them work, so it
// isn't saved to disk.
import shared_state { SharedState, Table, Visitor }

const reservation_time = 30s

pub shared port Shared = SharedState<Reservations>

// An entry stays until someone's first blank or first real copy of its block arrives, even once it
// has run out. So a reservation is never renewed, and a caller who stalls can't keep a block from
// the others.
pub type Reservations { ends: Table<Size, MonotonicTime> = Table() }

fn Reservations.visit_tables(edit self, edit visitor: Visitor) { @ends.visit(edit visitor) }

pub fn new() -> SharedState<Reservations> {
  shared_state.new(Reservations {}, Reservations.visit_tables)
}

// Returns the first `limit` of the blocks that aren't reserved, for the caller to ask for.
pub fn reserve(blocks: [Size], limit: Size) -> List<Size> {
  now = Clock.monotonic()
  shared_state.change(Shared, (state, _) => {
    free = blocks.filter(block => not (state.ends.get(block) is some(end) and now < end))
    granted = free.first_items(limit)
    for block in granted {
      if not state.ends.has(block) { state.ends.put(block, now + reservation_time) }
    }

    copy granted
  })
}

// The caller doesn't have this block after all, so anyone may be asked for it.
pub fn give_up(block: Size) {
  now = Clock.monotonic()
  shared_state.change(Shared, (state, _) => {
    if state.ends.has(block) { state.ends.put(block, now) }
  })
}

// First copies of these blocks have been saved.
pub fn fulfill(blocks: [Size]) {
  shared_state.change(Shared, (state, _) => {
    for block in blocks { state.ends.remove(block) }
  })
}
