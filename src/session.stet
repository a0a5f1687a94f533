// What one caller holds, and what to ask it for next.
import bitset { BitSet }
import tasks
import ./checker { TryLimit }
import ./layout { Layout, Span }
import ./reservations
import ./state { database }
import ./wants

// One request is for blocks of a single piece, and they're saved together.
const max_request_blocks = 256
pub const max_request_bytes = layout.max_block_size

pub type Session {
  pub readonly volunteer: Text,
  pub readonly layout: Layout,
  max_tries: TryLimit,
  held: BitSet = BitSet.new(),
  latest_piece: Size = 0,
}

pub fn Session.new(volunteer: Str, layout: Layout, max_tries: TryLimit) -> Session {
  Session { volunteer, layout, max_tries }
}

pub fn Session.offer(edit self, blocks: Span) { _ = @held.add_range(blocks.start, blocks.end) }

pub fn Session.withdraw(edit self, block: Size) {
  @held.remove(block)
  reservations.give_up(block)
}

// The blocks have their numbers in the whole image.
pub data Request { piece: Size, blocks: List<Size> }

pub type Step =
  | want(Request)
  | later    // Something may be needed from this caller shortly.
  | nothing  // Nothing that this caller holds is needed.
  | done     // Every piece is verified.

// Goes around the pieces from where the last request was, so that a call doesn't rescan them all.
pub fn Session.next_step(edit self) -> Step {
  piece_count = @layout.piece_count()
  var is_unsettled = false
  for offset in 0..piece_count {
    piece = (@latest_piece + offset) % piece_count
    if database.state().read_piece(piece, it => it.is_verified()) { continue }
    held = @held_positions(piece)
    if held.is_empty() { continue }

    wanted = @wanted_blocks(piece, held)
    blocks = reservations.reserve(wanted, @request_size())
    if not blocks.is_empty() {
      @latest_piece = piece
      return :want(Request { piece, blocks })
    }

    is_searching = database.state().read_piece(piece, it => it.has_tries_left(@max_tries))
    if is_searching or not wanted.is_empty() { is_unsettled = true }

    if offset % 16 == 15 { _ = tasks.yield_now() }
  }

  if database.state().verified_count() == piece_count { return :done }
  if is_unsettled { :later } else { :nothing }
}

fn Session.request_size(self) -> Size {
  min(max_request_blocks, max_request_bytes / @layout.block_size)
}

fn Session.held_positions(self, number: Size) -> List<Size> {
  Span { start, end } = @layout.blocks_of_piece(number)
  var positions = List<Size>()
  @held.each_in(start, end, block => positions.push(block - start))
  positions
}

fn Session.wanted_blocks(self, number: Size, held: [Size]) -> List<Size> {
  state = database.state()
  wanted = state.read_piece(number, piece => {
    wants.wanted(piece, @volunteer, held, state.reputations(piece), @max_tries)
  })

  wanted.map(position => @layout.blocks_of_piece(number).start + position)
}
