// What one caller holds, and what to ask it for next.
import bitset { BitSet }
import tasks
import ./layout { Layout, Span }
import ./reservations
import ./state { database }
import ./wants

// One request is for blocks of a single piece, and they're saved together.
const max_request_blocks = 256
pub const max_request_bytes = layout.max_block_size

pub type Session {
  pub readonly volunteer: Text,
  pub readonly layout: Layout,
  pub readonly may_correct: Bool = false,  // It has said AGAIN, so it may replace its real copies.
  held: BitSet = BitSet.new(),
  asked: BitSet = BitSet.new(),  // in this call
  latest_piece: Size = 0,
}

pub fn Session.new(volunteer: Str, layout: Layout) -> Session { Session { volunteer, layout } }

pub fn Session.offer(edit self, blocks: Span) { _ = @held.add_range(blocks.start, blocks.end) }

pub fn Session.allow_corrections(edit self) { @may_correct = true }

pub fn Session.withdraw(edit self, block: Size) {
  @held.remove(block)
  reservations.give_up(block)
}

// The blocks have their numbers in the whole image, where the piece starts at `first_block`.
pub data Request { piece: Size, first_block: Size, blocks: List<Size> }

pub type Step =
  | want(Request)
  | later    // Something may be needed from this caller shortly.
  | nothing  // Nothing that this caller holds is needed.
  | done     // Every piece is verified.

// Goes around the pieces from where the last request was, so that a call doesn't rescan them all.
pub fn Session.next_step(edit self) -> Step {
  piece_count = @layout.piece_count()
  var should_wait = false
  for offset in 0..piece_count {
    number = (@latest_piece + offset) % piece_count
    match @need_in(number) {
      :nothing => {}
      :not_yet => should_wait = true
      :blocks(wanted) => {
        blocks = reservations.reserve(wanted, @request_size())
        if not blocks.is_empty() {
          @latest_piece = number
          for block in blocks { @asked.add(block) }
          first_block = @layout.blocks_of_piece(number).start
          return :want(Request { piece: number, first_block, blocks })
        }

        should_wait = true
      }
    }
  }

  if database.state().verified_count() == piece_count { return :done }
  if should_wait { :later } else { :nothing }
}

fn Session.request_size(self) -> Size {
  min(max_request_blocks, max_request_bytes / @layout.block_size)
}

type Need = nothing | not_yet | blocks(List<Size>)

fn Session.need_in(self, number: Size) -> Need {
  Span { start, end } = @layout.blocks_of_piece(number)
  if database.state().read_piece(number, piece => piece.is_verified()) { return :nothing }
  if @held.count_in(start, end) == 0 { return :nothing }

  // Without this, a crowd of waiting callers would starve the checker that they're waiting for.
  _ = tasks.yield_now()

  state = database.state()
  state.read_piece(number, piece => {
    if wants.awaits_try(piece) { return Need.not_yet }

    var held = List<Size>()
    @held.each_in(start, end, block => {
      // A copy's sender is only asked for that block again in a later call.
      is_answered = @asked.has(block) and piece.has_copy_from(@volunteer, block - start)
      if not is_answered { held.push(block - start) }
    })

    wanted = wants.wanted(piece, @volunteer, held, state.reputations(piece), @may_correct)
    if wanted.is_empty() { :nothing } else { :blocks(wanted.map(position => start + position)) }
  })
}
