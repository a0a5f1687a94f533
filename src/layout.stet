// How an image is cut into pieces, and its pieces into blocks. Both are numbered from 0 across the
// whole image, and only the last of each may be short.

// These limits keep one piece, and what's known about the whole image, small enough for memory.
pub const max_block_size = 1 << 20
const max_piece_size = 64 << 20
const max_blocks_per_piece = 1_024
const max_pieces = 1 << 16
const max_blocks = 1 << 20

pub type BlockSize = Int where 1 <= it <= max_block_size
pub type PieceSize = Int where 1 <= it <= max_piece_size
pub type ImageSize = Int where 1 <= it <= max_blocks * max_block_size

pub type Layout {
  pub readonly image_size: ImageSize,
  pub readonly piece_size: PieceSize,
  pub readonly block_size: BlockSize,
}

pub data BadLayout { reason: Text }

pub fn Layout.new(image_size: Int, piece_size: Int, block_size: Int) -> Layout fails BadLayout {
  layout = Layout {
    image_size: ImageSize.of(image_size) else fail bad("size must be from 1 byte to 1 TiB"),
    piece_size: PieceSize.of(piece_size) else fail bad("piece-size must be from 1 byte to 64 MiB"),
    block_size: BlockSize.of(block_size) else fail bad("block-size must be from 1 byte to 1 MiB"),
  }

  if layout.piece_size % layout.block_size != 0 { fail bad("block-size must divide piece-size") }
  if layout.blocks_per_piece() > max_blocks_per_piece {
    fail bad("a piece may have at most {max_blocks_per_piece} blocks")
  }

  if layout.piece_count() > max_pieces { fail bad("there may be at most {max_pieces} pieces") }
  if layout.block_count() > max_blocks { fail bad("there may be at most {max_blocks} blocks") }
  layout
}

fn bad(reason: Str) -> BadLayout { BadLayout { reason } }

// The pieces, blocks or bytes from `start` up to `end`, which isn't one of them.
pub data Span { start: Size, end: Size } where start <= end

pub fn Span.size(self) -> Size { @end - @start }

pub fn Layout.piece_count(self) -> Size {
  // The pieces cover the whole image, and the last of them isn't empty.
  claim (result - 1) * @piece_size < @image_size <= result * @piece_size

  @image_size.ceil_div(@piece_size)
}

pub fn Layout.block_count(self) -> Size { @image_size.ceil_div(@block_size) }

fn Layout.blocks_per_piece(self) -> Size { @piece_size / @block_size }

// Returns none unless the word is the number of one of the image's blocks.
pub fn Layout.parse_block(self, word: Str) -> Size? {
  block = try word.to_int()
  if 0 <= block < @block_count() { block } else { none }
}

pub fn Layout.blocks_of_piece(self, piece: Size) -> Span {
  nth_part(piece, @blocks_per_piece(), @block_count())
}

pub fn Layout.bytes_of_piece(self, piece: Size) -> Span {
  nth_part(piece, @piece_size, @image_size)
}

pub fn Layout.bytes_of_block(self, block: Size) -> Span {
  nth_part(block, @block_size, @image_size)
}

fn nth_part(n: Size, part_size: Size, total: Size) -> Span {
  require n * part_size < total

  Span { start: n * part_size, end: min((n + 1) * part_size, total) }
}
