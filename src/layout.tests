type Small = Int where 1 <= it <= 9

test "the blocks of the pieces cover each byte of the image once" (
  image_size: u8,
  blocks_per_piece: Small,
  block_size: Small,
) {
  layout = Layout(Int(image_size) + 1, blocks_per_piece * block_size, block_size)
  var next_byte = 0
  for piece in 0..layout.piece_count() {
    expect layout.bytes_of_piece(piece).start == next_byte
    blocks = layout.blocks_of_piece(piece)
    for block in blocks.start..blocks.end {
      bytes = layout.bytes_of_block(block)
      expect bytes.start == next_byte and 1 <= bytes.size() <= block_size
      next_byte = bytes.end
    }

    expect layout.bytes_of_piece(piece).end == next_byte
  }

  expect next_byte == layout.image_size
}

test "each limit can be reached, but not passed" {
  expect Layout(1 << 40, 64 << 20, 1 << 20).block_count() == 1 << 20
  expect Layout(1 << 16, 1, 1).piece_count() == 1 << 16
  expect Layout(1_024, 1_024, 1).blocks_of_piece(0).size() == 1_024

  (image_size, piece_size, block_size) = each(
    (0, 4, 2),
    (8, 0, 2),
    (8, 4, 0),
    (8, 4, 3),
    (8, 65 << 20, 1 << 20),
    (8, 2 << 20, 2 << 20),
    (8, 1_025, 1),
    (65_537, 1, 1),
    (1_048_577, 1_024, 1),
  )
  expect Layout(image_size, piece_size, block_size) fails BadLayout { .. }
}
