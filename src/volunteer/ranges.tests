expect ByteRange.read("3-9") == ByteRange { first: 3, last: 9 }

test "a range needs two numbers, in order" {
  expect ByteRange.read(each("", "3", "3-", "-3", "9-3", "3--9", "a-b")) is none
}

test "a block is offered exactly when all of it is in the file and the range" (
  first: u8,
  extra: u8,
  file_size: u8,
) {
  layout = Layout(101, 8, 4)
  range = ByteRange { first, last: Int(first) + extra }
  offered = whole_blocks([range], file_size, layout)
  for block in 0..layout.block_count() {
    Span { start, end } = layout.bytes_of_block(block)
    expect offered.any(span => span.start <= block < span.end)
      == (range.first <= start and end - 1 <= range.last and end <= file_size)
  }
}
