expect ByteRange.read("3-9") == ByteRange { first: 3, last: 9 }

test "a range needs two numbers, in order" {
  expect ByteRange.read(each("", "3", "3-", "-3", "9-3", "3--9", "a-b")) is none
}

// Each range begins near the end of the one before, so that they often touch or overlap.
type Step = Int where -6 <= it <= 6

test "a block is offered exactly when each of its bytes is in the file and in some range" (
  first: u8,
  parts: List<(Step, u8)>,
  is_reversed: Bool,
  file_size: u8,
) {
  var ranges = List<ByteRange>(), last: Int = first
  for (step, extra) in parts {
    start = max(last + step, 0)
    last = start + extra
    ranges.push(ByteRange { first: start, last })
  }

  if is_reversed { ranges.reverse() }

  layout = Layout(101, 8, 4)
  offered = whole_blocks(ranges, file_size, layout)
  for block in 0..layout.block_count() {
    Span { start, end } = layout.bytes_of_block(block)
    is_named = every byte in start..end {
      ranges.is_empty() or ranges.any(range => range.first <= byte <= range.last)
    }

    expect offered.any(span => span.start <= block < span.end) == (is_named and end <= file_size)
  }
}
