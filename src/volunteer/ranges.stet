// The parts of a copy that its owner wants to offer.
import /src/layout { Layout, Span }

pub data ByteRange { first: Size, last: Size } where first <= last

pub ByteRange is Shown {
  fn text(self) -> Text { "{@first}-{@last}" }
}

pub ByteRange is FromText {
  misfit = "must be FIRST-LAST"

  fn read(text: Str) -> ByteRange? {
    (before, after) = text.cut('-')
    first = try Size.of(try before.to_int())
    last = try Size.of(try (try after).to_int())
    if first <= last { ByteRange { first, last } } else { none }
  }
}

// Returns the blocks that lie wholly inside the file and the ranges, or just inside the file if
// there are no ranges. Part of a block is no use, and would be counted as a bad one.
pub fn whole_blocks(ranges: [ByteRange], file_size: Size, layout: Layout) -> List<Span> {
  offered = if ranges.is_empty() {
    [ByteRange { first: 0, last: file_size }]
  } else {
    joined(ranges)
  }

  offered.filter_map(range => inside(range.first, min(range.last + 1, file_size), layout))
}

// Ranges that touch or overlap become one, since a block may lie across the join.
fn joined(ranges: [ByteRange]) -> List<ByteRange> {
  var runs = List<ByteRange>()
  for range in ranges.sorted_by(range => range.first) {
    if edit runs.last() is some(run) and range.first <= run.last + 1 {
      run.last = max(run.last, range.last)
    } else {
      runs.push(range)
    }
  }

  runs
}

fn inside(first_byte: Size, end_byte: Size, layout: Layout) -> Span? {
  start = first_byte.ceil_div(layout.block_size)
  end = if end_byte >= layout.image_size {
    layout.block_count()
  } else {
    end_byte / layout.block_size
  }

  if start < end { Span { start, end } } else { none }
}
