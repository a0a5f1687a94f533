// Says what holes.txt and volunteers.txt have to hold, for the reports' claims. None of it runs.
import ./blame { Judgment }
import ./layout { Layout }
import ./piece { BlockCopy, Piece, Trouble, Verdict }
import ./state { State }

// Of the first `count` pieces, only a verified one goes without a line.
pub spec fn holes(state: State, layout: Layout, count: Size) -> [u8] {
  if count == 0 { return [] }
  number = count - 1
  earlier = holes(state, layout, number)
  piece = state.pieces.row(number) else return earlier
  if piece.progress is :verified(_) { return earlier }

  first = number * layout.piece_size
  last = min(first + layout.piece_size, layout.image_size) - 1
  bytes = signed_decimal(first) + "-" + signed_decimal(last)
  place = "piece " + signed_decimal(number) + " bytes " + bytes
  earlier + place + " " + reason(piece, blame.first_block(layout, number)) + "\n"
}

pub spec fn reason(piece: Piece, start: Int) -> [u8] {
  if piece.progress is :gathering {
    return "missing " + ranges(missing(piece, start, piece.copies.size))
  }

  failed = "failed " + signed_decimal(piece.failed.size)
  failed + troubles(piece, start, :blank) + troubles(piece, start, :disputed)
}

pub spec fn troubles(piece: Piece, start: Int, trouble: Trouble) -> [u8] {
  blocks = troubled(piece, start, piece.copies.size, trouble)
  if blocks.is_empty() { [] } else { " " + trouble.name + " " + ranges(blocks) }
}

// Those of the piece's first `count` blocks that have this trouble.
pub spec fn troubled(piece: Piece, start: Int, count: Int, trouble: Trouble) -> [Int] {
  copies = piece.copies.get(count - 1) else return []
  earlier = troubled(piece, start, count - 1, trouble)
  if has_trouble(piece, copies, trouble) { earlier + [start + count - 1] } else { earlier }
}

pub spec fn has_trouble(piece: Piece, copies: [BlockCopy], trouble: Trouble) -> Bool {
  match trouble {
    :blank => every at in 0..copies.size { not is_present_and_real(piece, copies, at) }
    :disputed => any at, one in copies {
      any other_at, other in copies {
        one.digest != other.digest
          and is_present_and_real(piece, copies, at)
          and is_present_and_real(piece, copies, other_at)
      }
    }
  }
}

spec fn is_present_and_real(piece: Piece, copies: [BlockCopy], at: Int) -> Bool {
  copies.get(at) is some(sent)
    and blame.is_present(copies, at)
    and not piece.blanks.has(sent.digest)
}

// Those of the piece's first `count` blocks that nobody has sent.
pub spec fn missing(piece: Piece, start: Int, count: Int) -> [Int] {
  copies = piece.copies.get(count - 1) else return []
  earlier = missing(piece, start, count - 1)
  if copies.is_empty() { earlier + [start + count - 1] } else { earlier }
}

pub spec fn record(names: [Text], judgments: [Judgment]) -> [u8] {
  names.flat_map(name => lines(name, Verdict.all, judgments))
}

pub spec fn lines(volunteer: Str, verdicts: [Verdict], judgments: [Judgment]) -> [u8] {
  verdicts.flat_map(
    verdict => line(volunteer, verdict, blame.blocks(judgments, volunteer, verdict))
  )
}

pub spec fn line(volunteer: Str, verdict: Verdict, blocks: [Int]) -> [u8] {
  head = volunteer + " " + verdict.heading + " " + signed_decimal(blocks.size)
  if blocks.is_empty() { head + "\n" } else { head + " " + ranges(blocks) + "\n" }
}

pub spec fn ranges(numbers: [Int]) -> [u8] {
  ranges_in(numbers).map(range => range.text()).join(",")
}

// The numbers from `first` to `last`, including both.
pub spec data Range { first: Int, last: Int }

spec fn Range.text(self) -> [u8] {
  first = signed_decimal(@first)
  if @first == @last { first } else { first + "-" + signed_decimal(@last) }
}

pub spec fn ranges_in(numbers: [Int]) -> [Range] {
  // A range never takes in a number that wasn't listed, or leaves one out.
  claim every number: Int {
    numbers.has(number) == any range in result { range.first <= number <= range.last }
  }

  claim every range in result { range.first <= range.last }

  number = numbers.last() else return []
  earlier = ranges_in(numbers[..numbers.size - 1])
  if earlier.last() is some(range) and range.last + 1 == number {
    earlier[..earlier.size - 1] + [Range { first: range.first, last: number }]
  } else {
    earlier + [Range { first: number, last: number }]
  }
}
