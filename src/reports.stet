// The text of the files that go beside the image. README.md describes them.
import ./layout { Layout }
import ./piece { Piece }
import ./state { State }

// Has a line for each piece that isn't verified.
pub fn holes(state: State, layout: Layout) -> Text {
  var text = ""
  for number in 0..layout.piece_count() {
    first_block = layout.blocks_of_piece(number).start
    reason = state.read_piece(number, piece => why_unverified(piece, first_block)) else continue
    bytes = layout.bytes_of_piece(number)
    text.add("piece {number} bytes {bytes.start}-{bytes.end - 1} {reason}\n")
  }

  text
}

fn why_unverified(piece: Piece, first_block: Size) -> Text? {
  match piece.progress {
    :gathering => {
      var missing = List<Size>()
      for position, copies in piece.copies {
        if copies.is_empty() { missing.push(first_block + position) }
      }

      "missing {ranges(missing)}"
    }
    :searching(_) | :exhausted => "failed {piece.failed.size}"
    :verified(_) => none
  }
}

// Writes rising numbers briefly, as in "0-2,5".
fn ranges(numbers: [Size]) -> Text {
  var parts = List<Text>(), run_start = 0
  for at, number in numbers {
    if numbers.get(at + 1) == number + 1 { continue }
    parts.push(if at == run_start { "{number}" } else { "{numbers[run_start]}-{number}" })
    run_start = at + 1
  }

  parts.join(",")
}
