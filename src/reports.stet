// What the server says about the image and the volunteers. README.md describes the formats.
import ./layout { Layout }
import ./piece { Piece, Verdict }
import ./state { State }

// Has a line for each piece that isn't verified.
pub fn holes(state: State, layout: Layout) -> Text {
  var text = ""
  for number in 0..layout.piece_count() {
    first_block = layout.blocks_of_piece(number).start
    reason = state.read_piece(number, piece => why_unverified(piece, first_block)) else continue
    bytes = layout.bytes_of_piece(number)
    text.add("piece {number} bytes {bytes.start}-{bytes.end - 1} {reason}\n")
  }

  text
}

fn why_unverified(piece: Piece, first_block: Size) -> Text? {
  match piece.progress {
    :gathering => {
      var missing = List<Size>()
      for position, copies in piece.copies {
        if copies.is_empty() { missing.push(first_block + position) }
      }

      "missing {ranges(missing)}"
    }
    :searching(_) | :exhausted => "failed {piece.failed.size}"
    :verified(_) => none
  }
}

// Has a line for each volunteer and verdict, with the number of such blocks and which they are.
pub fn record(state: State, layout: Layout) -> Text {
  var blocks = Map<Text, Map<Verdict, List<Size>>>()
  each_verdict(state, layout, (volunteer, block, verdict) => {
    blocks.get_or_insert(volunteer, Map()).get_or_insert(verdict, []).push(block)
  })

  var text = ""
  for volunteer in blocks.keys().sorted() {
    for verdict in Verdict.all {
      list = match blocks.get(volunteer)?.get(verdict) {
        some(numbers) => "{numbers.size} {ranges(numbers)}"
        none => "0"
      }

      text.add("{volunteer} {verdict.name} {list}\n")
    }
  }

  text
}

// Returns the reply to STATUS.
pub fn status(state: State, layout: Layout, caller: Str) -> Text {
  var good = 0, bad = 0, unjudged = 0
  each_verdict(state, layout, (volunteer, _, verdict) => {
    if volunteer != caller { return }
    match verdict {
      :good => good += 1
      :bad => bad += 1
      :unjudged => unjudged += 1
    }
  })

  "STATUS {state.verified_count()} {layout.piece_count()} {good} {bad} {unjudged}"
}

// Visits every copy, with its sender and the number of its block, in the order of the image.
fn each_verdict(state: State, layout: Layout, visit: fn(Str, Size, Verdict)) {
  for number in 0..layout.piece_count() {
    first_block = layout.blocks_of_piece(number).start
    state.read_piece(number, piece => {
      for position, copies in piece.copies {
        for sent in copies {
          visit(sent.volunteer, first_block + position, piece.verdict(position, sent))
        }
      }
    })
  }
}

// Writes rising numbers briefly, as in "0-2,5".
fn ranges(numbers: [Size]) -> Text {
  var parts = List<Text>(), run_start = 0
  for at, number in numbers {
    if numbers.get(at + 1) == number + 1 { continue }
    parts.push(if at == run_start { "{number}" } else { "{numbers[run_start]}-{number}" })
    run_start = at + 1
  }

  parts.join(",")
}
