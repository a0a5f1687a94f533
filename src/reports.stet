// What the server says about the image and the volunteers. README.md describes the formats.
import ./blame { Judgment }
import ./layout { Layout }
import ./piece { Piece, Verdict }
import ./state { State }

// Has a line for each piece that isn't verified.
pub fn holes(state: State, layout: Layout) -> Text {
  var text = ""
  for number in 0..layout.piece_count() {
    first_block = layout.blocks_of_piece(number).start
    reason = state.read_piece(number, piece => why_unverified(piece, first_block)) else continue
    bytes = layout.bytes_of_piece(number)
    text.add("piece {number} bytes {bytes.start}-{bytes.end - 1} {reason}\n")
  }

  text
}

fn why_unverified(piece: Piece, first_block: Size) -> Text? {
  match piece.progress {
    :gathering => {
      var missing = List<Size>()
      for position, copies in piece.copies {
        if copies.is_empty() { missing.push(first_block + position) }
      }

      "missing {ranges(missing)}"
    }
    :searching(_) | :exhausted => "failed {piece.failed.size}"
    :verified(_) => none
  }
}

// Has a line for each volunteer and verdict, with the number of such blocks and which they are.
pub fn record(state: State, layout: Layout) -> Text {
  // The text is written from just the verdicts that the copies deserve, with none left out.
  claim any listing: Listing {
    listing.adds(Listing {}, blame.of_image(state, layout)) and result == listing.text()
  }

  var listing = Listing {}
  for number in 0..layout.piece_count() {
    invariant listing.adds(Listing {}, blame.of_first_pieces(state, layout, number))

    start = layout.blocks_of_piece(number).start
    state.read_piece(number, piece => listing.add_piece(piece, start))
  }

  listing.text()
}

type Listing { blocks: Map<Text, Map<Verdict, List<Size>>> = Map() }

spec fn Listing.of(self, volunteer: Str, verdict: Verdict) -> [Size] {
  @blocks.get(volunteer)?.get(verdict) else []
}

// Whether this has what `earlier` had, followed by these judgments.
spec fn Listing.adds(self, earlier: Listing, judgments: [Judgment]) -> Bool {
  every volunteer: Text {
    every verdict: Verdict {
      @of(volunteer, verdict)
        == earlier.of(volunteer, verdict) + blame.blocks(judgments, volunteer, verdict)
    }
  }
}

fn Listing.add(edit self, volunteer: Str, block: Size, verdict: Verdict) {
  claim @adds(old self, [Judgment { volunteer, block, verdict }])

  @blocks.get_or_insert(volunteer, Map()).get_or_insert(verdict, []).push(block)
}

proof fn adds_both(a: Listing, b: Listing, c: Listing, first: [Judgment], second: [Judgment]) {
  about b.adds(a, first), c.adds(b, second)

  require b.adds(a, first), c.adds(b, second)

  claim c.adds(a, first + second)
}

fn Listing.add_piece(edit self, piece: Piece, start: Size) {
  claim @adds(old self, blame.of_first_blocks(piece, start, piece.copies.size))

  for position, copies in piece.copies {
    invariant @adds(old self, blame.of_first_blocks(piece, start, position))

    spec earlier = self
    for at, sent in copies {
      invariant @adds(earlier, blame.of_copies(piece, start, position, copies[..at]))

      @add(sent.volunteer, start + position, piece.verdict(position, sent))
    }
  }
}

fn Listing.text(self) -> Text {
  var text = ""
  for volunteer in @blocks.keys().sorted() {
    for verdict in Verdict.all {
      list = match @blocks.get(volunteer)?.get(verdict) {
        some(numbers) => "{numbers.size} {ranges(numbers)}"
        none => "0"
      }

      text.add("{volunteer} {verdict.name} {list}\n")
    }
  }

  text
}

// Returns the reply to STATUS.
pub fn status(state: State, layout: Layout, caller: Str) -> Text {
  // The counts are of the caller's own blocks that deserve each verdict.
  spec judgments = blame.of_image(state, layout)
  spec good = blame.blocks(judgments, caller, :good).size
  spec bad = blame.blocks(judgments, caller, :bad).size
  spec unjudged = blame.blocks(judgments, caller, :unjudged).size
  claim result == "STATUS {state.verified_count()} {layout.piece_count()} {good} {bad} {unjudged}"

  var counts = Counts {}
  for number in 0..layout.piece_count() {
    invariant counts.adds(Counts {}, blame.of_first_pieces(state, layout, number), caller)

    state.read_piece(number, piece => counts.add_piece(piece, caller))
  }

  pieces = "{state.verified_count()} {layout.piece_count()}"
  "STATUS {pieces} {counts.good} {counts.bad} {counts.unjudged}"
}

data Counts { good: Int = 0, bad: Int = 0, unjudged: Int = 0 }

spec fn Counts.adds(self, earlier: Counts, judgments: [Judgment], caller: Str) -> Bool {
  @good == earlier.good + blame.blocks(judgments, caller, :good).size
    and @bad == earlier.bad + blame.blocks(judgments, caller, :bad).size
    and @unjudged == earlier.unjudged + blame.blocks(judgments, caller, :unjudged).size
}

fn Counts.add_piece(edit self, piece: Piece, caller: Str) {
  claim every start: Int {
    @adds(old self, blame.of_first_blocks(piece, start, piece.copies.size), caller)
  }

  for position, copies in piece.copies {
    invariant every start: Int {
      @adds(old self, blame.of_first_blocks(piece, start, position), caller)
    }

    spec earlier = self
    for at, sent in copies {
      invariant every start: Int {
        @adds(earlier, blame.of_copies(piece, start, position, copies[..at]), caller)
      }

      if sent.volunteer != caller { continue }
      match piece.verdict(position, sent) {
        :good => @good += 1
        :bad => @bad += 1
        :unjudged => @unjudged += 1
      }
    }
  }
}

// Writes rising numbers briefly, as in "0-2,5".
fn ranges(numbers: [Size]) -> Text {
  var parts = List<Text>(), run_start = 0
  for at, number in numbers {
    if numbers.get(at + 1) == number + 1 { continue }
    parts.push(if at == run_start { "{number}" } else { "{numbers[run_start]}-{number}" })
    run_start = at + 1
  }

  parts.join(",")
}
