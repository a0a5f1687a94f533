// What the server says about the image and the volunteers. README.md describes the formats.
import ./blame { Judgment }
import ./layout { Layout }
import ./piece { Piece, Trouble, Verdict }
import ./state { State }
import ./wording { Range }

// ## The holes

// Has a line for each piece that isn't verified.
pub fn holes(state: State, layout: Layout) -> Text {
  claim result == wording.holes(state, layout, layout.piece_count())

  var text = ""
  for number in 0..layout.piece_count() {
    invariant text == wording.holes(state, layout, number)

    first_block = layout.blocks_of_piece(number).start
    reason = state.read_piece(number, piece => why_unverified(piece, first_block)) else continue
    bytes = layout.bytes_of_piece(number)
    text.add("piece {number} bytes {bytes.start}-{bytes.end - 1} {reason}\n")
  }

  text
}

fn why_unverified(piece: Piece, first_block: Size) -> Text? {
  claim (result is none) == (piece.progress is :verified(_))
  claim if result is some(reason) { reason == wording.reason(piece, first_block) }

  match piece.progress {
    :gathering => {
      var missing = List<Size>()
      for position, copies in piece.copies {
        invariant missing == wording.missing(piece, first_block, position)

        if copies.is_empty() { missing.push(first_block + position) }
      }

      "missing {ranges(missing)}"
    }
    :searching(_) | :exhausted => {
      blank = troubles(piece, first_block, :blank)
      disputed = troubles(piece, first_block, :disputed)
      "failed {piece.failed.size}{blank}{disputed}"
    }
    :verified(_) => none
  }
}

// Returns a part of a failed piece's line, such as " blank 1,3", or "" if it would name no block.
fn troubles(piece: Piece, first_block: Size, trouble: Trouble) -> Text {
  claim result == wording.troubles(piece, first_block, trouble)

  var blocks = List<Size>()
  for position in 0..piece.copies.size {
    invariant blocks == wording.troubled(piece, first_block, position, trouble)

    if piece.trouble_at(position) == trouble { blocks.push(first_block + position) }
  }

  if blocks.is_empty() { "" } else { " {trouble.name} {ranges(blocks)}" }
}

// ## The record

// Has a line for each volunteer and verdict, with the number of such blocks and which they are.
pub fn record(state: State, layout: Layout) -> Text {
  // Everyone who sent a copy is named, and each line has just the blocks that deserve its verdict.
  spec judgments = blame.of_image(state, layout)
  claim any names: List<Text> {
    result == wording.record(names, judgments) and blame.names_everyone(names, judgments)
  }

  var listing = Listing {}
  for number in 0..layout.piece_count() {
    invariant listing.adds(Listing {}, blame.of_first_pieces(state, layout, number))

    start = layout.blocks_of_piece(number).start
    state.read_piece(number, piece => listing.add_piece(piece, start))
  }

  listing.text(proof_only(judgments))
}

// Each volunteer's blocks, by their verdict.
type Listing { blocks: Map<Text, Map<Verdict, List<Size>>> = Map() }

spec fn Listing.of(self, volunteer: Str, verdict: Verdict) -> [Size] {
  @blocks.get(volunteer)?.get(verdict) else []
}

// Whether this has what `earlier` had, followed by these judgments.
spec fn Listing.adds(self, earlier: Listing, judgments: [Judgment]) -> Bool {
  every volunteer: Text {
    every verdict: Verdict {
      @of(volunteer, verdict)
        == earlier.of(volunteer, verdict) + blame.blocks(judgments, volunteer, verdict)
    }
  }
}

fn Listing.add(edit self, volunteer: Str, block: Size, verdict: Verdict) {
  claim @adds(old self, [Judgment { volunteer, block, verdict }])

  @blocks.get_or_insert(volunteer, Map()).get_or_insert(verdict, []).push(block)
}

proof fn adds_both(a: Listing, b: Listing, c: Listing, first: [Judgment], second: [Judgment]) {
  about b.adds(a, first), c.adds(b, second)

  require b.adds(a, first), c.adds(b, second)

  claim c.adds(a, first + second)
}

fn Listing.add_piece(edit self, piece: Piece, start: Size) {
  claim @adds(old self, blame.of_first_blocks(piece, start, piece.copies.size))

  for position, copies in piece.copies {
    spec earlier = self
    for at, sent in copies {
      invariant @adds(earlier, blame.of_copies(piece, start, position, copies, at))

      if not piece.is_present(position, at) { continue }
      @add(sent.volunteer, start + position, piece.verdict(position, sent))
    }
  }
}

fn Listing.text(self, judgments: ProofOnly<List<Judgment>>) -> Text {
  proved require @adds(Listing {}, judgments)

  claim result == wording.record(@blocks.keys().sorted(), judgments)
  claim blame.names_everyone(@blocks.keys().sorted(), judgments)

  names = @blocks.keys().sorted()
  var text = ""
  for at, volunteer in names {
    invariant text == wording.record(names[..at], judgments)

    prove every verdict: Verdict {
      @of(volunteer, verdict) == blame.blocks(judgments, volunteer, verdict)
    }

    spec earlier = text
    for done, verdict in Verdict.all {
      invariant text == earlier + wording.lines(volunteer, Verdict.all[..done], judgments)

      text.add(line(volunteer, verdict, @blocks.get(volunteer)?.get(verdict) else []))
    }
  }

  text
}

fn line(volunteer: Str, verdict: Verdict, blocks: [Size]) -> Text {
  claim result == wording.line(volunteer, verdict, blocks)

  if blocks.is_empty() { return "{volunteer} {verdict.heading} 0\n" }
  "{volunteer} {verdict.heading} {blocks.size} {ranges(blocks)}\n"
}

// Writes rising numbers briefly, as in "0-2,5".
fn ranges(numbers: [Size]) -> Text {
  claim result == wording.ranges(numbers)

  var ends = List<(Size, Size)>()
  for at, number in numbers {
    invariant ends.map(range => Range { first: range.0, last: range.1 })
      == wording.ranges_in(numbers[..at])

    if edit ends.last() is some(range) and range.1 + 1 == number {
      range.1 = number
    } else {
      ends.push((number, number))
    }
  }

  ends.map(((first, last)) => if first == last { "{first}" } else { "{first}-{last}" }).join(",")
}

// ## A caller's status

// Returns the reply to STATUS.
pub fn status(state: State, layout: Layout, caller: Str) -> Text {
  // The counts are of the caller's own blocks that deserve each verdict.
  spec judgments = blame.of_image(state, layout)
  spec good = blame.blocks(judgments, caller, :good).size
  spec bad = blame.blocks(judgments, caller, :bad).size
  spec unjudged = blame.blocks(judgments, caller, :unjudged).size
  claim result == "STATUS {state.verified_count()} {layout.piece_count()} {good} {bad} {unjudged}"

  var counts = Counts {}
  for number in 0..layout.piece_count() {
    invariant counts.adds(Counts {}, blame.of_first_pieces(state, layout, number), caller)

    state.read_piece(number, piece => counts.add_piece(piece, caller))
  }

  pieces = "{state.verified_count()} {layout.piece_count()}"
  "STATUS {pieces} {counts.good} {counts.bad} {counts.unjudged}"
}

data Counts { good: Int = 0, bad: Int = 0, unjudged: Int = 0 }

spec fn Counts.adds(self, earlier: Counts, judgments: [Judgment], caller: Str) -> Bool {
  @good == earlier.good + blame.blocks(judgments, caller, :good).size
    and @bad == earlier.bad + blame.blocks(judgments, caller, :bad).size
    and @unjudged == earlier.unjudged + blame.blocks(judgments, caller, :unjudged).size
}

fn Counts.add_piece(edit self, piece: Piece, caller: Str) {
  claim every start: Int {
    @adds(old self, blame.of_first_blocks(piece, start, piece.copies.size), caller)
  }

  for position, copies in piece.copies {
    spec earlier = self
    for at, sent in copies {
      invariant every start: Int {
        @adds(earlier, blame.of_copies(piece, start, position, copies, at), caller)
      }

      if sent.volunteer != caller or not piece.is_present(position, at) { continue }
      match piece.verdict(position, sent) {
        :good => @good += 1
        :bad => @bad += 1
        :unjudged => @unjudged += 1
        :gap => {}
      }
    }
  }
}
