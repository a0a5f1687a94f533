// Data folders that earlier releases wrote.
import server/scenarios { checkpoint, start }
import ./helpers { arguments, give, output_file, record_of, tries, with_piece }

with scenarios

// The journal of the release before blanks, which took "aa..ccdd" from ann and failed one try.
const journal_before_blanks: [u8] = embed "old-data/before-blanks/state.1"

test "zeros that an earlier release saved are blanks" {
  with_piece(journal: journal_before_blanks, () => {
    since = checkpoint()
    start([])
    expect output_file("holes.txt") == "piece 0 bytes 0-7 failed 1 blank 1\n"
    expect tries(since) == []
    expect give("ann", "aabbccdd") == ["WANT 1", "DONE"]
    expect output_file("image") == "aabbccdd"
  })
}

// The journal of the release before AGAIN, which took "aa..ccdd" from ann, and then "XX" for
// block 1.
const journal_before_again: [u8] = embed "old-data/before-again/state.1"

test "a copy that an earlier release saved counts as it did, and can be corrected" {
  with_piece(journal: journal_before_again, () => {
    since = checkpoint()
    start([])
    expect output_file("holes.txt") == "piece 0 bytes 0-7 failed 2\n" and tries(since) == []
    expect record_of("ann") == "good 0; bad 0; unjudged 4 0-3; gaps 0"
    expect give("ann", "aabbccdd") == ["NONE"]
    expect give("ann", "aabbccdd", earlier: "aaXXccdd", again: true) == ["WANT 0 1 2 3", "DONE"]
    expect record_of("ann") == "good 4 0-3; bad 0; unjudged 0; gaps 0"
  })
}

// The journal of the release before loans of tries. With three tries, it took "XXXXXXXX" from ann,
// then "YYYYYYYY", and then the first again.
const journal_before_loans: [u8] = embed "old-data/before-loans/state.1"

test "going back to copies that an earlier release had searched earns no tries" {
  with_piece(journal: journal_before_loans, () => {
    since = checkpoint()
    start(arguments(max_tries: 3))
    for file in ["YYYYYYYY", "XXXXXXXX"] { _ = give("ann", file, again: true) }
    expect output_file("holes.txt") == "piece 0 bytes 0-7 failed 4\n" and tries(since) == []
    expect give("ann", "aabbccdd", again: true).last() == "DONE"
  })
}
