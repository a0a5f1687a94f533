// Data folders that earlier releases wrote.
import codec
import sha256
import server/scenarios { checkpoint, start, wait }
import /src/samples { manifest_of }
import ./helpers { arguments, give, output_file, record_of, tries, with_piece, with_server }

with scenarios

// The journal of the release before blanks, which took "aa..ccdd" from ann and failed one try.
const journal_before_blanks: [u8] = embed "old-data/before-blanks/state.1"

test "zeros that an earlier release saved are blanks" {
  with_piece(journal: journal_before_blanks, () => {
    since = checkpoint()
    start([])
    expect output_file("holes.txt") == "piece 0 bytes 0-7 failed 1 blank 1\n"
    expect tries(since) == []
    expect give("ann", "aabbccdd") == ["WANT 1", "DONE"]
    expect output_file("image") == "aabbccdd"
  })
}

// The journal of the release before AGAIN, which took "aa..ccdd" from ann, and then "XX" for
// block 1.
const journal_before_again: [u8] = embed "old-data/before-again/state.1"

test "a copy that an earlier release saved counts as it did, and can be corrected" {
  with_piece(journal: journal_before_again, () => {
    since = checkpoint()
    start([])
    expect output_file("holes.txt") == "piece 0 bytes 0-7 failed 2\n" and tries(since) == []
    expect record_of("ann") == "good 0; bad 0; unjudged 4 0-3; gaps 0"
    expect give("ann", "aabbccdd") == ["NONE"]
    expect give("ann", "aabbccdd", earlier: "aaXXccdd", again: true) == ["WANT 0 1 2 3", "DONE"]
    expect record_of("ann") == "good 4 0-3; bad 0; unjudged 0; gaps 0"
  })
}

// The journal of the release before loans of tries. With three tries, it took "XXXXXXXX" from ann,
// then "YYYYYYYY", and then the first again.
const journal_before_loans: [u8] = embed "old-data/before-loans/state.1"

test "going back to copies that an earlier release had searched earns no tries" {
  with_piece(journal: journal_before_loans, () => {
    since = checkpoint()
    start(arguments(max_tries: 3))
    for file in ["YYYYYYYY", "XXXXXXXX"] { _ = give("ann", file, again: true) }
    expect output_file("holes.txt") == "piece 0 bytes 0-7 failed 4\n" and tries(since) == []
    expect give("ann", "aabbccdd", again: true).last() == "DONE"
  })
}

// The journal of the release before tries had a type, with four tries and five pieces. Ann sent
// `anns` for pieces 0-2, all of piece 3, and one block of piece 4. Bob then sent:
// - for piece 0, `anns`, `bobs` and `anns` again, so that its search uses the tries of `bobs`
// - for piece 1, `bobs` and then `bobs_other`, so that the tries of `bobs` are set aside
const journal_before_tidying: [u8] = embed "old-data/before-tidying/state.1"

test "searches that an earlier release saved carry on with the tries that it would have made" {
  (anns, bobs, bobs_other) = ("XXXXZZXXXXZZabab", "ababZZababZZYYYY", "ababZZababZZVVVV")
  with_server(4, manifest_of("ab".repeat(40), piece_size: 16), journal_before_tidying, () => {
    since = checkpoint()
    start([])
    expect output_file("holes.txt") == """
      piece 0 bytes 0-15 failed 5
      piece 1 bytes 16-31 failed 9 disputed 8-9,11-12,14-15
      piece 2 bytes 32-47 failed 1
      piece 4 bytes 64-79 missing 33-39

      """
    expect output_file("image") == "{".".repeat(48)}{"ab".repeat(8)}{".".repeat(16)}"

    // Each restart allows both searches more tries, and then bob goes back to his other copies.
    var earlier = anns + bobs_other, counts = List<Size>()
    for (limit, file) in [(6, bobs + bobs), (12, anns + bobs_other), (20, bobs + bobs)] {
      start(arguments(limit))
      wait(1s)
      counts.push(tries(since).size)
      _ = give("bob", file, earlier, again: true)
      wait(1s)
      counts.push(tries(since).size)
      earlier = file
    }

    // These are what that release gives, and the digest stands for the order of the tries.
    expect counts == [4, 6, 18, 24, 40, 48]
    expect codec.hex(sha256.sha256(tries(since).join("\n"))[..8]) == "1381d75efa74bd94"
  })
}
