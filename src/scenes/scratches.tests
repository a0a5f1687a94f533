// Pieces whose copies are damaged in runs of neighboring blocks.
import server/scenarios { checkpoint, set_disk_fault, start, wait }
import /src/samples { manifest_of }
import ./helpers {
  arguments, expect_no_repeats, give, output_file, record_of, tries, volunteers, wide_piece,
  with_piece, with_runs, with_server,
}

with scenarios

// ## Runs

test "runs get half of the tries, and single blocks get the rest" {
  // The copies differ in seven runs, and ann's only fault is in the first block of the first.
  truth = "aabbcc".repeat(7)
  with_piece(truth, max_tries: 8, () => {
    since = checkpoint()
    _ = give("ann", "XX{truth[2..]}")
    _ = give("bob", "aaYYcc" + "YYYYcc".repeat(6))
    expect output_file("image") == truth

    // After the two whole pieces come four guesses at runs, and then the first single change.
    expect tries(since).size == 2 + 4 + 1
  })
}

// ## Two copies that can mend a piece

const scratches_a: [(Size, Size)] = [(2, 9), (30, 37), (56, 60)]
const scratches_b: [(Size, Size)] = [(14, 25), (42, 50)]
const disc_a: Text = with_runs(wide_piece, scratches_a, "XX")
const disc_b: Text = with_runs(wide_piece, scratches_b, "YY")
const disc_a_record = "good 43 0-1,10-29,38-55,61-63; bad 21 2-9,30-37,56-60; unjudged 0; gaps 0"
const disc_b_record = "good 43 0-13,26-41,51-63; bad 21 14-25,42-50; unjudged 0; gaps 0"

test "a useless third copy doesn't cost the piece" {
  zeros = "..".repeat(64)
  (useless, record) = each(
    (zeros, "good 0; bad 0; unjudged 0; gaps 64 0-63"),
    (
      with_runs(zeros, [(4, 4), (16, 16), (33, 33), (45, 45), (58, 58)], "ab"),
      "good 5 4,16,33,45,58; bad 0; unjudged 0; gaps 59 0-3,5-15,17-32,34-44,46-57,59-63",
    ),
    ("ZZ".repeat(64), "good 0; bad 64 0-63; unjudged 0; gaps 0"),
  )
  with_piece(wide_piece, () => {
    _ = give("cy", useless)
    _ = give("ann", disc_a)
    _ = give("bob", disc_b)
    expect output_file("holes.txt") == "" and output_file("image") == wide_piece
    expect record_of("ann") == disc_a_record and record_of("bob") == disc_b_record
    expect record_of("cy") == record
  })
}

test "the two closest copies may be the same, and the piece can still be mended" {
  with_piece(wide_piece, () => {
    since = checkpoint()
    for (name, disc) in [("ann", disc_a), ("cy", disc_a), ("bob", disc_b)] { _ = give(name, disc) }
    expect output_file("image") == wide_piece and tries(since).size == 22
    expect record_of("ann") == disc_a_record and record_of("cy") == disc_a_record
    expect record_of("bob") == disc_b_record
  })
}

test "scratches that touch are one run" {
  (bobs_scratch, holes, try_count): ((Size, Size), Str, Int) =
    each(((10, 17), "piece 0 bytes 0-127 failed 65 disputed 2-17\n", 65), ((11, 18), "", 3))
  with_piece(wide_piece, () => {
    since = checkpoint()
    _ = give("ann", with_runs(wide_piece, [(2, 9)], "XX"))
    _ = give("bob", with_runs(wide_piece, [bobs_scratch], "YY"))
    expect output_file("holes.txt") == holes and tries(since).size == try_count
  })
}

test "two readings with zeros in different places make a good piece" {
  // Each stretch of zeros begins and ends in the middle of a block.
  first = "{wide_piece[..5]}{".".repeat(10)}{wide_piece[15..]}"
  second = "{wide_piece[..61]}{".".repeat(10)}{wide_piece[71..]}"
  with_piece(wide_piece, () => {
    _ = give("ann", first)
    _ = give("ann", second, earlier: first, again: true)
    expect output_file("holes.txt") == "" and output_file("image") == wide_piece
    expect record_of("ann") == "good 58 0-29,36-63; bad 2 30,35; unjudged 0; gaps 4 31-34"
  })
}

test "two readings with different scratches make a good piece, and only the second is judged" {
  has_third_part = each(false, true)
  with_piece(wide_piece, () => {
    if has_third_part { _ = give("cy", "________ab") }
    _ = give("ann", disc_a)
    _ = give("ann", disc_b, earlier: disc_a, again: true)
    expect output_file("holes.txt") == "" and output_file("image") == wide_piece
    expect record_of("ann") == disc_b_record
  })
}

test "of three readings, the first and the present one are mixed" {
  junk = "ZZ".repeat(64)
  (first, second, holes, record) = each(
    (disc_a, junk, "", disc_b_record),
    (junk, disc_a, "piece 0 bytes 0-127 failed 129\n", "good 0; bad 0; unjudged 64 0-63; gaps 0"),
  )
  with_piece(wide_piece, () => {
    _ = give("ann", first)
    _ = give("ann", second, earlier: first, again: true)
    wait(1m)
    _ = give("ann", disc_b, earlier: second, again: true)
    expect output_file("holes.txt") == holes and record_of("ann") == record
  })
}

test "a volunteer's two readings don't get in the way of another's whole copy" {
  with_piece(wide_piece, () => {
    first = with_runs(disc_a, [(0, 0)], "ZZ")
    _ = give("ann", first)
    _ = give("ann", disc_a, earlier: first, again: true)
    _ = give("bob", disc_b)
    expect output_file("image") == wide_piece and record_of("ann") == disc_a_record
  })
}

test "14 damaged parts don't cost the piece, though another is verified during its search" {
  truth = wide_piece + wide_piece
  absent = "__".repeat(128)
  others = List.filled_by(14, other => "part-{other}")
  firsts: [Size] = [0, 1, 2, 3, 4, 5, 14, 15, 16, 17, 18, 19, 28, 29]
  with_server(manifest_text: manifest_of(truth, piece_size: 128), () => {
    start([volunteers(others.map(name => name[..]) + ["ann", "bob", "cy"])])
    for at, name in others {
      var damaged: List<(Size, Size)> = [(firsts[at], firsts[at]), (40 + at, 40 + at)]
      if at == 0 { damaged.push((64, 64)) }
      _ = give(name, with_runs(absent, damaged, at.zero_pad(2)))
    }

    _ = give("cy", with_runs(absent, [(65, 126)], "ab"))
    _ = give("ann", with_runs(wide_piece, [(0, 5), (14, 19), (28, 33)], "XX"))
    wait(1m)

    // Each try now takes a while to save.
    set_disk_fault(:slow(200ms))
    _ = give("bob", with_runs(wide_piece, [(7, 12), (21, 26)], "YY"))
    since = checkpoint()
    while tries(since).size < 15 { wait(100ms) }
    _ = give("cy", with_runs(absent, [(64, 127)], "ab"))
    expect not tries(since).any(line => line.starts_with("piece 0") and line.ends_with("passed"))

    set_disk_fault(:ok)
    expect output_file("holes.txt") == "" and output_file("image") == truth
  })
}

test "a restart with more tries recovers what that number would have from the start" {
  six_runs = with_runs(disc_b, [(52, 54)], "YY")
  (first_limit, bobs, last_limit) = each((32, disc_b, 64), (63, disc_b, 64), (64, six_runs, 128))
  with_piece(wide_piece, max_tries: first_limit, () => {
    since = checkpoint()
    _ = give("cy", "________ab")
    _ = give("ann", disc_a)
    _ = give("bob", bobs)
    wait(1m)
    start(arguments(last_limit))
    expect output_file("holes.txt") == "" and output_file("image") == wide_piece
    expect_no_repeats(since)
  })
}

test "the truth may come on the last try that the promise allows" {
  // Each disc has zeros where the other is damaged, and so does the image.
  truth = with_runs(with_runs(wide_piece, scratches_a, ".."), scratches_b, "..")
  with_piece(truth, max_tries: 32, () => {
    _ = give("cy", "________ZZ")
    _ = give("ann", with_runs(truth, scratches_a, "XX"))
    wait(1m)
    _ = give("bob", with_runs(truth, scratches_b, "YY"))
    expect output_file("holes.txt") == "piece 0 bytes 0-127 failed 98 disputed 4\n"
    start(arguments(max_tries: 63))
    expect output_file("holes.txt") == "piece 0 bytes 0-127 failed 129 disputed 4\n"

    since = checkpoint()
    start(arguments(max_tries: 64))
    expect output_file("holes.txt") == "" and tries(since).size == 1
    expect record_of("ann") == disc_a_record and record_of("bob") == disc_b_record
    expect record_of("cy") == "good 0; bad 1 4; unjudged 0; gaps 0"
  })
}
