// These tests run the real main on a simulated network, disk and clock.
import tasks
import server/scenarios {
  checkpoint, close, power_loss, read_file, run_command, set_disk_fault, start, start_command, wait,
  write_bytes, write_file,
}
import ./samples { image, manifest_of, with_zeros }
import ./scenes/helpers {
  answer, arguments, Blanks, block_at, blocks_in, both_reports, call_in, expect_no_repeats, give,
  output_file, record_of, send, status, token, tries, volunteers, wide_piece, with_piece, with_runs,
  with_server,
}

with scenarios

// ## Runs

test "runs get half of the tries, and single blocks get the rest" {
  // The copies differ in seven runs, and ann's only fault is in the first block of the first.
  truth = "aabbcc".repeat(7)
  with_piece(truth, max_tries: 8, () => {
    since = checkpoint()
    _ = give("ann", "XX{truth[2..]}")
    _ = give("bob", "aaYYcc" + "YYYYcc".repeat(6))
    expect output_file("image") == truth

    // After the two whole pieces come four guesses at runs, and then the first single change.
    expect tries(since).size == 2 + 4 + 1
  })
}

// ## Corrections

test "a volunteer can correct its copy, but only after AGAIN" {
  with_piece(() => {
    _ = give("ann", "aaXXccdd")
    expect give("ann", "aabbccdd") == ["NONE"]
    expect give("ann", "aabbccdd", earlier: "aaXXccdd", again: true) == ["WANT 0 1 2 3", "DONE"]
    expect status("ann") == "STATUS 1 1 4 0 0"
    expect record_of("ann") == "good 4 0-3; bad 0; unjudged 0; gaps 0"
  })
}

test "the same copy again is asked for once in each call, and changes nothing" {
  with_piece(() => {
    expect give("ann", "aaXXccdd", again: true) == ["WANT 0 1 2 3", "NONE"]
    reports = both_reports()
    since = checkpoint()
    expect give("ann", "aaXXccdd", earlier: "aaXXccdd", again: true) == ["WANT 0 1 2 3", "NONE"]
    expect both_reports() == reports and tries(since) == []
  })
}

test "a wrong correction disputes nothing, survives a restart, and is blamed once" {
  with_piece(() => {
    _ = give("ann", "aaXXccdd")
    expect give("ann", "aaYYccdd", earlier: "aaXXccdd", again: true) == ["WANT 0 1 2 3", "NONE"]
    expect output_file("holes.txt") == "piece 0 bytes 0-7 failed 2\n"
    expect record_of("ann") == "good 0; bad 0; unjudged 4 0-3; gaps 0"

    power_loss()
    start([])
    expect give("bob", "aabbccdd").last() == "DONE"
    expect record_of("ann") == "good 3 0,2-3; bad 1 1; unjudged 0; gaps 0"
  })
}

test "a correction may be a blank" {
  blanks = each(Blanks.all)
  with_piece("aa..ccdd", () => {
    _ = give("ann", "aaXXccdd")
    expect give("ann", "aa..ccdd", earlier: "aaXXccdd", again: true, blanks)
      == ["WANT 0 1 2 3", "DONE"]
    expect record_of("ann") == "good 4 0-3; bad 0; unjudged 0; gaps 0"
  })
}

test "AGAIN may be repeated" {
  with_piece(() => {
    expect send("ann", "HELLO {token("ann")}\nAGAIN\nAGAIN") == "RELEASE 8 8 2\nOK\nOK"
  })
}

test "AGAIN is refused before HELLO, with a number, or as an answer" {
  hello = "HELLO {token("ann")}"
  (lines, replies) = each(
    ("AGAIN\n", ""),
    ("{hello}\nAGAIN 1\n", "RELEASE 8 8 2\n"),
    ("{hello}\nHAVE 0 0\nNEXT\nAGAIN\n", "RELEASE 8 8 2\nOK\nWANT 0\n"),
  )
  with_piece(() => {
    reply = write_bytes("ann", lines, 1s)
    expect reply.bytes() == "{replies}ERR bad\n" and reply.is_closed()
  })
}

test "after AGAIN, a block that's lacking keeps its copy, and none is asked for twice" {
  with_piece(() => {
    _ = give("ann", "aaXXccdd")
    reports = both_reports()
    call_in("ann", "aabb")
    expect send("ann", "NEXT\nAGAIN\nNEXT") == "NONE\nOK\nWANT 0 1"
    expect send("ann", "BLOCK 0\naaLACK 1\nHAVE 0 1\nAGAIN\nNEXT") == "SAVED 0\nOK\nOK\nNONE"
    expect both_reports() == reports
  })
}

test "AGAIN asks for nothing of a piece that's verified or still incomplete, and ends with its call" {
  with_server(() => {
    first = "aabbccddeeXXgghhXX"
    _ = give("ann", first)
    expect give("ann", "YYYYYYYYeeYYgghhYY", earlier: first, again: true)
      == ["WANT 4 5 6 7", "NONE"]
    expect give("ann", "aabbccddeeffgghhii") == ["NONE"]
  })
}

test "AGAIN on one connection doesn't let another replace a real copy" {
  with_piece(() => {
    call_in("ann", "aa")
    expect send("ann", "NEXT") == "WANT 0"
    wait(30s)
    expect send("again", "HELLO {token("ann")}\nAGAIN\nHAVE 0 0\nNEXT").ends_with("WANT 0")
    expect answer("again", "WANT 0", "aa") == "SAVED 1"
    expect answer("ann", "WANT 0", each("XX", "..")) == "SAVED 0"
  })
}

test "a blank that replaces real bytes is a gap, and doesn't shut its sender out" {
  with_piece(() => {
    _ = give("ann", "aaXXccdd")
    _ = give("ann", "aa..ccdd", earlier: "aaXXccdd", again: true)
    expect output_file("holes.txt") == "piece 0 bytes 0-7 failed 2 blank 1\n"
    (name, record) = each(
      ("ann", "good 4 0-3; bad 0; unjudged 0; gaps 0"),
      ("bob", "good 3 0,2-3; bad 0; unjudged 0; gaps 1 1"),
    )
    expect give(name, "aabbccdd") == ["WANT 1", "DONE"] and record_of("ann") == record
  })
}

test "a right block that its sender has replaced isn't lost" {
  with_piece(() => {
    _ = give("ann", "aaXXccdd")
    expect give("ann", "aabbYYdd", earlier: "aaXXccdd", again: true).last() == "DONE"
    expect record_of("ann") == "good 3 0-1,3; bad 1 2; unjudged 0; gaps 0"
  })
}

test "a correction that comes after its piece was verified is judged, and alters nothing" {
  with_piece(() => {
    _ = give("ann", "aaXXccdd")
    call_in("ann", "aabbccdd", again: true)
    request = send("ann", "NEXT")
    expect give("bob", "__bb").last() == "DONE"
    expect answer("ann", request, "YYbbccdd") == "SAVED 2"
    expect record_of("ann") == "good 3 1-3; bad 1 0; unjudged 0; gaps 0"
    expect output_file("image") == "aabbccdd"
  })
}

test "an answer to a request from before the piece was verified can turn bad blocks into gaps" {
  with_piece(() => {
    _ = give("ann", "XXXXXXXX")
    expect send("late", "HELLO {token("ann")}\nAGAIN\nHAVE 0 3\nNEXT").ends_with("WANT 0 1 2 3")
    expect give("bob", "aabbccdd") == ["WANT 0 1 2 3", "DONE"]
    expect status("ann") == "STATUS 1 1 0 4 0"

    expect answer("late", "WANT 0 1 2 3", "........") == "SAVED 4"
    expect status("ann") == "STATUS 1 1 0 0 0"
    expect record_of("ann") == "good 0; bad 0; unjudged 0; gaps 4 0-3"
    expect output_file("image") == "aabbccdd"
  })
}

test "a caller can't keep a block from the others by correcting it again and again" {
  files: List<Str> = each(["__YY"], ["__.."], ["__..", "__YY"])
  with_piece(() => {
    _ = give("ann", "aaXXccdd")
    for file in files { expect give("ann", file, again: true) == ["WANT 1", "NONE"] }

    call_in("ann", "__ZZ", again: true)
    expect send("ann", "NEXT") == "WANT 1"
    call_in("bob", "__bb")
    expect send("bob", "NEXT") == "WANT 1"
  })
}

test "callers who correct their copies at once rebuild the image, and no try is repeated" {
  with_piece(() => {
    since = checkpoint()
    _ = give("ann", "XXXXXXXX")
    _ = give("bob", "YYYYYYYY")
    fixes: [(Str, Str, Text)] = [("ann", "aabbZZZZ", "2-3"), ("bob", "ZZZZccdd", "0-1")]
    heard = simulate(only: [], () => {
      tasks.map(fixes, ((name, sent, _)) => give(name, sent, again: true))
    })

    expect output_file("image") == "aabbccdd"
    for at, (name, _, bad) in fixes {
      expect blocks_in(heard[at]).sorted() == [0, 1, 2, 3]
      expect record_of(name).ends_with("bad 2 {bad}; unjudged 0; gaps 0")
    }

    expect_no_repeats(since)
  })
}

test "switching between two files earns no more tries, even after a restart" {
  other = each("YYYYYYYY", "........")
  with_piece(max_tries: 3, () => {
    since = checkpoint()
    _ = give("ann", "XXXXXXXX")
    for _round in 0..3 {
      for file in [other, "XXXXXXXX"] { _ = give("ann", file, again: true) }
      start([])
    }

    expect output_file("holes.txt") == "piece 0 bytes 0-7 failed {1 + 3}\n"
    expect_no_repeats(since)
  })
}

// Has ann send these files in turn with AGAIN, many times over. She doesn't wait for the search,
// whose tries take a while to save.
fn switch_quickly(files: [Str]) {
  set_disk_fault(:slow(1s))
  for round in 0..30 {
    file = files[round % files.size]
    call_in("ann", file, again: true)
    loop {
      reply = send("ann", "NEXT")
      if reply == "NONE" { break }
      if reply == "LATER" { wait(3ms) } else { _ = answer("ann", reply, file) }
    }

    close("ann")
  }

  set_disk_fault(:ok)
}

test "switching between two files earns no more tries, however quickly it's done" {
  with_piece(wide_piece, max_tries: 4, () => {
    _ = give("ann", with_runs(wide_piece, [(0, 39)], "XX"))
    _ = give("bob", "YY".repeat(40))
    expect output_file("holes.txt") == "piece 0 bytes 0-127 failed 5 disputed 0-39\n"
    switch_quickly(["VV", "WW"])
    expect output_file("holes.txt") == "piece 0 bytes 0-127 failed 13 disputed 0-39\n"
  })
}

test "nor does switching quickly back to a file that had run out of combinations" {
  with_piece(max_tries: 6, () => {
    _ = give("ann", "XXXXXXXX")
    switch_quickly(["YYYYYYYY", "XXXXXXXX"])
    expect output_file("holes.txt") == "piece 0 bytes 0-7 failed {1 + 6}\n"
  })
}

test "a right copy is tried even if its sender has sent each of its blocks before" {
  with_piece(max_tries: 1, () => {
    _ = give("ann", "XXXXccdd")
    expect give("ann", "aabbYYYY", again: true).last() == "NONE"
    expect give("ann", "aabbccdd", earlier: "aabbYYYY", again: true) == ["WANT 0 1 2 3", "DONE"]
  })
}

// ## Two copies that can mend a piece

const scratches_a: [(Size, Size)] = [(2, 9), (30, 37), (56, 60)]
const scratches_b: [(Size, Size)] = [(14, 25), (42, 50)]
const disc_a: Text = with_runs(wide_piece, scratches_a, "XX")
const disc_b: Text = with_runs(wide_piece, scratches_b, "YY")
const disc_a_record = "good 43 0-1,10-29,38-55,61-63; bad 21 2-9,30-37,56-60; unjudged 0; gaps 0"
const disc_b_record = "good 43 0-13,26-41,51-63; bad 21 14-25,42-50; unjudged 0; gaps 0"

test "a useless third copy doesn't cost the piece" {
  zeros = "..".repeat(64)
  (useless, record) = each(
    (zeros, "good 0; bad 0; unjudged 0; gaps 64 0-63"),
    (
      with_runs(zeros, [(4, 4), (16, 16), (33, 33), (45, 45), (58, 58)], "ab"),
      "good 5 4,16,33,45,58; bad 0; unjudged 0; gaps 59 0-3,5-15,17-32,34-44,46-57,59-63",
    ),
    ("ZZ".repeat(64), "good 0; bad 64 0-63; unjudged 0; gaps 0"),
  )
  with_piece(wide_piece, () => {
    _ = give("cy", useless)
    _ = give("ann", disc_a)
    _ = give("bob", disc_b)
    expect output_file("holes.txt") == "" and output_file("image") == wide_piece
    expect record_of("ann") == disc_a_record and record_of("bob") == disc_b_record
    expect record_of("cy") == record
  })
}

test "the two closest copies may be the same, and the piece can still be mended" {
  with_piece(wide_piece, () => {
    since = checkpoint()
    for (name, disc) in [("ann", disc_a), ("cy", disc_a), ("bob", disc_b)] { _ = give(name, disc) }
    expect output_file("image") == wide_piece and tries(since).size == 22
    expect record_of("ann") == disc_a_record and record_of("cy") == disc_a_record
    expect record_of("bob") == disc_b_record
  })
}

test "scratches that touch are one run" {
  (bobs_scratch, holes, try_count): ((Size, Size), Str, Int) =
    each(((10, 17), "piece 0 bytes 0-127 failed 65 disputed 2-17\n", 65), ((11, 18), "", 3))
  with_piece(wide_piece, () => {
    since = checkpoint()
    _ = give("ann", with_runs(wide_piece, [(2, 9)], "XX"))
    _ = give("bob", with_runs(wide_piece, [bobs_scratch], "YY"))
    expect output_file("holes.txt") == holes and tries(since).size == try_count
  })
}

test "two readings with zeros in different places make a good piece" {
  // Each stretch of zeros begins and ends in the middle of a block.
  first = "{wide_piece[..5]}{".".repeat(10)}{wide_piece[15..]}"
  second = "{wide_piece[..61]}{".".repeat(10)}{wide_piece[71..]}"
  with_piece(wide_piece, () => {
    _ = give("ann", first)
    _ = give("ann", second, earlier: first, again: true)
    expect output_file("holes.txt") == "" and output_file("image") == wide_piece
    expect record_of("ann") == "good 58 0-29,36-63; bad 2 30,35; unjudged 0; gaps 4 31-34"
  })
}

test "two readings with different scratches make a good piece, and only the second is judged" {
  has_third_part = each(false, true)
  with_piece(wide_piece, () => {
    if has_third_part { _ = give("cy", "________ab") }
    _ = give("ann", disc_a)
    _ = give("ann", disc_b, earlier: disc_a, again: true)
    expect output_file("holes.txt") == "" and output_file("image") == wide_piece
    expect record_of("ann") == disc_b_record
  })
}

test "of three readings, the first and the present one are mixed" {
  junk = "ZZ".repeat(64)
  (first, second, holes, record) = each(
    (disc_a, junk, "", disc_b_record),
    (junk, disc_a, "piece 0 bytes 0-127 failed 129\n", "good 0; bad 0; unjudged 64 0-63; gaps 0"),
  )
  with_piece(wide_piece, () => {
    _ = give("ann", first)
    _ = give("ann", second, earlier: first, again: true)
    wait(1m)
    _ = give("ann", disc_b, earlier: second, again: true)
    expect output_file("holes.txt") == holes and record_of("ann") == record
  })
}

test "a volunteer's two readings don't get in the way of another's whole copy" {
  with_piece(wide_piece, () => {
    first = with_runs(disc_a, [(0, 0)], "ZZ")
    _ = give("ann", first)
    _ = give("ann", disc_a, earlier: first, again: true)
    _ = give("bob", disc_b)
    expect output_file("image") == wide_piece and record_of("ann") == disc_a_record
  })
}

test "14 damaged parts don't cost the piece, though another is verified during its search" {
  truth = wide_piece + wide_piece
  absent = "__".repeat(128)
  others = List.filled_by(14, other => "part-{other}")
  firsts: [Size] = [0, 1, 2, 3, 4, 5, 14, 15, 16, 17, 18, 19, 28, 29]
  with_server(manifest_text: manifest_of(truth, piece_size: 128), () => {
    start([volunteers(others.map(name => name[..]) + ["ann", "bob", "cy"])])
    for at, name in others {
      var damaged: List<(Size, Size)> = [(firsts[at], firsts[at]), (40 + at, 40 + at)]
      if at == 0 { damaged.push((64, 64)) }
      _ = give(name, with_runs(absent, damaged, at.zero_pad(2)))
    }

    _ = give("cy", with_runs(absent, [(65, 126)], "ab"))
    _ = give("ann", with_runs(wide_piece, [(0, 5), (14, 19), (28, 33)], "XX"))
    wait(1m)

    // Each try now takes a while to save.
    set_disk_fault(:slow(200ms))
    _ = give("bob", with_runs(wide_piece, [(7, 12), (21, 26)], "YY"))
    since = checkpoint()
    while tries(since).size < 15 { wait(100ms) }
    _ = give("cy", with_runs(absent, [(64, 127)], "ab"))
    expect not tries(since).any(line => line.starts_with("piece 0") and line.ends_with("passed"))

    set_disk_fault(:ok)
    expect output_file("holes.txt") == "" and output_file("image") == truth
  })
}

test "a restart with more tries recovers what that number would have from the start" {
  six_runs = with_runs(disc_b, [(52, 54)], "YY")
  (first_limit, bobs, last_limit) = each((32, disc_b, 64), (63, disc_b, 64), (64, six_runs, 128))
  with_piece(wide_piece, max_tries: first_limit, () => {
    since = checkpoint()
    _ = give("cy", "________ab")
    _ = give("ann", disc_a)
    _ = give("bob", bobs)
    wait(1m)
    start(arguments(last_limit))
    expect output_file("holes.txt") == "" and output_file("image") == wide_piece
    expect_no_repeats(since)
  })
}

test "the truth may come on the last try that the promise allows" {
  // Each disc has zeros where the other is damaged, and so does the image.
  truth = with_runs(with_runs(wide_piece, scratches_a, ".."), scratches_b, "..")
  with_piece(truth, max_tries: 32, () => {
    _ = give("cy", "________ZZ")
    _ = give("ann", with_runs(truth, scratches_a, "XX"))
    wait(1m)
    _ = give("bob", with_runs(truth, scratches_b, "YY"))
    expect output_file("holes.txt") == "piece 0 bytes 0-127 failed 98 disputed 4\n"
    start(arguments(max_tries: 63))
    expect output_file("holes.txt") == "piece 0 bytes 0-127 failed 129 disputed 4\n"

    since = checkpoint()
    start(arguments(max_tries: 64))
    expect output_file("holes.txt") == "" and tries(since).size == 1
    expect record_of("ann") == disc_a_record and record_of("bob") == disc_b_record
    expect record_of("cy") == "good 0; bad 1 4; unjudged 0; gaps 0"
  })
}

// ## The volunteer's program

fn client_arguments(volunteer: Str) -> Text {
  "TOKEN={token(volunteer)} --server 127.0.0.1:8090 --image copy"
}

fn run_client(volunteer: Str, contents: Str, options: Str = "") -> scenarios.CommandResult {
  write_file("copy", contents)
  run_command("{client_arguments(volunteer)} {options}", program: "volunteer")
}

// Starts ann's program, and has it call the test, on the connection named "tunnel".
fn call_tunnel(contents: Str) -> scenarios.HostProcess {
  scenarios.listen_at("tunnel", 7_400)
  write_file("copy", contents)
  start_command(client_arguments("ann").replace("8090", "7400"), program: "volunteer")
}

test "the volunteer's program gives what it's asked for, and prints its record" {
  with_server(() => {
    expect run_client("ann", "aaXXccddeeffgghhi").stdout == """
      1 of 3 pieces are verified.
      Your blocks: 4 good, 0 bad, 4 not judged yet.
      Please call again once others have, in case more is needed.

      """

    expect run_client("bob", "YYbbYYYYYYYYYYYYiij", "--bytes 1-4 --bytes 16-99").stdout
      == "3 of 3 pieces are verified.\nYour blocks: 3 good, 0 bad, 0 not judged yet.\n"
    expect output_file("image") == image
  })
}

test "the volunteer's program corrects its copy, but only if it's given --again" {
  with_piece(() => {
    _ = run_client("ann", "XXXXXXXX")
    expect run_client("ann", "aabbccdd").stdout.starts_with("0 of 1 pieces are verified.")
    expect run_client("ann", "aabbccdd", "--again").stdout
      == "1 of 1 pieces are verified.\nYour blocks: 4 good, 0 bad, 0 not judged yet.\n"
  })
}

test "the volunteer's program offers a block that two ranges cover between them" {
  with_server(() => {
    _ = run_client("ann", image, "--bytes 0-4 --bytes 5-18")
    expect output_file("holes.txt") == ""
  })
}

test "the volunteer's program doesn't offer blocks that are past the end of its file" {
  with_server(() => {
    program = call_tunnel("aabbc")
    expect write_bytes("tunnel", "", 1s).bytes().starts_with("HELLO")
    expect send("tunnel", "RELEASE 19 8 2") == "HAVE 0 1"
    close("tunnel")
    expect program.wait_for_exit(1s) == 1
  })
}

test "the volunteer's program sends no bytes for a blank, but does for a block with some zeros" {
  with_server(() => {
    program = call_tunnel(with_zeros("..b.."))
    expect write_bytes("tunnel", "", 1s).bytes().starts_with("HELLO")
    expect send("tunnel", "RELEASE 5 8 2") == "HAVE 0 2" and send("tunnel", "OK") == "NEXT"
    expect send("tunnel", "WANT 0 1 2") == with_zeros("BLANK 0\nBLOCK 1\nb.BLANK 2")
    close("tunnel")
    expect program.wait_for_exit(1s) == 1
  })
}

type Mishap = bad_spot | cut_short

test "the volunteer's program leaves out a block that it can't read, so its owner isn't blamed" {
  (mishap, unread, sent) = each((Mishap.bad_spot, 0, "1-3"), (Mishap.cut_short, 3, "0-2"))
  with_piece(() => {
    // While bob has the blocks reserved, the program offers all four and then has to wait.
    call_in("bob", "aabbccdd")
    expect send("bob", "NEXT") == "WANT 0 1 2 3"
    write_file("copy", "aabbccdd")
    program = start_command(client_arguments("ann"), program: "volunteer")
    wait(2s)
    match mishap {
      :bad_spot => Disk.read_at.answer_next(:failed(:other))
      :cut_short => write_file("copy", "aabbccd")
    }

    expect send("bob", "LACK 0\nLACK 1\nLACK 2\nLACK 3") == "SAVED 0"
    expect program.wait_for_exit(10s) == 0

    // Zeros in its place would make the piece fail, and then count as a gap.
    expect output_file("holes.txt") == "piece 0 bytes 0-7 missing {unread}\n"
    expect give("cy", "aabbccdd") == ["WANT {unread}", "DONE"]
    expect record_of("ann") == "good 3 {sent}; bad 0; unjudged 0; gaps 0"
  })
}

test "the volunteer's program can read the longest request" {
  // The last 256 blocks have numbers of seven digits.
  sizes = "size {1 << 20}\npiece-size 1024\nblock-size 1\n"
  with_server(manifest_text: sizes + "{"0".repeat(64)}\n".repeat(1_024), () => {
    result = run_client("ann", "x".repeat(1 << 20), "--bytes {(1 << 20) - 256}-{1 << 20}")
    expect result.stdout.contains("0 good, 0 bad, 256 not judged")
  })
}

test "the volunteer's program refuses a folder, and anything whose size is 0" {
  path = each("/dev/null", "disc", "empty")
  with_server(() => {
    write_file("disc/image", image)
    write_file("empty", "")
    result = run_command(client_arguments("ann").replace("copy", path), program: "volunteer")
    expect result.exit_code == 1 and result.stdout == "" and result.stderr.contains(path)
  })
}

// Plays a tunnel that takes all of the program's blocks at once, and passes them on to the server
// over `delay`. Returns the program's exit code.
fn give_through_tunnel(delay: Duration) -> Int? {
  program = call_tunnel("aabbccdd")
  var sent = write_bytes("tunnel", "", 1s).bytes()
  while not sent.is_empty() {
    if sent.starts_with("BLOCK") {
      for byte in sent[..sent.size - 1] {
        _ = write_bytes("ann", [byte], 0s)
        wait(delay / (sent.size - 1))
      }

      sent = copy sent[sent.size - 1..]
    }

    sent = write_bytes("tunnel", write_bytes("ann", sent, 1s).bytes(), 2s).bytes()
  }

  program.wait_for_exit(1s)
}

test "the volunteer's program waits for its blocks to get through a slow tunnel" {
  with_server(() => {
    expect give_through_tunnel(210s) == 0
    expect output_file("image") == "aabbccdd..........."
  })
}

test "the volunteer's program never gives up on a request that the server would still take" {
  limit = talk.options.request_read_timeout else panic("the server has a limit")
  delay = (limit - 1s) / each(1, 2, 10)
  with_server(() => { expect give_through_tunnel(delay) == 0 })
}

test "the volunteer's program fails if its blocks weren't saved" {
  with_server(() => {
    write_file("copy", image)
    set_disk_fault(:full)
    result = run_command(client_arguments("ann"), program: "volunteer")
    expect result.exit_code == 1 and result.stderr.contains("ERR down")
  })
}

test "the volunteer's program fails if it's turned away" {
  with_server(() => {
    result = run_client("mallory", image)
    expect result.exit_code == 1 and result.stderr.contains("ERR denied")
  })
}

// ## Failures

// With no `replay`, the test runs many times, each with a different fault inside `simulate`: a
// crash, a power loss, a full disk or a failed sync, at each write and sync in turn.
fn repair_under_faults(replay: Str = "") {
  with_server(() => {
    _ = give("ann", "aaXXccdd")
    call_in("bob", "aabbYYdd")
    request = send("bob", "NEXT")
    since = checkpoint()
    reply = simulate(replay: replay, () => {
      confirmation = answer("bob", request, "aabbYYdd")
      wait(3s)  // The piece is checked and written out in this time.
      confirmation
    })

    // Only a try that was cut off before its failure was saved may be repeated.
    failures = tries(since).filter(line => line.ends_with("failed"))
    repeats = failures.size - Set.of(failures).size
    restarts = since.output().count("listening on")
    expect repeats <= restarts

    power_loss()
    if read_file("data/out/holes.txt") is some(holes) and not holes.contains("piece 0") {
      expect read_file("data/out/image")?.starts_with("aabbccdd") == true
    }

    start([])
    holes = output_file("holes.txt")
    close("bob")
    if status("bob") == "STATUS 1 3 3 1 0" {
      expect output_file("image") == "aabbccdd..........." and not holes.contains("piece 0")
    } else {
      expect reply != "SAVED 4" and status("bob") == "STATUS 0 3 0 0 0"
    }
  })
}

test "whatever fails, confirmed blocks are kept and the output is never wrong" {
  set_time_limit(120s)
  repair_under_faults()
}

// The fourth sync inside `simulate` is the image's.
test "a failed sync of the image doesn't leave a hole that isn't listed" {
  repair_under_faults("error(Disk.sync_yielding, 4, failed(other)), restart(after_failed_sync, 1)")
}

test "a failure that can't be saved yet isn't tried again meanwhile" {
  with_server(() => {
    call_in("ann", "aaXXccdd")
    request = send("ann", "NEXT")
    since = checkpoint()

    // The disk fills while the blocks are being synced, so the next write is the first to fail.
    set_disk_fault(:slow(1s))
    (reply, _) = tasks.all(
      () => answer("ann", request, "aaXXccdd"),
      () => {
        wait(500ms)
        set_disk_fault(:full)
      },
    )
    expect reply == "SAVED 4"
    wait(1m)
    set_disk_fault(:ok)
    expect since.was_logged("can't save a try")
    expect output_file("holes.txt").starts_with("piece 0 bytes 0-7 failed 1\n")
    expect tries(since).size == 1
  })
}

// ## Against the truth

type Fate = intact | absent | shared_damage | own_damage

fn damage(fates: [Fate], mark: Str) -> Text {
  blocks = List.filled_by(fates.size, block => match fates[block] {
    :intact => "{block_at(image, block)}"
    :absent => "__"
    :shared_damage => "XX"
    :own_damage => "{mark}{mark}"
  })

  blocks.join("")
}

// Three volunteers can make at most 81 combinations of four blocks, so the limit isn't reached.
test "a piece is recovered exactly when each block survives somewhere, and blame is fair" (
  fates: [[Fate; 4]; 3],
) {
  names = ["ann", "bob", "cy"]
  with_server(max_tries: 81, () => {
    since = checkpoint()
    var asked = List.filled(3, List<Int>())
    for _round in 0..2 {
      for at, name in names {
        asked[at] += blocks_in(give(name, damage(fates[at], "{at}")))
      }
    }

    survives = [0, 1, 2, 3].all(block => fates.any(held => held[block] is :intact))
    expect output_file("image")[..8] == if survives { "aabbccdd" } else { "........" }
    expect_no_repeats(since)
    for at, name in names {
      intact = asked[at].count(block => fates[at][block] is :intact)
      expect status(name)
        == if survives {
          "STATUS 1 3 {intact} {asked[at].size - intact} 0"
        } else {
          "STATUS 0 3 0 0 {asked[at].size}"
        }
    }
  })
}

// What a volunteer's file has for one block, in one call.
type Holding = right | zeros | wrong | nothing

// The truth, three wrong copies and a blank make at most 625 combinations, so the limit isn't
// reached.
test "with blanks and copies that change, a piece is recovered and judged as a plain model says" (
  is_zero: [Bool; 4],
  rounds: [[[Holding; 4]; 3]; 3],
  says_again: [[Bool; 3]; 3],
  blanks: Blanks,
) {
  names = ["ann", "bob", "cy"]
  truth = List.filled_by(4, block => if is_zero[block] { ".." } else { "{block_at(image, block)}" })

  with_piece(truth.join(""), max_tries: 625, () => {
    since = checkpoint()

    // Each volunteer's latest copy of each block, and whether anyone has ever sent it right.
    var latest = List.filled(3, List<Text>.filled(4, "")), was_right = List.filled(4, false)
    for round, files in rounds {
      for at, name in names {
        file = List.filled_by(4, block => match files[at][block] {
          :right => copy truth[block]
          :zeros => ".."
          :wrong => "{at}."
          :nothing => "__"
        })

        is_again = says_again[round][at]
        earlier = latest[at].map(bytes => bytes.pad_end(2, '_')).join("")
        was_failing = latest.any(sent => sent.all(bytes => bytes != "")) and was_right.has(false)
        asked = blocks_in(give(name, file.join(""), earlier, is_again, blanks))
        expect Set.of(asked).size == asked.size
        for block in 0..4 {
          if not asked.has(block) { continue }
          expect file[block] != "__" and (is_again or latest[at][block] is "" | "..")
          latest[at][block] = file[block]
          was_right[block] = was_right[block] or file[block] == truth[block]
        }

        // While the piece fails, all that this volunteer could add has been asked for.
        if was_failing and was_right.has(false) {
          for block in 0..4 {
            is_final = not is_again and latest[at][block] is not "" | ".."
            expect file[block] == "__" or asked.has(block) or is_final
          }
        }
      }
    }

    is_recovered = not was_right.has(false)
    expect output_file("holes.txt").is_empty() == is_recovered
    expect_no_repeats(since)
    for at, name in names {
      sent = [0, 1, 2, 3].filter(block => latest[at][block] != "")
      good = sent.count(block => latest[at][block] == truth[block])
      bad = sent.count(block => latest[at][block] == "{at}.")
      expect status(name)
        == if is_recovered { "STATUS 1 1 {good} {bad} 0" } else { "STATUS 0 1 0 0 {sent.size}" }
    }
  })
}
