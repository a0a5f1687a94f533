// Calls that say AGAIN.
import tasks
import server/scenarios { checkpoint, close, power_loss, set_disk_fault, start, wait, write_bytes }
import ./helpers {
  answer, Blanks, blocks_in, both_reports, call_in, expect_no_repeats, give, output_file, record_of,
  send, status, token, tries, wide_piece, with_piece, with_runs, with_server,
}

with scenarios

test "a volunteer can correct its copy, but only after AGAIN" {
  with_piece(() => {
    _ = give("ann", "aaXXccdd")
    expect give("ann", "aabbccdd") == ["NONE"]
    expect give("ann", "aabbccdd", earlier: "aaXXccdd", again: true) == ["WANT 0 1 2 3", "DONE"]
    expect status("ann") == "STATUS 1 1 4 0 0"
    expect record_of("ann") == "good 4 0-3; bad 0; unjudged 0; gaps 0"
  })
}

test "the same copy again is asked for once in each call, and changes nothing" {
  with_piece(() => {
    expect give("ann", "aaXXccdd", again: true) == ["WANT 0 1 2 3", "NONE"]
    reports = both_reports()
    since = checkpoint()
    expect give("ann", "aaXXccdd", earlier: "aaXXccdd", again: true) == ["WANT 0 1 2 3", "NONE"]
    expect both_reports() == reports and tries(since) == []
  })
}

test "a wrong correction disputes nothing, survives a restart, and is blamed once" {
  with_piece(() => {
    _ = give("ann", "aaXXccdd")
    expect give("ann", "aaYYccdd", earlier: "aaXXccdd", again: true) == ["WANT 0 1 2 3", "NONE"]
    expect output_file("holes.txt") == "piece 0 bytes 0-7 failed 2\n"
    expect record_of("ann") == "good 0; bad 0; unjudged 4 0-3; gaps 0"

    power_loss()
    start([])
    expect give("bob", "aabbccdd").last() == "DONE"
    expect record_of("ann") == "good 3 0,2-3; bad 1 1; unjudged 0; gaps 0"
  })
}

test "a correction may be a blank" {
  blanks = each(Blanks.all)
  with_piece("aa..ccdd", () => {
    _ = give("ann", "aaXXccdd")
    expect give("ann", "aa..ccdd", earlier: "aaXXccdd", again: true, blanks)
      == ["WANT 0 1 2 3", "DONE"]
    expect record_of("ann") == "good 4 0-3; bad 0; unjudged 0; gaps 0"
  })
}

test "AGAIN may be repeated" {
  with_piece(() => {
    expect send("ann", "HELLO {token("ann")}\nAGAIN\nAGAIN") == "RELEASE 8 8 2\nOK\nOK"
  })
}

test "AGAIN is refused before HELLO, with a number, or as an answer" {
  hello = "HELLO {token("ann")}"
  (lines, replies) = each(
    ("AGAIN\n", ""),
    ("{hello}\nAGAIN 1\n", "RELEASE 8 8 2\n"),
    ("{hello}\nHAVE 0 0\nNEXT\nAGAIN\n", "RELEASE 8 8 2\nOK\nWANT 0\n"),
  )
  with_piece(() => {
    reply = write_bytes("ann", lines, 1s)
    expect reply.bytes() == "{replies}ERR bad\n" and reply.is_closed()
  })
}

test "after AGAIN, a block that's lacking keeps its copy, and none is asked for twice" {
  with_piece(() => {
    _ = give("ann", "aaXXccdd")
    reports = both_reports()
    call_in("ann", "aabb")
    expect send("ann", "NEXT\nAGAIN\nNEXT") == "NONE\nOK\nWANT 0 1"
    expect send("ann", "BLOCK 0\naaLACK 1\nHAVE 0 1\nAGAIN\nNEXT") == "SAVED 0\nOK\nOK\nNONE"
    expect both_reports() == reports
  })
}

test "AGAIN asks for nothing of a piece that's verified or still incomplete, and ends with its call" {
  with_server(() => {
    first = "aabbccddeeXXgghhXX"
    _ = give("ann", first)
    expect give("ann", "YYYYYYYYeeYYgghhYY", earlier: first, again: true)
      == ["WANT 4 5 6 7", "NONE"]
    expect give("ann", "aabbccddeeffgghhii") == ["NONE"]
  })
}

test "AGAIN on one connection doesn't let another replace a real copy" {
  with_piece(() => {
    call_in("ann", "aa")
    expect send("ann", "NEXT") == "WANT 0"
    wait(30s)
    expect send("again", "HELLO {token("ann")}\nAGAIN\nHAVE 0 0\nNEXT").ends_with("WANT 0")
    expect answer("again", "WANT 0", "aa") == "SAVED 1"
    expect answer("ann", "WANT 0", each("XX", "..")) == "SAVED 0"
  })
}

test "a blank that replaces real bytes is a gap, and doesn't shut its sender out" {
  with_piece(() => {
    _ = give("ann", "aaXXccdd")
    _ = give("ann", "aa..ccdd", earlier: "aaXXccdd", again: true)
    expect output_file("holes.txt") == "piece 0 bytes 0-7 failed 2 blank 1\n"
    (name, record) = each(
      ("ann", "good 4 0-3; bad 0; unjudged 0; gaps 0"),
      ("bob", "good 3 0,2-3; bad 0; unjudged 0; gaps 1 1"),
    )
    expect give(name, "aabbccdd") == ["WANT 1", "DONE"] and record_of("ann") == record
  })
}

test "a right block that its sender has replaced isn't lost" {
  with_piece(() => {
    _ = give("ann", "aaXXccdd")
    expect give("ann", "aabbYYdd", earlier: "aaXXccdd", again: true).last() == "DONE"
    expect record_of("ann") == "good 3 0-1,3; bad 1 2; unjudged 0; gaps 0"
  })
}

test "a correction that comes after its piece was verified is judged, and alters nothing" {
  with_piece(() => {
    _ = give("ann", "aaXXccdd")
    call_in("ann", "aabbccdd", again: true)
    request = send("ann", "NEXT")
    expect give("bob", "__bb").last() == "DONE"
    expect answer("ann", request, "YYbbccdd") == "SAVED 2"
    expect record_of("ann") == "good 3 1-3; bad 1 0; unjudged 0; gaps 0"
    expect output_file("image") == "aabbccdd"
  })
}

test "an answer to a request from before the piece was verified can turn bad blocks into gaps" {
  with_piece(() => {
    _ = give("ann", "XXXXXXXX")
    expect send("late", "HELLO {token("ann")}\nAGAIN\nHAVE 0 3\nNEXT").ends_with("WANT 0 1 2 3")
    expect give("bob", "aabbccdd") == ["WANT 0 1 2 3", "DONE"]
    expect status("ann") == "STATUS 1 1 0 4 0"

    expect answer("late", "WANT 0 1 2 3", "........") == "SAVED 4"
    expect status("ann") == "STATUS 1 1 0 0 0"
    expect record_of("ann") == "good 0; bad 0; unjudged 0; gaps 4 0-3"
    expect output_file("image") == "aabbccdd"
  })
}

test "a caller can't keep a block from the others by correcting it again and again" {
  files: List<Str> = each(["__YY"], ["__.."], ["__..", "__YY"])
  with_piece(() => {
    _ = give("ann", "aaXXccdd")
    for file in files { expect give("ann", file, again: true) == ["WANT 1", "NONE"] }

    call_in("ann", "__ZZ", again: true)
    expect send("ann", "NEXT") == "WANT 1"
    call_in("bob", "__bb")
    expect send("bob", "NEXT") == "WANT 1"
  })
}

test "callers who correct their copies at once rebuild the image, and no try is repeated" {
  with_piece(() => {
    since = checkpoint()
    _ = give("ann", "XXXXXXXX")
    _ = give("bob", "YYYYYYYY")
    fixes: [(Str, Str, Text)] = [("ann", "aabbZZZZ", "2-3"), ("bob", "ZZZZccdd", "0-1")]
    heard = simulate(only: [], () => {
      tasks.map(fixes, ((name, sent, _)) => give(name, sent, again: true))
    })

    expect output_file("image") == "aabbccdd"
    for at, (name, _, bad) in fixes {
      expect blocks_in(heard[at]).sorted() == [0, 1, 2, 3]
      expect record_of(name).ends_with("bad 2 {bad}; unjudged 0; gaps 0")
    }

    expect_no_repeats(since)
  })
}

test "switching between two files earns no more tries, even after a restart" {
  other = each("YYYYYYYY", "........")
  with_piece(max_tries: 3, () => {
    since = checkpoint()
    _ = give("ann", "XXXXXXXX")
    for _round in 0..3 {
      for file in [other, "XXXXXXXX"] { _ = give("ann", file, again: true) }
      start([])
    }

    expect output_file("holes.txt") == "piece 0 bytes 0-7 failed {1 + 3}\n"
    expect_no_repeats(since)
  })
}

// Has ann send these files in turn with AGAIN, many times over. She doesn't wait for the search,
// whose tries take a while to save.
fn switch_quickly(files: [Str]) {
  set_disk_fault(:slow(1s))
  for round in 0..30 {
    file = files[round % files.size]
    call_in("ann", file, again: true)
    loop {
      reply = send("ann", "NEXT")
      if reply == "NONE" { break }
      if reply == "LATER" { wait(3ms) } else { _ = answer("ann", reply, file) }
    }

    close("ann")
  }

  set_disk_fault(:ok)
}

test "switching between two files earns no more tries, however quickly it's done" {
  with_piece(wide_piece, max_tries: 4, () => {
    _ = give("ann", with_runs(wide_piece, [(0, 39)], "XX"))
    _ = give("bob", "YY".repeat(40))
    expect output_file("holes.txt") == "piece 0 bytes 0-127 failed 5 disputed 0-39\n"
    switch_quickly(["VV", "WW"])
    expect output_file("holes.txt") == "piece 0 bytes 0-127 failed 13 disputed 0-39\n"
  })
}

test "nor does switching quickly back to a file that had run out of combinations" {
  with_piece(max_tries: 6, () => {
    _ = give("ann", "XXXXXXXX")
    switch_quickly(["YYYYYYYY", "XXXXXXXX"])
    expect output_file("holes.txt") == "piece 0 bytes 0-7 failed {1 + 6}\n"
  })
}

test "a right copy is tried even if its sender has sent each of its blocks before" {
  with_piece(max_tries: 1, () => {
    _ = give("ann", "XXXXccdd")
    expect give("ann", "aabbYYYY", again: true).last() == "NONE"
    expect give("ann", "aabbccdd", earlier: "aabbYYYY", again: true) == ["WANT 0 1 2 3", "DONE"]
  })
}
