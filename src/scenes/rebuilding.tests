// The main job, from the first blocks to a repaired piece.
import server/scenarios {
  checkpoint, power_loss, send_sigterm, set_disk_fault, start, wait, write_bytes,
}
import /src/samples { image }
import ./helpers {
  answer, arguments, call_in, expect_no_repeats, give, output_file, send, tries, with_server,
}

with scenarios

// ## Gathering blocks

test "a volunteer is asked for the missing blocks that it holds, even after a power loss" {
  with_server(() => {
    expect give("ann", "aa__cc__ee________j") == ["WANT 0 2", "WANT 4", "WANT 9", "NONE"]
    power_loss()
    start([])
    expect give("bob", "aabbcc__eeff_______") == ["WANT 1", "WANT 5", "NONE"]
  })
}

test "a block that a volunteer turns out to lack isn't asked of it again" {
  with_server(() => {
    call_in("ann", "aabb")
    expect send("ann", "NEXT") == "WANT 0 1"
    expect send("ann", "BLOCK 0\naaLACK 1") == "SAVED 1"
    expect send("ann", "NEXT") == "NONE"
    expect give("bob", "aabb") == ["WANT 1", "NONE"]
  })
}

test "a block that wasn't asked for ends the call, and nothing of it is saved" {
  (lines, replies) = each(
    ("BLOCK 0\naa", "ERR bad\n"),
    ("BLANK 3\n", "ERR bad\n"),
    ("NEXT\nBLANK 0\nBLANK 3\n", "WANT 0 1\nERR bad\n"),
    ("NEXT\nBLOCK 0\naaBLOCK 2\ncc", "WANT 0 1\nERR bad\n"),
    ("NEXT\nBLOCK 0\naaaBLOCK 1\nbb", "WANT 0 1\nERR bad\n"),
  )
  with_server(() => {
    call_in("ann", "aabb")
    reply = write_bytes("ann", lines, 1s)
    expect reply.bytes() == replies and reply.is_closed()
    expect give("bob", "aabb") == ["WANT 0 1", "NONE"]
  })
}

test "blocks that can't be saved aren't confirmed, and are asked for again" {
  with_server(() => {
    call_in("ann", "aabb")
    request = send("ann", "NEXT")
    set_disk_fault(:full)
    expect answer("ann", request, image) == "ERR down"
    set_disk_fault(:ok)
    expect give("bob", "aabb") == ["WANT 0 1", "NONE"]
  })
}

// ## Checking pieces

test "partial copies add up to the whole image" {
  with_server(() => {
    expect give("ann", "aabb____eeffgghh___") == ["WANT 0 1", "WANT 4 5 6 7", "NONE"]
    expect give("bob", "__bbccdd______hhiij") == ["WANT 2 3", "WANT 8 9", "DONE"]
    expect give("cy", image) == ["DONE"]
  })
}

test "a piece that fails isn't tried again, even after a power loss" {
  with_server(() => {
    since = checkpoint()
    expect give("ann", "aaXXccdd") == ["WANT 0 1 2 3", "NONE"]
    power_loss()
    start([])
    wait(1m)
    expect tries(since) is [only] and only.ends_with("failed")
  })
}

test "a shutdown waits for a failure to be saved, even on a slow disk" {
  with_server(() => {
    call_in("ann", "aaXXccdd")
    request = send("ann", "NEXT")
    since = checkpoint()
    set_disk_fault(:slow(1s))
    expect answer("ann", request, "aaXXccdd") == "SAVED 4"
    send_sigterm()
    set_disk_fault(:ok)
    power_loss()
    start([])
    expect output_file("holes.txt").starts_with("piece 0 bytes 0-7 failed 1\n")
    expect tries(since).size == 1
  })
}

// ## Second copies

test "a failed piece is fetched again, and a verified one isn't" {
  with_server(() => {
    expect give("ann", "aaXXccddeeffgghhiij")
      == ["WANT 0 1 2 3", "WANT 4 5 6 7", "WANT 8 9", "NONE"]
    expect give("ann", image) == ["NONE"]
    expect give("bob", image) == ["WANT 0 1 2 3", "DONE"]
  })
}

test "two copies that are damaged in different places make a good piece" {
  with_server(() => {
    _ = give("ann", "aaXXccddeeffgghhiij")
    expect give("bob", "aabbYYdd") == ["WANT 0 1 2 3", "DONE"]
  })
}

test "damage that two volunteers share is repaired by a third" {
  with_server(() => {
    since = checkpoint()
    _ = give("ann", "aaXXccddeeffgghhiij")
    expect give("bob", "aaXXcc") == ["WANT 0 1 2", "NONE"]
    expect give("cy", image) == ["WANT 3", "WANT 0 1 2", "DONE"]
    expect tries(since).count(line => line.ends_with("failed")) == 1
  })
}

test "a volunteer who has spoiled one piece loses a tie in another" {
  with_server(max_tries: 1, () => {
    _ = give("ann", "XXbbccdd____XXXX")
    _ = give("bob", "aa______eeff")

    // With only one try for each new copy, both ties have to go against ann at once.
    expect give("cy", "____________gg") == ["WANT 6", "NONE"]
    expect give("dee", "______________hh") == ["WANT 7", "NONE"]
    expect output_file("image") == "aabbccddeeffgghh..."
  })
}

test "a spoiler's only copy is doubted before anyone else's" {
  with_server(() => {
    _ = give("ann", "XXbbccdd____XXhh")
    _ = give("bob", "aa______eeff")
    expect give("cy", "________eeffgghh") == ["WANT 6 7", "NONE"]
  })
}

// Each block of the first piece is right in just one of these, which takes over five tries to find.
fn give_two_bad_copies() {
  _ = give("ann", "XXbbXXddeeffgghhiij")
  expect give("bob", "aaYYccYY") == ["WANT 0 1 2 3", "NONE"]
}

test "the search stops at its limit, until a third copy settles the disputes" {
  with_server(max_tries: 3, () => {
    since = checkpoint()
    give_two_bad_copies()
    wait(1m)
    expect tries(since).count(line => line.contains("piece 0")) == 1 + 3
    expect give("cy", "aa__cc") == ["WANT 0 2", "DONE"]
  })
}

test "a restart doesn't renew the tries, but a higher limit carries the search on" {
  with_server(max_tries: 3, () => {
    since = checkpoint()
    give_two_bad_copies()
    wait(1m)
    power_loss()
    start([])
    expect output_file("holes.txt") == "piece 0 bytes 0-7 failed 4 disputed 0-3\n"

    start(arguments(max_tries: 16))
    expect output_file("image") == image
    expect_no_repeats(since)
  })
}
