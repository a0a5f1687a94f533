// The limits on tries, requests, lines and time.
import server/scenarios { send_sigterm, wait, write_bytes }
import /src/samples { manifest_of }
import ./helpers {
  answer, arguments, call_in, expect_no_start, give, output_file, send, token, with_server,
}

with scenarios

test "64 combinations are tried by default" {
  with_server(manifest_text: manifest_of("aabbccddeeffgg", piece_size: 14), () => {
    // These two make 128 combinations. The first was tried before bob's copy came.
    for (volunteer, letter) in [("ann", "X"), ("bob", "Y")] {
      _ = send(volunteer, "HELLO {token(volunteer)}\nHAVE 0 6")
      expect answer(volunteer, send(volunteer, "NEXT"), letter.repeat(14)) == "SAVED 7"
    }

    wait(1m)
    expect output_file("holes.txt") == "piece 0 bytes 0-13 failed {1 + 64} disputed 0-6\n"
  })
}

test "the limit on tries has to be from 1 to 1,000" {
  with_server(max_tries: 1_000, () => {
    send_sigterm()
    expect_no_start(arguments(each(0, 1_001)), "--tries")
  })
}

test "a request is for at most 256 blocks and 1 MiB" {
  (block_size, block_count, most) =
    each((1, 1_024, 256), (4_096, 257, 256), (4_097, 257, 255), (1 << 20, 2, 1))
  size = block_size * block_count
  sizes = "size {size}\npiece-size {size}\nblock-size {block_size}"
  with_server(manifest_text: "{sizes}\n{"0".repeat(64)}", () => {
    _ = send("ann", "HELLO {token("ann")}\nHAVE 0 {block_count - 1}")
    expect send("ann", "NEXT") == "WANT {List.filled_by(most, block => "{block}").join(" ")}"
  })
}

fn is_cut_off(connection: Str) -> Bool { write_bytes(connection, "", 100ms).is_closed() }

test "a caller is cut off after 60 seconds of silence, and half an answer isn't saved" {
  last_words = each("", "NEXT\nBLOCK 0\naa")
  with_server(() => {
    call_in("ann", "aabb")
    _ = write_bytes("ann", last_words, 100ms)
    wait(59s)
    expect not is_cut_off("ann")
    wait(2s)
    expect is_cut_off("ann")
    expect give("bob", "aabb") == ["WANT 0 1", "NONE"]
  })
}

test "a caller who is never silent is still cut off after 10 minutes over one request" {
  with_server(() => {
    call_in("ann", "aabb")
    expect send("ann", "NEXT") == "WANT 0 1"

    // At 46 seconds each, these 13 bytes take just under 10 minutes.
    for byte in "BLOCK 0\naaBLO".bytes {
      _ = write_bytes("ann", [byte], 0s)
      wait(46s)
    }

    expect not is_cut_off("ann")
    wait(3s)
    expect is_cut_off("ann")
    expect give("bob", "aabb") == ["WANT 0 1", "NONE"]
  })
}

test "a line that's too long ends the call" {
  with_server(() => {
    call_in("ann", "")
    reply = write_bytes("ann", "STATUS{" ".repeat(1_024)}\n", 1s)
    expect reply.bytes() == "ERR bad\n" and reply.is_closed()
  })
}
