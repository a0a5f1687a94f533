// Copies that are all zeros.
import server/scenarios { checkpoint, close, start, wait }
import /src/samples { image, manifest_of }
import ./helpers {
  answer, Blanks, call_in, give, output_file, record_of, send, status, token, tries, with_piece,
  with_server,
}

with scenarios

test "two copies with gaps in different places make a good piece" {
  with_piece(() => {
    expect give("ann", "aa..cc..") == ["WANT 0 1 2 3", "NONE"]
    expect output_file("holes.txt") == "piece 0 bytes 0-7 failed 1 blank 1,3\n"
    expect give("bob", "..bb..dd") == ["WANT 1 3", "DONE"]
    expect status("ann") == "STATUS 1 1 2 0 0"
    expect output_file("volunteers.txt") == """
      ann good 2 0,2
      ann bad 0
      ann unjudged 0
      ann gaps 2 1,3
      bob good 2 1,3
      bob bad 0
      bob unjudged 0
      bob gaps 0

      """
  })
}

test "a repeated blank changes nothing, and its sender can still give the real block" {
  (first, second) = (each(Blanks.all), each(Blanks.all))
  with_piece(() => {
    _ = give("ann", "aa..cc..", blanks: first)
    reports = [output_file("holes.txt"), output_file("volunteers.txt")]
    since = checkpoint()
    call_in("ann", "aa..cc..")
    expect send("ann", "NEXT") == "WANT 1 3"
    expect answer("ann", "WANT 1 3", "aa..cc..", second) == "SAVED 0"
    expect send("ann", "NEXT") == "NONE"
    close("ann")
    expect [output_file("holes.txt"), output_file("volunteers.txt")] == reports
    expect tries(since) == []

    start([])
    expect give("ann", "aabbccdd") == ["WANT 1 3", "DONE"]
    expect record_of("ann") == "good 4 0-3; bad 0; unjudged 0; gaps 0"
  })
}

test "a repeated blank doesn't carry on a search that has used its tries" {
  with_piece(max_tries: 1, () => {
    _ = give("ann", "XXXXXX..")
    _ = give("bob", "YYYYYY..")
    holes = output_file("holes.txt")
    expect holes == "piece 0 bytes 0-7 failed 2 blank 3 disputed 0-2\n"
    call_in("bob", "______..")
    expect answer("bob", send("bob", "NEXT"), "______..") == "SAVED 0"
    expect output_file("holes.txt") == holes
  })
}

test "without AGAIN, the real bytes that follow a blank are final" {
  with_piece(() => {
    _ = give("ann", "aa..ccdd")
    expect give("ann", "aaXXccdd") == ["WANT 1", "NONE"]
    expect output_file("holes.txt") == "piece 0 bytes 0-7 failed 2\n"
    expect give("ann", "aabbccdd") == ["NONE"]
    expect give("bob", "aabbccdd").last() == "DONE"
    expect record_of("ann") == "good 3 0,2-3; bad 1 1; unjudged 0; gaps 0"
  })
}

test "a blank that its sender has replaced can still be the truth" {
  with_piece("aa..ccdd", () => {
    _ = give("ann", "aa..cc..")
    expect give("ann", "aaXXccdd") == ["WANT 1 3", "DONE"]
    expect record_of("ann") == "good 3 0,2-3; bad 1 1; unjudged 0; gaps 0"
  })
}

test "a blank's sender is asked once in a call, even if it offers the block again" {
  reply = each("BLANK 1\n", "BLOCK 1\n\0\0", "LACK 1\n")
  with_piece(() => {
    _ = give("ann", "aa..ccdd")
    call_in("ann", "aa..ccdd")
    expect send("ann", "NEXT") == "WANT 1"
    expect send("ann", "{reply}HAVE 0 3\nNEXT") == "SAVED 0\nOK\nNONE"
  })
}

test "a caller can't keep a block from the others by repeating its blank" {
  with_piece(() => {
    _ = give("ann", "aa..ccdd")
    call_in("ann", "aa..ccdd")
    expect answer("ann", send("ann", "NEXT"), "aa..ccdd") == "SAVED 0"
    expect send("again", "HELLO {token("ann")}\nHAVE 1 1\nNEXT").ends_with("WANT 1")
    call_in("bob", "__bb")
    expect send("bob", "NEXT") == "WANT 1"
  })
}

test "one real copy outweighs any number of blanks" {
  with_piece(max_tries: 1, () => {
    since = checkpoint()
    for name in ["ann", "bob", "cy"] { _ = give(name, "aa..ccdd") }
    expect give("dee", "__bb") == ["WANT 1", "DONE"]
    expect tries(since).size == 2
    for name in ["ann", "bob", "cy"] {
      expect record_of(name) == "good 3 0,2-3; bad 0; unjudged 0; gaps 1 1"
    }
  })
}

test "a failed piece's line names the blocks with only blanks, and then the disputed ones" {
  with_piece(() => {
    _ = give("ann", "aaXXcc..")
    _ = give("bob", "aaYYcc..")
    expect output_file("holes.txt") == "piece 0 bytes 0-7 failed 2 blank 3 disputed 1\n"
    expect record_of("ann") == "good 0; bad 0; unjudged 4 0-3; gaps 0"
  })
}

test "those blocks are numbered across the image, and a blank disputes nothing" {
  with_server(() => {
    _ = give("ann", "aabbccdd....ggXX..")
    _ = give("bob", "________..ffgghh")
    expect output_file("holes.txt")
      == "piece 1 bytes 8-15 failed 4 blank 4 disputed 7\npiece 2 bytes 16-18 missing 9\n"
  })
}

test "a piece that truly contains zeros is recovered, and its blanks are good" {
  with_piece("aa....dd", () => {
    _ = give("bob", "aaXX..dd")
    expect output_file("holes.txt") == "piece 0 bytes 0-7 failed 1 blank 2\n"
    expect give("ann", "aa....dd").last() == "DONE"
    expect output_file("image") == "aa....dd"
    expect record_of("ann") == "good 4 0-3; bad 0; unjudged 0; gaps 0"
    expect record_of("bob") == "good 3 0,2-3; bad 1 1; unjudged 0; gaps 0"
  })
}

test "a volunteer who sends a blank and real bytes on two connections is judged by the real ones" {
  (first, second, reply) = each(("..", "XX", "SAVED 1"), ("XX", "..", "SAVED 0"))
  with_piece(() => {
    call_in("ann", "aa")
    expect send("ann", "NEXT") == "WANT 0"
    wait(30s)
    expect send("again", "HELLO {token("ann")}\nHAVE 0 0\nNEXT").ends_with("WANT 0")
    expect answer("again", "WANT 0", first) == "SAVED 1"
    expect answer("ann", "WANT 0", second) == reply
    expect send("ann", "STATUS") == "STATUS 0 1 0 0 1"

    _ = give("bob", "aabbccdd")
    expect record_of("ann") == "good 0; bad 1 0; unjudged 0; gaps 0"
  })
}

test "zeros are the same combination however they arrive" {
  with_piece(() => {
    since = checkpoint()
    _ = give("ann", "aa..ccdd", blanks: :as_bytes)
    _ = give("bob", "aa..ccdd", blanks: :as_line)
    expect output_file("holes.txt") == "piece 0 bytes 0-7 failed 1 blank 1\n"
    expect tries(since).size == 1
  })
}

test "an image that's all zeros is recovered from blanks" {
  with_server(manifest_text: manifest_of("....."), () => {
    expect give("ann", ".....") == ["WANT 0 1 2", "DONE"]
    expect record_of("ann") == "good 3 0-2; bad 0; unjudged 0; gaps 0"
  })
}

test "a wrong blank is a gap, even in the image's short last block" {
  blanks = each(Blanks.all)
  with_server(() => {
    _ = give("ann", "aa..ccXXeeffgghhii.", blanks: blanks)
    _ = give("bob", image)
    expect record_of("ann") == "good 7 0,2,4-8; bad 1 3; unjudged 0; gaps 2 1,9"
    expect status("ann") == "STATUS 3 3 7 1 0"
  })
}
