// Several callers at once.
import tasks
import server/scenarios { checkpoint, wait }
import /src/samples { image }
import ./helpers {
  answer, block_at, blocks_in, call_in, expect_no_repeats, give, output_file, record_of, send,
  token, with_server,
}

with scenarios

test "two callers are asked for different blocks" {
  with_server(() => {
    for volunteer in ["ann", "bob"] { call_in(volunteer, "aabbccddee") }
    call_in("cy", "aa")
    expect send("ann", "NEXT") == "WANT 0 1 2 3"
    expect send("bob", "NEXT") == "WANT 4"
    expect send("cy", "NEXT") == "LATER"
  })
}

test "a caller who stalls holds up a block for 30 seconds, and only once" {
  with_server(() => {
    for volunteer in ["ann", "bob", "cy"] { call_in(volunteer, "aa") }
    expect send("ann", "NEXT") == "WANT 0"
    wait(29s)
    expect send("bob", "NEXT") == "LATER"
    wait(1s)
    expect send("bob", "NEXT") == "WANT 0"
    expect send("cy", "NEXT") == "WANT 0"
  })
}

test "a volunteer who sends a block on two connections has one copy counted" {
  with_server(() => {
    call_in("ann", "aa")
    expect send("ann", "NEXT") == "WANT 0"
    wait(30s)
    expect send("again", "HELLO {token("ann")}\nHAVE 0 0\nNEXT") == "RELEASE 19 8 2\nOK\nWANT 0"
    expect answer("again", "WANT 0", "aa") == "SAVED 1"
    expect answer("ann", "WANT 0", "XX") == "SAVED 0"
  })
}

const damaged_copies: [(Str, Str)] = [
  ("ann", "XXbbccddeeffXXhhiij"),
  ("bob", "aaYYccddeeffgghhYYj"),
  ("cy", "aabbZZddZZffgghhiij"),
]

test "callers with damaged copies rebuild the image together, and no try is repeated" {
  with_server(() => {
    since = checkpoint()
    _ = simulate(only: [], () => tasks.map(damaged_copies, ((name, sent)) => give(name, sent)))

    // A caller may have left before a piece failed, so they all call once more.
    for (name, sent) in damaged_copies { _ = give(name, sent) }
    expect give("dee", "") == ["DONE"]
    expect_no_repeats(since)
  })
}

const unfinished_copies: [(Str, Str)] = [
  ("ann", "aa....dd..ff....ii."),
  ("bob", "..bb..ddee....hh..."),
  ("cy", "....cc......gg..iij"),
]

test "callers with gaps rebuild the image together, and nobody is blamed" {
  with_server(() => {
    since = checkpoint()
    heard =
      simulate(only: [], () => tasks.map(unfinished_copies, ((name, sent)) => give(name, sent)))
    for at, (name, sent) in unfinished_copies {
      asked = blocks_in(heard[at])
      earlier =
        List.filled_by(10, block => if asked.has(block) { block_at(sent, block) } else { "__" })
      _ = give(name, sent, earlier.join(""))
    }

    expect output_file("image") == image
    for (name, _) in unfinished_copies { expect record_of(name).contains("bad 0; unjudged 0") }
    expect_no_repeats(since)
  })
}
