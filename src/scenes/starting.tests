// Starting the server, and who may call it.
import server/scenarios {
  checkpoint, close, count_writes_containing, run_command, send_sigterm, start, write_bytes,
  write_file,
}
import /src/samples { image, manifest_of }
import ./helpers { expect_no_start, give, send, token, volunteers, with_server }

with scenarios

test "a volunteer who signs in is told the sizes" {
  with_server(() => {
    expect send("ann", "HELLO {token("ann")}") == "RELEASE 19 8 2"
  })
}

test "anyone else is turned away" {
  (line, refusal) = each(("HELLO guess", "ERR denied\n"), ("NEXT", "ERR bad\n"))
  with_server(() => {
    reply = write_bytes("stranger", "{line}\nHELLO {token("ann")}\n", 1s)
    expect reply.bytes() == refusal and reply.is_closed()
  })
}

test "the server won't start with another release's manifest, or a broken one" {
  with_server(() => {
    send_sigterm()
    write_file("manifest.txt", manifest_of(image.upper_ascii()))
    expect_no_start([], "belongs to a different manifest")

    write_file("manifest.txt", "size 19")
    expect_no_start([], "piece-size is missing")
  })
}

test "the server won't start with a name that isn't one word" {
  with_server(() => {
    send_sigterm()
    name = each("ann good 9", "ann\u{202e}")
    expect_no_start(["VOLUNTEERS={name}:{token("ann")}"], "isn't one word")
  })
}

test "a second server can't use the same data or the same port" {
  (flags, exit_code) =
    each(("--listen=127.0.0.1:8091 --data=data", 3), ("--listen=127.0.0.1:8090 --data=other", 1))
  with_server(() => {
    expect run_command("--manifest=manifest.txt {flags}").exit_code == exit_code
  })
}

// Returns all that a stranger and ann are told. Nobody knows bob's token, or guesses it.
fn transcript() -> List<Text> {
  var heard = List<Text>()
  for line in ["HELLO token-of-sixteen-bytes-", "HELLO bob", "HELLO ", "HELLO {token("ann")}"] {
    heard.push(send("caller", "{line}\nHAVE 0 0\nSTATUS\nNEXT\nLACK 0\nNEXT\nHELLO bob"))
    close("caller")
  }

  heard
}

test "no reply depends on another volunteer's token" {
  with_server(() => {
    start([volunteers(["ann", "bob"])])
    heard = transcript()
    expect heard.last() == "RELEASE 19 8 2\nOK\nSTATUS 0 3 0 0 0\nWANT 0\nSAVED 0\nNONE\nERR bad"

    start(["{volunteers(["ann"])},bob:something-else-altogether"])
    expect transcript() == heard
  })
}

test "a token is never logged or saved, even one that's mistyped" {
  with_server(() => {
    since = checkpoint()
    _ = give("ann", image)
    expect send("bob", "HELLO {token("bob")}x") == "ERR denied"
    expect send("cy", "HELO {token("cy")}") == "ERR bad"
    start([])

    secret = token("")
    expect since.places_reached(secret) == [] and not since.output().contains(secret)
    expect count_writes_containing(secret) == 0 and count_writes_containing("ann") > 0
  })
}
