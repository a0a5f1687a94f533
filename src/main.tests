// These tests run the real main on a simulated network, disk and clock.
import server/scenarios { checkpoint, send_sigterm, start, wait, write_bytes, write_file }
import ./samples { image, manifest_of }

with scenarios

fn token(volunteer: Str) -> Text { "token-of-sixteen-bytes-{volunteer}" }

fn with_server(scene: fn()) {
  volunteers = ["ann", "bob", "cy", "dee"].map(name => "{name}:{token(name)}").join(",")
  scenarios.run(
    main,
    settings: [
      "VOLUNTEERS={volunteers}",
      "--listen=127.0.0.1:8090",
      "--manifest=manifest.txt",
      "--data=data",
    ],
    files: [("manifest.txt", manifest_of(image))],
    scene,
  )
}

// Sends a line on the named connection, which stays open. Returns the reply, or "" if there's none.
fn send(connection: Str, line: Str) -> Text {
  write_bytes(connection, "{line}\n", 10s).bytes().utf8_lossy().trim_end()
}

// ## Starting and signing in

test "a volunteer who signs in is told the sizes" {
  with_server(() => {
    expect send("ann", "HELLO {token("ann")}") == "RELEASE 19 8 2"
  })
}

test "anyone else is turned away" {
  (line, answer) = each(("HELLO guess", "ERR denied\n"), ("NEXT", "ERR bad\n"))
  with_server(() => {
    reply = write_bytes("stranger", "{line}\nHELLO {token("ann")}\n", 1s)
    expect reply.bytes() == answer and reply.is_closed()
  })
}

// Starts the stopped server, and expects it to exit with a complaint.
fn expect_no_start(settings: [Text], complaint: Str) {
  since = checkpoint()
  start(settings)
  wait(1s)
  expect since.exit_codes() == [2] and since.was_logged(complaint)
}

test "the server won't start with another release's manifest, or a broken one" {
  with_server(() => {
    send_sigterm()
    write_file("manifest.txt", manifest_of(image.upper_ascii()))
    expect_no_start([], "belongs to a different manifest")

    write_file("manifest.txt", "size 19")
    expect_no_start([], "piece-size is missing")
  })
}

test "the server won't start with a name that isn't one word" {
  with_server(() => {
    send_sigterm()
    expect_no_start(["VOLUNTEERS=ann good 9:{token("ann")}"], "isn't one word")
  })
}
