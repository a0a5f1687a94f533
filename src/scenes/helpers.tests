// What the scenes in this folder share. A scene runs the real main on a simulated network, disk and
// clock. In a copy or an image, each block is two letters, and `.` is a zero byte. A volunteer
// doesn't have a block that begins with `_`.
import server/scenarios { Checkpoint, checkpoint, close, read_file, start, wait, write_bytes }
import /src/main as server
import /src/samples { image, manifest_of, with_zeros }
import /src/volunteer/main as client

// ## The server

pub fn token(volunteer: Str) -> Text { "token-of-sixteen-bytes-{volunteer}" }

pub fn volunteers(names: [Str]) -> Text {
  "VOLUNTEERS={names.map(name => "{name}:{token(name)}").join(",")}"
}

pub fn arguments(max_tries: Int?) -> List<Text> {
  var list: List<Text> = ["--listen=127.0.0.1:8090", "--manifest=manifest.txt", "--data=data"]
  if max_tries is some(limit) { list.push("--tries={limit}") }
  list
}

// If there's a `journal`, the data folder begins with that, and the scene has to start the server.
pub fn with_server(
  max_tries: Int? = none,
  manifest_text: Text? = none,
  journal: [u8]? = none,
  scene: fn(),
) {
  settings = [volunteers(["ann", "bob", "cy", "dee"])] + arguments(max_tries)
  sizes = manifest_text else manifest_of(image)
  var files: List<(Str, [u8])> = [("manifest.txt", sizes.bytes)]
  if journal is some(bytes) { files.push(("data/state.1", bytes)) }
  scenarios.run(
    server.main,
    autostart: journal is none,
    settings: settings.map(setting => setting[..]),
    files,
    other_programs: _ => client.main(),
    scene,
  )
}

// The image is a single piece.
pub fn with_piece(
  truth: Str = "aabbccdd",
  max_tries: Int? = none,
  journal: [u8]? = none,
  scene: fn(),
) {
  with_server(max_tries, manifest_of(truth, piece_size: truth.size), journal, scene)
}

// Starts the stopped server, and expects it to exit with a complaint.
pub fn expect_no_start(settings: [Text], complaint: Str) {
  since = checkpoint()
  start(settings)
  wait(1s)
  expect since.exit_codes() == [2] and since.was_logged(complaint)
}

// ## Calls

// Sends a line on the named connection, which stays open. Returns the reply, or "" if there's none.
pub fn send(connection: Str, line: Str) -> Text {
  write_bytes(connection, "{line}\n", 10s).bytes().utf8_lossy().trim_end()
}

// What the server says to a volunteer who signs in.
fn greeting() -> Text {
  lines = (read_file("manifest.txt") else panic("there's no manifest")).lines()
  "RELEASE {lines[..3].map(line => line.cut(' ').1 else "").join(" ")}"
}

// Signs in on a connection that has the volunteer's name, and offers each block of `contents` but
// those that begin with `_`.
pub fn call_in(volunteer: Str, contents: Str, again: Bool = false) {
  var lines = "HELLO {token(volunteer)}", replies = greeting()
  for block, bytes in contents.bytes.chunks(2).list() {
    if bytes[0] == '_' { continue }
    lines.add("\nHAVE {block} {block}")
    replies.add("\nOK")
  }

  expect send(volunteer, lines) == replies
  if again { expect send(volunteer, "AGAIN") == "OK" }
}

// The last block may be short, and any after it are empty.
pub fn block_at(contents: Str, block: Int) -> Str {
  contents[min(2 * block, contents.size)..].first_bytes(2)
}

// How a blank is sent. The volunteers' program used to send its bytes.
pub type Blanks = as_line | as_bytes

// Answers a WANT with the blocks of `contents`, and returns the reply.
pub fn answer(volunteer: Str, request: Str, contents: Str, blanks: Blanks = :as_line) -> Text {
  var blocks = ""
  for word in request.trim_prefix("WANT ").words() {
    block = word.to_int() else panic("{request} isn't a request")
    bytes = block_at(contents, block)
    is_line = blanks is :as_line and bytes.bytes.all(byte => byte == '.')
    blocks.add(if is_line { "BLANK {block}\n" } else { "BLOCK {block}\n{bytes}" })
  }

  write_bytes(volunteer, with_zeros(blocks), 10s).bytes().utf8_lossy().trim_end()
}

// Calls in, and sends all that the server asks for. Returns its requests, and then its last word.
// Each block has to be counted in SAVED, unless it's the same as in the volunteer's `earlier` copy.
pub fn give(
  volunteer: Str,
  contents: Str,
  earlier: Str = "",
  again: Bool = false,
  blanks: Blanks = :as_line,
) -> List<Text> {
  call_in(volunteer, contents, again)
  var heard = List<Text>()
  loop {
    reply = send(volunteer, "NEXT")
    if reply == "LATER" {
      wait(1s)
      continue
    }

    heard.push(reply)
    if not reply.starts_with("WANT") { break }
    new_count = blocks_in([reply]).count(at => block_at(contents, at) != block_at(earlier, at))
    expect answer(volunteer, reply, contents, blanks) == "SAVED {new_count}"
  }

  close(volunteer)
  heard
}

pub fn blocks_in(requests: [Text]) -> List<Int> {
  requests.join(" ").words().filter_map(word => word.to_int())
}

pub fn status(volunteer: Str) -> Text {
  call_in(volunteer, "")
  reply = send(volunteer, "STATUS")
  close(volunteer)
  reply
}

// ## Results

// Returns the log's line for each try, such as "piece 0: combination 1a2b3c4d5e6f failed".
pub fn tries(since: Checkpoint) -> List<Text> {
  since.log_lines().filter(line => line.contains(": combination "))
}

pub fn expect_no_repeats(since: Checkpoint) {
  expect Set.of(tries(since)).size == tries(since).size
}

// Returns a file once the server has had time to update it. A zero byte is shown as `.`.
pub fn output_file(name: Str) -> Text {
  wait(3s)
  (read_file("data/out/{name}") else panic("{name} is missing")).replace("\0", ".")
}

pub fn both_reports() -> List<Text> { [output_file("holes.txt"), output_file("volunteers.txt")] }

// Returns a volunteer's four lines of the record, as in
// "good 2 0,2; bad 0; unjudged 0; gaps 2 1,3".
pub fn record_of(volunteer: Str) -> Text {
  output_file("volunteers.txt")
    .lines()
    .filter_map(line => line.strip_prefix("{volunteer} "))
    .join("; ")
}

// ## Larger copies

// A piece of 64 blocks.
pub const wide_piece: Text = "ab".repeat(64)

// Returns `contents` with `block` in place of each block of these runs, which include both ends.
pub fn with_runs(contents: Str, runs: [(Size, Size)], block: Str) -> Text {
  blocks = List.filled_by(contents.size / 2, at => {
    if runs.any(((first, last)) => first <= at <= last) { block } else { block_at(contents, at) }
  })

  blocks.join("")
}
