// A volunteer's side of the protocol, which sends the server what it asks for from a local file.
import cli
import error
import io
import net
import settings
import tasks
import server/listener { Connection }
import /src/layout { Layout }
import /src/protocol
import ./ranges { ByteRange }

const max_line_size = 4_096
const connect_timeout = 2m
const poll_interval = 1s

// A tunnel may still be passing the blocks on, long after it has taken them.
const reply_timeout = protocol.request_timeout + 2m

// Gives a partial copy of a lost release to the server that's rebuilding it. TOKEN is your token.
data Options is cli.Cli {
  server: settings.Peer,   // where to call in
  image: cli.File,         // your copy, with each byte at its place in the image
  bytes: List<ByteRange>,  // offer only these parts of it, each as FIRST-LAST
  again: Bool,             // let this copy replace what you sent before, in pieces that are failing
}

fn main() {
  options = cli.read<Options>("volunteer")
  token = settings.secret("TOKEN") else fail error.other("TOKEN isn't set")
  file = open_copy(options.image.path())
  socket = tasks.limit_waits(connect_timeout, () => {
    net.connect(options.server.host, options.server.port)
  })

  var server = listener.wrap_outgoing(socket.id(), reply_timeout)
  layout = parse_release(ask(edit server, "HELLO {token.expose()}"))
  if options.again { tell(edit server, "AGAIN") }
  for blocks in ranges.whole_blocks(options.bytes, file.size(), layout) {
    tell(edit server, "HAVE {blocks.start} {blocks.end - 1}")
  }

  supply(edit server, file, layout)
  print_status(ask(edit server, "STATUS"))
}

// A device's size may read as 0, and offering nothing would look as if nothing was needed.
fn open_copy(path: Path) -> io.File {
  file = io.open(path)
  if file.stat().kind is :folder or file.size() == 0 {
    fail error.other("{path} is a folder or has no size. Copy a disc to a single file first")
  }

  file
}

fn ask(edit server: Connection, line: Str) -> Text {
  server.send("{line}\n")
  server.read_line(max_line_size).utf8_lossy()
}

fn tell(edit server: Connection, line: Str) {
  reply = ask(edit server, line)
  if reply != "OK" { fail unexpected(reply) }
}

fn unexpected(reply: Str) -> error.Error { error.other("the server said {reply}") }

fn parse_release(reply: Str) -> Layout {
  ["RELEASE", image_size, piece_size, block_size] = reply.words().list() else fail unexpected(reply)
  Layout(
    image_size.to_int() else fail unexpected(reply),
    piece_size.to_int() else fail unexpected(reply),
    block_size.to_int() else fail unexpected(reply),
  ) catch _ {
    fail unexpected(reply)
  }
}

// Returns once the server needs nothing more from this copy.
fn supply(edit server: Connection, file: io.File, layout: Layout) {
  loop {
    reply = ask(edit server, "NEXT")
    match reply {
      "NONE" | "DONE" => return
      "LATER" => _ = tasks.sleep(poll_interval)
      else => {
        for word in (reply.strip_prefix("WANT ") else fail unexpected(reply)).words() {
          send_block(
            edit server,
            file,
            layout,
            layout.parse_block(word) else fail unexpected(reply),
          )
        }

        confirmation = server.read_line(max_line_size).utf8_lossy()
        if not confirmation.starts_with("SAVED ") { fail unexpected(confirmation) }
      }
    }
  }
}

fn send_block(edit server: Connection, file: io.File, layout: Layout, block: Size) {
  place = layout.bytes_of_block(block)

  // Old media often have unreadable spots, and the rest is still worth sending.
  contents = file.read_exact(place.start, place.size()) catch e {
    Log.line("can't read block {block}: {e}")
    none
  }

  match contents {
    some(bytes) if bytes.all(byte => byte == 0) => server.send("BLANK {block}\n")
    some(bytes) => server.send(concat(["BLOCK {block}\n", bytes]))
    none => server.send("LACK {block}\n")
  }
}

fn print_status(reply: Str) {
  ["STATUS", verified, pieces, good, bad, unjudged] =
    reply.words().list() else fail unexpected(reply)

  if [verified, pieces, good, bad, unjudged].any(word => word.to_u64() is none) {
    fail unexpected(reply)
  }

  Console.print("{verified} of {pieces} pieces are verified.")
  Console.print("Your blocks: {good} good, {bad} bad, {unjudged} not judged yet.")
  if verified != pieces {
    Console.print("Please call again once others have, in case more is needed.")
  }
}
