// Rebuilds a lost installation image from the blocks that volunteers send.
import cli
import io
import net
import system
import tasks
import server/config
import server/listener
import server/rules
import server/saved_state
import server/saved_state_disk
import ./checker { TryLimit }
import ./layout { Layout }
import ./manifest { Manifest }
import ./output { Output }
import ./piece { Piece }
import ./reservations
import ./state { database, State }
import ./talk
import ./trial

// Copies only come from a caller's connection.
claim never uses Piece.add_copies except [State.add_blocks]
claim never uses State.add_blocks except [talk.handle_connection]

// Only the checker tries combinations, and records how they ended.
claim never uses trial.verify except [checker.run]
claim never uses State.record except [checker.run]

const last_update_timeout = 20s

// Rebuilds a lost release. VOLUNTEERS lists who may call in, as NAME:TOKEN,NAME:TOKEN.
data Options is cli.Cli {
  listen: net.Address,   // where volunteers call in
  manifest: cli.File,    // the release's sizes and checksums
  data: cli.File,        // the folder for the saved blocks, with the results in out/
  tries: TryLimit = 64,  // how many combinations of a piece to try before it needs another copy
}

fn read_manifest(path: Path) -> Manifest {
  text = io.read_text(path) catch e { fail config.exit_error(2, "can't read the manifest: {e}") }
  manifest.parse(text) catch e { fail config.exit_error(2, "bad manifest: {e.reason}") }
}

fn read_tokens() -> config.Tokens {
  tokens = config.tokens_from_env("VOLUNTEERS")

  // A name is one word of the record, so it mustn't be able to pass for more.
  for name in tokens.names() {
    if name.is_empty() or name.chars.any(char => char.is_space() or char.is_unsafe_to_print()) {
      fail config.exit_error(2, "the volunteer's name {name} isn't one word")
    }
  }

  tokens
}

fn set_blanks(layout: Layout) {
  blanks = manifest.blank_digests(layout)
  count = layout.piece_count()
  var next: Size = 0
  while next < count {
    next = database.change(rules.no_caller(), (state, _) => state.set_blanks(next, count, blanks))
  }
}

fn serve(address: net.Address, layout: Layout, tokens: config.Tokens, max_tries: TryLimit) {
  has_listened = listener.serve(
    address.host,
    address.port,
    talk.options,
    port => Console.line("listening on {address.line_with_port(port)}"),
    connection => talk.handle_connection(edit connection, layout, tokens),
    talk.send_goodbye,
    background: () => checker.run(max_tries),
  )
  if not has_listened { tasks.quit(1) }
}

// The exit code is 2 for a bad setting or manifest, 3 if the data is in use, 4 if it's damaged, and
// 1 for any other failure.
fn main() {
  system.private_file_modes()
  options = cli.read<Options>("rebuild")
  release = read_manifest(options.manifest.path())
  tokens = read_tokens()
  data = options.data.path()
  with saved_state.Store = saved_state_disk.open_in(database, data),
      reservations.Shared = reservations.new() {
    database.upkeep().run(() => {
      if not database.change(rules.no_caller(), (state, _) => state.adopt(release)) {
        fail config.exit_error(2, "the data folder belongs to a different manifest")
      }

      set_blanks(release.layout)
      var results = Output("{data}/out", release.layout)
      tasks.cancel_when_with(
        edit results,
        () => serve(options.listen, release.layout, tokens, options.tries),
        it => it.keep_updated(),
      )
      tasks.limit_waits(last_update_timeout, () => results.update())
    })
  }
}
