// Handles one volunteer's connection. README.md describes the protocol.
import net
import server/auth_throttle
import server/config
import server/listener { Connection }
import server/rules
import server/saved_state
import server/store
import ./layout { Layout }
import ./piece { SentBlock }
import ./protocol
import ./reports
import ./reservations
import ./session { Request, Session }
import ./state { database, State }

const max_line_size = 1_024

pub const options: listener.Options = listener.Options {
  request_read_timeout: protocol.request_timeout,
  shutdown_timeout: 4s,
  files_per_connection: 0,
  memory_per_connection: 4 * session.max_request_bytes,
}

// Ends the connection with `ERR` and the case's name.
type Refusal =
  | bad     // The line isn't what the protocol allows here.
  | denied  // The token isn't a volunteer's.
  | busy    // The caller should try again later.
  | down    // The server can't use its disk.

pub fn handle_connection(edit connection: Connection, layout: Layout, tokens: config.Tokens) {
  // Blocks are only saved, and a status only given, under the name whose token this caller gave.
  claim before State.add_blocks(_, _, volunteer, _, _) { has_signed_in(volunteer) }
  claim before reports.status(_, _, volunteer) { has_signed_in(volunteer) }

  // A caller may only correct its copies once it has said AGAIN in this call.
  claim before State.add_blocks(_, _, _, _, may_correct) {
    if may_correct { protocol.parse_command returned some(:again) }
  }

  converse(edit connection, layout, tokens) catch Refusal(refusal) {
    connection.send("ERR {refusal.name}\n")
  }
}

spec fn has_signed_in(volunteer: Str) -> Bool {
  any auth_throttle.verify_token_text(_, _, _) returned outcome {
    outcome is :valid(name) and name == volunteer
  }
}

fn converse(edit connection: Connection, layout: Layout, tokens: config.Tokens) {
  var caller = Session(sign_in(edit connection, tokens), layout)
  connection.send("RELEASE {layout.image_size} {layout.piece_size} {layout.block_size}\n")
  loop {
    connection.mark_idle()
    line = connection.read_line(max_line_size)
    reply = match protocol.parse_command(line, layout) else fail Refusal.bad {
      :have(blocks) => {
        caller.offer(blocks)
        "OK"
      }
      :again => {
        caller.allow_corrections()
        "OK"
      }
      :next => take_next_step(edit connection, edit caller)
      :status => status_of(caller.volunteer, layout)
    }

    connection.send("{reply}\n")
  }
}

// Returns the volunteer's name.
fn sign_in(edit connection: Connection, tokens: config.Tokens) -> Text {
  connection.mark_idle()
  line = connection.read_line(max_line_size).utf8_lossy()
  token = line.strip_prefix("HELLO ") else fail Refusal.bad
  match auth_throttle.verify_token_text(connection.socket, token, tokens) {
    :valid(name) => name
    :invalid => fail Refusal.denied
    :try_later => fail Refusal.busy
  }
}

fn status_of(volunteer: Str, layout: Layout) -> Text {
  store.read_state(database.state(), state => reports.status(state, layout, volunteer)) catch e {
    Log.line("can't work out a status: {e}")
    fail Refusal.down
  }
}

// Returns the last line of the exchange.
fn take_next_step(edit connection: Connection, edit caller: Session) -> Text {
  match caller.next_step() {
    :want(request) => "SAVED {collect(edit connection, edit caller, request)}"
    :later => "LATER"
    :nothing => "NONE"
    :done => "DONE"
  }
}

// Asks for blocks, and returns how many were new once they're on disk.
fn collect(edit connection: Connection, edit caller: Session, request: Request) -> Size {
  // The count that's confirmed comes from a change that reached the disk.
  claim if succeeds and result > 0 {
    any State.add_blocks returned added {
      added.size == result and saved_state.Database<State>.change<List<Size>> returned added
    }
  }

  connection.send("WANT {request.blocks.map(block => "{block}").join(" ")}\n")
  sent = read_answers(edit connection, edit caller, request)
  if sent.is_empty() { return 0 }

  added = save_blocks(caller, request, sent)
  database.state().read_piece(request.piece, piece => {
    reservations.settle(piece, request.first_block, caller.volunteer, sent, added)
  })

  added.size
}

// Returns the blocks that the caller sent, and withdraws those that it lacks.
fn read_answers(
  edit connection: Connection,
  edit caller: Session,
  request: Request,
) -> List<SentBlock> {
  var sent = List<SentBlock>()
  for block in request.blocks {
    line = connection.read_line(max_line_size)
    position = block - request.first_block
    size = caller.layout.bytes_of_block(block).size()
    match protocol.parse_answer(line, block) else fail Refusal.bad {
      :block => sent.push(SentBlock { position, bytes: connection.read_exact(size) })
      :blank => sent.push(SentBlock { position, bytes: List.filled(size, u8(0)) })
      :lack => caller.withdraw(block)
    }
  }

  sent
}

// Returns the positions where the caller has a new present copy.
fn save_blocks(caller: Session, request: Request, sent: [SentBlock]) -> List<Size> {
  database.change(
    rules.no_caller(),
    (state, _) => state.add_blocks(request.piece, caller.volunteer, sent, caller.may_correct),
  ) catch e {
    Log.line("can't save blocks from {caller.volunteer}: {e}")
    fail Refusal.down
  }
}

pub fn send_goodbye(socket: net.Conn, reason: listener.EndReason) {
  match reason {
    :full | :draining => _ = Net.write(socket, "ERR busy\n")
    :too_long => _ = Net.write(socket, "ERR bad\n")
    :idle | :stopped(_) | :closed | :aborted => {}
  }
}
