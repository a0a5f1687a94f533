// Handles one volunteer's connection. README.md describes the protocol.
import net
import server/auth_throttle
import server/config
import server/listener { Connection }
import ./layout { Layout }

const max_line_size = 1_024

pub const options: listener.Options = listener.Options { shutdown_timeout: 4s }

pub fn handle_connection(edit connection: Connection, layout: Layout, tokens: config.Tokens) {
  _ = sign_in(edit connection, tokens) else return
  connection.send("RELEASE {layout.image_size} {layout.piece_size} {layout.block_size}\n")
}

// Returns the volunteer's name, or none once the caller has been told why not.
fn sign_in(edit connection: Connection, tokens: config.Tokens) -> Text? {
  connection.mark_idle()
  line = connection.read_line(max_line_size).utf8_lossy()
  token = line.strip_prefix("HELLO ") else {
    connection.send("ERR bad\n")
    return none
  }

  match auth_throttle.verify_token_text(connection.socket, token, tokens) {
    :valid(name) => return name
    :invalid => connection.send("ERR denied\n")
    :try_later => connection.send("ERR busy\n")
  }

  none
}

pub fn send_goodbye(socket: net.Conn, reason: listener.EndReason) {
  match reason {
    :full | :draining => _ = Net.write(socket, "ERR busy\n")
    :too_long => _ = Net.write(socket, "ERR bad\n")
    :idle | :stopped(_) | :closed | :aborted => {}
  }
}
