// Signs a client in by its first line, and hands it to the module that serves its kind.
import net
import server/auth_throttle
import server/config
import server/listener
import ./pages
import ./rejection { Rejection }
import ./wire

pub const options: listener.Options = listener.Options {
  idle_timeout: 60s,
  request_read_timeout: 30s,
  shutdown_timeout: 4s,
}

// Each kind of client has its own access tokens, and a token's name says who is calling.
pub data Access { pages: config.Tokens }

pub fn handle_connection(edit connection: listener.Connection, access: Access) {
  serve(edit connection, access) catch Rejection(reason) { connection.send("ERR {reason.name}\n") }
}

fn serve(edit connection: listener.Connection, access: Access) {
  connection.mark_idle()
  line = connection.read_line(wire.max_line_size)
  match wire.split(line) {
    ("PAGE", [token]) => {
      page = sign_in(edit connection, token, access.pages)
      pages.serve(edit connection, page)
    }
    else => fail Rejection.unknown
  }
}

// Returns the client's name.
fn sign_in(edit connection: listener.Connection, token: Str, tokens: config.Tokens) -> Text {
  :valid(name) =
    auth_throttle.verify_token_text(connection.socket, token, tokens) else fail Rejection.denied
  connection.send("OK\n")
  name
}

// The protocol has no message for the end of a connection.
pub fn send_goodbye(_socket: net.Conn, _reason: listener.EndReason) {}
