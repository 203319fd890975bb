// Signs a client in by its first line, and hands it to the module that serves its kind.
import net
import tasks
import server/auth_throttle
import server/config
import server/listener
import ./pages
import ./rates { Rates }
import ./rejection { Rejection }
import ./relay { Quota }
import ./seats { Role, Seat, Seats }
import ./staff
import ./wire
import ./workers

pub const options: listener.Options = listener.Options {
  idle_timeout: 60s,
  request_read_timeout: 30s,
  shutdown_timeout: 4s,
  files_per_connection: 0,

  // A pause is one change, and a large one can take longer than the usual ten seconds.
  limits: tasks.Limits { cpu: :per_slice(60s) },
}

// Each kind of client has its own access tokens, and a token's name says who is calling.
pub data Access { pages: config.Tokens, workers: config.Tokens, staff: config.Tokens }

pub fn handle_connection(
  edit connection: listener.Connection,
  access: Access,
  rates: Rates,
  quota: Quota,
) {
  serve(edit connection, access, rates, quota) catch Rejection(reason) {
    connection.send("ERR {reason.name}\n")
  }
}

fn serve(edit connection: listener.Connection, access: Access, rates: Rates, quota: Quota) {
  // A client is served only in the role, and under the name, of a token that it has shown.
  claim before workers.serve(_, _, processor) { has_signed_in(processor, access.workers) }
  claim before pages.serve(_, _, _, page) { has_signed_in(page, access.pages) }
  claim before staff.serve(_, _, name) { has_signed_in(name, access.staff) }

  connection.mark_idle()
  line = connection.read_line(wire.max_line_size)
  socket = connection.socket
  match wire.split(line) {
    ("PAGE", [token]) => {
      page = identify(socket, token, access.pages)
      _seat = take_seat(:page)
      pages.serve(edit connection, rates, quota, page)
    }
    ("WORKER", [token]) =>
      workers.serve(edit connection, rates, wire.word(identify(socket, token, access.workers)))
    ("STAFF", [token]) => {
      name = identify(socket, token, access.staff)
      _seat = take_seat(:staff)
      staff.serve(edit connection, rates, name)
    }
    else => fail Rejection.unknown
  }
}

spec fn has_signed_in(name: Str, tokens: config.Tokens) -> Bool {
  any auth_throttle.verify_token_text(_, _, checked) returned :valid(owner) {
    owner == name and identical(checked, tokens)
  }
}

// Returns the name of the token's owner.
fn identify(socket: net.Conn, token: Str, tokens: config.Tokens) -> Text {
  :valid(name) = auth_throttle.verify_token_text(socket, token, tokens) else fail Rejection.denied
  name
}

fn take_seat(role: Role) -> Seat {
  Seats.reserve(role, options.effective_max_connections()) else fail Rejection.busy
}

// The protocol has no message for the end of a connection.
pub fn send_goodbye(_socket: net.Conn, _reason: listener.EndReason) {}
