// A worker closes only its sending side, which a scene can't do. It has left, but its last line is
// still acted on and answered.
import net
import settings
import server/listener { Connection }
import ./clients { expect_reply, read, sample_rates, sign_in, start_relay, stop_cleanly }

// The page gives $10, which has to go to this worker. Returns the gift's reference.
fn give(edit page: Connection, id: Str, edit worker: Connection) -> Text {
  page.send("GIVE {id} 1000 USD t\n")
  page.flush()
  order = read(edit worker)
  ["CHARGE", reference, "1000", "USD", "t"] = order.words().list() else {
    panic("the worker was sent {order}")
  }

  reference
}

fn expect_line(edit connection: Connection, expected: Str) {
  line = read(edit connection)
  if line != expected { panic("expected {expected}, but got {line}") }
}

fn expect_end(edit connection: Connection) {
  line = read(edit connection) catch listener.EndReason(:closed) { return }
  panic("expected the connection to end, but got {line}")
}

fn main() {
  port = settings.port("PORT") else panic("PORT isn't set")
  relay = start_relay(port, "half", "1G", rates: sample_rates)
  sockets = List.filled_by(4, _ => net.connect("127.0.0.1", port))
  var acorn = sign_in(sockets[0], "WORKER secret-token-of-acorn")
  var birch = sign_in(sockets[1], "WORKER secret-token-of-birch")
  _cedar = sign_in(sockets[2], "WORKER secret-token-of-cedar")
  var page = sign_in(sockets[3], "PAGE secret-token-of-web")

  reference = give(edit page, "g", edit birch)
  birch.send("APPROVED {reference}\n")
  birch.flush()
  _ = net.Net.shutdown(sockets[1])
  expect_line(edit birch, "OK")
  expect_end(edit birch)
  expect_line(edit page, "PAID g birch 40")

  next = give(edit page, "h", edit acorn)
  expect_reply(edit acorn, "APPROVED {next}", "OK")
  expect_line(edit page, "PAID h acorn 52")
  stop_cleanly(relay)
}
