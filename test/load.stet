// Runs the built relay at its largest: a page opens as many gifts as it may, with the greatest
// amount and the longest ids, the relay is killed, and the worker comes back to settle them all.
import exec
import net
import settings
import ./clients {
  ask_all, expect_reply, longest_message, settle_all, sign_in, start_relay, stop_cleanly,
}

const max_open = 10_000

fn open_all(port: net.Port) {
  ask_all(port, max_open, longest_message)
  socket = net.connect("127.0.0.1", port)
  var page = sign_in(socket, "PAGE secret-token-of-web")
  expect_reply(edit page, "GIVE extra 1000 USD tok", "ERR busy")
}

fn main() {
  port = settings.port("PORT") else panic("PORT isn't set")
  first = start_relay(port, "large", "1G")
  open_all(port)
  _ = exec.stop(first, :kill, 10s)

  second = start_relay(port, "large", "1G")
  settle_all(port, max_open)
  stop_cleanly(second)
}
