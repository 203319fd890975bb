// A worker closes only its sending side, which a scene can't do. It has left, but its last line is
// still acted on and answered.
import net
import settings
import server/listener
import ./clients { Client, open_page, open_worker, sample_rates, start_relay, stop_cleanly }

// The page gives $10, which has to go to this worker. Returns the gift's reference.
fn give(edit page: Client, id: Str, edit worker: Client) -> Text {
  page.send("GIVE {id} 1000 USD t")
  page.flush()
  order = worker.read()
  ["CHARGE", reference, "1000", "USD", "t"] = order.words().list() else {
    panic("the worker was sent {order}")
  }

  reference
}

fn expect_end(edit client: Client) {
  line = client.read() catch listener.EndReason(:closed) { return }
  panic("expected the connection to end, but got {line}")
}

fn main() {
  port = settings.port("PORT") else panic("PORT isn't set")
  relay = start_relay(port, "half", "1G", rates: sample_rates)
  var acorn = open_worker(port, "acorn")
  var birch = open_worker(port, "birch")
  _cedar = open_worker(port, "cedar")
  var page = open_page(port)

  reference = give(edit page, "g", edit birch)
  birch.send("APPROVED {reference}")
  birch.flush()
  _ = net.Net.shutdown(birch.socket)
  birch.expect_line("OK")
  expect_end(edit birch)
  page.expect_line("PAID g birch 40")

  next = give(edit page, "h", edit acorn)
  acorn.expect_reply("APPROVED {next}", "OK")
  page.expect_line("PAID h acorn 52")
  stop_cleanly(relay)
}
