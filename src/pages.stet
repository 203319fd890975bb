// Serves a donation page. Each request gets one reply.
import server/listener
import ./gifts { Donation }
import ./rejection { Rejection }
import ./state { save }
import ./wire

pub fn serve(edit connection: listener.Connection, page: Str) {
  loop {
    connection.mark_idle()
    line = connection.read_line(wire.max_line_size)
    reply = respond(page, line) catch Rejection(reason) { wire.rejection_reply(reason) }
    connection.send("{reply}\n")
  }
}

fn respond(page: Str, line: [u8]) -> Text {
  match wire.split(line) {
    ("GIVE", [id, amount, currency, token]) => {
      key = (copy page, wire.word(id))
      donation = Donation {
        amount: wire.amount(amount),
        currency: wire.currency(currency),
        token: wire.word(token),
      }

      save((state, _) => state.give(key, donation))
      "UNROUTED {id}"
    }
    ("GIVE", _) => fail Rejection.bad
    else => fail Rejection.unknown
  }
}
