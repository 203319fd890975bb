// Serves a donation page. Each request gets one reply.
import codec
import server/listener
import ./gifts { Donation, GiftKey, Status }
import ./rates { Rates }
import ./rejection { Rejection }
import ./relay
import ./state { database, save }
import ./wire

// How long a request waits for news of its gift, before it's told that the gift is pending.
const max_wait = 20s

pub fn serve(edit connection: listener.Connection, rates: Rates, page: Str) {
  connection.send("OK\n")
  loop {
    connection.mark_idle()
    line = connection.read_line(wire.max_line_size)
    reply = respond(edit connection, rates, page, line) catch Rejection(reason) {
      wire.rejection_reply(reason)
    }

    connection.send("{reply}\n")
  }
}

fn respond(edit connection: listener.Connection, rates: Rates, page: Str, line: [u8]) -> Text {
  (command, arguments) = wire.split(line)
  match (command, arguments[..]) {
    ("GIVE", [id, amount, currency, token]) => {
      key: GiftKey = (page, wire.word(id))
      donation = Donation {
        amount: wire.amount(amount),
        currency: wire.currency(currency),
        token: wire.word(token),
      }

      // This isn't `tx.new_id()`, by which a worker could count the gifts that went to others.
      reference = codec.hex(Random.bytes(16))
      save(
        (state, tx) => relay.give(edit state, tx.now, rates, key, donation, reference),
        adds_gift: true,
      )
      await_news(edit connection, key)
    }
    ("ANSWER", [id, number, ..]) => {
      key: GiftKey = (page, wire.word(id))
      (answered, text) = (wire.number(number), wire.message(arguments[2..]))
      save((state, _) => relay.answer(edit state, key, answered, text))
      await_news(edit connection, key)
    }
    ("WAIT", [id]) => await_news(edit connection, (page, wire.word(id)))
    ("PING", []) => "OK"
    ("GIVE" | "ANSWER" | "WAIT" | "PING", _) => fail Rejection.bad
    else => fail Rejection.unknown
  }
}

// Returns the reply once the gift isn't pending, time is up, or the relay is shutting down.
fn await_news(edit connection: listener.Connection, key: GiftKey) -> Text {
  connection.flush()
  deadline = Clock.monotonic() + max_wait
  loop {
    status = database.state().gift(key).status()
    is_time_up = Clock.monotonic() >= deadline or listener.is_draining()
    if status is not :pending or is_time_up { return status_line(key.1, status) }

    news = database.watch(state => state.gifts.get(key)?.status() != status) catch _ {
      fail Rejection.down
    }

    // A shutdown doesn't end a wait, so each is short. A page that has stopped sending may still
    // be reading.
    _ = connection.wait_for(news.key, 500ms, () => news.is_due())
  }
}

fn status_line(id: Str, status: Status) -> Text {
  match status {
    :pending => "PENDING {id}"
    :asking(number, text) => "QUESTION {id} {number} {text}"
    :paid(route) => "PAID {id} {route.processor} {route.fee}"
    :declined => "DECLINED {id}"
    :abandoned => "ABANDONED {id}"
    :unrouted => "UNROUTED {id}"
  }
}
