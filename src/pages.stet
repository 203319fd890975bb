// Serves a donation page. Each request gets one reply.
import codec
import server/listener
import server/saved_state
import ./gifts { Donation, GiftKey, Status }
import ./memory
import ./rates { Rates }
import ./rejection { Rejection }
import ./relay { Quota }
import ./state { database, flush_changes, save_answer, save_gift, State }
import ./wire

// How long a request waits for news of its gift, before it's told that the gift is pending.
const max_wait = 20s

pub fn serve(edit connection: listener.Connection, rates: Rates, quota: Quota, page: Str) {
  claim before respond(_, _, _, by, line) {
    by == page and last listener.Connection.read_line returned read and read == line
  }

  connection.send("OK\n")
  loop {
    connection.mark_idle()
    line = connection.read_line(wire.max_line_size)
    reply = respond(edit connection, rates, quota, page, line) catch Rejection(reason) {
      wire.rejection_reply(reason)
    }

    connection.send("{reply}\n")
  }
}

fn respond(
  edit connection: listener.Connection,
  rates: Rates,
  quota: Quota,
  page: Str,
  line: [u8],
) -> Text {
  claim if succeeds { result == "OK" or await_news returned result }

  // A page is told only of its own gift, with the id that it gave.
  claim before await_news(_, key) {
    key.0 == page and wire.split(line) returns parts and parts.1.first() == key.1
  }

  // A gift has the id, amount, currency and token that are in the line.
  claim before relay.give(_, _, _, limit, key, donation, _) {
    limit == quota
      and key.0 == page
      and wire.split(line) returns parts
      and parts.0 == "GIVE"
      and parts.1.size == 4
      and key.1 == parts.1[0]
      and parts.1[1].parse_digits(10) == donation.amount
      and donation.currency == parts.1[2]
      and donation.token == parts.1[3]
  }

  // An answer is the one in the line, for the gift and the question that the line names.
  claim before relay.answer(_, _, key, number, text) {
    key.0 == page
      and wire.split(line) returns parts
      and parts.0 == "ANSWER"
      and parts.1.size >= 2
      and key.1 == parts.1[0]
      and parts.1[1].parse_digits(10) == number
      and wire.message(parts.1[2..]) == text
  }

  (command, arguments) = wire.split(line)
  match command {
    "GIVE" => {
      [id, amount, currency, token] = arguments[..] else fail Rejection.bad
      key: GiftKey = (page, wire.word(id))
      donation = Donation {
        amount: wire.amount(amount),
        currency: wire.currency(currency),
        token: wire.word(token),
      }

      give(rates, quota, key, donation)
      await_news(edit connection, key)
    }
    "ANSWER" => {
      [id, number, ..] = arguments[..] else fail Rejection.bad
      key: GiftKey = (page, wire.word(id))
      (answered, text) = (wire.number(number), wire.message(arguments[2..]))
      save_answer((state, tx) => relay.answer(edit state, tx.now, key, answered, text))
      await_news(edit connection, key)
    }
    "WAIT" => {
      key: GiftKey = (page, wire.word(wire.only(arguments)))

      // The gift may be on its way to the disk.
      if not database.state().gifts.has(key) { flush_changes() }

      await_news(edit connection, key)
    }
    "PING" => {
      wire.check_empty(arguments)
      "OK"
    }
    else => fail Rejection.unknown
  }
}

fn give(rates: Rates, quota: Quota, key: GiftKey, donation: Donation) {
  check_memory(quota, key)

  // This isn't `tx.new_id()`, by which a worker could count the gifts that went to others.
  reference = codec.hex(Random.bytes(16))
  save_gift((state, tx) => {
    is_new = not state.gifts.has(key)
    relay.give(edit state, tx.now, rates, quota, key, donation, reference)
    if is_new { log_if_quota_reached(state, edit tx, key.0, quota) }
  })
}

// Rejects a new gift if memory is short.
fn check_memory(quota: Quota, key: GiftKey) {
  if database.state().gifts.has(key) or memory.has_room_for_new_gift(database.state()) { return }

  // A page that's beyond its quota is still told that, and doesn't fill the log.
  if database.state().gifts_made(key.0, Clock.now()) >= quota { fail Rejection.busy }

  Log.line("can't take a new gift: the memory that's left is kept for open ones")
  fail Rejection.down
}

fn log_if_quota_reached(state: State, edit tx: saved_state.Tx, page: Str, quota: Quota) {
  if state.gifts_made(page, tx.now) != quota { return }
  tx.log_after_commit("page {page} has reached its quota of {quota} new gifts for today")
}

// Returns the reply once the gift isn't pending, time is up, or the relay is shutting down.
fn await_news(edit connection: listener.Connection, key: GiftKey) -> Text {
  // The reply is the status of the gift as it is on disk.
  claim if succeeds {
    any saved_state.Database<State>.state(_) returned saved {
      saved.gifts.row(key) is some(gift) and result == status_line(key.1, gift.status())
    }
  }

  connection.flush()
  deadline = Clock.monotonic() + max_wait
  loop {
    status = database.state().gift(key).status()
    is_time_up = Clock.monotonic() >= deadline or listener.is_draining()
    if status is not :pending or is_time_up { return status_line(key.1, status) }

    news = database.watch(state => state.gifts.get(key)?.status() != status) catch _ {
      fail Rejection.down
    }

    // A shutdown doesn't end a wait, so each is short. A page that has stopped sending may still
    // be reading.
    _ = connection.wait_for(news.key, 500ms, () => news.is_due())
  }
}

fn status_line(id: Str, status: Status) -> Text {
  match status {
    :asking(number, text) => "{status.word()} {id} {number} {text}"
    :paid(route) => "{status.word()} {id} {route.processor} {route.fee}"
    else => "{status.word()} {id}"
  }
}
