// These tests run the real main on a simulated network, disk and clock.
import tasks
import server/scenarios { checkpoint, close, power_loss, start, write_bytes }
import ./sample
import ./scene { hear, hear_charge, open_page, open_workers, say }

with scenarios

fn with_relay(scenario: fn()) {
  scenarios.run(
    main,
    settings: scene.settings,
    files: [("rates.json", sample.rates_json)],
    scenario,
  )
}

// Starts with a page and all three workers connected.
fn with_everyone(scenario: fn()) {
  with_relay(() => {
    open_page("page")
    open_workers(["acorn", "birch", "cedar"])
    scenario()
  })
}

// Gives $10, which goes to birch, and then to acorn and cedar. Returns the gift's reference.
fn give_ten_dollars(id: Str = "g1") -> Text {
  expect say("page", "GIVE {id} 1000 USD tok") == ""
  hear_charge("birch", "1000 USD tok")
}

// ## Signing in and bad lines

test "a client that hasn't signed in gets one error, and is disconnected" {
  with_relay(() => {
    for (line, error) in [
      ("PAGE wrong", "denied"),
      ("WORKER secret-token-of-web", "denied"),
      ("PAGE secret-token-of-acorn", "denied"),
      ("PAGE", "unknown"),
      ("GIVE g1 1000 USD tok", "unknown"),
    ] {
      reply = write_bytes(line, "{line}\nPAGE secret-token-of-web\n", 1s)
      expect reply.bytes() == "ERR {error}\n".bytes
      expect reply.is_closed()
    }
  })
}

test "a malformed gift is rejected, and an unknown command closes the connection" {
  with_relay(() => {
    open_page("page")
    for arguments in [
      "g1 1000 USD",
      "g1 0 USD tok",
      "g1 -5 USD tok",
      "g1 10.00 USD tok",
      "g1 100000000001 USD tok",
      "g1 99999999999999999999 USD tok",
      "g1 1000 usd tok",
      "g1 1000 USD tök",
      " 1000 USD tok",
    ] {
      expect say("page", "GIVE {arguments}") == "ERR bad"
    }

    reply = write_bytes("page", "TAKE g1\nGIVE g1 1000 USD tok\n", 1s)
    expect reply.bytes() == "ERR unknown\n"
    expect reply.is_closed()
  })
}

// ## Gifts

test "an id names one gift of one page, even after a power failure" {
  with_relay(() => {
    open_page("page")
    expect say("page", "GIVE g1 1000 USD tok") == "UNROUTED g1"

    power_loss()
    close("page")
    start([])
    open_page("page")
    expect say("page", "GIVE g1 1001 USD tok") == "ERR conflict"
    expect say("page", "GIVE g1 1000 EUR tok") == "ERR conflict"
    expect say("page", "GIVE g1 1000 USD other") == "ERR conflict"
    expect say("page", "GIVE g1 1000 USD tok") == "UNROUTED g1"

    open_page("other", "kiosk")
    expect say("other", "GIVE g1 1001 USD tok") == "UNROUTED g1"
  })
}

test "a gift goes to the cheapest worker, and its page is told the fee" {
  with_everyone(() => {
    reference = give_ten_dollars()
    expect say("birch", "APPROVED {reference}") == "OK"
    expect hear("page") == "PAID g1 birch 40"
    expect say("page", "GIVE g1 1000 USD tok") == "PAID g1 birch 40"
    expect say("page", "WAIT g1") == "PAID g1 birch 40"
    expect ["acorn", "birch", "cedar"].all(worker => hear(worker) == "")

    open_page("other", "kiosk")
    expect say("other", "WAIT g1") == "ERR missing"
  })
}

test "each refusal sends the gift to the next cheapest worker, until none is left" {
  with_everyone(() => {
    reference = give_ten_dollars()
    expect say("birch", "REFUSED {reference}") == "OK"
    expect hear_charge("acorn", "1000 USD tok") == reference
    expect say("birch", "REFUSED {reference}") == "OK"
    expect hear("cedar") == ""
    expect say("acorn", "REFUSED {reference}") == "OK"
    expect hear_charge("cedar", "1000 USD tok") == reference
    expect say("cedar", "REFUSED {reference}") == "OK"
    expect hear("page") == "UNROUTED g1"
  })
}

test "a decline is final" {
  with_everyone(() => {
    reference = give_ten_dollars()
    expect say("birch", "DECLINED {reference}") == "OK"
    expect hear("page") == "DECLINED g1"

    since = checkpoint()
    expect say("birch", "REFUSED {reference}") == "ERR conflict"
    expect since.was_logged("changed the outcome")
    expect say("page", "GIVE g1 1000 USD tok") == "DECLINED g1"
    expect hear("acorn") == "" and hear("cedar") == ""
  })
}

test "a worker can't speak for another" {
  with_everyone(() => {
    reference = give_ten_dollars()
    expect say("acorn", "REFUSED {reference}") == "ERR missing"
    expect say("birch", "APPROVED nothing") == "ERR missing"
    expect say("birch", "APPROVED") == "ERR bad"
    expect hear("page") == ""
  })
}

test "routes are chosen from the workers that are connected at each attempt" {
  with_everyone(() => {
    close("birch")
    close("acorn")
    expect say("page", "PING") == "OK"
    expect say("page", "GIVE g1 1000 USD tok") == ""
    reference = hear_charge("cedar", "1000 USD tok")

    open_workers(["acorn"])
    expect say("cedar", "REFUSED {reference}") == "OK"
    expect hear_charge("acorn", "1000 USD tok") == reference
    expect say("acorn", "APPROVED {reference}") == "OK"
    expect hear("page") == "PAID g1 acorn 52"
  })
}

test "a worker's new connection replaces its old one" {
  with_everyone(() => {
    expect say("birch again", "WORKER secret-token-of-birch") == "OK"
    expect hear("birch") == "ERR replaced"
    expect say("page", "GIVE g1 1000 USD tok") == ""
    _ = hear_charge("birch again", "1000 USD tok")
  })
}

test "pages that send the same gift at once cause one charge" {
  with_everyone(() => {
    pages = ["a", "b", "c"]
    for page in pages { open_page(page) }
    _ = simulate(only: [], () => tasks.map(pages, page => say(page, "GIVE g1 1000 USD tok")))
    expect say("birch", "APPROVED {hear_charge("birch", "1000 USD tok")}") == "OK"
    expect pages.all(page => hear(page) == "PAID g1 birch 40")
  })
}
