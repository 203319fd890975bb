// These tests run the real main on a simulated network, disk and clock.
import server/scenarios { close, power_loss, start, write_bytes }
import ./scene { open_page, say }

with scenarios

fn with_relay(scenario: fn()) { scenarios.run(main, settings: scene.settings, scenario) }

// ## Signing in and bad lines

test "a client that hasn't signed in gets one error, and is disconnected" {
  with_relay(() => {
    for (line, error) in [
      ("PAGE wrong", "denied"),
      ("PAGE", "unknown"),
      ("GIVE g1 1000 USD tok", "unknown"),
    ] {
      reply = write_bytes(line, "{line}\nPAGE secret-token-of-web\n", 1s)
      expect reply.bytes() == "ERR {error}\n".bytes
      expect reply.is_closed()
    }
  })
}

test "a malformed gift is rejected, and an unknown command closes the connection" {
  with_relay(() => {
    open_page("page")
    for arguments in [
      "g1 1000 USD",
      "g1 0 USD tok",
      "g1 -5 USD tok",
      "g1 10.00 USD tok",
      "g1 100000000001 USD tok",
      "g1 99999999999999999999 USD tok",
      "g1 1000 usd tok",
      "g1 1000 USD tök",
      " 1000 USD tok",
    ] {
      expect say("page", "GIVE {arguments}") == "ERR bad"
    }

    reply = write_bytes("page", "TAKE g1\nGIVE g1 1000 USD tok\n", 1s)
    expect reply.bytes() == "ERR unknown\n"
    expect reply.is_closed()
  })
}

// ## Gifts

test "an id names one gift of one page, even after a power failure" {
  with_relay(() => {
    open_page("page")
    expect say("page", "GIVE g1 1000 USD tok") == "UNROUTED g1"

    power_loss()
    close("page")
    start([])
    open_page("page")
    expect say("page", "GIVE g1 1001 USD tok") == "ERR conflict"
    expect say("page", "GIVE g1 1000 EUR tok") == "ERR conflict"
    expect say("page", "GIVE g1 1000 USD other") == "ERR conflict"
    expect say("page", "GIVE g1 1000 USD tok") == "UNROUTED g1"

    open_page("other", "kiosk")
    expect say("other", "GIVE g1 1001 USD tok") == "UNROUTED g1"
  })
}
