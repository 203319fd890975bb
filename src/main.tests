// These tests run the real main on a simulated network, disk and clock.
import tasks
import server/scenarios {
  checkpoint, close, day, move_clock, power_loss, send_sigterm, start, wait, write_bytes,
  write_file,
}
import ./sample
import ./scene {
  everyone, give_ten_dollars, hear, hear_charge, open_page, open_workers, report, restart,
  restart_with_quota, restart_without, say, say_as_staff, send_on_to_acorn, Shutdown, this_month,
  with_everyone, with_relay, with_workers,
}

with scenarios

// ## Signing in and bad lines

test "a client that hasn't signed in gets one error, and is disconnected" {
  with_relay(() => {
    for (line, error) in [
      ("PAGE wrong", "denied"),
      ("WORKER secret-token-of-web", "denied"),
      ("PAGE secret-token-of-acorn", "denied"),
      ("STAFF secret-token-of-web", "denied"),
      ("REPORT 2027-01", "unknown"),
      ("PAGE", "unknown"),
      ("GIVE g 1000 USD t", "unknown"),
    ] {
      reply = write_bytes(line, "{line}\nPAGE secret-token-of-web\n", 1s)
      expect reply.bytes() == "ERR {error}\n".bytes
      expect reply.is_closed()
    }
  })
}

test "a malformed gift is rejected, and an unknown command closes the connection" {
  with_relay(() => {
    open_page("page")
    for arguments in [
      "g 1000 USD",
      "g 0 USD t",
      "g -5 USD t",
      "g 10.00 USD t",
      "g 100000000001 USD t",
      "g 99999999999999999999 USD t",
      "g 1000 usd t",
      "g 1000 USD tök",
      " 1000 USD t",
    ] {
      expect say("page", "GIVE {arguments}") == "ERR bad"
    }

    reply = write_bytes("page", "TAKE g\nGIVE g 1000 USD t\n", 1s)
    expect reply.bytes() == "ERR unknown\n"
    expect reply.is_closed()
  })
}

test "a client's own command with the wrong arguments is bad, and any other is unknown" {
  with_workers(["birch"], () => {
    clients: List<(Text, List<Text>)> = [
      ("page", ["GIVE", "ANSWER", "WAIT"]),
      ("birch", ["APPROVED", "DECLINED", "REFUSED", "PENDING", "ASK"]),
      (
        "tess",
        ["GIFT", "FIND", "DOUBTS", "SETTLE", "STATEMENT", "REPORT", "PAUSE", "RESUME", "PAUSED"],
      ),
    ]
    (client, own) = each(clients)
    command = each(clients.flat_map(((_, commands)) => commands) + ["PING", "ping", "approved"])
    reply = say(client, "{command} ö ö ö ö ö ö")
    expect reply == if own.has(command) or command == "PING" { "ERR bad" } else { "ERR unknown" }
  })
}

// ## Gifts

test "an id names one gift of one page, even after a power failure" {
  with_relay(() => {
    open_page("page")
    expect say("page", "GIVE g 1000 USD t") == "UNROUTED g"

    restart(:power_loss, ["page"])
    open_page("page")
    expect say("page", "GIVE g 1001 USD t") == "ERR conflict"
    expect say("page", "GIVE g 1000 EUR t") == "ERR conflict"
    expect say("page", "GIVE g 1000 USD other") == "ERR conflict"
    expect say("page", "GIVE g 1000 USD t") == "UNROUTED g"

    open_page("other", "kiosk")
    expect say("other", "GIVE g 1001 USD t") == "UNROUTED g"
  })
}

test "a gift goes to the cheapest worker, and its page is told the fee" {
  with_everyone(() => {
    reference = give_ten_dollars()
    expect say("birch", "APPROVED {reference}") == "OK"
    expect hear("page") == "PAID g birch 40"
    expect say("page", "GIVE g 1000 USD t") == "PAID g birch 40"
    expect say("page", "WAIT g") == "PAID g birch 40"
    expect everyone.all(worker => hear(worker) == "")

    open_page("other", "kiosk")
    expect say("other", "WAIT g") == "ERR missing"
  })
}

test "each refusal sends the gift to the next cheapest worker, until none is left" {
  with_everyone(() => {
    reference = give_ten_dollars()
    expect say("birch", "REFUSED {reference}") == "OK"
    expect hear_charge("acorn", "1000 USD t") == reference
    expect say("birch", "REFUSED {reference}") == "OK"
    expect hear("cedar") == ""
    expect say("acorn", "REFUSED {reference}") == "OK"
    expect hear_charge("cedar", "1000 USD t") == reference
    expect say("cedar", "REFUSED {reference}") == "OK"
    expect hear("page") == "UNROUTED g"
  })
}

test "a decline is final" {
  with_everyone(() => {
    reference = give_ten_dollars()
    expect say("birch", "DECLINED {reference}") == "OK"
    expect hear("page") == "DECLINED g"

    since = checkpoint()
    expect say("birch", "REFUSED {reference}") == "ERR conflict"
    expect since.was_logged("changed the outcome")
    expect say("page", "GIVE g 1000 USD t") == "DECLINED g"
    expect hear("acorn") == "" and hear("cedar") == ""
  })
}

test "a worker can't speak for another" {
  with_everyone(() => {
    reference = give_ten_dollars()
    expect say("acorn", "REFUSED {reference}") == "ERR missing"
    expect say("birch", "APPROVED nothing") == "ERR missing"
    expect say("birch", "APPROVED") == "ERR bad"
    expect hear("page") == ""
  })
}

test "routes are chosen from the workers that are connected at each attempt" {
  with_everyone(() => {
    close("birch")
    close("acorn")
    expect say("page", "PING") == "OK"
    expect say("page", "GIVE g 1000 USD t") == ""
    reference = hear_charge("cedar", "1000 USD t")

    open_workers(["acorn"])
    expect say("cedar", "REFUSED {reference}") == "OK"
    expect hear_charge("acorn", "1000 USD t") == reference
    expect say("acorn", "APPROVED {reference}") == "OK"
    expect hear("page") == "PAID g acorn 52"
  })
}

test "of routes that cost the same, the first in the rates file wins" {
  with_everyone(() => {
    expect say("page", "GIVE g 1923 USD t") == ""
    expect say("acorn", "APPROVED {hear_charge("acorn", "1923 USD t")}") == "OK"
    expect hear("page") == "PAID g acorn 72"

    plans = sample.parsed_rates().plans.sorted_by(plan => plan.processor != "birch")
    write_file("rates.json", json.encode(Rates { plans }))
    restart_without(everyone, :sigterm)
    open_workers(everyone)
    expect say("page", "GIVE h 1923 USD t") == ""
    expect say("birch", "APPROVED {hear_charge("birch", "1923 USD t")}") == "OK"
    expect hear("page") == "PAID h birch 72"
    expect report().last() == "TOTAL USD gifts=2 volume=3846 fees=144 saved=70"
  })
}

test "a worker's new connection replaces its old one" {
  with_everyone(() => {
    expect say("birch again", "WORKER secret-token-of-birch") == "OK"
    expect hear("birch") == "ERR replaced"
    expect say("page", "GIVE g 1000 USD t") == ""
    _ = hear_charge("birch again", "1000 USD t")
  })
}

// The store's own ids begin with the time, and count up while the clock stands still.
test "a worker can't count other gifts, or date its own, by their references" {
  with_everyone(() => {
    move_clock(-1h)
    var beginnings = Set<Text>()
    for id in ["g", "h", "i"] {
      reference = give_ten_dollars(id)
      expect beginnings.add(reference[..6])
      expect say("birch", "DECLINED {reference}") == "OK"
      expect hear("page") == "DECLINED {id}"
    }
  })
}

test "pages that send the same gift at once cause one charge" {
  with_everyone(() => {
    pages = ["a", "b", "c"]
    for page in pages { open_page(page) }
    _ = simulate(only: [], () => tasks.map(pages, page => say(page, "GIVE g 1000 USD t")))
    expect say("birch", "APPROVED {hear_charge("birch", "1000 USD t")}") == "OK"
    expect pages.all(page => hear(page) == "PAID g birch 40")
  })
}

// ## A refusal that's taken back

test "a gift goes no further once a refusal is taken back, and ends as disputed" {
  with_everyone(() => {
    reference = send_on_to_acorn()
    since = checkpoint()
    outcome: Text = each("APPROVED", "DECLINED")
    expect say("birch", "{outcome} {reference}") == "ERR conflict"
    expect since.was_logged("changed the outcome")
    expect hear("acorn") == "CANCEL {reference}"
    wait(11s)
    expect hear("acorn") == "CANCEL {reference}"

    expect say("acorn", "REFUSED {reference}") == "OK"
    expect hear("cedar") == ""
    expect hear("page") == "DISPUTED g"
    expect say("page", "WAIT g") == "DISPUTED g"
    expect say("page", "GIVE g 1000 USD t") == "DISPUTED g"
    expect report() == []
  })
}

test "a canceled attempt is still canceled after a crash, and is paid if it's approved anyway" {
  with_everyone(() => {
    reference = send_on_to_acorn()
    expect say("birch", "APPROVED {reference}") == "ERR conflict"
    restart(each(Shutdown.kill, Shutdown.power_loss), ["page", "acorn"])

    expect say("acorn", "WORKER secret-token-of-acorn") == "OK\nCANCEL {reference}"
    expect say("acorn", "APPROVED {reference}") == "OK"
    open_page("page")
    expect say("page", "WAIT g") == "PAID g acorn 52"
    expect report().last() == "TOTAL USD gifts=1 volume=1000 fees=52 saved=18"
  })
}

test "taking back a refusal withdraws the question, and no new one is passed on" {
  with_everyone(() => {
    reference = send_on_to_acorn()
    expect say("acorn", "ASK {reference} 1 code?") == "OK"
    expect hear("page") == "QUESTION g 1 code?"
    expect say("birch", "DECLINED {reference}") == "ERR conflict"
    expect hear("acorn") == "CANCEL {reference}"
    expect say("page", "ANSWER g 1 1234") == "ERR stale"

    expect say("acorn", "ASK {reference} 2 PIN?") == "OK"
    expect say("page", "WAIT g") == ""
    expect say("acorn", "DECLINED {reference}") == "OK"
    expect hear("page") == "DISPUTED g"
  })
}

test "a donor who has left isn't told that nothing was charged, once a refusal is taken back" {
  with_everyone(() => {
    reference = send_on_to_acorn()
    expect say("acorn", "ASK {reference} 1 code?") == "OK"
    expect hear("page") == "QUESTION g 1 code?"
    move_clock(5m)
    wait(1s)
    expect hear("acorn") == "CANCEL {reference}"

    expect say("birch", "APPROVED {reference}") == "ERR conflict"
    _ = hear("acorn")
    expect say("acorn", "REFUSED {reference}") == "OK"
    expect say("page", "WAIT g") == "DISPUTED g"
  })
}

test "taking back a refusal doesn't change a gift that has ended" {
  with_workers(["birch"], () => {
    reference = give_ten_dollars()
    expect say("birch", "REFUSED {reference}") == "OK"
    expect hear("page") == "UNROUTED g"

    since = checkpoint()
    expect say("birch", "APPROVED {reference}") == "ERR conflict"
    expect since.was_logged("changed the outcome")
    expect say("page", "WAIT g") == "UNROUTED g"
  })
}

// ## Tiers and the report

// Gives this many cents, expects the gift to go to this worker, and has it report this outcome.
fn give_through(worker: Str, id: Str, amount: Str, outcome: Str) -> Text {
  expect say("page", "GIVE {id} {amount} t") == ""
  expect say(worker, "{outcome} {hear_charge(worker, "{amount} t")}") == "OK"
  hear("page")
}

test "only successful gifts advance a tier, and each does so once" {
  with_everyone(() => {
    expect give_through("cedar", "g", "50000 EUR", "DECLINED") == "DECLINED g"
    expect give_through("cedar", "h", "50000 EUR", "REFUSED") == "UNROUTED h"
    open_page("other")
    expect say("other", "GIVE open 50000 EUR t") == ""
    _ = hear_charge("cedar", "50000 EUR t")

    expect say("page", "GIVE i 49999 EUR t") == ""
    reference = hear_charge("cedar", "49999 EUR t")
    for _ in 0..2 { expect say("cedar", "APPROVED {reference}") == "OK" }
    expect hear("page") == "PAID i cedar 725"

    // The gift that crosses into a tier is still priced at the one before.
    expect give_through("cedar", "j", "10000 EUR", "APPROVED") == "PAID j cedar 165"
    expect give_through("cedar", "k", "10000 EUR", "APPROVED") == "PAID k cedar 140"
  })
}

test "a discount changes the route, until the month ends" {
  with_everyone(() => {
    expect say("page", "GIVE g 100000 USD t") == ""
    reference = hear_charge("acorn", "100000 USD t")
    expect say("acorn", "REFUSED {reference}") == "OK"
    expect say("birch", "APPROVED {hear_charge("birch", "100000 USD t")}") == "OK"
    expect hear("page") == "PAID g birch 3505"
    expect give_through("birch", "h", "10000 USD", "APPROVED") == "PAID h birch 155"

    move_clock(day * 31)
    expect give_through("acorn", "i", "10000 USD", "APPROVED") == "PAID i acorn 250"
  })
}

test "a gift counts toward the month in which its attempt began" {
  with_everyone(() => {
    first_month = this_month()
    reference = give_ten_dollars()
    move_clock(day * 31)
    expect say("birch", "APPROVED {reference}") == "OK"
    expect report() == []
    expect report(first_month).last() == "TOTAL USD gifts=1 volume=1000 fees=40 saved=30"
  })
}

test "the report adds up the fees paid and saved, by route and by currency" {
  with_everyone(() => {
    _ = give_through("birch", "g", "1000 USD", "APPROVED")
    _ = give_through("birch", "h", "500 USD", "APPROVED")
    _ = give_through("birch", "i", "700 USD", "DECLINED")
    _ = give_through("acorn", "j", "10000 USD", "APPROVED")
    _ = give_through("cedar", "k", "1000 EUR", "APPROVED")

    restart(:power_loss)
    expect report() == [
      "ROUTE cedar EUR gifts=1 volume=1000 fees=39 saved=0",
      "ROUTE acorn USD gifts=1 volume=10000 fees=250 saved=180",
      "ROUTE birch USD gifts=2 volume=1500 fees=63 saved=57",
      "TOTAL EUR gifts=1 volume=1000 fees=39 saved=0",
      "TOTAL USD gifts=3 volume=11500 fees=313 saved=237",
    ]
    expect say_as_staff("staff", "REPORT 2027-13") == "OK\nERR bad"
  })
}

// ## Verification

test "questions go to the donor, and answers back to the worker" {
  with_everyone(() => {
    reference = give_ten_dollars()
    expect say("birch", "ASK {reference} 7 What's the  code?") == "OK"
    expect hear("page") == "QUESTION g 1 What's the  code?"
    expect say("page", "ANSWER g 1 12 34") == ""
    expect hear("birch") == "ANSWER {reference} 7 12 34"

    // The donor isn't asked twice.
    expect say("birch", "ASK {reference} 7 What's the  code?") == "OK"
    expect say("birch", "ASK {reference} 7 Something else?") == "ERR conflict"
    expect hear("page") == ""

    expect say("birch", "ASK {reference} 8 Votre code postal, s'il vous plaît ?") == "OK"
    expect say("birch", "ASK {reference} 7 What's the  code?") == "OK"
    expect hear("page") == "QUESTION g 2 Votre code postal, s'il vous plaît ?"
    expect say("page", "ANSWER g 1 12 34") == "ERR stale"
    expect say("page", "ANSWER g 2 75001") == ""
    expect hear("birch") == "ANSWER {reference} 8 75001"
    expect say("birch", "APPROVED {reference}") == "OK"
    expect hear("page") == "PAID g birch 40"
  })
}

test "an answer for one processor never reaches the next" {
  with_everyone(() => {
    reference = give_ten_dollars()
    expect say("birch", "ASK {reference} 1 Code?") == "OK"
    expect hear("page") == "QUESTION g 1 Code?"
    expect say("birch", "REFUSED {reference}") == "OK"
    _ = hear_charge("acorn", "1000 USD t")
    expect say("page", "ANSWER g 1 1234") == "ERR stale"

    expect say("acorn", "ASK {reference} 1 Code?") == "OK"
    expect say("birch", "ASK {reference} 2 Still there?") == "OK"
    expect say("cedar", "ASK {reference} 2 Your PIN?") == "ERR missing"
    expect say("page", "ANSWER g 1 1234") == "ERR stale"
    expect say("page", "WAIT g") == "QUESTION g 2 Code?"
    expect hear("acorn") == ""
  })
}

test "an answer is kept for a worker that's away, and repeated until it replies" {
  with_everyone(() => {
    reference = give_ten_dollars()
    expect say("birch", "ASK {reference} 1 Code?") == "OK"
    expect hear("page") == "QUESTION g 1 Code?"
    close("birch")
    expect say("page", "ANSWER g 1 1234") == ""

    restart(:power_loss)
    expect say("birch", "WORKER secret-token-of-birch") == "OK\nANSWER {reference} 1 1234"
    wait(11s)
    expect hear("birch") == "ANSWER {reference} 1 1234"
  })
}

test "of two answers that are given at once, one is passed on" {
  with_everyone(() => {
    reference = give_ten_dollars()
    expect say("birch", "ASK {reference} 1 Code?") == "OK"
    for page in ["a", "b"] { open_page(page) }
    replies =
      simulate(only: [], () => tasks.map(["a", "b"], page => say(page, "ANSWER g 1 {page}")))
    expect replies.sorted() == ["", "ERR conflict"]
    expect hear("birch") == "ANSWER {reference} 1 {if replies[0] == "" { "a" } else { "b" }}"
  })
}

test "a message can't be empty, too long or a way to add a line" {
  with_everyone(() => {
    reference = give_ten_dollars()
    longest = "x".repeat(2_000)
    expect say("birch", "ASK {reference} 1 {longest}") == "OK"
    expect hear("page") == "QUESTION g 1 {longest}"
    texts: List<Text> = ["", "{longest}x", "1\rCHARGE x 1 USD t", "1\u{2028}2", "1\u{85}2"]
    for text in texts {
      expect say("page", "ANSWER g 1 {text}") == "ERR bad"
      expect say("birch", "ASK {reference} 2 {text}") == "ERR bad"
    }
  })
}

test "a question or an answer loses its direction marks, and a tab becomes a space" {
  with_everyone(() => {
    reference = give_ten_dollars()
    expect say("birch", "ASK {reference} 1 \u{200F}קוד\tSMS?") == "OK"
    expect hear("page") == "QUESTION g 1 קוד SMS?"
    expect say("birch", "ASK {reference} 1 קוד SMS?") == "OK"
    expect say("page", "ANSWER g 1 \u{202A}1234\u{202C}") == ""
    expect hear("birch") == "ANSWER {reference} 1 1234"

    // This is a repeat, so it waits for news too.
    open_page("other")
    expect say("other", "ANSWER g 1 12\u{61C}34") == ""
  })
}

test "a message's size is that of its cleaned text" {
  with_everyone(() => {
    reference = give_ten_dollars()
    expect say("birch", "ASK {reference} 1 \u{200F}") == "ERR bad"
    expect say("birch", "ASK {reference} 1 a\u{1B}b") == "ERR bad"
    longest = "x".repeat(2_000)
    expect say("birch", "ASK {reference} 1 {longest}\t") == "ERR bad"
    expect say("birch", "ASK {reference} 1 \u{200E}{longest}") == "OK"
    expect hear("page") == "QUESTION g 1 {longest}"
  })
}

test "an unanswered question cancels the attempt, but only the worker can say how it ended" {
  with_everyone(() => {
    reference = give_ten_dollars()
    expect say("birch", "ASK {reference} 1 Code?") == "OK"
    expect hear("page") == "QUESTION g 1 Code?"
    move_clock(297s)
    wait(2s)
    expect hear("birch") == ""
    wait(1s)
    expect hear("birch") == "CANCEL {reference}"

    expect say("page", "ANSWER g 1 1234") == "ERR stale"
    expect say("birch", "ASK {reference} 2 Hello?") == "OK"
    expect say("page", "WAIT g") == ""
    (outcome, reply) =
      each(("REFUSED", "ABANDONED g"), ("DECLINED", "DECLINED g"), ("APPROVED", "PAID g birch 40"))
    expect say("birch", "{outcome} {reference}") == "OK"
    expect hear("page") == reply
    expect hear("acorn") == ""
  })
}

test "a donor's time runs out even while the worker is away" {
  with_everyone(() => {
    reference = give_ten_dollars()
    expect say("birch", "ASK {reference} 1 Code?") == "OK"
    expect hear("page") == "QUESTION g 1 Code?"
    close("birch")
    move_clock(5m)
    wait(1s)
    expect say("page", "ANSWER g 1 1234") == "ERR stale"
    expect say("birch", "WORKER secret-token-of-birch") == "OK\nCANCEL {reference}"
  })
}

test "a donor whose time ran out while the relay was down isn't charged elsewhere" {
  with_everyone(() => {
    reference = give_ten_dollars()
    expect say("birch", "ASK {reference} 1 Code?") == "OK"
    expect hear("page") == "QUESTION g 1 Code?"
    power_loss()
    for connection in ["page", "acorn", "birch"] { close(connection) }
    move_clock(1h)
    start([])

    open_workers(["acorn"])
    _ = say("birch", "WORKER secret-token-of-birch\nREFUSED {reference}")
    expect hear("acorn") == ""
    open_page("page")
    expect say("page", "WAIT g") == "ABANDONED g"
  })
}

test "a donor who has answered isn't given up on" {
  with_everyone(() => {
    reference = give_ten_dollars()
    expect say("birch", "ASK {reference} 1 Code?") == "OK"
    expect hear("page") == "QUESTION g 1 Code?"
    expect say("page", "ANSWER g 1 1234") == ""
    expect hear("birch") == "ANSWER {reference} 1 1234"
    move_clock(1h)
    wait(11s)
    expect hear("birch") == "ANSWER {reference} 1 1234"
  })
}

// ## Settings

test "the relay doesn't start with a processor that has no token, or a token with two roles" {
  with_relay(() => {
    (setting, complaint): (Text, Text) = each(
      ("WORKER_TOKENS=acorn:secret-token-of-acorn,brich:secret-token-of-birch", "no token for"),
      ("STAFF_TOKENS=tess:secret-token-of-web", "only one role"),
    )
    send_sigterm()
    since = checkpoint()
    start([setting])
    wait(1s)
    expect since.exit_codes() == [2]
    expect since.was_logged(complaint)
  })
}

test "the relay doesn't start with a token that has a space, and doesn't log that token" {
  with_relay(() => {
    send_sigterm()
    since = checkpoint()
    others = "acorn:secret-token-of-acorn,cedar:secret-token-of-cedar"
    start(["WORKER_TOKENS={others},birch:demo token of birch"])
    wait(1s)
    expect since.exit_codes() == [2]
    expect since.was_logged("WORKER_TOKENS")
    expect since.places_reached("demo token") == [] and since.output() == ""
  })
}

test "the relay doesn't start with a quota that isn't a whole number from 1" {
  with_relay(() => {
    send_sigterm()
    since = checkpoint()
    restart_with_quota(each("0", "-1", "1.5", "1e3", "ten", ""))
    wait(1s)
    expect since.exit_codes() == [2]
    expect since.was_logged("--daily-gifts")
  })
}

test "new rates leave an open attempt's fee alone, and a retired processor can still end it" {
  with_everyone(() => {
    reference = give_ten_dollars()
    write_file("rates.json", `{"plans": []}`)
    restart(:sigterm)
    expect say("birch again", "WORKER secret-token-of-birch") == "OK\nCHECK {reference}"
    expect say("birch again", "APPROVED {reference}") == "OK"

    open_page("other")
    expect say("other", "WAIT g") == "PAID g birch 40"
    expect say("other", "GIVE h 1000 USD t") == "UNROUTED h"
  })
}
