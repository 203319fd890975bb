// Staff pause and resume processors, and the gifts that are open there are recalled.
import server/scenarios { move_clock, wait, write_file }
import ./scene {
  disconnect, dispute, everyone, give_ten_dollars, hear, hear_charge, look, open_workers, pause,
  report, restart_without, say, say_as_page, settle, with_everyone, with_workers,
}

with scenarios

fn resume(processor: Str) { expect say("tess", "RESUME {processor}") == "OK" }

// Gives a gift, which this worker has to get and approves. Returns the page's reply.
fn pay_by(worker: Str, id: Str, amount: Int = 1000) -> Text {
  expect say("page", "GIVE {id} {amount} USD t") == ""
  expect say(worker, "APPROVED {hear_charge(worker, "{amount} USD t")}") == "OK"
  hear("page")
}

test "a processor gets no gifts from when it's paused until it's resumed" {
  with_everyone(() => {
    expect look("PAUSED") == []
    for _ in 0..2 { pause("birch") }
    expect look("PAUSED") == ["birch"]
    expect pay_by("acorn", "g") == "PAID g acorn 52"

    resume("birch")
    expect look("PAUSED") == []
    expect pay_by("birch", "h") == "PAID h birch 40"
    expect report().last() == "TOTAL USD gifts=2 volume=2000 fees=92 saved=48"
  })
}

test "a paused processor plays no part in savings, and takes no currency" {
  with_everyone(() => {
    pause("cedar")
    expect pay_by("birch", "g") == "PAID g birch 40"
    expect report().last() == "TOTAL USD gifts=1 volume=1000 fees=40 saved=12"
    expect say("page", "GIVE e 1000 EUR t") == "UNROUTED e"

    resume("cedar")
    expect say("page", "GIVE e 1000 EUR t") == "UNROUTED e"
    expect hear("cedar") == ""
  })
}

test "pauses last through a restart, and their workers can still sign in" {
  with_everyone(() => {
    for processor in ["cedar", "birch"] { pause(processor) }
    restart_without(everyone)
    open_workers(everyone)
    expect look("PAUSED") == ["birch", "cedar"]

    expect say("page", "GIVE g 1000 USD t") == ""
    expect say("acorn", "REFUSED {hear_charge("acorn", "1000 USD t")}") == "OK"
    expect hear("page") == "UNROUTED g"
    expect hear("birch") == "" and hear("cedar") == ""
  })
}

test "a refused gift passes over a processor that has been paused since it was given" {
  with_everyone(() => {
    reference = give_ten_dollars()
    pause("acorn")
    expect hear("birch") == ""
    expect say("birch", "REFUSED {reference}") == "OK"
    expect say("cedar", "APPROVED {hear_charge("cedar", "1000 USD t")}") == "OK"
    expect hear("page") == "PAID g cedar 70"
    expect report().last() == "TOTAL USD gifts=1 volume=1000 fees=70 saved=0"
  })
}

test "a tier outlasts a pause" {
  with_everyone(() => {
    pause("acorn")
    expect pay_by("birch", "big", 100_000) == "PAID big birch 3505"
    resume("acorn")
    pause("birch")
    expect pay_by("acorn", "h") == "PAID h acorn 52"
    expect hear("birch") == ""

    resume("birch")
    expect pay_by("birch", "i") == "PAID i birch 20"
    expect report().last() == "TOTAL USD gifts=3 volume=102000 fees=3577 saved=593"
  })
}

test "only staff can pause or resume, and only a processor that has a plan" {
  with_everyone(() => {
    for command in ["PAUSE", "RESUME"] { expect say("tess", "{command} oak") == "ERR missing" }
    resume("acorn")
    request: Text = each("PAUSE birch", "RESUME birch", "PAUSED")
    for other in ["page", "acorn"] { expect say(other, request) == "ERR unknown" }
    expect look("PAUSED") == []
  })
}

test "a processor can be paused with no worker, and resumed with no plan" {
  with_workers([], () => {
    pause("birch")
    write_file("rates.json", `{"plans": []}`)
    restart_without([])
    pause("birch")
    expect look("PAUSED") == ["birch"]
    resume("birch")
    expect look("PAUSED") == []
    for command in ["PAUSE", "RESUME"] { expect say("tess", "{command} birch") == "ERR missing" }
  })
}

// ## Gifts that are open at a pause

// Birch has a gift, and the page has seen its question. Returns the gift's reference.
fn give_and_ask() -> Text {
  reference = give_ten_dollars()
  expect say("birch", "ASK {reference} 1 code?") == "OK"
  expect hear("page") == "QUESTION g 1 code?"
  reference
}

fn recall_from_birch(reference: Str) {
  pause("birch")
  expect hear("birch") == "CANCEL {reference}"
}

test "a pause moves a donor to the next processor" {
  with_everyone(() => {
    reference = give_and_ask()
    recall_from_birch(reference)
    expect say("birch", "REFUSED {reference}") == "OK"
    expect hear_charge("acorn", "1000 USD t") == reference
    expect say("acorn", "ASK {reference} 1 pin?") == "OK"
    expect say("page", "ANSWER g 1 1234") == "ERR stale"
    expect say("page", "WAIT g") == "QUESTION g 2 pin?"
    expect say("page", "ANSWER g 2 5678") == ""
    expect hear("acorn") == "ANSWER {reference} 1 5678"
    expect say("acorn", "APPROVED {reference}") == "OK"
    expect hear("page") == "PAID g acorn 52"
    expect report().last() == "TOTAL USD gifts=1 volume=1000 fees=52 saved=18"
  })
}

test "a recalled gift goes nowhere until its worker refuses it, even after a resume or a restart" {
  with_everyone(() => {
    reference = give_and_ask()
    recall_from_birch(reference)
    pause("birch")
    expect hear("birch") == "" and look("DOUBTS") == []
    if each(false, true) { resume("birch") }
    wait(11s)
    expect hear("birch") == "CANCEL {reference}" and hear("acorn") == ""

    restart_without(everyone)
    move_clock(4m)
    open_workers(["acorn", "cedar"])
    expect say("birch", "WORKER secret-token-of-birch") == "OK\nCANCEL {reference}"
    expect say("birch", "ASK {reference} 2 again?") == "OK"
    expect say("page", "ANSWER g 1 1234") == "ERR stale"
    expect say("page", "WAIT g") == "" and hear("acorn") == ""

    (outcome, told, order): (Text, Text, Text) = each(
      ("APPROVED", "PAID g birch 40", ""),
      ("DECLINED", "DECLINED g", ""),
      ("REFUSED", "", "CHARGE {reference} 1000 USD t"),
    )
    expect say("birch", "{outcome} {reference}") == "OK"
    expect hear("page") == told and hear("acorn") == order and hear("cedar") == ""
  })
}

test "a pause withdraws an answer that its worker was away for" {
  with_workers(["birch"], () => {
    reference = give_and_ask()
    disconnect("birch")
    expect say_as_page("other", "ANSWER g 1 1234") == "OK"
    pause("birch")
    expect say("page", "ANSWER g 1 1234") == "ERR stale"

    resume("birch")
    expect say("birch", "WORKER secret-token-of-birch") == "OK\nCANCEL {reference}"
    expect say("birch", "REFUSED {reference}") == "OK"
    expect hear("other") == "UNROUTED g"
  })
}

test "a pause doesn't bring back a donor whose time is up" {
  with_everyone(() => {
    reference = give_and_ask()
    move_clock(5m)
    recall_from_birch(reference)
    expect say("birch", "REFUSED {reference}") == "OK"
    expect say("page", "WAIT g") == "ABANDONED g" and hear("acorn") == ""
  })
}

// For this long, the worker says `PENDING` to each order, and the others keep their connections.
fn keep_pending(worker: Str, reference: Str, duration: Duration) {
  end = Clock.now() + duration
  while Clock.now() < end {
    for other in ["page", "tess", "acorn", "birch", "cedar"] {
      if other != worker { expect say(other, "PING") == "OK" }
    }

    if hear(worker) != "" { expect say(worker, "PENDING {reference}") == "OK" }
    wait(3s)
  }

  _ = hear(worker)
}

// Birch asks a question, and is paused a minute later, before the donor's answer comes.
fn withdraw_question() -> Text {
  reference = give_and_ask()
  keep_pending("birch", reference, 1m)
  pause("birch")
  expect say("page", "ANSWER g 1 1234") == "ERR stale"
  reference
}

test "a donor who walks away from a question that's withdrawn isn't charged elsewhere" {
  with_everyone(() => {
    reference = withdraw_question()
    keep_pending("birch", reference, 1m)
    if each(false, true) {
      resume("birch")
      restart_without(everyone)
      open_workers(["acorn", "cedar"])
      expect say("birch", "WORKER secret-token-of-birch\nPENDING {reference}")
        == "OK\nCANCEL {reference}\nOK"
    }

    keep_pending("birch", reference, 210s)
    (outcome, told): (Text, Text) =
      each(("REFUSED", "ABANDONED g"), ("APPROVED", "PAID g birch 40"))
    expect say("birch", "{outcome} {reference}") == "OK"
    expect hear("acorn") == "" and hear("cedar") == ""
    expect say("page", "WAIT g") == told
    expect report().is_empty() == (outcome == "REFUSED")
  })
}

test "a withdrawn question no longer counts once its gift has moved in time" {
  with_everyone(() => {
    reference = withdraw_question()
    keep_pending("birch", reference, 3m)
    expect say("birch", "REFUSED {reference}") == "OK"
    keep_pending("acorn", reference, 3m)
    expect say("acorn", "REFUSED {reference}") == "OK"
    expect say("cedar", "APPROVED {hear_charge("cedar", "1000 USD t")}") == "OK"
    expect say("page", "WAIT g") == "PAID g cedar 70"
  })
}

test "a question that was answered before a pause sets no limit" {
  with_everyone(() => {
    reference = give_and_ask()
    expect say_as_page("other", "ANSWER g 1 1234") == "OK"
    pause("birch")
    keep_pending("birch", reference, 10m)
    expect say("birch", "REFUSED {reference}") == "OK"
    expect say("acorn", "APPROVED {hear_charge("acorn", "1000 USD t")}") == "OK"
    expect say("page", "WAIT g") == "PAID g acorn 52"
  })
}

test "a pause doesn't send on a disputed gift" {
  with_everyone(() => {
    reference = dispute()
    pause("acorn")
    expect hear("acorn") == "CANCEL {reference}"
    expect say("acorn", "REFUSED {reference}") == "OK"
    expect hear("page") == "DISPUTED g" and hear("cedar") == ""
  })
}

test "a pause doesn't cancel an attempt that staff have found charged" {
  with_everyone(() => {
    reference = give_ten_dollars()
    disconnect("birch")
    is_paused_first = each(false, true)
    if is_paused_first { pause("birch") }
    settle(reference, "birch CHARGED")
    pause("birch")
    expect say("birch", "WORKER secret-token-of-birch") == "OK\nCHECK {reference}"
    expect say("birch", "REFUSED {reference}") == "OK"
    expect hear("page") == "PAID g birch 40" and hear("acorn") == ""
  })
}

test "staff can end a gift that a paused processor holds, once its worker has gone" {
  with_everyone(() => {
    reference = give_ten_dollars()
    recall_from_birch(reference)
    expect say("birch", "PENDING {reference}") == "OK"
    expect look("DOUBTS") == []
    expect say("tess", "SETTLE {reference} birch UNCHARGED") == "ERR stale"

    disconnect("birch")
    expect look("DOUBTS") == ["GIFT {reference} PENDING 1000 USD g web"]
    settle(reference, "birch UNCHARGED")
    expect hear("page") == "CLOSED g"

    expect say("birch", "WORKER secret-token-of-birch") == "OK\nCANCEL {reference}"
    expect say("birch", "REFUSED {reference}") == "OK"
    expect hear("acorn") == "" and hear("cedar") == ""
    expect say("page", "WAIT g") == "CLOSED g"
  })
}
