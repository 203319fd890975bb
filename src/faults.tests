// Runs the real main through crashes, power failures and a bad disk. `simulate` tries each fault at
// each write and sync in turn.
import tasks
import server/scenarios { checkpoint, close, kill, set_disk_fault, start, wait, write_bytes }
import ./scene {
  hear, hear_charge, look, open_page, open_staff, open_workers, report, restart, say, say_as_page,
  say_as_staff, send_on_to_acorn, with_everyone, with_relay,
}

with scenarios

// The processors' side of one gift. Birch refuses it, and the others approve it after a question.
// `outcomes` has what each has done, or promised never to do.
type Processors {
  outcomes: Map<Text, Text> = Map(),
  told_to_charge: List<Text> = [],
  cut_off: Set<Text> = Set(),
}

fn Processors.obey(edit self, worker: Str, order: Str) -> Text? {
  match order.words().list() {
    ["CHARGE", reference, "1000", "USD", "t"] => {
      expect not @told_to_charge.has(worker)
      expect @outcomes.all((other, outcome) => other == worker or outcome == "REFUSED")
      @told_to_charge.push(worker)
      _ = @outcomes.get_or_insert(worker, if worker == "birch" { "REFUSED" } else { "ASK" })
      @state_of(worker, reference)
    }
    ["ANSWER", reference, "1", "1234"] => {
      expect @outcomes.get(worker) is some("ASK" | "APPROVED")
      @outcomes[worker] = "APPROVED"
      @state_of(worker, reference)
    }
    ["CHECK", reference] => @state_of(worker, reference)
    ["OK"] | ["ERR", "down"] => none
    else => panic("{worker} was sent {order}")
  }
}

fn Processors.state_of(edit self, worker: Str, reference: Str) -> Text {
  outcome = @outcomes.get_or_insert(worker, "REFUSED")
  if outcome == "ASK" { "ASK {reference} 1 Code?" } else { "{outcome} {reference}" }
}

// Sends this text, and replies to the orders that arrive. A worker whose connection has ended says
// no more, since a scene would open another for it without signing in.
fn Processors.work(edit self, worker: Str, text: Str = "") {
  if @cut_off.has(worker) { return }
  received = write_bytes(worker, text, 200ms)
  if received.is_closed() { @cut_off.add(worker) }
  for order in received.bytes().utf8_lossy().lines() {
    if @obey(worker, order) is some(reply) { @work(worker, "{reply}\n") }
  }
}

const workers: [Str] = ["birch", "acorn", "cedar"]

// Sends a request on a new connection, and gives each worker a turn. Returns the page's reply.
fn Processors.round(edit self, request: Str) -> Text {
  var received = say_as_page("page", request)
  for worker in workers { @work(worker) }
  received += hear("page")
  close("page")
  copy received.trim_prefix("OK").trim()
}

test "whatever fails, a gift is charged once, and the page and the report say so" {
  with_relay(() => {
    var processors = Processors {}
    open_workers(workers)
    last_told = simulate(() => {
      reply = processors.round("GIVE g 1000 USD t")
      if reply == "QUESTION g 1 Code?" { processors.round("ANSWER g 1 1234") } else { reply }
    })

    // Everyone dials in again, dearest first so that a refusal has somewhere to go.
    for worker in workers { close(worker) }
    processors.cut_off.clear()
    for worker in reverse workers { processors.work(worker, "WORKER secret-token-of-{worker}\n") }

    var reply = processors.round("GIVE g 1000 USD t")
    if reply == "QUESTION g 1 Code?" { reply = processors.round("ANSWER g 1 1234") }

    // Acorn refuses a gift whose order it never got.
    (payee, fee, saved) = if processors.told_to_charge.has("acorn") {
      ("acorn", 52, 18)
    } else {
      ("cedar", 70, 0)
    }

    expect reply == "PAID g {payee} {fee}"
    expect last_told is "" | "ERR down" | "PENDING g" | "QUESTION g 1 Code?" or last_told == reply
    expect processors.outcomes.filter((_, outcome) => outcome != "REFUSED").keys() == [copy payee]
    expect report().last() == "TOTAL USD gifts=1 volume=1000 fees={fee} saved={saved}"
  })
}

test "a gift that can't be saved isn't charged" {
  with_everyone(() => {
    set_disk_fault(:full)
    expect say("page", "GIVE g 1000 USD t") == "ERR down"
    expect hear("birch") == ""

    // The relay still notices who comes and goes.
    close("birch")
    wait(1s)
    set_disk_fault(:ok)
    wait(5s)
    expect say("page", "GIVE g 1000 USD t") == ""
    _ = hear_charge("acorn", "1000 USD t")
  })
}

test "whatever fails, a gift goes no further once a worker has heard that its refusal conflicts" {
  with_everyone(() => {
    reference = send_on_to_acorn()
    reply = simulate(() => say("birch", "APPROVED {reference}"))
    restart(:power_loss, ["page", "acorn", "birch", "cedar"])

    // Any other reply leaves the worker to say it again.
    if reply != "ERR conflict" {
      expect reply is "" | "ERR down"
      expect say("birch", "WORKER secret-token-of-birch\nAPPROVED {reference}")
        == "OK\nERR conflict"
    }

    open_workers(["cedar"])
    expect say("acorn", "WORKER secret-token-of-acorn") == "OK\nCANCEL {reference}"
    expect say("acorn", "REFUSED {reference}") == "OK"
    expect hear("cedar") == ""
    expect say_as_page("page", "WAIT g") == "OK\nDISPUTED g"
  })
}

test "a refusal that's taken back is logged even if that can't be saved" {
  with_everyone(() => {
    reference = send_on_to_acorn()
    since = checkpoint()
    set_disk_fault(:full)
    expect say("birch", "APPROVED {reference}") == "ERR down"
    expect since.was_logged("changed the outcome")
  })
}

test "a refusal that's taken back stops the gift while that's still on its way to the disk" {
  with_everyone(() => {
    reference = send_on_to_acorn()
    set_disk_fault(:slow(1s))
    expect say("birch", "APPROVED {reference}") == ""
    expect say("acorn", "REFUSED {reference}") == ""
    wait(5s)
    expect hear("birch") == "ERR conflict"
    expect hear("cedar") == ""
    expect hear("page") == "DISPUTED g"
  })
}

test "a contradiction about an ended gift is logged and has to be repeated, until it's saved" {
  with_everyone(() => {
    reference = send_on_to_acorn()
    expect say("acorn", "APPROVED {reference}") == "OK"
    set_disk_fault(each(:full, :error))
    for _ in 0..3 {
      since = checkpoint()
      expect say("birch", "APPROVED {reference}") == "ERR down"
      expect since.was_logged("changed the outcome")
    }

    set_disk_fault(:ok)
    wait(5s)
    expect say("birch", "APPROVED {reference}") == "ERR conflict"
    restart(:power_loss, ["tess"])
    expect say_as_staff("tess", "GIFT {reference}").contains("said=REFUSED,APPROVED doubt=conflict")
  })
}

// Acorn has a gift that birch refused, and is silent. Returns its reference.
fn leave_stuck_at_acorn() -> Text {
  reference = send_on_to_acorn()
  wait(11s)
  expect hear("acorn") == "CHECK {reference}"
  reference
}

test "whatever fails, a finding that was confirmed is kept, and repeating it counts once" {
  with_everyone(() => {
    reference = leave_stuck_at_acorn()
    (reply, told) = simulate(() => (say("tess", "SETTLE {reference} acorn CHARGED"), hear("page")))
    restart(:power_loss, ["page", "tess"])

    total = "TOTAL USD gifts=1 volume=1000 fees=52 saved=18"
    expect reply is "OK" | "" | "ERR down"
    if reply == "OK" or told.starts_with("PAID") { expect report().last() == total }
    open_staff()
    expect say("tess", "SETTLE {reference} acorn CHARGED") == "OK"
    expect report().last() == total
    expect say_as_page("page", "WAIT g") == "OK\nPAID g acorn 52"
  })
}

test "of findings and a refusal that come at once, the first decides whether the gift goes on" {
  with_everyone(() => {
    reference = leave_stuck_at_acorn()
    open_staff("other")
    lines: List<(Text, Text)> = [
      ("tess", "SETTLE {reference} acorn CHARGED"),
      ("other", "SETTLE {reference} acorn UNCHARGED"),
      ("acorn", "REFUSED {reference}"),
    ]
    first = each(0..3)
    set_disk_fault(:slow(1s))
    _ = tasks.map_index(3, at => {
      if at != first { wait(100ms) }
      expect say(lines[at].0, lines[at].1) == ""
    })

    wait(4s)
    expect hear("page") == ["PAID g acorn 52", "CLOSED g", ""][first]
    expect hear("cedar") == if first == 2 { "CHARGE {reference} 1000 USD t" } else { "" }
    for staff in ["tess", "other"] {
      expect hear(staff) == if first == 2 { "ERR stale" } else { "OK" }
    }
  })
}

test "an outcome that contradicts a finding is logged and has to be repeated, until it's saved" {
  with_everyone(() => {
    reference = leave_stuck_at_acorn()
    expect say("tess", "SETTLE {reference} acorn UNCHARGED") == "OK"
    expect hear("acorn") == "CANCEL {reference}"
    set_disk_fault(each(:full, :error))
    for _ in 0..3 {
      since = checkpoint()
      expect say("acorn", "APPROVED {reference}") == "ERR down"
      expect since.was_logged("changed the outcome")
    }

    set_disk_fault(:ok)
    wait(5s)
    expect say("acorn", "APPROVED {reference}") == "OK"
    expect look("DOUBTS") == ["GIFT {reference} CLOSED 1000 USD g web"]
  })
}

test "whatever fails, a pause that was confirmed is kept, along with its cancellation" {
  with_everyone(() => {
    reference = send_on_to_acorn()
    (reply, order) = simulate(() => (say("tess", "PAUSE acorn"), hear("acorn")))
    restart(:power_loss, ["acorn", "tess"])

    open_staff()
    is_paused = look("PAUSED") == ["acorn"]
    expect reply is "OK" | "" | "ERR down"
    expect is_paused or (reply != "OK" and not order.contains("CANCEL"))
    expect say("acorn", "WORKER secret-token-of-acorn")
      == "OK\n{if is_paused { "CANCEL" } else { "CHECK" }} {reference}"
  })
}

test "whatever fails, a resume that was confirmed is kept" {
  with_relay(() => {
    open_staff()
    expect say("tess", "PAUSE birch") == "OK"
    reply = simulate(() => say("tess", "RESUME birch"))
    restart(:power_loss, ["tess"])

    open_staff()
    expect reply is "OK" | "" | "ERR down"
    if reply == "OK" { expect look("PAUSED") == [] }
  })
}

test "a pause isn't confirmed until it's on disk, even to someone who repeats it" {
  with_relay(() => {
    for staff in ["tess", "other"] { open_staff(staff) }
    for command in ["PAUSE", "RESUME"] {
      set_disk_fault(:slow(2s))
      for staff in ["tess", "other"] { expect say(staff, "{command} birch") == "" }
      wait(8s)
      for staff in ["tess", "other"] { expect hear(staff) == "OK" }
    }

    set_disk_fault(each(:full, :error))
    for staff in ["tess", "other"] { expect say(staff, "PAUSE birch") == "ERR down" }
  })
}

test "a gift that comes along with a pause either avoids its processor or is canceled there" {
  with_everyone(() => {
    reference = send_on_to_acorn()
    open_page("other")
    lines: List<(Text, Text)> = [
      ("tess", "PAUSE cedar"),
      ("acorn", "REFUSED {reference}"),
      ("other", "GIVE h 1000 EUR t"),
    ]
    turns = each([0, 1, 2], [1, 0, 2], [1, 2, 0], [2, 1, 0])
    set_disk_fault(:slow(1s))
    _ = tasks.map_index(3, at => {
      wait(100ms * turns[at])
      expect say(lines[at].0, lines[at].1) == ""
    })

    wait(4s)
    expect hear("tess") == "OK"
    expect hear("page") == if turns[0] < turns[1] { "UNROUTED g" } else { "" }
    expect hear("other") == if turns[0] < turns[2] { "UNROUTED h" } else { "" }

    // A CANCEL takes the place of a CHARGE that hasn't been sent.
    orders = hear("cedar").lines().map(order => copy order)
    expect orders.count(order => order.starts_with("CANCEL")) == turns[0]
    expect orders.last_items(turns[0]).all(order => order.starts_with("CANCEL"))
  })
}

test "no worker hears of a gift before it's on disk" {
  with_everyone(() => {
    set_disk_fault(:slow(3s))
    expect say("page", "GIVE g 1000 USD t") == ""
    wait(2s)
    expect hear("birch") == ""
    wait(5s)
    _ = hear_charge("birch", "1000 USD t")
  })
}

test "a page that reconnects isn't told that its gift is missing while it's being saved" {
  with_everyone(() => {
    set_disk_fault(:slow(3s))
    expect say("page", "GIVE g 1000 USD t") == ""
    close("page")
    open_page("page")
    expect say("page", "WAIT g") == ""

    set_disk_fault(:ok)
    wait(5s)
    expect say("birch", "APPROVED {hear_charge("birch", "1000 USD t")}") == "OK"
    expect hear("page") == "PAID g birch 40"
  })
}

test "whatever the disk does, a gift that was reported missing never turns up" {
  with_relay(() => {
    for page in ["page", "other"] { open_page(page) }
    set_disk_fault(each(:slow(3s), :error, :full))
    _ = say("page", "GIVE g 1000 USD t")
    request: Text = each("WAIT g", "ANSWER g 1 1234", "GIVE g 1000 USD t")
    var told = say("other", request)

    is_killed = each(false, true)
    if is_killed { kill() }
    set_disk_fault(:ok)
    if is_killed { start([]) }
    wait(10s)
    if not is_killed { told += hear("other") }

    open_page("later")
    is_missing = say("later", "WAIT g") == "ERR missing"
    expect is_missing or told != "ERR missing"
    expect is_killed or told != ""
  })
}
