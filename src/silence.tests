// A worker has to be silent just when it has kept an order for ten seconds without replying.
import random
import tasks
import server/scenarios {
  checkpoint, close, move_clock, send_sigterm, set_disk_fault, start, wait, write_bytes,
}
import ./scene {
  everyone, give_ten_dollars, hear, hear_charge, look, open_page, open_staff, open_workers, restart,
  say, say_as_page, say_as_staff, send_on_to_acorn, with_everyone, with_relay,
}

with scenarios

test "a silent worker is asked again and again, and nobody else gets its gift" {
  with_everyone(() => {
    reference = give_ten_dollars()
    wait(9s)
    expect hear("birch") == ""
    for pause in [3s, 10s, 10s, 10s] {
      wait(pause)
      expect hear("birch") == "CHECK {reference}"
    }

    expect hear("page") == "PENDING g"
    expect hear("acorn") == "" and hear("cedar") == ""
    expect say("page", "WAIT g") == ""
    expect say("birch", "APPROVED {reference}") == "OK"
    expect hear("page") == "PAID g birch 40"
    wait(30s)
    expect hear("birch") == ""
  })
}

test "a silent worker gets no new gifts until it replies, even if it pings" {
  with_everyone(() => {
    reference = give_ten_dollars()
    wait(11s)
    expect hear("birch") == "CHECK {reference}"
    expect say("birch", "PING") == "OK"
    open_page("other")
    expect say("other", "GIVE h 1000 USD t") == ""
    expect say("acorn", "APPROVED {hear_charge("acorn", "1000 USD t")}") == "OK"
    expect hear("other") == "PAID h acorn 52"

    // Being asked again after a reply isn't silence.
    expect say("acorn", "PENDING {reference}") == "ERR missing"
    expect say("birch", "PENDING {reference}") == "OK"
    wait(11s)
    expect hear("birch") == "CHECK {reference}"
    expect say("other", "GIVE i 1000 USD t") == ""
    _ = hear_charge("birch", "1000 USD t")
  })
}

test "a donor's answer doesn't give a silent worker more time" {
  with_everyone(() => {
    reference = give_ten_dollars()
    expect say("birch", "ASK {reference} 1 Code?") == "OK"
    expect hear("page") == "QUESTION g 1 Code?"
    wait(18s)
    expect hear("birch") == "CHECK {reference}"
    expect say("page", "ANSWER g 1 1234") == ""
    wait(4s)

    open_page("other")
    expect say("other", "GIVE h 1000 USD t") == ""
    _ = hear_charge("acorn", "1000 USD t")
  })
}

type Mishap = worker_drops | relay_stops | power_fails

test "after a mishap the same worker is asked, and isn't told to charge again" {
  with_everyone(() => {
    reference = give_ten_dollars()
    match each(Mishap.all) {
      :worker_drops => {}
      :relay_stops => {
        send_sigterm()
        expect hear("page") == "PENDING g"
        start([])
      }
      :power_fails => restart(:power_loss)
    }

    for connection in ["page", "acorn", "birch"] { close(connection) }
    open_page("page")
    open_workers(["acorn"])
    expect say("page", "GIVE g 1000 USD t") == ""
    wait(30s)
    expect hear("page") == "PENDING g"
    expect hear("acorn") == ""

    expect say("birch", "WORKER secret-token-of-birch") == "OK\nCHECK {reference}"
    expect say("page", "GIVE h 500 USD t") == ""
    _ = hear_charge("acorn", "500 USD t")
    expect say("birch", "REFUSED {reference}") == "OK"
    expect hear_charge("acorn", "1000 USD t") == reference
  })
}

test "a worker that says nothing at all for a minute is disconnected" {
  with_everyone(() => {
    wait(50s)
    expect say("page", "PING") == "OK" and say("acorn", "PING") == "OK"
    wait(15s)
    expect say("page", "GIVE g 1000 USD t") == ""
    _ = hear_charge("acorn", "1000 USD t")
  })
}

test "setting the clock back doesn't put off a reminder" {
  with_everyone(() => {
    reference = give_ten_dollars()
    move_clock(-1h)
    wait(11s)
    expect hear("birch") == "CHECK {reference}"
  })
}

test "a worker that has returned is silent until it has reported on every attempt" {
  with_everyone(() => {
    first = give_ten_dollars()
    expect say_as_page("other", "GIVE h 1000 USD t") == "OK"
    second = hear_charge("birch", "1000 USD t")
    close("birch")
    orders = say("birch", "WORKER secret-token-of-birch")
    expect orders == "OK\nCHECK {min(first, second)}\nCHECK {max(first, second)}"

    expect say("birch", "PENDING {first}") == "OK"
    expect look("DOUBTS")
      == ["GIFT {first} PENDING 1000 USD g web", "GIFT {second} PENDING 1000 USD h web"].sorted()
    expect say_as_page("third", "GIVE i 1000 USD t") == "OK"
    expect say("acorn", "APPROVED {hear_charge("acorn", "1000 USD t")}") == "OK"
    expect hear("third") == "PAID i acorn 52"

    expect say("birch", "PENDING {second}") == "OK"
    expect look("DOUBTS") == []
    expect say("third", "GIVE j 1000 USD t") == ""
    _ = hear_charge("birch", "1000 USD t")
  })
}

// ## The relay's own delays

// `owed` has the time at which each order came that birch hasn't replied to.
type Birch { delay: Duration, owed: Map<Text, Moment> = Map(), ignored: Text? = none }

fn Birch.work(edit self) {
  var lines: Text = "PING\n"
  for reference, came in copy @owed {
    if reference == @ignored or Clock.now() < came + @delay { continue }
    lines += "ASK {reference} 1 Code?\n"
    @owed.swap_remove(reference)
  }

  for line in write_bytes("birch", lines, 100ms).bytes().utf8_lossy().lines() {
    if line.words().list() is ["CHARGE" | "CHECK" | "CANCEL", reference, ..] {
      _ = @owed.get_or_insert(reference, Clock.now())
    }
  }

  wait(500ms)
}

// The relay is held up at random, by a disk that stalls for longer than a worker's ten seconds.
test "a worker is silent only for its own delay, however long the relay takes" (seed: u64) {
  var rng = random.new(seed), birch = Birch { delay: 1s * rng.below(8) }
  with_relay(() => {
    since = checkpoint()
    open_workers(["birch"])
    expect say_as_page("first", "GIVE first 1000 USD t") == "OK"
    for step in 0..6 {
      if rng.below(2) == 0 {
        set_disk_fault(:slow(1s * (1 + rng.below(25))), optional: true)
      }

      _ = match rng.below(4) {
        0 => say_as_staff("s{step}", "PAUSE birch\nRESUME birch")
        else => say_as_page("p{step}", "GIVE g{step} 1000 USD t")
      }

      for _ in 0..rng.below(3) { birch.work() }
      set_disk_fault(:ok)
      for _ in 0..rng.below(20) { birch.work() }
    }

    // Once the stalls are over, birch ignores one order, and goes on with the rest.
    for _ in 0..90 { birch.work() }
    while birch.owed.is_empty() { birch.work() }
    (reference, came) = (copy birch.owed.keys()[0], birch.owed.values()[0])
    birch.ignored = reference
    while Clock.now() < came + 8s { birch.work() }
    expect not since.was_logged("silent")
    while Clock.now() < came + 11s { birch.work() }
    expect since.log_lines().filter(line => line.contains("silent")) is [line]
      and line.contains(reference)
  })
}

test "a worker that stops reading is silent, though its orders can't all be sent" {
  with_relay(() => {
    open_workers(["birch"])
    open_staff()

    // A scene's connection holds 64 KB.
    _ = tasks.map_index(300, page => {
      say_as_page("p{page}", "GIVE g{page} 1000 USD {"t".repeat(256)}")
    })

    wait(8s)
    expect look("DOUBTS") == []
    wait(4s)
    expect look("DOUBTS").size == 300
  })
}

test "a reply that waits behind other reports isn't late, but a flood of pings is no excuse" {
  with_relay(() => {
    open_workers(["birch"])
    references = ["g1", "g2"].map(id => {
      expect say_as_page(id, "GIVE {id} 1000 USD t") == "OK"
      hear_charge("birch", "1000 USD t")
    })

    since = checkpoint()
    set_disk_fault(:slow(12s))
    expect say("birch", "ASK {references[0]} 1 Code?") == ""
    set_disk_fault(:ok)
    is_ping = each(false, true)
    filler = if is_ping { "PING\n" } else { "PENDING {references[0]}\n" }
    expect say("birch", "{filler.repeat(600)}PENDING {references[1]}") == ""
    wait(15s)
    expect since.was_logged("silent") == is_ping
  })
}

test "a worker that replies at once to a rush of gifts isn't taken for silent" {
  with_relay(() => {
    pages = List.filled_by(150, page => "p{page}")
    for page in pages { open_page(page) }
    open_page("page")
    open_workers(everyone)
    set_disk_fault(:slow(100ms))
    for page in pages { _ = write_bytes(page, "GIVE {page} 500 USD t\n", 1ms) }
    wait(1s)
    reports = hear("birch").lines().map(order => "APPROVED {order.words().list()[1]}\n")
    expect reports.size == pages.size
    _ = write_bytes("birch", reports.join(""), 1ms)

    wait(11s)
    expect say("page", "GIVE late 1000 USD t") == ""
    wait(1s)
    expect hear("acorn") == ""
    expect hear("birch").ends_with("1000 USD t")
  })
}

// A slow disk stands in for the work of a large pause, which takes no time in a scene.
test "the time that a pause takes to save doesn't make a prompt worker silent" {
  with_everyone(() => {
    reference = send_on_to_acorn()
    expect say("acorn", "PENDING {reference}") == "OK"
    since = checkpoint()
    set_disk_fault(:slow(12s))
    expect say("tess", "PAUSE acorn") == ""
    set_disk_fault(:ok)
    expect write_bytes("acorn", "", 15s).bytes() == "CANCEL {reference}\n".bytes
    expect hear("tess") == "OK"
    wait(1s)
    expect look("DOUBTS") == [] and not since.was_logged("silent")

    wait(10s)
    expect look("DOUBTS").size == 1 and since.was_logged("silent")
  })
}
