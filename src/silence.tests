// The relay is held up at random, by a disk that stalls for longer than a worker's ten seconds. A
// worker has to be silent just when it has kept an order for that long without replying.
import random
import tasks
import server/scenarios { checkpoint, set_disk_fault, wait, write_bytes }
import ./scene {
  hear_charge, look, open_staff, open_workers, say, say_as_page, say_as_staff, with_relay,
}

with scenarios

// `owed` has the time at which each order came that birch hasn't replied to.
type Birch { delay: Duration, owed: Map<Text, Moment> = Map(), ignored: Text? = none }

fn Birch.work(edit self) {
  var lines: Text = "PING\n"
  for reference, came in copy @owed {
    if reference == @ignored or Clock.now() < came + @delay { continue }
    lines += "ASK {reference} 1 Code?\n"
    @owed.swap_remove(reference)
  }

  for line in write_bytes("birch", lines, 100ms).bytes().utf8_lossy().lines() {
    if line.words().list() is ["CHARGE" | "CHECK" | "CANCEL", reference, ..] {
      _ = @owed.get_or_insert(reference, Clock.now())
    }
  }

  wait(500ms)
}

test "a worker is silent only for its own delay, however long the relay takes" (seed: u64) {
  var rng = random.new(seed), birch = Birch { delay: 1s * rng.below(8) }
  with_relay(() => {
    since = checkpoint()
    open_workers(["birch"])
    expect say_as_page("first", "GIVE first 1000 USD t") == "OK"
    for step in 0..6 {
      if rng.below(2) == 0 {
        set_disk_fault(:slow(1s * (1 + rng.below(25))), optional: true)
      }

      _ = match rng.below(4) {
        0 => say_as_staff("s{step}", "PAUSE birch\nRESUME birch")
        else => say_as_page("p{step}", "GIVE g{step} 1000 USD t")
      }

      for _ in 0..rng.below(3) { birch.work() }
      set_disk_fault(:ok)
      for _ in 0..rng.below(20) { birch.work() }
    }

    // Once the stalls are over, birch ignores one order, and goes on with the rest.
    for _ in 0..90 { birch.work() }
    while birch.owed.is_empty() { birch.work() }
    (reference, came) = (copy birch.owed.keys()[0], birch.owed.values()[0])
    birch.ignored = reference
    while Clock.now() < came + 8s { birch.work() }
    expect not since.was_logged("silent")
    while Clock.now() < came + 11s { birch.work() }
    expect since.log_lines().filter(line => line.contains("silent")) is [line]
      and line.contains(reference)
  })
}

test "a worker that stops reading is silent, though its orders can't all be sent" {
  with_relay(() => {
    open_workers(["birch"])
    open_staff()

    // A scene's connection holds 64 KB.
    _ = tasks.map_index(300, page => {
      say_as_page("p{page}", "GIVE g{page} 1000 USD {"t".repeat(256)}")
    })

    wait(8s)
    expect look("DOUBTS") == []
    wait(4s)
    expect look("DOUBTS").size == 300
  })
}

test "a reply that waits behind other reports isn't late, but a flood of pings is no excuse" {
  with_relay(() => {
    open_workers(["birch"])
    references = ["g1", "g2"].map(id => {
      expect say_as_page(id, "GIVE {id} 1000 USD t") == "OK"
      hear_charge("birch", "1000 USD t")
    })

    since = checkpoint()
    set_disk_fault(:slow(12s))
    expect say("birch", "ASK {references[0]} 1 Code?") == ""
    set_disk_fault(:ok)
    is_ping = each(false, true)
    filler = if is_ping { "PING\n" } else { "PENDING {references[0]}\n" }
    expect say("birch", "{filler.repeat(600)}PENDING {references[1]}") == ""
    wait(15s)
    expect since.was_logged("silent") == is_ping
  })
}
