// Stops the relay while donors are giving. That must never end a gift, or change its route.
import random
import tasks
import server/scenarios {
  checkpoint, close, send_sigterm, set_disk_fault, start, wait, write_bytes, write_bytes_until,
}
import ./scene {
  everyone, hear, hear_charge, open_page, open_workers, report, say, say_as_page, with_relay,
}

with scenarios

// A worker gives this outcome for each gift in `charges`, which it was told to charge. It has to
// refuse any other, so an order that's lost in a stop would change its gift's route.
data Worker { name: Text, outcome: Text = "APPROVED", charges: Set<Text> = Set() }

// Sends this text, and replies to orders until the connection ends or the time is up.
fn Worker.work(edit self, text: Str, duration: Duration) {
  end = Clock.now() + duration
  var lines = copy text
  while Clock.now() < end {
    received = write_bytes(@name, lines, 10ms)
    lines = ""
    for order in received.bytes().utf8_lossy().lines() {
      words = order.words().list()
      if words[0] == "CHARGE" { expect @charges.add(words[1]) }
      if words[0] is not "CHARGE" | "CHECK" { continue }
      lines += "{if @charges.has(words[1]) { @outcome[..] } else { "REFUSED" }} {words[1]}\n"
    }

    if received.is_closed() { return }
  }
}

// Returns the reply, which is empty if the connection has ended.
fn give(page: Str, id: Str) -> Text {
  line = "GIVE {id} 1000 USD t\n"
  write_bytes_until(page, line, 30s, reply => reply.bytes().has('\n')).bytes().utf8_lossy().trim()
}

// Sends new gifts until the relay has stopped, and returns their ids.
fn keep_giving(page: Str, seed: u64) -> List<Text> {
  var rng = random.new(seed), ids = List<Text>()
  loop {
    id = "{page}-{ids.size}"
    ids.push(id)
    reply = give(page, id)
    if reply == "" { return ids }
    expect reply == "ERR down" or reply == "PENDING {id}" or reply.starts_with("PAID {id} ")
    wait(1ms * rng.below(101))
    if write_bytes(page, "", 1ms).is_closed() { return ids }
  }
}

// `stop` stops the relay while these pages are giving. Returns the ids that each has sent.
fn give_until_stopped(
  edit workers: List<Worker>,
  pages: [Text],
  stop: concurrent fn(),
) -> List<List<Text>> {
  open_workers(workers.map(worker => worker.name[..]))
  _ = tasks.map(pages, page => open_page(page))
  since = checkpoint()
  (_, sent, _) = tasks.all(
    () => tasks.each(edit workers, (_, worker) => worker.work("", 30s)),
    () => tasks.map_index(pages.size, at => keep_giving(pages[at], u64(at))),
    stop,
  )
  expect since.exit_codes() == [0]
  sent
}

// The workers sign in and report in turn, and then every gift is repeated, and has to be paid.
fn expect_all_paid(edit workers: List<Worker>, sent: [List<Text>], payee: Str) {
  start([])
  for edit worker in workers {
    close(worker.name)
    worker.work("WORKER secret-token-of-{worker.name}\n", 500ms)
  }

  longest = sent.map(ids => ids.size).max() else 0
  _ = tasks.all(
    () => tasks.each(edit workers, (_, worker) => worker.work("", 2s + 300ms * longest)),
    () => tasks.map_index(sent.size, at => {
      open_page("again{at}")
      for id in sent[at] {
        expect give("again{at}", id).starts_with("PAID {id} {payee} ")
      }
    }),
  )

  count = sent.sum(ids => ids.size)
  expect report() is [route, _]
    and route.starts_with("ROUTE {payee} USD gifts={count} volume={count * 1000} ")
    and (payee != "acorn" or route.contains(" fees={count * 52} "))
  expect workers.all(worker => worker.name != "cedar" or worker.charges.is_empty())
}

// Birch gives this outcome, and signs in last.
fn all_workers(outcome: Str) -> List<Worker> {
  [Worker { name: "acorn" }, Worker { name: "cedar" }, Worker { name: "birch", outcome }]
}

test "a stop under load turns no donor away, even among refusals" {
  with_relay(() => {
    (outcome, payee): (Text, Text) = each(("APPROVED", "birch"), ("REFUSED", "acorn"))
    var workers = all_workers(outcome)
    sent = give_until_stopped(edit workers, List.filled_by(40, page => "p{page}"), () => {
      wait(1s)
      send_sigterm()
    })

    expect_all_paid(edit workers, sent, payee)
  })
}

test "whenever the relay is stopped, each gift is paid by the route that it would have had" (
  seed: u64,
) {
  var rng = random.new(seed)
  (outcome, payee): (Text, Text) = [("APPROVED", "birch"), ("REFUSED", "acorn")][rng.below(2)]
  pages = List.filled_by(1 + rng.below(6), page => "p{page}")
  (sync_time, stop_time) = (1ms * rng.below([5, 100, 900][rng.below(3)]), 1ms * rng.below(1_500))
  with_relay(() => {
    var workers = all_workers(outcome)
    sent = give_until_stopped(edit workers, pages, () => {
      set_disk_fault(:slow(sync_time), optional: true)
      wait(stop_time)
      send_sigterm()
      set_disk_fault(:ok)
    })

    expect_all_paid(edit workers, sent, payee)
  })
}

test "in a stop's last second, an approval is saved, and a refusal waits for the restart" {
  with_relay(() => {
    open_workers(everyone)
    references = ["g", "h"].map(id => {
      expect say_as_page(id, "GIVE {id} 1000 USD t") == "OK"
      hear_charge("birch", "1000 USD t")
    })

    (approved, refused) = (references[0], references[1])
    since = checkpoint()
    _ = tasks.all(
      () => send_sigterm(),
      () => {
        wait(300ms)
        expect say("birch", "APPROVED {approved}") == "OK"
        expect say("birch", "REFUSED {refused}") == "ERR down"
      },
    )

    expect since.exit_codes() == [0]
    expect hear("acorn") == "" and hear("cedar") == ""

    for worker in ["acorn", "birch"] { close(worker) }
    start([])
    open_workers(["acorn"])
    expect say("birch", "WORKER secret-token-of-birch") == "OK\nCHECK {refused}"
    expect say("birch", "REFUSED {refused}") == "OK"
    expect hear_charge("acorn", "1000 USD t") == refused
    expect say("acorn", "APPROVED {refused}") == "OK"
    open_page("page")
    expect say("page", "WAIT g") == "PAID g birch 40"
    expect say("page", "WAIT h") == "PAID h acorn 52"
  })
}
