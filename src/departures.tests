// Workers leave while the disk is full, failing or slow. Routes, savings and doubts have to go by
// those that are really there.
import random
import server/scenarios { close, DiskFault, set_disk_fault, wait }
import ./scene {
  everyone, hear, hear_charge, look, open_staff, open_workers, report, say, say_as_page,
  with_everyone, with_relay,
}

with scenarios

// Each has a gift that it's the cheapest for, and they're in order of their fees for $10.
data Worker { name: Text, own_gift: Text, fee: Int }

const workers: List<Worker> = [
  Worker { name: "birch", own_gift: "500 USD", fee: 40 },
  Worker { name: "acorn", own_gift: "9000 USD", fee: 52 },
  Worker { name: "cedar", own_gift: "500 EUR", fee: 70 },
]

fn give(id: Str, money: Str = "1000 USD") { _ = say_as_page(id, "GIVE {id} {money} t") }

// Returns the references of the gifts that the workers now have open.
fn open_own_gifts() -> List<Text> {
  workers.map(worker => {
    give("own-{worker.name}", worker.own_gift)
    reference = hear_charge(worker.name, "{worker.own_gift} t")
    expect say(worker.name, "PENDING {reference}") == "OK"
    reference
  })
}

fn expect_stuck_unless_present(references: [Text], present: [Worker]) {
  doubts = look("DOUBTS").join("\n")
  for at, worker in workers {
    expect doubts.contains(references[at]) == not present.has(worker)
    expect say("tess", "GIFT {references[at]}").contains("doubt=stuck") == not present.has(worker)
  }
}

// Staff find each gift charged, so that the report shows what its route saved.
fn expect_routes(sent: [(Text, List<Worker>)]) {
  var saved = 0
  for (id, present) in sent {
    found = say("tess", "FIND {id} web")
    if found == "ERR missing" and id != "last" { continue }
    lines = found.lines().map(line => line.words().list())
    expect lines.size == 2 + min(present.size, 1)
    cheapest = present.first() else continue
    expect lines[2][1] == cheapest.name
    expect say("tess", "SETTLE {lines[1][1]} {cheapest.name} CHARGED") == "OK"
    saved += present[present.size - 1].fee - cheapest.fee
  }

  expect (report().last() else "saved=0").ends_with("saved={saved}")
}

test "a worker is disconnected from when its connection ends, whatever the disk does" (seed: u64) {
  var rng = random.new(seed), present = copy workers, sent = List<(Text, List<Worker>)>()
  faults: List<DiskFault> = [:ok, :full, :error, :slow(3s)]
  with_relay(() => {
    open_workers(everyone)
    open_staff()
    references = open_own_gifts()
    set_disk_fault(faults[rng.below(4)], optional: true)
    for step in 0..5 {
      at = rng.below(3)
      name = workers[at].name
      if rng.below(2) == 0 {
        give("g{step}")
        sent.push(("g{step}", present))
        continue
      }

      // The relay may be waiting for the disk on this worker's behalf as it leaves.
      if not present.has(workers[at]) {
        _ = say(name, "WORKER secret-token-of-{name}")
      } else if rng.below(2) == 0 {
        _ = say(name, "ASK {references[at]} 1 Code?")
      }

      close(name)
      present.retain(worker => worker.name != name)
      wait(10ms)
      expect_stuck_unless_present(references, present)
    }

    set_disk_fault(:ok)
    wait(4s)
    expect_stuck_unless_present(references, present)
    give("last")
    sent.push(("last", present))
    for worker in present { close(worker.name) }
    wait(1s)
    expect_routes(sent)
  })
}

test "a worker that leaves while syncs are failing plays no part in routes or savings" {
  with_everyone(() => {
    (leaver, payee, fee, saved): (Text, Text, Int, Int) =
      each(("birch", "acorn", 52, 18), ("cedar", "birch", 40, 12))
    set_disk_fault(:error)
    expect say("page", "GIVE x 1000 USD t") == "ERR down"
    close(leaver)
    wait(1s)
    set_disk_fault(:ok)
    wait(2s)

    expect say("page", "GIVE g 1000 USD t") == ""
    reference = hear_charge(payee, "1000 USD t")
    expect say(payee, "APPROVED {reference}") == "OK"
    expect hear("page") == "PAID g {payee} {fee}"
    expect look("FIND g web") is [_, attempt] and attempt.starts_with("ATTEMPT {payee} ")
    expect report().last() == "TOTAL USD gifts=1 volume=1000 fees={fee} saved={saved}"
  })
}
