// Each page has a daily quota of new gifts.
import random
import tasks
import server/scenarios { checkpoint, close, day, move_clock, set_disk_fault, wait }
import ./scene {
  give_ten_dollars, hear, move_to_before_midnight, open_page, open_workers, restart,
  restart_with_quota, say, with_relay,
}

with scenarios

test "a page's new gifts stop at its quota until midnight, even after a restart" {
  with_relay(() => {
    restart_with_quota("2")
    move_to_before_midnight(1m)
    since = checkpoint()
    open_page("page")
    for id in ["a", "a", "b"] {
      expect say("page", "GIVE {id} 1000 USD t") == "UNROUTED {id}"
    }

    expect say("page", "GIVE c 1000 USD t") == "ERR busy"
    expect say("page", "WAIT c") == "ERR missing"
    expect say("page", "GIVE a 1000 USD t") == "UNROUTED a"
    open_page("other", "kiosk")
    expect say("other", "GIVE c 1000 USD t") == "UNROUTED c"

    restart(:kill, ["page"])
    open_page("page")
    expect say("page", "GIVE c 1000 USD t") == "ERR busy"
    logged = since.log_lines().filter(line => line.contains("quota"))
    expect logged.size == 1 and logged[0].contains("web")

    move_to_before_midnight(1s)
    expect say("page", "GIVE c 1000 USD t") == "ERR busy"
    wait(1s)
    expect say("page", "GIVE c 1000 USD t") == "UNROUTED c"
  })
}

test "a new quota applies to the day's count so far" {
  with_relay(() => {
    since = checkpoint()
    open_page("page")
    for id in ["a", "b", "c"] {
      expect say("page", "GIVE {id} 1000 USD t") == "UNROUTED {id}"
    }

    restart_with_quota("2", ["page"])
    open_page("page")
    expect say("page", "GIVE d 1000 USD t") == "ERR busy"
    expect say("page", "GIVE c 1000 USD t") == "UNROUTED c"
    expect not since.was_logged("quota")

    restart_with_quota("4", ["page"])
    open_page("page")
    expect say("page", "GIVE d 1000 USD t") == "UNROUTED d"
    expect say("page", "GIVE e 1000 USD t") == "ERR busy"
    expect since.log_lines().count(line => line.contains("quota")) == 1
  })
}

test "a page that has reached its quota can still see an open gift through" {
  with_relay(() => {
    restart_with_quota("1")
    open_page("page")
    open_workers(["birch"])
    reference = give_ten_dollars()
    expect say("birch", "ASK {reference} 1 Code?") == "OK"
    expect hear("page") == "QUESTION g 1 Code?"
    expect say("page", "GIVE h 1000 USD t") == "ERR busy"
    expect say("page", "ANSWER g 1 1234") == ""
    expect hear("birch") == "ANSWER {reference} 1 1234"
    expect say("birch", "APPROVED {reference}") == "OK"
    expect hear("page") == "PAID g birch 40"
    expect say("page", "GIVE h 1000 USD t") == "ERR busy"
  })
}

test "a gift that can't be saved uses no quota, and a full disk doesn't hide a full quota" {
  with_relay(() => {
    restart_with_quota("1")
    open_page("page")
    open_page("other", "kiosk")
    expect say("page", "GIVE g 1000 USD t") == "UNROUTED g"
    set_disk_fault(:full)
    expect say("other", "GIVE g 1000 USD t") == "ERR down"
    expect say("page", "GIVE h 1000 USD t") == "ERR busy"

    set_disk_fault(:ok)
    wait(5s)
    expect say("other", "GIVE h 1000 USD t") == "UNROUTED h"
  })
}

// ## Random requests from several connections at once, over several days and restarts

const pages: List<Text> = ["web", "kiosk"]
const connections_per_page = 4

// What one page has been told. `made_on` has the day of each gift that was taken.
data History { made_on: Map<Text, Int> = Map() }

fn History.count(self, today: Int) -> Int { @made_on.count((_, made) => made == today) }

data Request { page: Text, connection: Text, id: Text, line: Text }

// A line may be a new gift, a repeat, a conflict with an earlier gift or malformed.
fn random_request(edit rng: random.Rng, page: Str, connection: Int, history: History) -> Request {
  id = "g{rng.below(history.made_on.size + 6)}"
  amount = match rng.below(6) {
    0 => 0
    1 if history.made_on.has(id) => 999
    else => 1000
  }

  Request { page, connection: "{page}{connection}", id, line: "GIVE {id} {amount} USD tok" }
}

// Checks the replies to requests that one page sent at once, and notes the gifts that were taken.
fn History.check(edit self, replies: [(Request, Text)], today: Int, quota: Int) {
  for (request, reply) in replies {
    if reply == "UNROUTED {request.id}" { _ = @made_on.get_or_insert(request.id, today) }
  }

  expect @count(today) <= quota
  for (request, reply) in replies {
    if request.line.contains(" 0 ") {
      expect reply == "ERR bad"
    } else if request.line.contains(" 999 ") {
      expect reply == "ERR conflict"
    } else if @made_on.has(request.id) {
      expect reply == "UNROUTED {request.id}"
    } else {
      expect reply == "ERR busy" and @count(today) == quota
      expect say(request.connection, "WAIT {request.id}") == "ERR missing"
    }
  }
}

fn open_connections(has_restarted: Bool) {
  for page in pages {
    for connection in 0..connections_per_page {
      if has_restarted { close("{page}{connection}") }
      open_page("{page}{connection}", page)
    }
  }
}

test "each page gets just its quota each day, whatever it and the others send" (seed: u64) {
  var rng = random.new(seed), histories = pages.map(_ => History {}), today = 0
  quota = 1 + rng.below(6)
  with_relay(() => {
    restart_with_quota("{quota}")
    move_to_before_midnight(12h)
    since = checkpoint()
    open_connections(has_restarted: false)
    for _ in 0..10 {
      var requests = List<Request>()
      for at, page in pages {
        for connection in 0..rng.below(connections_per_page + 1) {
          requests.push(random_request(edit rng, page, connection, histories[at]))
        }
      }

      replies = tasks.map(requests, sent => (copy sent, say(sent.connection, sent.line)))
      for at, page in pages {
        histories[at].check(replies.filter(((sent, _)) => sent.page == page), today, quota)
      }

      match rng.below(5) {
        0 => {
          // A clock that's put right may go back to a day that has been used.
          days = [1, 1, -1][rng.below(3)]
          today += days
          move_clock(day * days)
        }
        1 => {
          restart(if rng.below(2) == 0 { :kill } else { :power_loss })
          open_connections(has_restarted: true)
        }
        else => {}
      }
    }

    for at, page in pages {
      full_days =
        Set.of(histories[at].made_on.values()).count(on => histories[at].count(on) == quota)
      expect since.log_lines().count(line => line.contains("quota") and line.contains(page))
        == full_days
    }
  })
}
