// Floods a small relay from one page, and takes all of another's connections.
import net
import settings
import tasks
import time
import ./clients {
  amount, connections, fill_memory, gather_crowd, open_page, open_worker, start_relay, stop_cleanly,
}

const daily_quota = 50_000

// One page sends more of the largest unroutable gifts than fit in memory, and then another has to
// get in.
fn flood(port: net.Port) {
  first_day = time.date(Clock.now())
  taken = tasks.map_index(connections, client => {
    var page = open_page(port), count = 0
    for gift in client..2 * daily_quota by connections {
      id = gift.zero_pad(256)
      reply = page.say("GIVE {id} {amount} GBP {id}")
      if reply == "ERR busy" { continue }
      if reply != "UNROUTED {id}" { panic("the flooding page was sent {reply}") }
      count += 1
    }

    count
  })

  // A flood that runs through midnight has some of the next day's quota too.
  days = if time.date(Clock.now()) == first_day { 1 } else { 2 }
  if not daily_quota <= taken.sum() <= days * daily_quota {
    panic("{taken.sum()} gifts were taken")
  }

  var other = open_page(port, "app")
  other.expect_reply("GIVE g1 1000 GBP tok", "UNROUTED g1")

  // The flooding page is still told of its quota once memory is full too.
  fill_memory(port, "after", "app")
  var late = open_page(port)
  reply = late.say("GIVE extra 1000 GBP tok")
  if reply != "ERR busy" and time.date(Clock.now()) == first_day {
    panic("the flooding page was sent {reply}")
  }
}

// Clients sign in with this line until one is turned away, and then a worker has to get in.
fn crowd_with(port: net.Port, line: Str) {
  (crowd, _) = gather_crowd(port, line, (_, _) => {})
  if crowd.size < 700 { panic("only {crowd.size} clients were let in") }
  _worker = open_worker(port, "acorn")
}

fn main() {
  port = settings.port("PORT") else panic("PORT isn't set")
  flooded = start_relay(port, "flooded", "96M")
  flood(port)
  stop_cleanly(flooded)

  // This much memory has room for about 800 connections.
  for line in ["PAGE secret-token-of-web", "STAFF secret-token-of-tess"] {
    crowded = start_relay(port, "crowded", "32M")
    crowd_with(port, line)
    stop_cleanly(crowded)
  }
}
