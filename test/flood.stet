// Floods a small relay from one page, and takes all of another's connections.
import net
import settings
import tasks
import time
import server/listener
import ./clients {
  amount, connections, expect_reply, fill_memory, read, sign_in, start_relay, stop_cleanly,
}

const daily_quota = 50_000

// One page sends more of the largest unroutable gifts than fit in memory, and then another has to
// get in.
fn flood(port: net.Port) {
  first_day = time.date(Clock.now())
  taken = tasks.map_index(connections, client => {
    socket = net.connect("127.0.0.1", port)
    var page = sign_in(socket, "PAGE secret-token-of-web"), count = 0
    for gift in client..2 * daily_quota by connections {
      id = gift.zero_pad(256)
      page.send("GIVE {id} {amount} GBP {id}\n")
      reply = read(edit page)
      if reply == "ERR busy" { continue }
      if reply != "UNROUTED {id}" { panic("the flooding page was sent {reply}") }
      count += 1
    }

    count
  })

  // A flood that runs through midnight has some of the next day's quota too.
  days = if time.date(Clock.now()) == first_day { 1 } else { 2 }
  if not daily_quota <= taken.sum() <= days * daily_quota {
    panic("{taken.sum()} gifts were taken")
  }

  socket = net.connect("127.0.0.1", port)
  var other = sign_in(socket, "PAGE secret-token-of-app")
  expect_reply(edit other, "GIVE g1 1000 GBP tok", "UNROUTED g1")

  // The flooding page is still told of its quota once memory is full too.
  fill_memory(port, "after", "app")
  late_socket = net.connect("127.0.0.1", port)
  var late = sign_in(late_socket, "PAGE secret-token-of-web")
  late.send("GIVE extra 1000 GBP tok\n")
  reply = read(edit late)
  if reply != "ERR busy" and time.date(Clock.now()) == first_day {
    panic("the flooding page was sent {reply}")
  }
}

// Clients sign in with this line until one is turned away, and then a worker has to get in.
fn crowd_with(port: net.Port, line: Str) {
  var crowd = List<net.Conn>()
  loop {
    socket = net.connect("127.0.0.1", port)
    if not is_let_in(socket, line) { break }
    crowd.push(socket)
  }

  if crowd.size < 700 { panic("only {crowd.size} clients were let in") }
  socket = net.connect("127.0.0.1", port)
  if not is_let_in(socket, "WORKER secret-token-of-acorn") { panic("the worker was shut out") }
}

fn is_let_in(socket: net.Conn, line: Str) -> Bool {
  var connection = listener.wrap_outgoing(socket.id(), 60s)
  connection.send("{line}\n") catch _ { return false }
  reply = read(edit connection) catch _ { return false }
  reply == "OK"
}

fn main() {
  port = settings.port("PORT") else panic("PORT isn't set")
  flooded = start_relay(port, "flooded", "96M")
  flood(port)
  stop_cleanly(flooded)

  // This much memory has room for about 800 connections.
  for line in ["PAGE secret-token-of-web", "STAFF secret-token-of-tess"] {
    crowded = start_relay(port, "crowded", "32M")
    crowd_with(port, line)
    stop_cleanly(crowded)
  }
}
