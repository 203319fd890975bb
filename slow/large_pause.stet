// Pauses and resumes birch while it has 100,000 open gifts. It and acorn reply to every order at
// once, so neither may be taken for silent. This takes some minutes. To run it, build the relay and
// this script, and start the script in an empty folder with PROGRAM and PORT set.
import io
import net
import settings
import tasks
import server/listener { Connection }
import ../test/clients {
  expect_reply, page_names, read, sample_rates, sign_in, start_relay, stop_cleanly, work,
}

const pages = 10
const gifts_per_page = 10_000
const connections_per_page = 20

fn play_birch(socket: net.Conn) {
  var birch = listener.wrap_outgoing(socket.id(), 60s)
  loop {
    line = read(edit birch)
    match line.words().list() {
      ["OK"] => {}
      ["CHARGE" | "CHECK", reference, ..] => birch.send("ASK {reference} 1 code?\n")
      ["CANCEL", reference] => birch.send("REFUSED {reference}\n")
      else => panic("birch was sent {line}")
    }
  }
}

// Only birch asks questions.
fn give_to_birch(edit page: Connection, id: Str) {
  expect_reply(edit page, "GIVE {id} 1000 USD t", "QUESTION {id} 1 code?")
}

fn open_gifts(port: net.Port) {
  _ = tasks.map_index(pages * connections_per_page, client => {
    socket = net.connect("127.0.0.1", port)
    name = page_names[1 + client / connections_per_page]
    var page = sign_in(socket, "PAGE secret-token-of-{name}")
    for gift in client % connections_per_page..gifts_per_page by connections_per_page {
      give_to_birch(edit page, "g{gift}")
    }
  })
}

// Acorn approves every gift that birch gives up, and meanwhile staff and another page look on.
fn move_gifts(port: net.Port) {
  sockets = List.filled_by(3, _ => net.connect("127.0.0.1", port))
  var acorn = sign_in(sockets[0], "WORKER secret-token-of-acorn")
  tasks.cancel_when(
    () => work(edit acorn, pages * gifts_per_page, reference => "APPROVED {reference}"),
    () => pause_and_watch(sockets[1], sockets[2]) catch e {
      if not tasks.is_canceled() { panic("an onlooker's connection ended: {e}") }
    },
  )
}

fn pause_and_watch(staff_socket: net.Conn, page_socket: net.Conn) {
  var staff = sign_in(staff_socket, "STAFF secret-token-of-tess")
  var page = sign_in(page_socket, "PAGE secret-token-of-web"), gift = 0
  for command in ["PAUSE", "RESUME"] { expect_reply(edit staff, "{command} birch", "OK") }
  while tasks.sleep(200ms) is :woke {
    expect_reply(edit staff, "DOUBTS", "OK 0")
    gift += 1
    give_to_birch(edit page, "g{gift}")
  }
}

fn main() {
  port = settings.port("PORT") else panic("PORT isn't set")
  relay = start_relay(port, "paused", "8G", rates: sample_rates, log: :file("log", :append))
  socket = net.connect("127.0.0.1", port)
  _ = sign_in(socket, "WORKER secret-token-of-birch")
  tasks.cancel_when(
    () => {
      open_gifts(port)
      _ = tasks.sleep(12s)
      move_gifts(port)
    },
    () => play_birch(socket) catch e {
      if not tasks.is_canceled() { panic("birch's connection ended: {e}") }
    },
  )

  stop_cleanly(relay)
  if io.read("log").contains("silent") { panic("the log calls a worker silent") }
}
