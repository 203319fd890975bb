// Runs the built relay at its largest: a page fills its quota with gifts of the greatest amount and
// the longest ids, the relay is killed, and the worker comes back to settle them all. Then it
// fills a small relay's memory.
import exec
import io
import net
import settings
import tasks
import server/listener { Connection }

const connections = 100
const gifts_per_connection = 100
const gift_count = connections * gifts_per_connection
const amount = 100_000_000_000
const fee = 30 + amount / 100

const rates =
  `{"plans":[{"processor":"acorn","currency":"USD","tiers":[{"from":0,"fixed":30,"percent":1}]}]}`

fn start_relay(port: net.Port, data: Setting, memory: Setting) -> exec.Child {
  program = Env.get("PROGRAM") else panic("PROGRAM isn't set")
  command = exec.any_program(program, [
    "--listen",
    "127.0.0.1:{port}",
    "--rates",
    "rates.json",
    "--data",
    copy Str(data),
  ])
  tokens: List<exec.EnvVar> = [
    exec.EnvVar { name: "PAGE_TOKENS", value: "web:secret-token-of-web" },
    exec.EnvVar { name: "WORKER_TOKENS", value: "acorn:secret-token-of-acorn" },
    exec.EnvVar { name: "STAFF_TOKENS", value: "tess:secret-token-of-tess" },
    exec.EnvVar { name: "STET_MEMORY", value: memory },
  ]
  :started(relay) = exec.start(command, exec.Start {
    output: :pipe,
    error: :inherit,
    settings: tokens,
  }) else panic("the relay didn't start")

  if Exec.stream(relay, :output)?.next() is none { panic("the relay didn't start") }
  relay
}

fn read(edit connection: Connection) -> Text { connection.read_line(4_096).utf8_lossy() }

fn expect_reply(edit connection: Connection, request: Str, expected: Str) {
  connection.send("{request}\n")
  reply = read(edit connection)
  if reply != expected { panic("expected {expected}, but got {reply}") }
}

fn sign_in(socket: net.Conn, line: Str) -> Connection {
  var connection = listener.wrap_outgoing(socket.id(), 60s)
  expect_reply(edit connection, line, "OK")
  connection
}

// Replies to each order, until the relay has confirmed a reply about every gift.
fn work(edit worker: Connection, reply_to: fn(Str) -> Text) {
  var unconfirmed = Deque<Text>(), confirmed = Set<Text>()
  while confirmed.size < gift_count {
    line = read(edit worker)
    match line.words().list() {
      ["OK"] => confirmed.add(unconfirmed.pop_front() else panic("an OK came unasked"))
      ["CHARGE" | "CHECK", reference, ..] => {
        worker.send("{reply_to(reference)}\n")
        unconfirmed.push_back(reference)
      }
      else => panic("the worker was sent {line}")
    }
  }
}

// Sends every gift, from many connections at once.
fn give_all(port: net.Port, expected_reply: fn(Str) -> Text) {
  _ = tasks.map_index(connections, client => {
    socket = net.connect("127.0.0.1", port)
    var page = sign_in(socket, "PAGE secret-token-of-web")
    for gift in 0..gifts_per_connection {
      id = (client * gifts_per_connection + gift).zero_pad(256)
      expect_reply(edit page, "GIVE {id} {amount} USD {id}", expected_reply(id))
    }
  })
}

fn fill_quota(port: net.Port) {
  (worker_socket, page_socket) = (net.connect("127.0.0.1", port), net.connect("127.0.0.1", port))
  var worker = sign_in(worker_socket, "WORKER secret-token-of-acorn")
  question = "?".repeat(2_000)
  _ = tasks.all(
    () => work(edit worker, reference => "ASK {reference} 1 {question}"),
    () => give_all(port, id => "QUESTION {id} 1 {question}"),
  )

  var page = sign_in(page_socket, "PAGE secret-token-of-web")
  expect_reply(edit page, "GIVE extra 1000 USD tok", "ERR busy")
}

fn settle_all(port: net.Port) {
  socket = net.connect("127.0.0.1", port)
  var worker = sign_in(socket, "WORKER secret-token-of-acorn")
  work(edit worker, reference => "APPROVED {reference}")
}

// Leaves one gift open at a worker that then disconnects.
fn leave_gift_open(port: net.Port) {
  page_socket = net.connect("127.0.0.1", port)
  var page = sign_in(page_socket, "PAGE secret-token-of-web")
  socket = net.connect("127.0.0.1", port)
  var worker = sign_in(socket, "WORKER secret-token-of-acorn")
  page.send("GIVE open 1000 USD tok\n")
  page.flush()
  if not read(edit worker).starts_with("CHARGE") { panic("the gift wasn't sent") }
}

fn fill_memory(port: net.Port) {
  _ = tasks.map_index(connections, client => {
    socket = net.connect("127.0.0.1", port)
    var page = sign_in(socket, "PAGE secret-token-of-web")
    for gift in 0..10_000 {
      id = (gift * connections + client).zero_pad(256)
      page.send("GIVE {id} 1000 GBP {id}\n")
      reply = read(edit page)
      if reply == "ERR down" { return }
      if reply != "UNROUTED {id}" { panic("the page was sent {reply}") }
    }

    panic("the relay's memory never filled")
  })
}

fn settle_with_memory_full(port: net.Port) {
  leave_gift_open(port)
  fill_memory(port)

  worker_socket = net.connect("127.0.0.1", port)
  var worker = sign_in(worker_socket, "WORKER secret-token-of-acorn")
  order = read(edit worker)
  expect_reply(edit worker, order.replace("CHECK", "APPROVED"), "OK")

  page_socket = net.connect("127.0.0.1", port)
  var page = sign_in(page_socket, "PAGE secret-token-of-web")
  expect_reply(edit page, "WAIT open", "PAID open acorn 40")
}

fn stop_cleanly(relay: exec.Child) {
  if exec.stop(relay, :term, 10s) is not :exited(0) { panic("the relay didn't stop cleanly") }
}

fn main() {
  port = settings.port("PORT") else panic("PORT isn't set")
  io.save("rates.json", rates)
  first = start_relay(port, "large", "1G")
  fill_quota(port)
  _ = exec.stop(first, :kill, 10s)

  second = start_relay(port, "large", "1G")
  settle_all(port)
  give_all(port, id => "PAID {id} acorn {fee}")
  stop_cleanly(second)

  // With much less, the connections use up the last quarter, which the store leaves free, and the
  // runtime starts to end them before any gift is refused.
  small = start_relay(port, "small", "128M")
  settle_with_memory_full(port)
  stop_cleanly(small)
}
