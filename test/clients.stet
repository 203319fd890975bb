// Starts the built relay and plays its clients, for the scripts in this folder.
import exec
import io
import net
import tasks
import server/listener { Connection }

pub const connections = 100

pub const page_names: [Literal] = [
  "web", "app", "p1", "p2", "p3", "p4", "p5", "p6", "p7", "p8", "p9",
]

pub const amount = 100_000_000_000
const fee = 30 + amount / 100
pub const longest_message: Text = "?".repeat(2_000)

pub const sample_rates: [u8] = embed "../sample-rates.json"

const flat_rates = `
  {"plans": [
    {"processor": "acorn", "currency": "USD", "tiers": [{"from": 0, "fixed": 30, "percent": 1}]},
    {"processor": "birch", "currency": "USD", "tiers": [{"from": 0, "fixed": 30, "percent": 2}]}
  ]}
  `

pub fn start_relay(
  port: net.Port,
  data: Setting,
  memory: Setting,
  limits: List<exec.ResourceLimit> = [],
  rates: [u8] = flat_rates.bytes,
  log: exec.Stdio = :inherit,
) -> exec.Child {
  io.save("rates.json", rates)
  program = Env.get("PROGRAM") else panic("PROGRAM isn't set")
  command = exec.any_program(program, [
    "--listen",
    "127.0.0.1:{port}",
    "--rates",
    "rates.json",
    "--data",
    copy Str(data),
  ])
  var pages: Setting = "web:secret-token-of-web"
  for page in page_names[1..] { pages = "{pages},{page}:secret-token-of-{page}" }
  tokens: List<exec.EnvVar> = [
    exec.EnvVar { name: "PAGE_TOKENS", value: pages },
    exec.EnvVar {
      name: "WORKER_TOKENS",
      value: "acorn:secret-token-of-acorn,birch:secret-token-of-birch,cedar:secret-token-of-cedar",
    },
    exec.EnvVar { name: "STAFF_TOKENS", value: "tess:secret-token-of-tess" },
    exec.EnvVar { name: "STET_MEMORY", value: memory },
  ]
  :started(relay) = exec.start(command, exec.Start {
    output: :pipe,
    error: log,
    settings: tokens,
    limits,
  }) else panic("the relay didn't start")

  if Exec.stream(relay, :output)?.next() is none { panic("the relay didn't start") }
  relay
}

pub fn read(edit connection: Connection) -> Text { connection.read_line(4_096).utf8_lossy() }

pub fn expect_reply(edit connection: Connection, request: Str, expected: Str) {
  connection.send("{request}\n")
  reply = read(edit connection)
  if reply != expected { panic("expected {expected}, but got {reply}") }
}

pub fn sign_in(socket: net.Conn, line: Str) -> Connection {
  var connection = listener.wrap_outgoing(socket.id(), 60s)
  expect_reply(edit connection, line, "OK")
  connection
}

// Replies to each order, until the relay has confirmed a reply about every gift.
pub fn work(
  edit worker: Connection,
  gift_count: Int,
  reply_to: fn(Str) -> Text,
  ignores_checks: Bool = false,
) {
  var unconfirmed = Deque<Text>(), confirmed = Set<Text>()
  while confirmed.size < gift_count or not unconfirmed.is_empty() {
    line = read(edit worker)
    match line.words().list() {
      ["OK"] => confirmed.add(unconfirmed.pop_front() else panic("an OK came unasked"))
      ["CHECK", _] if ignores_checks => {}
      ["CHARGE" | "CHECK" | "ANSWER" | "CANCEL", reference, ..] => {
        worker.send("{reply_to(reference)}\n")
        unconfirmed.push_back(reference)
      }
      else => panic("the worker was sent {line}")
    }
  }
}

// Sends every gift, from many connections at once.
pub fn give_all(port: net.Port, gift_count: Int, expected_reply: fn(Str) -> Text) {
  _ = tasks.map_index(connections, client => {
    socket = net.connect("127.0.0.1", port)
    var page = sign_in(socket, "PAGE secret-token-of-web")
    for gift in client..gift_count by connections {
      id = gift.zero_pad(256)
      expect_reply(edit page, "GIVE {id} {amount} USD {id}", expected_reply(id))
    }
  })
}

// The worker signs in and asks this about every gift, and the page sends them all and sees it.
pub fn ask_all(port: net.Port, gift_count: Int, question: Str) {
  socket = net.connect("127.0.0.1", port)
  var worker = sign_in(socket, "WORKER secret-token-of-acorn")
  _ = tasks.all(
    () => work(edit worker, gift_count, reference => "ASK {reference} 1 {question}"),
    () => give_all(port, gift_count, id => "QUESTION {id} 1 {question}"),
  )
}

pub fn settle_all(port: net.Port, gift_count: Int) {
  socket = net.connect("127.0.0.1", port)
  var worker = sign_in(socket, "WORKER secret-token-of-acorn")
  work(edit worker, gift_count, reference => "APPROVED {reference}")
  give_all(port, gift_count, id => "PAID {id} acorn {fee}")
}

pub fn fill_memory(port: net.Port, round: Str, name: Str = "web") {
  _ = tasks.map_index(connections, client => {
    socket = net.connect("127.0.0.1", port)
    var page = sign_in(socket, "PAGE secret-token-of-{name}")
    for gift in 0..10_000 {
      id = "{round}-{client}-{gift}".pad_start(256, '0')
      page.send("GIVE {id} 1000 GBP {id}\n")
      reply = read(edit page)
      if reply == "ERR down" { return }
      if reply != "UNROUTED {id}" { panic("the page was sent {reply}") }
    }

    panic("the relay's memory never filled")
  })
}

pub fn stop_cleanly(relay: exec.Child) {
  if exec.stop(relay, :term, 10s) is not :exited(0) { panic("the relay didn't stop cleanly") }
}
