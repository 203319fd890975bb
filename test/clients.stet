// Starts the built relay and plays its clients, for the scripts in this folder.
import exec
import io
import net
import tasks
import server/listener { Connection }

pub const connections = 100

pub const page_names: [Literal] = [
  "web", "app", "p1", "p2", "p3", "p4", "p5", "p6", "p7", "p8", "p9",
]

pub const amount = 100_000_000_000
const fee = 30 + amount / 100
pub const longest_message: Text = "?".repeat(2_000)

pub const sample_rates: [u8] = embed "../sample-rates.json"

const flat_rates = `
  {"plans": [
    {"processor": "acorn", "currency": "USD", "tiers": [{"from": 0, "fixed": 30, "percent": 1}]},
    {"processor": "birch", "currency": "USD", "tiers": [{"from": 0, "fixed": 30, "percent": 2}]}
  ]}
  `

pub fn start_relay(
  port: net.Port,
  data: Setting,
  memory: Setting,
  limits: List<exec.ResourceLimit> = [],
  rates: [u8] = flat_rates.bytes,
  log: exec.Stdio = :inherit,
) -> exec.Child {
  io.save("rates.json", rates)
  program = Env.get("PROGRAM") else panic("PROGRAM isn't set")
  command = exec.any_program(program, [
    "--listen",
    "127.0.0.1:{port}",
    "--rates",
    "rates.json",
    "--data",
    copy Str(data),
  ])
  var pages: Setting = "web:secret-token-of-web"
  for page in page_names[1..] { pages = "{pages},{page}:secret-token-of-{page}" }
  tokens: List<exec.EnvVar> = [
    exec.EnvVar { name: "PAGE_TOKENS", value: pages },
    exec.EnvVar {
      name: "WORKER_TOKENS",
      value: "acorn:secret-token-of-acorn,birch:secret-token-of-birch,cedar:secret-token-of-cedar",
    },
    exec.EnvVar { name: "STAFF_TOKENS", value: "tess:secret-token-of-tess" },
    exec.EnvVar { name: "STET_MEMORY", value: memory },
  ]
  :started(relay) = exec.start(command, exec.Start {
    output: :pipe,
    error: log,
    settings: tokens,
    limits,
  }) else panic("the relay didn't start")

  if Exec.stream(relay, :output)?.next() is none { panic("the relay didn't start") }
  relay
}

pub fn stop_cleanly(relay: exec.Child) {
  if exec.stop(relay, :term, 10s) is not :exited(0) { panic("the relay didn't stop cleanly") }
}

// ## One client

// Dropping a client closes its socket.
pub type Client { pub socket: net.Conn, connection: Connection }

fn connect(port: net.Port) -> Client {
  socket = net.connect("127.0.0.1", port)
  connection = listener.wrap_outgoing(socket.id(), 60s)
  Client { socket, connection }
}

fn sign_in(port: net.Port, role: Str, name: Str) -> Client {
  var client = connect(port)
  client.expect_reply("{role} secret-token-of-{name}", "OK")
  client
}

pub fn open_page(port: net.Port, name: Str = "web") -> Client { sign_in(port, "PAGE", name) }

pub fn open_worker(port: net.Port, name: Str) -> Client { sign_in(port, "WORKER", name) }

pub fn open_staff(port: net.Port) -> Client { sign_in(port, "STAFF", "tess") }

// The line may be held back until the next read or `flush`.
pub fn Client.send(edit self, line: Str) { @connection.send("{line}\n") }

pub fn Client.flush(edit self) { @connection.flush() }

pub fn Client.read(edit self) -> Text { @connection.read_line(4_096).utf8_lossy() }

pub fn Client.say(edit self, line: Str) -> Text {
  @send(line)
  @read()
}

pub fn Client.expect_line(edit self, expected: Str) {
  line = @read()
  if line != expected { panic("expected {expected}, but got {line}") }
}

pub fn Client.expect_reply(edit self, request: Str, expected: Str) {
  @send(request)
  @expect_line(expected)
}

// Replies to each order, until the relay has confirmed a reply about every gift.
pub fn work(
  edit worker: Client,
  gift_count: Int,
  reply_to: fn(Str) -> Text,
  ignores_checks: Bool = false,
) {
  var unconfirmed = Deque<Text>(), confirmed = Set<Text>()
  while confirmed.size < gift_count or not unconfirmed.is_empty() {
    line = worker.read()
    match line.words().list() {
      ["OK"] => confirmed.add(unconfirmed.pop_front() else panic("an OK came unasked"))
      ["CHECK", _] if ignores_checks => {}
      ["CHARGE" | "CHECK" | "ANSWER" | "CANCEL", reference, ..] => {
        worker.send(reply_to(reference))
        unconfirmed.push_back(reference)
      }
      else => panic("the worker was sent {line}")
    }
  }
}

// ## Many clients

// Clients sign in with this line, and each then runs `act`, until one is turned away. Returns those
// that got in, and the reply to the one that didn't, which is empty if it had none.
pub fn gather_crowd<E>(
  port: net.Port,
  line: Str,
  act: fn(edit Client, Int) fails E,
) -> (List<Client>, Text) {
  var crowd = List<Client>()
  loop {
    var client = connect(port)
    reply = client.say(line) catch _ { "" }
    if reply != "OK" { return (crowd, reply) }
    act(edit client, crowd.size)
    crowd.push(client)
  }
}

// Sends every gift, from many connections at once.
pub fn give_all(port: net.Port, gift_count: Int, expected_reply: fn(Str) -> Text) {
  _ = tasks.map_index(connections, client => {
    var page = open_page(port)
    for gift in client..gift_count by connections {
      id = gift.zero_pad(256)
      page.expect_reply("GIVE {id} {amount} USD {id}", expected_reply(id))
    }
  })
}

// The worker signs in and asks this about every gift, and the page sends them all and sees it.
pub fn ask_all(port: net.Port, gift_count: Int, question: Str) {
  var worker = open_worker(port, "acorn")
  _ = tasks.all(
    () => work(edit worker, gift_count, reference => "ASK {reference} 1 {question}"),
    () => give_all(port, gift_count, id => "QUESTION {id} 1 {question}"),
  )
}

pub fn approve_all(port: net.Port, gift_count: Int) {
  var worker = open_worker(port, "acorn")
  work(edit worker, gift_count, reference => "APPROVED {reference}")
  give_all(port, gift_count, id => "PAID {id} acorn {fee}")
}

pub fn fill_memory(port: net.Port, round: Str, name: Str = "web") {
  _ = tasks.map_index(connections, client => {
    var page = open_page(port, name)
    for gift in 0..10_000 {
      id = "{round}-{client}-{gift}".pad_start(256, '0')
      reply = page.say("GIVE {id} 1000 GBP {id}")
      if reply == "ERR down" { return }
      if reply != "UNROUTED {id}" { panic("the page was sent {reply}") }
    }

    panic("the relay's memory never filled")
  })
}
