// Runs the built relay at its largest: a page opens as many gifts as it may, with the greatest
// amount and the longest ids, the relay is killed, and the worker comes back to approve them all.
// Then staff settle as many again, and their worker contradicts them.
import exec
import net
import settings
import tasks
import time
import ./clients {
  ask_all, Client, connections, give_all, longest_message, open_page, open_staff, open_worker,
  approve_all, start_relay, stop_cleanly, work,
}

const max_open = 10_000

fn open_all(port: net.Port) {
  ask_all(port, max_open, longest_message)
  var page = open_page(port)
  page.expect_reply("GIVE extra 1000 USD tok", "ERR busy")
}

fn look(edit staff: Client, request: Str) -> List<Text> {
  reply = staff.say(request)
  count = reply.strip_prefix("OK ")?.to_int() else panic("staff were sent {reply}")
  var lines = List<Text>()
  for _ in 0..count { lines.push(staff.read()) }
  lines
}

// Reads all the parts of a list, and returns its gifts' references.
fn list_all(edit staff: Client, request: Str) -> List<Text> {
  var references = List<Text>()
  loop {
    lines = look(edit staff, "{request} {references.last() else "!"}")
    if lines.size > 1_000 { panic("{request} gave {lines.size} lines") }
    references.append(lines.map(line => copy line.words().list()[1]))
    if lines.size < 1_000 { break }
  }

  if not references.is_sorted() { panic("{request} is out of order") }
  references
}

fn resolve_doubts(edit staff: Client, port: net.Port, verdict: Str) {
  references = list_all(edit staff, "DOUBTS")
  if references.size != max_open { panic("{references.size} gifts were in doubt") }
  _ = tasks.map_index(connections, client => {
    var colleague = open_staff(port)
    for at in client..references.size by connections {
      colleague.expect_reply("SETTLE {references[at]} acorn {verdict}", "OK")
    }
  })

  staff.expect_reply("DOUBTS", "OK 0")
}

// Staff close every stuck gift, its worker comes back and approves it, and staff correct the books.
fn reconcile_all(port: net.Port, first_month: time.YearMonth) {
  var staff = open_staff(port)
  resolve_doubts(edit staff, port, "UNCHARGED")
  var worker = open_worker(port, "acorn")
  work(edit worker, max_open, reference => "APPROVED {reference}")
  resolve_doubts(edit staff, port, "CHARGED")

  // A month may have ended while the gifts were made.
  var items = 0
  for month in Set.of([first_month, this_month()].map(each => "{each}")) {
    items += list_all(edit staff, "STATEMENT {month} acorn USD").size
  }

  if items != max_open { panic("the statements had {items} gifts") }
  give_all(port, max_open, id => "CLOSED {id}")
}

fn this_month() -> time.YearMonth { time.date(Clock.now()).year_month() }

fn main() {
  port = settings.port("PORT") else panic("PORT isn't set")
  first = start_relay(port, "large", "1G")
  open_all(port)
  _ = exec.stop(first, :kill, 10s)

  second = start_relay(port, "large", "1G")
  approve_all(port, max_open)
  stop_cleanly(second)

  first_month = this_month()
  deserted = start_relay(port, "stuck", "1G")
  open_all(port)
  _ = exec.stop(deserted, :kill, 10s)

  stuck = start_relay(port, "stuck", "1G")
  reconcile_all(port, first_month)
  stop_cleanly(stuck)
}
