// Helpers for the tests that run the real main on a simulated network, disk and clock.
import time
import server/scenarios { close, day, kill, move_clock, power_loss, start, wait, write_bytes }
import ./main
import ./sample

const settings: [Str] = [
  "--listen", "127.0.0.1:8090", "--rates", "rates.json",
  "WORKER_TOKENS=acorn:secret-token-of-acorn,birch:secret-token-of-birch,cedar:secret-token-of-cedar",
  "STAFF_TOKENS=tess:secret-token-of-tess",
  "PAGE_TOKENS=web:secret-token-of-web,kiosk:secret-token-of-kiosk",
]

pub const everyone: [Str] = ["acorn", "birch", "cedar"]

// ## Starting

// Plays a scenario on a relay that has just started, with the sample rates and no data.
pub fn with_relay(scenario: fn()) { with_disk([], autostart: true, scenario) }

// The disk has these files, as well as the sample rates.
pub fn with_disk(take files: List<(Str, [u8])>, autostart: Bool, scenario: fn()) {
  files.push(("rates.json", sample.rates_json))
  scenarios.run(main.main, autostart, settings, files, scenario)
}

// Starts with a page, tess and these workers connected.
pub fn with_workers(workers: [Str], scenario: fn()) {
  with_relay(() => {
    open_page_and_staff()
    open_workers(workers)
    scenario()
  })
}

pub fn with_everyone(scenario: fn()) { with_workers(everyone, scenario) }

// ## Restarting

pub type Shutdown = sigterm | kill | power_loss

// Ends the relay and starts it again, with any new arguments. These connections are closed, so that
// their names can be used for new ones.
pub fn restart(shutdown: Shutdown, connections: [Str] = [], arguments: [Text] = []) {
  match shutdown {
    :sigterm => {}  // `start` sends it, if the relay is running.
    :kill => kill()
    :power_loss => power_loss()
  }

  start(arguments)
  for connection in connections { close(connection) }
}

// Restarts the relay that `with_workers` began. The page and tess sign in again, and these workers
// are left for the test to bring back.
pub fn restart_without(workers: [Str], shutdown: Shutdown = :kill, arguments: [Text] = []) {
  restart(shutdown, ["page", "tess"], arguments)
  for worker in workers { close(worker) }
  open_page_and_staff()
}

pub fn restart_with_quota(quota: Str, connections: [Str] = []) {
  arguments: List<Text> = ["--listen", "127.0.0.1:8090", "--rates", "rates.json"]
  restart(:sigterm, connections, arguments + ["--daily-gifts", quota])
}

// ## Time

// Sets the clock to this long before the day ends, in UTC.
pub fn move_to_before_midnight(left: Duration) {
  now = Clock.now()
  move_clock(time.date(now).start_of_day() + day - left - now)
}

pub fn this_month() -> time.YearMonth { time.date(Clock.now()).year_month() }

// ## Connections

// Sends a line on the named connection, which stays open, and returns what arrives at once.
pub fn say(connection: Str, line: Str) -> Text { exchange(connection, "{line}\n") }

// Returns what has arrived on the named connection.
pub fn hear(connection: Str) -> Text { exchange(connection, "") }

fn exchange(connection: Str, text: Str) -> Text {
  write_bytes(connection, text, 200ms).bytes().utf8_lossy().trim_end()
}

// Opens a new connection as a page.
pub fn open_page(connection: Str, page: Str = "web") {
  expect say(connection, "PAGE secret-token-of-{page}") == "OK"
}

// Opens a new connection as tess, who is the member of staff.
pub fn open_staff(connection: Str = "tess") {
  expect say(connection, "STAFF secret-token-of-tess") == "OK"
}

// These two sign in on a new connection and send the lines, all in one write. What they return
// begins with the reply to the sign-in.
pub fn say_as_page(connection: Str, lines: Str, page: Str = "web") -> Text {
  say(connection, "PAGE secret-token-of-{page}\n{lines}")
}

pub fn say_as_staff(connection: Str, lines: Str) -> Text {
  say(connection, "STAFF secret-token-of-tess\n{lines}")
}

pub fn open_page_and_staff() {
  open_page("page")
  open_staff()
}

// Opens a new connection for each of these workers, named after it.
pub fn open_workers(processors: [Str]) {
  for processor in processors {
    expect say(processor, "WORKER secret-token-of-{processor}") == "OK"
  }
}

// Returns once the relay has noticed.
pub fn disconnect(worker: Str) {
  close(worker)
  wait(1s)
}

// ## Gifts

// Expects the worker to have been sent exactly one order, to charge this donation. Returns its
// reference.
pub fn hear_charge(worker: Str, donation: Str) -> Text {
  order = hear(worker)
  reference = order.split(' ').get(1) else ""
  expect order == "CHARGE {reference} {donation}"
  copy reference
}

// The page gives $10, which goes to birch, and if it's refused to acorn and then cedar. Returns the
// gift's reference.
pub fn give_ten_dollars(id: Str = "g") -> Text {
  expect say("page", "GIVE {id} 1000 USD t") == ""
  hear_charge("birch", "1000 USD t")
}

// Birch refuses a gift, and acorn has it now. Returns its reference.
pub fn send_on_to_acorn() -> Text {
  reference = give_ten_dollars()
  expect say("birch", "REFUSED {reference}") == "OK"
  expect hear_charge("acorn", "1000 USD t") == reference
  reference
}

// Birch refuses a gift and takes that back, so acorn is told to cancel. Returns its reference.
pub fn dispute() -> Text {
  reference = send_on_to_acorn()
  expect say("birch", "APPROVED {reference}") == "ERR conflict"
  expect hear("acorn") == "CANCEL {reference}"
  reference
}

// ## Staff

// Returns the lines that follow `OK n`.
pub fn look(request: Str, connection: Str = "tess") -> List<Text> {
  lines = say(connection, request).lines().map(line => copy line)
  expect lines.first() == "OK {lines.size - 1}"
  copy lines[1..]
}

// Returns the lines of the report for a month, or else for this one. It has a connection of its
// own.
pub fn report(month: time.YearMonth? = none) -> List<Text> {
  open_staff("reporter")
  lines = look("REPORT {month else this_month()}", "reporter")
  close("reporter")
  lines
}

pub fn settle(reference: Str, finding: Str) {
  expect say("tess", "SETTLE {reference} {finding}") == "OK"
}

pub fn pause(processor: Str) { expect say("tess", "PAUSE {processor}") == "OK" }
