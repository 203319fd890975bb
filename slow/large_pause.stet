// Pauses and resumes birch while it has 100,000 open gifts. It and acorn reply to every order at
// once, so neither may be taken for silent. This takes some minutes. To run it, build the relay and
// this script, and start the script in an empty folder with PROGRAM and PORT set.
import io
import net
import settings
import tasks
import ../test/clients {
  Client, open_page, open_staff, open_worker, page_names, sample_rates, start_relay, stop_cleanly,
  work,
}

const pages = 10
const gifts_per_page = 10_000
const connections_per_page = 20

fn play_birch(edit birch: Client) {
  loop {
    line = birch.read()
    match line.words().list() {
      ["OK"] => {}
      ["CHARGE" | "CHECK", reference, ..] => birch.send("ASK {reference} 1 code?")
      ["CANCEL", reference] => birch.send("REFUSED {reference}")
      else => panic("birch was sent {line}")
    }
  }
}

// Only birch asks questions.
fn give_to_birch(edit page: Client, id: Str) {
  page.expect_reply("GIVE {id} 1000 USD t", "QUESTION {id} 1 code?")
}

fn open_gifts(port: net.Port) {
  _ = tasks.map_index(pages * connections_per_page, client => {
    name = page_names[1 + client / connections_per_page]
    var page = open_page(port, name)
    for gift in client % connections_per_page..gifts_per_page by connections_per_page {
      give_to_birch(edit page, "g{gift}")
    }
  })
}

// Acorn approves every gift that birch gives up, and meanwhile staff and another page look on.
fn move_gifts(port: net.Port) {
  var acorn = open_worker(port, "acorn")
  tasks.cancel_when(
    () => work(edit acorn, pages * gifts_per_page, reference => "APPROVED {reference}"),
    () => pause_and_watch(port) catch e {
      if not tasks.is_canceled() { panic("an onlooker's connection ended: {e}") }
    },
  )
}

fn pause_and_watch(port: net.Port) {
  var staff = open_staff(port)
  var page = open_page(port), gift = 0
  for command in ["PAUSE", "RESUME"] { staff.expect_reply("{command} birch", "OK") }
  while tasks.sleep(200ms) is :woke {
    staff.expect_reply("DOUBTS", "OK 0")
    gift += 1
    give_to_birch(edit page, "g{gift}")
  }
}

fn main() {
  port = settings.port("PORT") else panic("PORT isn't set")
  relay = start_relay(port, "paused", "8G", rates: sample_rates, log: :file("log", :append))
  var birch = open_worker(port, "birch")
  tasks.cancel_when_with(
    edit birch,
    () => {
      open_gifts(port)
      _ = tasks.sleep(12s)
      move_gifts(port)
    },
    worker => play_birch(edit worker) catch e {
      if not tasks.is_canceled() { panic("birch's connection ended: {e}") }
    },
  )

  stop_cleanly(relay)
  if io.read("log").contains("silent") { panic("the log calls a worker silent") }
}
