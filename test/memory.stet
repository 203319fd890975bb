// Fills a small relay's memory, and its open gifts still have to grow and be paid.
import exec
import net
import settings
import tasks
import ./clients {
  ask_all, connections, fill_memory, longest_message, open_page, open_worker, approve_all,
  start_relay, stop_cleanly, work,
}

const open_when_full = 2_000

// Makes every open gift as large as it can be, with the longest question and answer, and a
// connection that waits for its news.
fn grow_open_gifts(port: net.Port) {
  var worker = open_worker(port, "acorn")
  work(edit worker, open_when_full, reference => "ASK {reference} 2 {longest_message}")

  // The relay goes on waiting after a page has stopped sending.
  _ = tasks.map_index(connections, client => {
    for gift in client..open_when_full by connections {
      var page = open_page(port)
      page.send("ANSWER {gift.zero_pad(256)} 2 {longest_message}")
      page.flush()
    }
  })

  work(edit worker, open_when_full, reference => "PENDING {reference}", ignores_checks: true)
}

fn main() {
  port = settings.port("PORT") else panic("PORT isn't set")

  // With much less, the connections use up the last quarter, which the store leaves free, and the
  // runtime starts to end them before any gift is refused.
  small = start_relay(port, "small", "128M")
  ask_all(port, open_when_full, "?")
  fill_memory(port, "first")
  grow_open_gifts(port)
  _ = exec.stop(small, :kill, 10s)

  restarted = start_relay(port, "small", "128M")
  fill_memory(port, "second")
  approve_all(port, open_when_full)
  stop_cleanly(restarted)
}
