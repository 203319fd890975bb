// Pauses a processor that has as many of the largest open gifts as a page may make, and they all
// have to move to another. Then it pauses one while the relay's memory is full.
import net
import settings
import tasks
import ./clients {
  amount, ask_all, fill_memory, give_all, longest_message, open_staff, open_worker, start_relay,
  stop_cleanly, work,
}

const max_open = 10_000

fn pause_acorn(port: net.Port) {
  var staff = open_staff(port)
  staff.expect_reply("PAUSE acorn", "OK")
}

fn move_all(port: net.Port) {
  var acorn = open_worker(port, "acorn")
  work(edit acorn, max_open, reference => "PENDING {reference}")

  _ = tasks.all(
    () => work(edit acorn, max_open, reference => "REFUSED {reference}", ignores_checks: true),
    () => {
      var birch = open_worker(port, "birch")
      pause_acorn(port)
      work(edit birch, max_open, reference => "APPROVED {reference}")
    },
  )
}

fn main() {
  port = settings.port("PORT") else panic("PORT isn't set")
  relay = start_relay(port, "paused", "1G")
  ask_all(port, max_open, longest_message)
  move_all(port)
  give_all(port, max_open, id => "PAID {id} birch {30 + amount / 50}")
  stop_cleanly(relay)

  full = start_relay(port, "full", "128M")
  ask_all(port, 2_000, longest_message)
  fill_memory(port, "first")
  pause_acorn(port)
  stop_cleanly(full)
}
