// Fills a relay that has few files with waiting donors. Staff and workers still have to get in.
import exec
import net
import settings
import ./clients { Client, gather_crowd, open_staff, open_worker, start_relay, stop_cleanly, work }

// Opens connections, each with a new gift, until a sign-in finds no room.
fn gather_donors(port: net.Port) -> List<Client> {
  (donors, refusal) = gather_crowd(port, "PAGE secret-token-of-web", (page, gift) => {
    page.send("GIVE g{gift} 1000 USD t")
    page.flush()
  })

  if refusal != "ERR busy" { panic("the last page was sent {refusal}") }
  donors
}

fn main() {
  port = settings.port("PORT") else panic("PORT isn't set")
  files = exec.ResourceLimit { resource: :files, soft: 1_024, hard: 1_024 }
  relay = start_relay(port, "crowded", "1G", [files])
  var birch = open_worker(port, "birch")
  donors = gather_donors(port)
  if donors.size < 600 { panic("only {donors.size} donors were let in") }
  work(edit birch, donors.size, reference => "PENDING {reference}")

  var staff = List.filled_by(5, _ => open_staff(port))
  staff[4].expect_reply("PAUSE birch", "OK")
  _workers = ["acorn", "cedar"].map(name => open_worker(port, name))
  stop_cleanly(relay)
}
