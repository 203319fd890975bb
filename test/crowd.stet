// Fills a relay that has few files with waiting donors. Staff and workers still have to get in.
import exec
import net
import settings
import tasks
import server/listener
import ./clients { expect_reply, read, sign_in, start_relay, stop_cleanly, work }

// Opens connections, each with a new gift, until a sign-in finds no room.
fn gather_donors(port: net.Port) -> List<net.Conn> {
  var donors = List<net.Conn>()
  loop {
    socket = net.connect("127.0.0.1", port)
    var page = listener.wrap_outgoing(socket.id(), 60s)
    page.send("PAGE secret-token-of-web\n")
    reply = read(edit page)
    if reply == "ERR busy" { return donors }
    if reply != "OK" { panic("the page was sent {reply}") }
    page.send("GIVE g{donors.size} 1000 USD t\n")
    page.flush()
    donors.push(socket)
  }
}

fn main() {
  port = settings.port("PORT") else panic("PORT isn't set")
  files = exec.ResourceLimit { resource: :files, soft: 1_024, hard: 1_024 }
  relay = start_relay(port, "crowded", "1G", [files])
  birch_socket = net.connect("127.0.0.1", port)
  var birch = sign_in(birch_socket, "WORKER secret-token-of-birch")
  donors = gather_donors(port)
  if donors.size < 600 { panic("only {donors.size} donors were let in") }
  work(edit birch, donors.size, reference => "PENDING {reference}")

  var others = List<net.Conn>()
  for at in 0..5 {
    socket = net.connect("127.0.0.1", port)
    var staff = sign_in(socket, "STAFF secret-token-of-tess")
    if at == 4 { expect_reply(edit staff, "PAUSE birch", "OK") }
    others.push(socket)
  }

  for worker in ["acorn", "cedar"] {
    socket = net.connect("127.0.0.1", port)
    _ = sign_in(socket, "WORKER secret-token-of-{worker}")
    others.push(socket)
  }

  stop_cleanly(relay)
}
