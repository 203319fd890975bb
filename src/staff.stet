// Serves a member of the charity's staff, who can only read.
import time
import server/listener
import ./fields { Currency }
import ./rejection { Rejection }
import ./state { database, State }
import ./totals { Total }
import ./wire

pub fn serve(edit connection: listener.Connection) {
  connection.send("OK\n")
  loop {
    connection.mark_idle()
    line = connection.read_line(wire.max_line_size)
    reply = respond(line) catch Rejection(reason) { wire.rejection_reply(reason) }
    connection.send("{reply}\n")
  }
}

fn respond(line: [u8]) -> Text {
  match wire.split(line) {
    ("REPORT", [month]) =>
      report(database.state(), time.YearMonth.parse(month) else fail Rejection.bad)
    ("PING", []) => "OK"
    ("REPORT" | "PING", _) => fail Rejection.bad
    else => fail Rejection.unknown
  }
}

// Currencies are never converted, so each has its own sum.
pub fn report(state: State, month: time.YearMonth) -> Text {
  var lines = List<Text>(), sums = Map<Currency, Total>()
  for ((_, currency, processor), total) in state.totals.all().under(month.first_day()).to_list() {
    lines.push("ROUTE {processor} {currency} {figures(total)}")
    sums[currency] = total.plus(sums.get(currency) else Total {})
  }

  for currency, sum in sums { lines.push("TOTAL {currency} {figures(sum)}") }
  lines.insert(0, "OK {lines.size}")
  lines.join("\n")
}

fn figures(total: Total) -> Text {
  "gifts={total.gifts} volume={total.volume} fees={total.fees} saved={total.saved}"
}
