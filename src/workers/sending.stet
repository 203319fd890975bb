// Writes a worker's orders, and the replies to its lines.
import tasks
import server/listener
import server/saved_state
import ../rejection { Rejection }
import ../state { database, State }
import ../wire
import ./protocol
import ./shift { Shift }
import ./silence

// A worker may be writing reports while we write orders, so each write also reads this far ahead.
const max_read_ahead = 4 << 20

// Orders come from the State that's on disk, so no worker hears of an attempt that a crash could
// make us forget. Returns whether there were any.
pub fn send_orders(edit connection: listener.Connection, edit shift: Shift) -> Bool {
  // A worker is sent only its own orders, as they are on disk.
  claim before protocol.order_line(reference, order) {
    any saved_state.Database<State>.state(_) returned saved {
      saved.switchboard.errands.row((old shift.processor, reference))?.order == order
    }
  }

  if shift.has_left { return false }
  if not database.state().switchboard.is_current(shift.processor, shift.session) {
    fail Rejection.replaced
  }

  errands = shift.outbox.next_errands(database.state().switchboard)
  if errands.is_empty() { return false }
  orders = errands.map(((reference, errand)) => protocol.order_line(reference, errand.order))
  send(edit connection, shift, orders.join(""))
  shift.note_sent(errands)
  true
}

// The reply to an unknown command ends the connection, after those before it have been sent.
pub fn send_replies(edit connection: listener.Connection, shift: Shift, rejections: [Rejection?]) {
  var replies: Text = ""
  for rejection in rejections {
    if rejection is some(:unknown) { send(edit connection, shift, replies) }
    replies += if rejection is some(reason) { "{wire.rejection_reply(reason)}\n" } else { "OK\n" }
  }

  send(edit connection, shift, replies)
}

fn send(edit connection: listener.Connection, shift: Shift, text: Str) {
  tasks.cancel_when(
    () => connection.send_while_reading(text, max_read_ahead),
    () => silence.keep_time_while_blocked(shift),
  ) catch :draining {
    fail listener.EndReason.aborted  // Part may have been sent, so `hand_over` mustn't repeat it.
  }
}
