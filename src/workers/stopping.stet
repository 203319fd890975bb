// Ends a worker's shift when the relay is stopping.
import tasks
import server/listener
import ../rates { Rates }
import ../state { database, flush_changes }
import ../workers
import ./sending
import ./shift { Shift }

// These fit in the listener's time for shutting down.
pub const max_hand_over = 3s
const time_for_last_replies = 1s

// During a stop, the listener no longer lets a read wait for a line.
const poll_interval = 5ms

// A worker that missed an order to charge would refuse the gift after the restart, and so send it
// by a dearer route. So before the relay stops, it's sent every order, and has a moment to reply.
pub fn hand_over(edit connection: listener.Connection, edit shift: Shift, rates: Rates) {
  claim before workers.take_turn(_, turn, _) { turn.processor == old shift.processor }

  // This records the stop, so no attempt begins after it.
  flush_changes() catch _ {}

  while sending.send_orders(edit connection, edit shift) {}
  end = Clock.monotonic() + time_for_last_replies
  while shift.outbox.is_owed_reply(database.state().switchboard)
      and not shift.has_left
      and Clock.monotonic() < end
      and not tasks.is_canceled() {
    shift.sleep(edit connection, poll_interval)
    workers.take_turn(edit connection, edit shift, rates) catch listener.EndReason(:draining) {}
  }
}
