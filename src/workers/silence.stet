// Times a worker's replies. Its outbox is swept for the orders whose time is up, and then the
// relay notes its silence about any that still have no reply. A turn reads the worker's lines in
// between, which a write that's blocked can't do.
import tasks
import server/listener
import ../fields { Processor }
import ../outbox { Delivery }
import ../relay
import ../state { database, save }
import ../switchboard { Session }
import ./shift { Shift }

// The relay may have been too busy to notice the replies that have come.
const time_to_notice_replies = 1ms

const save_retry_delay = 500ms
const blocked_check_interval = 500ms

// Returns the orders whose time is up. Their replies may be among the lines that are still unread.
pub fn find_expired(edit connection: listener.Connection, edit shift: Shift) -> List<Delivery> {
  expired = shift.sweep()
  if not expired.is_empty() { shift.sleep(edit connection, time_to_notice_replies) }
  expired
}

// If this can't be saved, the next turn finds the same orders.
pub fn note(edit connection: listener.Connection, edit shift: Shift, expired: [Delivery]) {
  if expired.is_empty() { return }
  (processor, session) = (copy shift.processor, copy shift.session)
  is_saved = shift.watch_for_leaving(edit connection, () => try_save(processor, session, expired))
  if not is_saved { shift.sleep(edit connection, save_retry_delay) }
}

// A worker that has stopped reading holds up its own orders, so they count as sent.
pub fn keep_time_while_blocked(shift: Shift) {
  // It takes two sleeps, since the relay may be busy with something else for all of one.
  if tasks.sleep(blocked_check_interval) is not :woke { return }
  var outbox = copy shift.outbox
  while tasks.sleep(blocked_check_interval) is :woke {
    outbox.note_sent(outbox.next_errands(database.state().switchboard))
    expired = outbox.sweep(database.state().switchboard)
    if not expired.is_empty() { _ = try_save(shift.processor, shift.session, expired) }
  }
}

// Returns false if it couldn't be saved, which `save` has logged.
fn try_save(processor: Processor, session: Session, expired: [Delivery]) -> Bool {
  save(
    (state, tx) => relay.note_silence(edit state, edit tx, processor, session, expired)
  ) catch _ {
    return false
  }

  true
}
