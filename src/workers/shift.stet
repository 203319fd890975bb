// A worker's session, from when it signs in until it leaves. Only a read can show that it has left,
// so its connection goes on reading whenever it waits. What's read is kept for the next turn.
import tasks
import server/listener
import ../departures { Departures }
import ../fields { Processor }
import ../gifts { Reference }
import ../outbox { Delivery, Outbox }
import ../state { database, save_departures }
import ../switchboard { Errand, Session }

// However the connection ends, even in a panic, its worker gets no more gifts.
// `has_left` is set once it can send no more, though some of its lines may still be unread.
pub unique type Shift {
  pub readonly processor: Processor,
  pub readonly session: Session,
  pub readonly outbox: Outbox,
  pub readonly has_left: Bool = false,
} cleanup end_shift(processor, session)
  claim @outbox.processor == @processor
  claim every method { @processor == old @processor }

pub fn Shift.new(processor: Processor, session: Session) -> Shift {
  Shift { processor, session, outbox: Outbox(processor) }
}

fn end_shift(processor: Processor, session: Session) {
  Departures.add(processor, session)
  save_departures() catch _ {}  // That's logged, and the next change tries again.
}

// ## Orders

pub fn Shift.note_sent(edit self, errands: [(Reference, Errand)]) { @outbox.note_sent(errands) }

// Sweeps the outbox. A worker that has left owes no more replies.
pub fn Shift.sweep(edit self) -> List<Delivery> {
  if @has_left { @outbox = Outbox(@processor) }
  @outbox.sweep(database.state().switchboard)
}

// ## Waiting and leaving

// Takes in what the worker has sent, without waiting.
pub fn Shift.poll(edit self, edit connection: listener.Connection) {
  if closes_within(edit connection, 0s) { @leave() }
}

// Sleeps for this long, or until the worker leaves, and takes in what it sends meanwhile.
pub fn Shift.sleep(edit self, edit connection: listener.Connection, duration: Duration) {
  if closes_within(edit connection, duration) { @leave() }
}

// Runs work that waits for the disk. A worker that leaves meanwhile is disconnected at once.
pub fn Shift.watch_for_leaving<R: Owned>(
  edit self,
  edit connection: listener.Connection,
  work: concurrent fn() -> R,
) -> R {
  (_, result) = tasks.race(() => {
    if closes_within(edit connection, forever) { @leave() }
    _ = tasks.sleep(forever)
  }, work)

  result
}

fn closes_within(edit connection: listener.Connection, duration: Duration) -> Bool {
  ending = connection.wait_for(tasks.Notify.new(), duration, () => false) catch _ { :peer_closed }
  ending is :peer_closed and not tasks.is_canceled()
}

fn Shift.leave(edit self) {
  @has_left = true
  Departures.add(@processor, @session)
}
