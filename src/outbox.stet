// What one session of a worker has been sent, and when. Only its connection knows that, so a
// worker's ten seconds are counted here, and leave out the time that an order waits to be sent.
import ./fields { Processor }
import ./gifts { Reference }
import ./switchboard { Errand, Switchboard }

const time_to_reply = 10s
const orders_per_queue = 200
const max_late_at_once = 1_000

// An order that has been sent, and when its reply is due.
pub data Delivery { reference: Reference, serial: Int, due: MonotonicTime }

// Orders to charge have a queue of their own, so that a new gift doesn't wait for all of a large
// pause's cancellations. This has the last serial that each queue has sent.
pub type Outbox {
  pub readonly processor: Processor,
  last_charge: Int = 0,
  last_other: Int = 0,
  deliveries: Deque<Delivery> = Deque(),
}
  claim every method { @processor == old @processor }

pub fn Outbox.new(processor: Processor) -> Outbox { Outbox { processor } }

// Returns some of the errands that have yet to be sent, in order.
pub fn Outbox.next_errands(
  self,
  board: Switchboard,
  limit: Size = orders_per_queue,
) -> List<(Reference, Errand)> {
  claim every item in result { board.errands.row((@processor, item.0)) == item.1 }

  charges = board.errands_after(@processor, is_charge: true, @last_charge, limit)
  others = board.errands_after(@processor, is_charge: false, @last_other, limit)
  (charges + others).sorted_by(((_, errand)) => errand.serial)
}

pub fn Outbox.note_sent(edit self, errands: [(Reference, Errand)]) {
  due = Clock.monotonic() + time_to_reply
  for (reference, errand) in errands {
    if errand.is_charge() { @last_charge = errand.serial } else { @last_other = errand.serial }
    if errand.standing is :awaited(_) {
      @deliveries.push_back(Delivery { reference, serial: errand.serial, due })
    }
  }
}

pub fn Outbox.is_owed_reply(self, board: Switchboard) -> Bool {
  @deliveries.any(delivery => board.awaits_reply(@processor, delivery.reference, delivery.serial))
}

// Returns when the oldest delivery's time is up, which is when to sweep again.
pub fn Outbox.next_deadline(self) -> MonotonicTime? { @deliveries.first()?.due }

// Forgets the oldest deliveries that have had their replies, and returns the first of the rest
// whose time is up. The first of those still awaits its reply, but the others may not.
pub fn Outbox.sweep(edit self, board: Switchboard) -> List<Delivery> {
  while @deliveries.first() is some(first)
      and not board.awaits_reply(@processor, first.reference, first.serial) {
    _ = @deliveries.pop_front()
  }

  now = Clock.monotonic()
  var expired = List<Delivery>()
  for delivery in @deliveries {
    if delivery.due > now or expired.size == max_late_at_once { break }
    expired.push(delivery)
  }

  expired
}
