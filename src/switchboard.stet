// Which workers are connected, and what each is to be told. None of this is saved, since a restart
// ends every connection.
import server/store
import ./fields { Message, Processor }
import ./gifts { Donation, Reference }

// Tells one connection of a worker from its earlier and later ones.
pub type Session = distinct Text

pub type Order = charge(Donation) | check | answer(number: Int, text: Message) | cancel

// How long after a reply a worker is asked again, and how often while it's silent.
const reminder_interval = 10s

pub type Standing =
  | awaited(since: Int)  // The worker owes a reply, from the order with this serial on.
  | overdue              // The worker owes a reply, and gets no new gifts until it gives one.
  | heard                // The worker has replied, but not with an outcome.

// An errand is the latest order about one attempt. Serials count up within a session, so that
// its connection can send each order once. Another order follows when it falls due, unless a reply
// is awaited, whose time its connection keeps.
pub data Errand { order: Order, serial: Int, standing: Standing, due: MonotonicTime }

pub fn Errand.is_charge(self) -> Bool { @order is :charge(_) }

data Link { session: Session, last_serial: Int = 0 }

pub type ErrandKey = (Processor, Reference)

data ErrandIndexes {
  charges: store.Index<(Processor, Int)>,  // Each errand is in one of these two, by its serial.
  others: store.Index<(Processor, Int)>,
  due: store.Index<Int>,
  overdue: store.Index<Processor>,
}

ErrandIndexes is store.Indexes<ErrandKey, Errand> {
  fn add_keys(edit self, key: ErrandKey, errand: Errand) {
    place = (key.0, errand.serial)
    if errand.is_charge() { @charges.add(place) } else { @others.add(place) }
    if errand.standing is not :awaited(_) { @due.add(time_key(errand.due)) }
    if errand.standing is :overdue { @overdue.add(key.0) }
  }
}

fn time_key(time: MonotonicTime) -> Int { (time - MonotonicTime.distant_past()).ms() }

pub type Switchboard {
  links: store.Table<Processor, Link, store.Unsaved> = store.Table(),
  pub readonly errands: store.Table<ErrandKey, Errand, store.Unsaved, ErrandIndexes> =
    store.Table(),

  // This has one row once the relay is stopping. It's a table, since other fields are saved.
  stops: store.Table<Int, (), store.Unsaved> = store.Table(),
}

pub Switchboard is store.Tables

pub fn Switchboard.new() -> Switchboard { Switchboard {} }

// ## Connections

// From now on, who's connected says nothing about which routes there are.
pub fn Switchboard.stop(edit self) {
  claim @is_stopping() and identical(self, Switchboard { ..old self, stops: @stops })

  if not @is_stopping() { @stops.put(0, ()) }
}

pub fn Switchboard.is_stopping(self) -> Bool { @stops.has(0) }

// A new session replaces the worker's last, which may be dead without anyone knowing. It doesn't
// inherit the errands, because nobody can say which of those the worker received.
pub fn Switchboard.connect(edit self, processor: Processor, session: Session) {
  claim @is_connected(processor) and not @is_silent(processor)
  claim every key: ErrandKey {
    if key.0 == processor { @errands.row(key) is none }
  }

  claim @leaves_others_alone(old self, processor)

  @drop_errands(processor)
  @links.put(processor, Link { session })
}

pub fn Switchboard.disconnect(edit self, processor: Processor, session: Session) {
  // The end of a session that has been replaced changes nothing.
  claim if (old self).is_current(processor, session) {
    not @is_connected(processor)
  } else {
    identical(self, old self)
  }

  claim @leaves_others_alone(old self, processor)

  if not @is_current(processor, session) { return }
  @drop_errands(processor)
  @links.remove(processor)
}

pub fn Switchboard.disconnect_all(edit self, ended: Map<Session, Processor>) {
  claim every session, processor in ended { not @is_current(processor, session) }
  claim if (old self).has_serials_in_use() { @has_serials_in_use() }
  claim @only_drops(old self)

  for session, processor in ended { @disconnect(processor, session) }
}

spec fn Switchboard.only_drops(self, before: Switchboard) -> Bool {
  (every worker: Processor {
    @links.row(worker) is none or @links.row(worker) == before.links.row(worker)
  })
    and every key: ErrandKey {
      @errands.row(key) is none or @errands.row(key) == before.errands.row(key)
    }
}

fn Switchboard.drop_errands(edit self, processor: Processor) {
  claim identical(@links, old @links)
  claim every key: ErrandKey {
    @errands.row(key) == if key.0 == processor { none } else { (old @errands).row(key) }
  }

  keys = @errands.all().under(processor).keys()
  for done, dropped in keys {
    invariant every key: ErrandKey {
      @errands.row(key) == if keys[..done].has(key) { none } else { (old @errands).row(key) }
    }

    @errands.remove(dropped)
  }
}

spec fn Switchboard.leaves_others_alone(self, before: Switchboard, processor: Processor) -> Bool {
  (every other: Processor {
    other == processor or @links.row(other) == before.links.row(other)
  })
    and every key: ErrandKey {
      key.0 == processor or @errands.row(key) == before.errands.row(key)
    }
}

pub fn Switchboard.is_current(self, processor: Processor, session: Session) -> Bool {
  @links.get(processor)?.session == session
}

// Whether the worker can be given a new gift.
pub fn Switchboard.is_ready(self, processor: Processor) -> Bool {
  claim result == (@is_connected(processor) and not @is_silent(processor))

  @links.has(processor) and @errands.count_by(it => it.overdue, processor) == 0
}

pub spec fn Switchboard.is_connected(self, processor: Processor) -> Bool {
  @links.row(processor) is not none
}

pub spec fn Switchboard.is_silent(self, processor: Processor) -> Bool {
  any key: ErrandKey {
    key.0 == processor and @errands.row(key)?.standing is some(:overdue)
  }
}

// ## Orders

// Every errand belongs to a session, and the next serial there is higher than its own.
pub spec fn Switchboard.has_serials_in_use(self) -> Bool {
  every key: ErrandKey {
    if @errands.row(key) is some(errand) {
      @links.row(key.0) is some(link) and errand.serial <= link.last_serial
    }
  }
}

pub fn Switchboard.order(
  edit self,
  processor: Processor,
  reference: Reference,
  order: Order,
  is_overdue: Bool = false,
) {
  // No order gives a worker more time for a reply that it owes, or ends its silence.
  claim every key: ErrandKey {
    if (old @errands).row(key) is some(was) and was.standing is not :heard {
      @errands.row(key) is some(now) and (now.standing is :overdue or now.standing == was.standing)
    }
  }

  var link = @links.get(processor) else panic("only a connected worker is given orders")
  link.last_serial += 1
  standing = match @errands.get((processor, reference)) {
    _ if is_overdue => Standing.overdue
    some(owed) if owed.standing is not :heard => owed.standing
    else => Standing.awaited(link.last_serial)
  }

  due = Clock.monotonic() + reminder_interval
  @errands.put((processor, reference), Errand { order, serial: link.last_serial, standing, due })
  @links.put(processor, link)
}

// The order is kept, since the reply may be to an earlier one, and this one may not be sent yet.
pub fn Switchboard.note_reply(edit self, processor: Processor, reference: Reference) {
  due = Clock.monotonic() + reminder_interval
  _ = @errands.update((processor, reference), errand => {
    errand.standing = :heard
    errand.due = due
  })
}

pub fn Switchboard.finish(edit self, processor: Processor, reference: Reference) {
  claim @errands.row((processor, reference)) is none
  claim every other: Processor {
    @is_connected(other) == (old self).is_connected(other)
      and (other == processor or @is_silent(other) == (old self).is_silent(other))
  }

  @errands.remove((processor, reference))
}

// Whether the worker has yet to reply to the order with this serial, and isn't silent about it.
pub fn Switchboard.awaits_reply(
  self,
  processor: Processor,
  reference: Reference,
  serial: Int,
) -> Bool {
  @errands.get((processor, reference))?.standing is some(:awaited(since)) and since <= serial
}

// Returns the worker's errands after this serial that are to charge, or the others, in order.
pub fn Switchboard.errands_after(
  self,
  processor: Processor,
  is_charge: Bool,
  serial: Int,
  limit: Size,
) -> List<(Reference, Errand)> {
  claim every item in result {
    @errands.row((processor, item.0)) == item.1 and item.1.serial > serial
  }

  queue = if is_charge {
    @errands.all_by(it => it.charges)
  } else {
    @errands.all_by(it => it.others)
  }

  queue.under(processor)
    .after((processor, serial))
    .limit(limit)
    .to_list()
    .map(((key, errand)) => (key.1, errand))
}

pub fn Switchboard.due_errands(self, limit: Size) -> List<(ErrandKey, Errand)> {
  @errands.all_by(it => it.due).through(time_key(Clock.monotonic())).limit(limit).to_list()
}

pub fn Switchboard.has_due_errands(self) -> Bool { not @due_errands(1).is_empty() }
