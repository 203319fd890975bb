// Which workers are connected, and what each is to be told. None of this is saved, since a restart
// ends every connection.
import server/store
import ./fields { Processor }
import ./gifts { Donation, Reference }

// Tells one connection of a worker from its earlier and later ones.
pub type Session = distinct Text

pub type Order = charge(Donation) | check

// An errand is the latest order about one open attempt. Serials count up within a session, so that
// its connection can send each order once.
pub data Errand { order: Order, serial: Int }

data Link { session: Session, last_serial: Int = 0 }

type ErrandKey = (Processor, Reference)

data ErrandIndexes { serial: store.Index<(Processor, Int)> }

ErrandIndexes is store.Indexes<ErrandKey, Errand> {
  fn add_keys(edit self, key: ErrandKey, errand: Errand) { @serial.add((key.0, errand.serial)) }
}

pub type Switchboard {
  links: store.Table<Processor, Link, store.Unsaved> = store.Table(),
  pub readonly errands: store.Table<ErrandKey, Errand, store.Unsaved, ErrandIndexes> =
    store.Table(),
}

pub Switchboard is store.Tables

pub fn Switchboard.new() -> Switchboard { Switchboard {} }

// ## Connections

// A new session replaces the worker's last, which may be dead without anyone knowing. It doesn't
// inherit the errands, because nobody can say which of those the worker received.
pub fn Switchboard.connect(edit self, processor: Processor, session: Session) {
  @drop_errands(processor)
  @links.put(processor, Link { session })
}

pub fn Switchboard.disconnect(edit self, processor: Processor, session: Session) {
  if not @is_current(processor, session) { return }
  @drop_errands(processor)
  @links.remove(processor)
}

fn Switchboard.drop_errands(edit self, processor: Processor) {
  for key in @errands.all().under(processor).keys() { @errands.remove(key) }
}

pub fn Switchboard.is_current(self, processor: Processor, session: Session) -> Bool {
  @links.get(processor)?.session == session
}

// Whether the worker can be given a new gift.
pub fn Switchboard.is_ready(self, processor: Processor) -> Bool { @links.has(processor) }

// ## Orders

pub fn Switchboard.order(edit self, processor: Processor, reference: Reference, order: Order) {
  var link = @links.get(processor) else panic("only a connected worker is given orders")
  link.last_serial += 1
  @errands.put((processor, reference), Errand { order, serial: link.last_serial })
  @links.put(processor, link)
}

pub fn Switchboard.finish(edit self, processor: Processor, reference: Reference) {
  @errands.remove((processor, reference))
}

// Whether this session has orders to send after this serial, or has been replaced.
pub fn Switchboard.has_news(self, processor: Processor, session: Session, serial: Int) -> Bool {
  not @is_current(processor, session) or not @errands_after(processor, serial, 1).is_empty()
}

// Returns the worker's errands after this serial, in order.
pub fn Switchboard.errands_after(
  self,
  processor: Processor,
  serial: Int,
  limit: Size,
) -> List<(Reference, Errand)> {
  @errands
    .all_by(it => it.serial)
    .under(processor)
    .after((processor, serial))
    .limit(limit)
    .to_list()
    .map(((key, errand)) => (key.1, errand))
}
