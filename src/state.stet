// The stored data: its tables, and how to read them.
part state/rules, state/saving, state/queries

import error
import time
import server/listener
import server/rules
import server/saved_state { Tx }
import server/store
import ./departures { Departures }
import ./fields { Currency, Processor }
import ./gifts { Gift, GiftKey, Outcome, Reference }
import ./rejection { Rejection }
import ./safeguards
import ./switchboard { ErrandKey, Switchboard }
import ./totals { Total, TotalKey }

pub data GiftIndexes {
  reference: store.Index<Reference>,
  holder: store.Index<(Processor, Bool, Reference)>,  // The Bool is whether the gift is open.
  open_by_page: store.Index<Text>,
  answer_deadline: store.Index<Moment>,
  in_conflict: store.Index<Reference>,
  statement: store.Index<(time.Date, Currency, Processor, Reference)>,
}

pub GiftIndexes is store.Indexes<GiftKey, Gift> {
  fn add_keys(edit self, key: GiftKey, gift: Gift) {
    @reference.add_unique(gift.reference)
    if gift.holder() is some(processor) { @holder.add((processor, gift.is_open(), gift.reference)) }

    if gift.is_open() { @open_by_page.add(key.0) }
    if gift.answer_deadline() is some(deadline) { @answer_deadline.add(deadline) }
    if gift.attempts.any(attempt => attempt.is_in_conflict) { @in_conflict.add(gift.reference) }
    if totals.share_of(gift) is some(((month, currency, processor), _)) {
      @statement.add((month, currency, processor, gift.reference))
    }
  }
}

// A page's name and a day in UTC. Past days are kept, since the clock may be set back to one.
pub type PageDay = (Text, time.Date)

// A processor has a row from when staff pause it until they resume it.
pub type Pauses = store.Table<Processor, ()>

pub type State {
  pub gifts: store.Table<GiftKey, Gift, store.InMemory, GiftIndexes> = store.Table(),
  pub totals: store.Table<TotalKey, Total> = store.Table(),
  pub gift_counts: store.Table<PageDay, Int> = store.Table(),
  pub pauses: Pauses = store.Table(),
  pub switchboard: Switchboard = Switchboard(),
}

pub State is store.Tables

// `database.state()` is the State after the last change that reached the disk. That will do for the
// gifts, the books and the pauses, and for a worker's connection, which knows if its own worker has
// left. But it shows a worker that has left as connected until another change has been saved, which
// a disk fault can put off. So ask `current_state()` for anything that goes by who is connected,
// such as a doubt. The State that a change is given is always current.
pub const database = saved_state.Database<State>.new()

// Returns the State that's on disk, without the workers that have left since.
pub fn current_state() -> State {
  var state = copy database.state().value
  state.switchboard.disconnect_all(Departures.all())
  state
}
