// The stored data, and the rules that every change to it has to follow.
import error
import server/rules
import server/saved_state { Tx }
import server/store
import ./gifts { Donation, Gift, GiftKey }
import ./rejection { Rejection }

pub type State { pub readonly gifts: store.Table<GiftKey, Gift> = store.Table() }

pub State is store.Tables

pub const database = saved_state.Database<State>.new()

pub State is saved_state.Stored {
  fn rules(_before: State, _after: State, edit _tx: Tx) {}
}

// Makes one change, and returns once it's on disk.
pub fn save(apply: pure fn(edit State, edit Tx) fails Rejection) {
  database.change(
    rules.no_caller(),
    (state, tx) => apply(edit state, edit tx),
  ) catch error.Error(e) {
    Log.line("can't save a change: {e}")
    fail Rejection.down
  }
}

// A page may repeat a gift as often as it likes, and only the first time counts.
pub fn State.give(edit self, key: GiftKey, donation: Donation) {
  if @gifts.get(key) is some(earlier) {
    if earlier.donation != donation { fail Rejection.conflict }
    return
  }

  @gifts.insert(key, Gift(donation))
}
