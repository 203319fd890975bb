// Estimates whether there's memory for another gift.
import server/config
import ./state { State }

// The most that an open gift can come to need: the longest question and answer, its orders, their
// copies while its worker signs in, and a page's connection.
const room_per_open_gift = 32 << 10

// The store counts only what gifts use now, so it would let new ones take what the open ones need.
pub fn has_room_for_new_gift(state: State) -> Bool {
  config.has_memory_for_growth(
    state.gifts.all_by(it => it.open_by_page).count() * room_per_open_gift
  )
}
