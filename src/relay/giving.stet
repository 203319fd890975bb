// What a page's lines do: a new gift, and a donor's answer.
part of relay

// This bounds the work of asking about open attempts.
const max_open_gifts_per_page = 10_000

// How many new gifts each page may make in a day.
pub type Quota = Int where it >= 1, "must be at least 1"

// A page may repeat a gift as often as it likes, and only the first time counts.
pub fn give(
  edit state: State,
  now: Moment,
  rates: Rates,
  quota: Quota,
  key: GiftKey,
  donation: Donation,
  new_reference: Reference,
) {
  claim if (old state).gifts.row(key) is some(earlier) {
    identical(state, old state) and succeeds == (earlier.donation == donation)
  }

  // **Quotas.** A new gift is taken unless its own page is at a limit or the relay is stopping, and
  // is routed at once.
  spec made_today = (old state).gift_counts.row((key.0, time.date(now))) else 0
  claim if (old state).gifts.row(key) is none {
    if made_today < quota
        and (old state).gifts.rows_with(it => it.open_by_page, key.0).size() < 10_000 {
      if (old state).switchboard.is_stopping() {
        fails :down and identical(state, old state)
      } else {
        succeeds
      }
    } else {
      fails :busy and identical(state, old state)
    }
  }

  claim if (old state).gifts.row(key) is none and succeeds {
    state.gifts.row(key) is some(gift)
      and gift.donation == donation
      and gift.reference == new_reference
      and is_routed(Gift(donation, new_reference), gift, old state, state, rates, now)
  }

  if state.gifts.get(key) is some(earlier) {
    if earlier.donation != donation { fail Rejection.conflict }
    return
  }

  made = state.gifts_made(key.0, now)
  open = state.gifts.count_by(it => it.open_by_page, key.0)
  if made >= quota or open >= max_open_gifts_per_page { fail Rejection.busy }

  var gift = Gift(donation, new_reference)
  try_next_route(edit state, edit gift, rates, now)
  state.gifts.insert(key, gift)
  state.gift_counts.put((key.0, time.date(now)), made + 1)
}

pub fn answer(edit state: State, now: Moment, key: GiftKey, number: Int, text: Message) {
  claim before Gift.answer(answered, for_number, given) {
    (old state).gifts.row(key) == answered and for_number == number and given == text
  }

  // It changes only the gift that's named, and only if that question is waiting.
  claim every other: GiftKey {
    state.gifts.row(other) == (old state).gifts.row(other)
      or (other == key
        and (old state).gifts.row(key)?.question is some(asked)
        and asked.answer is none
        and asked.page_number == number)
  }

  // An answer that's waited for is saved, and becomes the order of its attempt's errand, if any.
  claim if (old state).gifts.row(key) is some(was)
      and was.question is some(asked)
      and asked.answer is none
      and asked.page_number == number
      and not was.is_time_up(now)
      and was.holder() is some(processor) {
    succeeds
      and state.gifts.row(key)?.question?.answer == text
      and if (old state).switchboard.errands.row((processor, was.reference)) is not none {
        state.switchboard.errands.row((processor, was.reference))?.order
          == :answer(asked.worker_number, text)
      }
  }

  var gift = state.gift(key)
  if gift.is_time_up(now) { fail Rejection.stale }
  if not gift.answer(number, text) { return }

  tell_holder(edit state, gift)
  state.gifts.put(key, gift)
}
