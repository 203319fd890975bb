// Proves that a gift's record makes no difference to what other pages and staff are told. Each
// proof makes one request twice, with and without a change to that record. Nothing calls this code.
import time
import ./fields { Message }
import ./gifts { Donation, Gift, GiftKey, Reference }
import ./rates { Rates }
import ./rejection { Rejection }
import ./relay { Quota }
import ./staff
import ./state { State }
import ./switchboard { Switchboard }

// Every request about a gift that pages.stet takes. Add a case for each new one.
pub type Request = give(Quota, Donation, Reference) | answer(number: Int, text: Message) | wait

// A page is told of its own gift as the request has left it, or else why that was rejected.
type Reply = told_of(Gift) | rejected(Rejection)

fn serve(edit state: State, now: Moment, rates: Rates, key: GiftKey, request: Request) -> Gift {
  match request {
    :give(quota, donation, reference) =>
      relay.give(edit state, now, rates, quota, key, donation, reference)
    :answer(number, text) => relay.answer(edit state, now, key, number, text)
    :wait => {}
  }

  state.gift(key)
}

fn reply_to(edit state: State, now: Moment, rates: Rates, key: GiftKey, request: Request) -> Reply {
  :told_of(serve(edit state, now, rates, key, request) catch reason { return :rejected(reason) })
}

fn set_gift(edit state: State, key: GiftKey, gift: Gift?) {
  if gift is some(added) { state.gifts.put(key, added) } else { state.gifts.remove(key) }
}

// Adding, changing or removing another page's gift changes no reply, even one about the same id.
pub fn page_learns_nothing(
  edit state: State,
  now: Moment,
  rates: Rates,
  key: GiftKey,
  request: Request,
  secret_key: GiftKey,
  secret: Gift?,
) -> Bool fails nothing {
  claim result

  if secret_key.0 == key.0 { return true }
  var other = copy state

  // allow(lost-edit): the second State is only for comparing.
  set_gift(edit other, secret_key, secret)
  reply_to(edit state, now, rates, key, request) == reply_to(edit other, now, rates, key, request)
}

// The report shows the totals, and nothing else of any gift.
pub fn report_shows_no_gift(
  edit state: State,
  month: time.YearMonth,
  secret_key: GiftKey,
  secret: Gift?,
) -> Bool fails nothing {
  claim result

  before = staff.report(state, month)
  set_gift(edit state, secret_key, secret)
  staff.report(state, month) == before
}

// **Staff never see a token, a question or an answer.** Gifts that differ only in those look alike.
pub proof fn staff_see_no_secret(key: GiftKey, a: Gift, b: Gift, board: Switchboard) {
  require a.reference == b.reference and a.attempts == b.attempts
  require a.donation.amount == b.donation.amount and a.donation.currency == b.donation.currency
  require a.has_donor_left == b.has_donor_left and a.is_disputed == b.is_disputed
  require a.ended_by == b.ended_by
  require (a.status() is :asking(_, _)) == (b.status() is :asking(_, _))

  claim staff.gift_line(key, a) == staff.gift_line(key, b)
  claim staff.describe(key, a, board) == staff.describe(key, b, board)
  claim if a.attempts.any(attempt => attempt.is_charged()) {
    staff.item_line(a) == staff.item_line(b)
  }
}
