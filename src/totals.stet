// The monthly totals of the gifts that were charged, which decide the tiers and make up the report.
import time
import server/store
import ./fields { Currency, Processor, Volume }
import ./gifts { Gift }
import ./safeguards

// A month is known by its first day.
pub type TotalKey = (time.Date, Currency, Processor)

pub data Total { gifts: Int = 0, volume: Volume = 0, fees: Int = 0, saved: Int = 0 }

pub type Totals = store.Table<TotalKey, Total>

pub fn Total.plus(self, other: Total) -> Total {
  Total {
    gifts: @gifts + other.gifts,
    volume: @volume + other.volume,
    fees: @fees + other.fees,
    saved: @saved + other.saved,
  }
}

pub fn Total.minus(self, other: Total) -> Total {
  Total {
    gifts: @gifts - other.gifts,
    volume: @volume - other.volume,
    fees: @fees - other.fees,
    saved: @saved - other.saved,
  }
}

// Returns what a gift adds to the totals, and where. It counts once, by its last charged attempt.
pub fn share_of(gift: Gift) -> (TotalKey, Total)? {
  claim match safeguards.last_charged(gift) {
    none => result is none
    some(last) => result is some((key, share))
      and key == (last.month.first_day(), gift.donation.currency, last.route.processor)
      and share.gifts == 1
      and share.volume == gift.donation.amount
      and share.fees == last.route.fee
      and share.saved == last.route.dearest_fee - last.route.fee
  }

  attempt = try gift.attempts.last_where(each => each.is_charged())
  route = attempt.route
  share = Total {
    gifts: 1,
    volume: gift.donation.amount,
    fees: route.fee,
    saved: route.dearest_fee - route.fee,
  }

  ((attempt.month.first_day(), gift.donation.currency, route.processor), share)
}

// A gift may already count by another attempt, on another route or in another month.
pub fn recount(edit monthly: Totals, was: Gift, now: Gift) {
  if share_of(was) is some((key, share)) {
    monthly.put(key, (monthly.get(key) else panic("it was counted there")).minus(share))
  }

  if share_of(now) is some((key, share)) {
    monthly.put(key, (monthly.get(key) else Total {}).plus(share))
  }
}
