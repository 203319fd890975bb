// The monthly totals of the gifts that were charged, which decide the tiers and make up the report.
import time
import server/store
import ./fields { Currency, Processor, Volume }
import ./gifts { Gift }

// A month is known by its first day.
pub type TotalKey = (time.Date, Currency, Processor)

pub data Total { gifts: Int = 0, volume: Volume = 0, fees: Int = 0, saved: Int = 0 }

pub type Totals = store.Table<TotalKey, Total>

pub fn Total.plus(self, other: Total) -> Total {
  Total {
    gifts: @gifts + other.gifts,
    volume: @volume + other.volume,
    fees: @fees + other.fees,
    saved: @saved + other.saved,
  }
}

pub fn Total.minus(self, other: Total) -> Total {
  Total {
    gifts: @gifts - other.gifts,
    volume: @volume - other.volume,
    fees: @fees - other.fees,
    saved: @saved - other.saved,
  }
}

// Returns what a gift adds to the totals, and where. It counts once, by its last charged attempt.
pub fn share_of(gift: Gift) -> (TotalKey, Total)? {
  attempt = try gift.attempts.last_where(each => each.is_charged())
  route = attempt.route
  share = Total {
    gifts: 1,
    volume: gift.donation.amount,
    fees: route.fee,
    saved: route.dearest_fee - route.fee,
  }

  ((attempt.month.first_day(), gift.donation.currency, route.processor), share)
}
