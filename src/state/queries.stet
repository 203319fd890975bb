// Looks things up in a State.
part of state

pub fn State.gift(self, key: GiftKey) -> Gift { @gifts.get(key) else fail Rejection.missing }

pub fn State.gift_with_reference(self, reference: Reference) -> (GiftKey, Gift) {
  @gifts.find(it => it.reference, reference) else fail Rejection.missing
}

pub fn State.is_contradicted(
  self,
  processor: Processor,
  reference: Reference,
  outcome: Outcome,
) -> Bool {
  (_, gift) = @gifts.find(it => it.reference, reference) else return false
  gift.is_contradicted(processor, outcome) or gift.is_finding_contradicted(processor, outcome)
}

pub fn State.gifts_held_by(self, processor: Processor) -> List<Gift> {
  claim every gift in result { gift.holder() == processor }
  claim every gift in result {
    any key: GiftKey { @gifts.row(key) == gift }
  }

  @gifts.all_by(it => it.holder).under(processor).values()
}

pub fn State.gifts_open_at(self, processor: Processor) -> List<GiftKey> {
  claim every key in result {
    @gifts.row(key) is some(gift) and gift.holder() == processor and gift.is_open()
  }

  claim every key: GiftKey {
    if @gifts.row(key) is some(gift) and gift.holder() == processor and gift.is_open() {
      result.has(key)
    }
  }

  @gifts.all_by(it => it.holder).under((processor, true)).keys()
}

pub fn State.gifts_with_late_donors(self, now: Moment) -> List<GiftKey> {
  @gifts.all_by(it => it.answer_deadline).through(now).keys()
}

// Returns the first gifts after this reference that count toward this total.
pub fn State.gifts_counted_in(self, key: TotalKey, after: Str, limit: Size) -> List<Gift> {
  claim every gift in result { totals.share_of(gift) is not none }

  (month, currency, processor) = key
  counted = @gifts.all_by(it => it.statement).under(key)
  counted.after((month, currency, processor, after)).limit(limit).values()
}

// Returns how many new gifts the page has made on this moment's day.
pub fn State.gifts_made(self, page: Str, now: Moment) -> Int {
  @gift_counts.get((page, time.date(now))) else 0
}
