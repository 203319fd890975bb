fn route_to(processor: Processor) -> Route { Route { processor, fee: 40, dearest_fee: 70 } }

const january = time.YearMonth { year: 2027, month: 1 }

fn new_gift() -> Gift {
  Gift(Donation { amount: 1000, currency: "USD", token: "tok" }, "ref")
}

// Acorn has refused this gift, and birch has it now.
fn second_attempt() -> Gift {
  var gift = new_gift()
  gift.begin_attempt(route_to("acorn"), january)
  expect gift.record_outcome("acorn", :refused)
  gift.begin_attempt(route_to("birch"), january)
  gift
}

test "a gift's status follows its latest attempt" {
  expect new_gift().status() == :unrouted
  for (outcome, status) in [
    (Outcome.approved, Status.paid(route_to("birch"))),
    (Outcome.declined, Status.declined),
    (Outcome.refused, Status.unrouted),
  ] {
    var gift = second_attempt()
    expect gift.status() == :pending
    expect gift.record_outcome("birch", outcome)
    expect gift.status() == status
  }
}

test "only the worker that has the gift can give its outcome" {
  var gift = second_attempt()
  expect gift.record_outcome("cedar", each(Outcome.all)) fails :missing
  expect not gift.record_outcome("acorn", :refused)
  expect gift == second_attempt()
}

test "an outcome can be repeated, but not changed" {
  (first, second) = (each(Outcome.all), each(Outcome.all))
  var gift = second_attempt()
  expect gift.record_outcome("birch", first)
  expect gift.is_contradicted("birch", second) == (second != first)
  if second == first {
    expect not gift.record_outcome("birch", second)
  } else {
    gift.contradict("birch", second)
  }

  expect gift.attempts[1].outcome == first
}
