import random

test "a tenth of the connections are left over, and a seat that's dropped can be taken again" {
  var held = List<Seat>()
  while Seats.reserve(:staff, 100) is some(seat) { held.push(seat) }
  expect held.size == 90

  _ = held.pop()
  held.push(Seats.reserve(:staff, 100) else panic("the seat wasn't freed"))
  expect Seats.reserve(:staff, 100) is none
}

test "whoever comes and goes, there's room for five staff, and a tenth is left for workers" (
  seed: u64,
) {
  var rng = random.new(seed), held = List<(Role, Seat)>()
  max_connections = 10 * (1 + rng.below(5))
  seats = max_connections * 9 / 10
  for _ in 0..300 {
    if not held.is_empty() and rng.below(4) == 0 { _ = held.swap_remove(rng.below(held.size)) }
    role = if rng.below(8) == 0 { Role.staff } else { Role.page }
    staff = held.count(seated => seated.0 is :staff)
    if Seats.reserve(role, max_connections) is some(seat) {
      held.push((role, seat))
      expect held.size <= seats
    } else if role is :staff {
      expect staff >= 5 and held.size == seats
    } else {
      expect held.size + max(5 - staff, 0) == seats
    }
  }
}
