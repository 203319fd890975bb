test "a tenth of the connections are left over, and a seat that's dropped can be taken again" {
  var held = List<Seat>()
  while Seats.reserve(100) is some(seat) { held.push(seat) }
  expect held.size == 90

  _ = held.pop()
  held.push(Seats.reserve(100) else panic("the seat wasn't freed"))
  expect Seats.reserve(100) is none
}
