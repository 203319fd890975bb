// Limits the connections of pages and staff, so that there's always room for the workers that the
// pages are waiting for.

pub shared port Seats = Hall { reserve, release }
default Seats = Hall {}

// However a connection ends, its seat is freed.
pub unique type Seat { number: Int } cleanup Seats.release(number)

pub type Hall { taken: Set<Int> = Set(), last_number: Int = 0 }

pub fn Hall.reserve(edit self, max_connections: Int) -> Seat? {
  if @taken.size >= max_connections - max_connections / 10 { return none }
  @last_number += 1
  @taken.add(@last_number)
  Seat { number: @last_number }
}

pub fn Hall.release(edit self, number: Int) { @taken.swap_remove(number) }
