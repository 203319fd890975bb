// Limits the connections of pages and staff, so that there's always room for the workers that the
// pages are waiting for, and for the staff who may have to pause one.

const seats_kept_for_staff = 5

pub shared port Seats = Hall { reserve, release }
default Seats = Hall {}

// However a connection ends, its seat is freed.
pub unique type Seat { number: Int } cleanup Seats.release(number)

pub type Role = page | staff

pub type Hall { pages: Set<Int> = Set(), staff: Set<Int> = Set(), last_number: Int = 0 }

pub fn Hall.reserve(edit self, role: Role, max_connections: Int) -> Seat? {
  seats = max_connections - max_connections / 10
  if @pages.size + @staff.size >= seats { return none }
  if role is :page and @pages.size >= seats - seats_kept_for_staff { return none }
  @last_number += 1
  edit taken = if role is :page { @pages } else { @staff }
  taken.add(@last_number)
  Seat { number: @last_number }
}

pub fn Hall.release(edit self, number: Int) {
  @pages.swap_remove(number)
  @staff.swap_remove(number)
}
