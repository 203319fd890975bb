import ./gifts { Donation }
import ./switchboard { Session }

test "a new gift doesn't wait for a long queue of cancellations, and each order is sent once" {
  var board = Switchboard(), outbox = Outbox("birch"), writes = List<List<Reference>>()
  board.connect("birch", Session("b"))
  for gift in 0..500 { board.order("birch", "old{gift}", :cancel) }
  board.order("birch", "new", :charge(Donation { amount: 1000, currency: "USD", token: "t" }))
  for _ in 0..4 {
    errands = outbox.next_errands(board)
    outbox.note_sent(errands)
    writes.push(errands.map(((reference, _)) => reference))
  }

  expect writes[0].last() == "new" and writes[3].is_empty()
  expect writes.flat_map(each => each).filter(each => each != "new")
    == List.filled_by(500, gift => "old{gift}")
}
