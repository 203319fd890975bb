fn references(board: Switchboard, processor: Processor, after: Int = 0) -> List<Reference> {
  board.errands_after(processor, is_charge: false, after, 10).map(((reference, _)) => reference)
}

fn connected_board() -> Switchboard {
  var board = Switchboard()
  board.connect("acorn", Session("first"))
  board.connect("birch", Session("other"))
  board.order("acorn", "z", :check)
  board.order("birch", "y", :check)
  board.order("acorn", "x", :check)
  board
}

test "a worker gets its own orders, in the order that they were given" {
  var board = connected_board()
  expect references(board, "acorn") == ["z", "x"]
  expect references(board, "acorn", after: 1) == ["x"]

  board.order("acorn", "z", :check)
  expect references(board, "acorn") == ["x", "z"]
  board.finish("acorn", "x")
  expect references(board, "acorn") == ["z"]
}

test "a new session inherits no orders, and outlives the end of the old one" {
  var board = connected_board()
  board.connect("acorn", Session("second"))
  expect references(board, "acorn") == []
  expect references(board, "birch") == ["y"]

  board.disconnect("acorn", Session("first"))
  expect board.is_ready("acorn")
  board.disconnect("acorn", Session("second"))
  expect not board.is_ready("acorn")
}
