// Reads a worker's lines, as many at once as have arrived.
import tasks
import server/listener
import ../rejection { Rejection }
import ../state { database }
import ../switchboard { Switchboard }
import ../wire
import ./protocol
import ./shift { Shift }

// This is more than a turn's orders, so that their replies can't pile up.
const max_lines_at_once = 500

// Waits for a line, unless there's news or a reply falls due first, and returns those that have
// arrived. It stops after an unknown command, since that ends the connection.
pub fn read_lines(edit connection: listener.Connection, edit shift: Shift) -> List<List<u8>> {
  claim if succeeds {
    every line in result {
      listener.Connection.read_line_or returned some(line)
        or listener.Connection.read_line returned line
    }
  }

  var lines = List<List<u8>>()
  if await_line(edit connection, shift) is some(first) { lines.push(first) }
  while lines.size < max_lines_at_once
      and (lines.is_empty() or protocol.subject(lines[lines.size - 1]) is not none) {
    if not has_whole_line(connection) { shift.poll(edit connection) }
    if not has_whole_line(connection) { break }
    lines.push(connection.read_line(wire.max_line_size))
  }

  lines
}

fn has_whole_line(connection: listener.Connection) -> Bool {
  connection.buffered().first_items(wire.max_line_size).has('\n')
}

fn await_line(edit connection: listener.Connection, shift: Shift) -> List<u8>? {
  news = database.watch(state => has_news(state.switchboard, shift)) catch _ { fail Rejection.down }
  due = shift.outbox.next_deadline() else Clock.monotonic() + forever
  tasks.cancel_when(
    () => connection.read_line_or(
      wire.max_line_size,
      news.key,
      () => news.is_due() or Clock.monotonic() >= due,
    ),
    () => {
      if tasks.sleep(due - Clock.monotonic()) is :woke { news.key.wake_all() }
      _ = tasks.sleep(forever)
    },
  )
}

// Whether this session has orders to send, or has been replaced.
fn has_news(board: Switchboard, shift: Shift) -> Bool {
  if shift.has_left { return false }
  not board.is_current(shift.processor, shift.session)
    or not shift.outbox.next_errands(board, 1).is_empty()
}

// Whether these lines filled a turn, and weren't just a flood of pings or bad lines.
pub fn may_have_more_reports(lines: [List<u8>], rejections: [Rejection?]) -> Bool {
  lines.size == max_lines_at_once
    and any at, line in lines { rejections[at] is none and line != "PING".bytes }
}
