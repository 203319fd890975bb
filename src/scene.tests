// Helpers for the tests that run the real main on a simulated network, disk and clock.
import server/scenarios { write_bytes }

pub const settings: [Str] = [
  "--listen",
  "127.0.0.1:8090",
  "PAGE_TOKENS=web:secret-token-of-web,kiosk:secret-token-of-kiosk",
]

// Sends a line on the named connection, which stays open, and returns what arrives at once.
pub fn say(connection: Str, line: Str) -> Text { exchange(connection, "{line}\n") }

fn exchange(connection: Str, text: Str) -> Text {
  write_bytes(connection, text, 200ms).bytes().utf8_lossy().trim_end()
}

// Opens a new connection as a page.
pub fn open_page(connection: Str, page: Str = "web") {
  expect say(connection, "PAGE secret-token-of-{page}") == "OK"
}
