// The rates that the tests share. Birch is cheapest for small gifts, and acorn for large ones,
// until birch has taken $1,000 in a month. Only cedar takes euros.
import json
import ./rates { Rates }

pub const rates_json: [u8] = embed "../sample-rates.json"

// The daily quota for tests that aren't about it.
pub const quota = 50_000

pub fn parsed_rates() -> Rates {
  json.decode_strict<Rates>(rates_json) catch _ { panic("bad rates") }
}
