// Splits a line into a command and its arguments, and reads the arguments.
import time
import ./fields { Amount, Currency, Message, Word }
import ./gifts { Verdict }
import ./rejection { Rejection }

pub const max_line_size = 4_096

// Returns the line's first word, and the words after it.
pub fn split(line: [u8]) -> (Str, List<Str>) {
  (command, rest) = (line.utf8() else fail Rejection.unknown).cut(' ')
  (command, if rest is some(arguments) { arguments.split(' ').list() } else { [] })
}

// Returns the argument of a command that takes just one.
pub fn only(arguments: [Str]) -> Str {
  [argument] = arguments else fail Rejection.bad
  argument
}

pub fn check_empty(arguments: [Str]) {
  if not arguments.is_empty() { fail Rejection.bad }
}

pub fn word(text: Str) -> Word { Word.of(text) else fail Rejection.bad }

// A page's name is the rest of its line.
pub fn name(words: [Str]) -> Text {
  text = words.join(" ")
  if text.is_empty() { fail Rejection.bad }
  text
}

// A list starts after its last argument, which is optional. Every reference sorts after "".
pub fn cursor(words: [Str]) -> Text {
  match words {
    [] => ""
    [after] if not after.is_empty() => after
    else => fail Rejection.bad
  }
}

// A message is the rest of its line, once that's been cleaned.
pub fn message(words: [Str]) -> Message {
  // No control character or direction mark is passed on.
  claim if succeeds {
    result.chars.all(c => Int(c) is not 0..=0x1F | 0x7F..=0x9F and not is_direction_mark(c))
  }

  var cleaned = ""
  for c in words.join(" ").chars {
    if not is_direction_mark(c) {
      cleaned.push_char(if c == '\t' { ' ' } else { c })
    }
  }

  Message.of(cleaned) else fail Rejection.bad
}

fn is_direction_mark(c: Char) -> Bool {
  Int(c) is 0x061C | 0x200E | 0x200F | 0x202A..=0x202E | 0x2066..=0x2069
}

pub fn currency(text: Str) -> Currency { Currency.of(text) else fail Rejection.bad }

pub fn month(text: Str) -> time.YearMonth { time.YearMonth.parse(text) else fail Rejection.bad }

pub fn number(text: Str) -> Int { text.parse_digits(10) else fail Rejection.bad }

pub fn amount(text: Str) -> Amount { Amount.of(number(text)) else fail Rejection.bad }

pub fn verdict(text: Str) -> Verdict {
  match text {
    "CHARGED" => :charged
    "UNCHARGED" => :uncharged
    else => fail Rejection.bad
  }
}

// Returns the reply to a rejected line, unless the rejection is one that ends the connection. A
// client that sends an unknown command may be speaking another protocol.
pub fn rejection_reply(reason: Rejection) -> Text {
  if reason is :unknown { fail reason }
  "ERR {reason.name}"
}
