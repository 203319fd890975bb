const direction_marks: List<Text> = [
  "\u{61C}",
  "\u{200E}",
  "\u{200F}",
  "\u{202A}",
  "\u{202B}",
  "\u{202C}",
  "\u{202D}",
  "\u{202E}",
  "\u{2066}",
  "\u{2067}",
  "\u{2068}",
  "\u{2069}",
]

// Reads this text as the end of a line, and returns none if it's rejected.
fn read_message(text: Str) -> Text? {
  line = "ASK {text}"
  (_, words) = split(line.bytes) catch _ { panic("that's UTF-8") }
  message(words) catch :bad { return none }
}

// What this character becomes in a message, or none if it spoils one. The last range is what the
// library uses for bytes that aren't UTF-8.
fn passed_on_as(c: Char) -> Text? {
  match Int(c) {
    _ if direction_marks.has("{c}") => ""
    0x09 => " "
    0x00..=0x1F | 0x7F..=0x9F | 0x2028 | 0x2029 | 0x10FE80..=0x10FEFF => none
    else => "{c}"
  }
}

test "every character in a message is kept, removed, made a space or rejected, as it should be" {
  set_time_limit(120s)
  for code in 0..=0x10FFFF {
    c = Char.of(u32(code)) else continue
    expect read_message("a{c}b") == passed_on_as(c).map(text => "a{text}b")
  }
}

type Piece = letter | hebrew | space | tab | mark(u8) | escape | nearly_all

test "a message is its cleaned text, if that's 1 to 2,000 bytes with no control character" (
  pieces: List<Piece>,
) {
  var sent = "", cleaned = ""
  for piece in pieces {
    (given, kept): (Text, Text) = match piece {
      :letter => ("a", "a")
      :hebrew => ("ק", "ק")
      :space => (" ", " ")
      :tab => ("\t", " ")
      :mark(which) => (direction_marks[Int(which) % direction_marks.size], "")
      :escape => ("\u{1B}", "\u{1B}")
      :nearly_all => ("x".repeat(1_998), "x".repeat(1_998))
    }

    sent.add(given)
    cleaned.add(kept)
  }

  is_good = 1 <= cleaned.size <= 2_000 and not pieces.has(:escape)
  expect read_message(sent) == if is_good { some(cleaned) } else { none }
}
