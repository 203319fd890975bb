// The values that cross the wire. Each one's range is part of its type, so it's checked once, where
// it's read.

pub const max_amount = 100_000_000_000

// Money is counted in the currency's smallest unit, which the comments call cents.
pub type Amount = Int where 1 <= it <= max_amount
pub type Volume = Int where it >= 0
pub type FixedFee = Int where 0 <= it <= max_amount
pub type Fee = Int where 0 <= it <= 2 * max_amount

pub type Currency = Text where is_currency(it), "must be three capital letters"

// A gift's id, or a payment token.
pub type Word = Text where is_word(it), "must be 1 to 256 ASCII characters, with no spaces"

// A processor and its worker have the same name.
pub type Processor = Word

// A verification question, or a donor's answer.
pub type Message = Text where is_message(it)

fn is_currency(text: Str) -> Bool { text.size == 3 and text.bytes.all(c => c is 'A'..='Z') }

fn is_word(text: Str) -> Bool {
  1 <= text.size <= 256 and text.bytes.all(c => c is '!'..='~')
}

// With a control character, such as CR, a message could pass for a second line.
fn is_message(text: Str) -> Bool {
  1 <= text.size <= 2_000 and not text.chars.any(c => c.is_unsafe_to_print())
}
