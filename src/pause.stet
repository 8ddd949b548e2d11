// The word `+N`, which asks for N milliseconds of silence.
import ./stream { codes_per_byte }
import ./wav { SampleRate }

pub type Milliseconds = Int where 1 <= it <= 60_000

// Returns none if the word isn't a pause.
pub fn parse(word: Str) -> Milliseconds? {
  claim every n in 1..=60_000 { (result == n) == (word == "+{n}") }

  digits = try word.strip_prefix("+")
  proof one_decimal(digits.bytes)
  if digits.starts_with("0") { return none }
  Milliseconds.of(try digits.parse_digits(10))
}

pub fn byte_count(length: Milliseconds, rate: SampleRate) -> Size {
  claim 4000 * (result - 1) < length * rate <= 4000 * result

  (length * rate).ceil_div(1000 * codes_per_byte)
}

expect parse("+1") == 1 and parse("+60000") == 60_000
expect parse(each("", "+", "5", "+0", "+05", "+60001", "++5", "+-5", "+5s", "+1.5", "+５")) is none
expect parse("+99999999999999999999") is none
expect byte_count(1, 10_000) == 3 and byte_count(2, 10_000) == 5 and byte_count(1, 1) == 1
