type Whole = Int where 0 <= it <= 99_999
type Digit = Int where 0 <= it <= 9
type Places = List<Digit> where it.size <= 5

// Any other way of writing a number can stand for a size that the writer didn't mean, such as 1.170
// for 1,170, or a spreadsheet's 8.61E+02 for 860.5.
test "a size is read as it's written if it has up to two places, and otherwise refused" (
  whole: Whole,
  places: Places,
) {
  zeros = each(0..=3)
  exponent = each("", "e0", "e1", "e-2", "E+02")
  digits = places + List.filled(zeros, 0)
  fraction = if digits.is_empty() { "" } else { "." + digits.map(digit => "{digit}").join("") }
  text = "{whole}{fraction}{exponent}"
  if digits.size <= 2 and exponent == "" {
    hundredths = whole * 100 + (digits.get(0) else 0) * 10 + (digits.get(1) else 0)
    expect parse(text).units == hundredths
  } else {
    expect parse(text) fails InvalidLength { .. }
  }
}
