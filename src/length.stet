// Every diameter, wear, cut and limit is an exact number of hundredths of a millimeter, so a wheel
// that's right on a limit is never pushed over it by rounding.

pub type Millimeters = Decimal(2)
pub type Length = Millimeters where it >= 0

pub data InvalidLength { found: Text }

pub InvalidLength is Shown {
  fn text(self) -> Text {
    "expected millimeters, 0 or more with at most two decimal places, but found \"{@found}\""
  }
}

pub fn parse(text: Str) -> Length {
  // `read` would take 1.170, which may mean 1,170, and 8.61E+02, which a spreadsheet has rounded.
  (_, places) = text.cut('.')
  if (places?.size else 0) > 2 or text.has('e') or text.has('E') {
    fail InvalidLength { found: text }
  }

  number = Millimeters.read(text) else fail InvalidLength { found: text }
  Length.of(number) else fail InvalidLength { found: text }
}

expect parse("851.25") == 851.25
expect parse("0") == 0
expect parse("1.50") == 1.5
expect parse(each("1.500", "8.61E+02")) fails InvalidLength { .. }
expect parse(each("", "-0.01", "1.005", "1,5", "5mm", "NaN", "1e30")) fails InvalidLength { .. }
