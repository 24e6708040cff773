// Converts between the millimeters that people write and the hundredths that the program counts.

type Millimeters = Decimal(2)

pub const one = 100

// No number in a job is further from zero than 100 meters, which keeps the geometry's products
// from overflowing.
pub const largest = 100_000 * one

const digits = ascii_set("0123456789")

// Returns none if the text isn't a number, is written with more than two decimals or is too large.
pub fn read(text: Str) -> Int? {
  claim if result is some(length) { -largest <= length <= largest }

  // The library lets zeros past, but the dot in `1.200` may be meant to mark thousands.
  if text.cut('.').1 is some(decimals) and decimals.skip(0, digits) > 2 { return none }

  length = (try Millimeters.read(text)).units
  if -largest <= length <= largest { length } else { none }
}

pub fn show(length: Int) -> Text { Millimeters.units(length).text().without_trailing_zeros() }

expect read("63.5") == 6350 and read("-0.01") == -1 and read("100000") == largest
expect read(each("", "1.005", "1.200", ".500", "12mm", "100000.01", "-1e9", "nan")) is none
expect show(6350) == "63.5" and show(100_000) == "1000" and show(-1) == "-0.01" and show(0) == "0"
