// Every length is a whole number of ticks, so that the geometry is exact. A tick is a
// ten-thousandth of the job's unit, which is fine enough for a sixteenth of an inch.
import decimal

pub const ticks_per_unit = 10_000

// The largest number in a job. It keeps the product of two lengths inside an Int.
pub const max_units = 10_000

pub table Unit | ticks_per_millimeter: Int {
  mm           | 10_000
  cm           | 1_000
  inch         | 394
}

type Units = Decimal(4)

// Reads a number of units to the nearest tick. Returns none if it isn't a number, or is too large.
pub fn parse_length(text: Str) -> Int? {
  units = try text.to_float()
  max_ticks = max_units * ticks_per_unit
  (units * F64(ticks_per_unit)).round().to_int(-max_ticks, max_ticks)
}

// Returns true if the text is a number that isn't a whole number of ticks. This goes by its digits,
// since a float would lose the last of them.
pub fn is_rounded(text: Str) -> Bool {
  decimal.Unbounded.read(text) is some(number) and number.size().1 > 4
}

// Writes a length exactly, as a number of units.
pub fn length_text(ticks: Int) -> Text { Units.units(ticks).text().without_trailing_zeros() }

// Returns the largest of 1, 2, 5, 10, 20, 50 and so on that's within the limit, or else 1.
pub fn round_number_up_to(limit: Int) -> Int {
  var power = 1
  while power * 10 <= limit { power *= 10 }
  if power * 5 <= limit { power * 5 } else if power * 2 <= limit { power * 2 } else { power }
}

expect parse_length("0.0625") == 625 and parse_length("-3") == -30_000
expect parse_length("12.30000001") == 123_000 and parse_length("10000") == 100_000_000
expect length_text(1_500_000) == "150" and length_text(-2_500) == "-0.25" and length_text(0) == "0"

test "what isn't a length is refused" {
  expect parse_length(each("", "wide", "1,5", "nan", "inf", "1e300", "10000.0001")) is none
}

test "a length reads back as it was written" (number: i32) {
  ticks = Int(number) % (max_units * ticks_per_unit)
  expect parse_length(length_text(ticks)) == ticks
}
