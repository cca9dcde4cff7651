// The quantities that contracts, certificates and invoices are written in. All of them are exact.
import ./names { has_letter_or_digit }

pub type Name = Text where has_letter_or_digit(it), "can't be blank"

pub type FourPlaces = Decimal(4)
pub type FivePlaces = Decimal(5)

// A percentage as a laboratory or a contract gives it, down to one part per million.
pub type Percent = FourPlaces where 0 <= it <= 100

// As in "1.8%".
pub fn short(percent: Percent) -> Text { "{percent.text().without_trailing_zeros()}%" }

// A percentage that the library works out. Its extra place holds the average of two Percents
// without rounding.
pub type Grade = FivePlaces where 0 <= it <= 100

pub fn to_grade(percent: Percent) -> Grade { FivePlaces.units(percent.units * 10) }

// 100%, counted in a Grade's units.
pub const whole_grade = 10_000_000

pub type Kilograms = Int where it >= 0

pub type Usd = Decimal(2)
pub type Amount = Usd where it >= 0

// A total doesn't fit in 63 bits, counted in kilograms or in cents.
pub data TooLarge {}

pub TooLarge is Shown {
  fn text(self) -> Text { "a weight or an amount is too large to work out" }
}

pub fn to_usd(cents: i128) -> Usd { Usd.units(Int.of(cents) else fail TooLarge {}) }

// Whether `rounded` is the whole number nearest to `numerator / denominator`, with a half rounded
// up. Every rounding in the library is of this kind.
pub spec fn is_rounded(rounded: Int, numerator: Int, denominator: Int) -> Bool {
  -denominator < 2 * (rounded * denominator - numerator) <= denominator
}

// The one number for which `is_rounded` holds.
pub spec fn nearest(numerator: Int, denominator: Int) -> Int {
  claim if denominator > 0 { is_rounded(result, numerator, denominator) }

  if denominator > 0 { (2 * numerator + denominator).floor_div(2 * denominator) } else { 0 }
}

pub proof fn is_nearest(rounded: Int, numerator: Int, denominator: Int) {
  require denominator > 0
  claim is_rounded(rounded, numerator, denominator) == (rounded == nearest(numerator, denominator))
}

pub spec fn fits(number: Int) -> Bool { Int.min_value() <= number <= Int.max_value() }
