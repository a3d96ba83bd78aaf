// Names and measurements. A range is part of its type, so it's checked once, where the value is
// read from a request or from the disk.
//
// The protocol says "level" for three things, and the code has a name for each. A reference has a
// surveyed height, a marker has an elevation in each round, and an alert has a threshold.

// Every height is exact to a hundredth of a millimeter, so sums of them never round.
pub type Mm = Decimal(2)
pub type Height = Mm where -10_000_000 <= it <= 10_000_000
pub type Offset = Mm where -20_000_000 <= it <= 20_000_000     // One height minus another.
pub type Elevation = Mm where -30_000_000 <= it <= 30_000_000  // A reading minus the shift.
pub type Limit = Mm where 0 <= it <= 10_000
pub type Tolerance = Mm where 0 <= it <= 1_000

pub type Meters = Decimal(2)
pub type Distance = Meters where 0 <= it <= 10_000

pub type Days = Int where 1 <= it <= 365

pub type Name = Text where is_name(it)

fn is_name(text: Str) -> Bool {
  1 <= text.size <= 32
    and text.bytes[0] is 'a'..='z' | 'A'..='Z' | '0'..='9'
    and text.bytes.all(c => c is 'a'..='z' | 'A'..='Z' | '0'..='9' | '-' | '_' | '.')
}

// Returns `value * numerator / denominator`, rounded away from zero, so that rounding can't bring
// a figure back within its limit.
pub fn scale_up(value: Mm, numerator: Size, denominator: Int) -> Mm {
  require denominator > 0
  claim every limit: Mm {
    (result.abs() > limit) == (value.units.abs() * numerator > limit.units * denominator)
  }

  value.mul_div(numerator, denominator, :up) else panic("heights are far too small to overflow")
}
