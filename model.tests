// A slow and plain version of the package's arithmetic, on big integers. It calls none of the
// package's code, and knows nothing of a float's fields.

import big { Integer }

// The model counts in units of 2^-2148.
pub fn units_of(x: F64) -> Integer {
  (fraction, exponent) = x.frexp()
  whole = Integer.from_float(fraction.ldexp(53)) else panic("the model only takes finite floats")
  whole.shl(2148 + exponent - 53)
}

pub fn units_of_product(a: F64, b: F64) -> Integer { units_of(a).mul(units_of(b)).shr(2148) }

// Writes the number in binary, and turns each digit after the first `count` into a zero.
pub fn leading_digits(number: Integer, count: Size) -> Integer {
  digits = number.magnitude.to_radix(2)
  kept = digits.first_bytes(count).pad_end(digits.size, '0')
  size = Integer.parse_radix(kept, 2, kept.size) else panic("those are binary digits")
  if number.negative { size.neg() } else { size }
}

// Spells out numerator / 2^places units, where the places are a multiple of four.
pub fn model_text(numerator: Integer, places: Size) -> Text {
  point = 2148 + places
  sign = if numerator.negative { "-" } else { "" }
  before_point = numerator.magnitude.shr(point).to_radix(16)
  fraction = numerator.magnitude.low_bits(point).to_radix(16).pad_start(point / 4, '0')
  "{sign}0x{before_point}.{fraction.trim_end_chars("0")}".trim_suffix(".")
}

// Returns the bits of the rounded float, or none if it's too large.
pub fn rounded_bits(units: Integer, direction: Round) -> u64? {
  search(units.negative, direction, mark => units.abs().compare(mark))
}

// The same for numerator / denominator units. The model never divides.
pub fn quotient_bits(numerator: Integer, denominator: Integer, direction: Round) -> u64? {
  is_negative = numerator.sign() * denominator.sign() < 0
  search(is_negative, direction, mark => numerator.abs().compare(mark.mul(denominator.abs())))
}

// The same for the root of numerator / denominator squared units. The model never takes a root.
pub fn root_bits(numerator: Integer, denominator: Integer, direction: Round) -> u64? {
  search(false, direction, mark => numerator.compare(mark.mul(mark).mul(denominator)))
}

// Rounds a number that's only known by how its size compares with any whole number of units.
fn search(is_negative: Bool, direction: Round, versus: fn(Integer) -> Int) -> u64? {
  if versus(units_or_limit(F64.infinity())) >= 0 { return none }

  // Positive floats are in the order of their bits, so a search finds the two on either side.
  count = Int(F64.infinity().bits())
  beyond = count.partition_point(bits => versus(units_of(F64.from_bits(u64(bits)))) >= 0)
  inner = F64.from_bits(u64(beyond - 1))
  outer = if versus(units_of(inner)) == 0 { inner } else { F64.from_bits(u64(beyond)) }

  versus_middle = versus(units_of(inner).add(units_or_limit(outer)).shr(1))
  chosen = match direction {
    :up => outer
    :down => inner
    :ceiling => if is_negative { inner } else { outer }
    :floor => if is_negative { outer } else { inner }
    :half_up => if versus_middle >= 0 { outer } else { inner }
    :half_down => if versus_middle > 0 { outer } else { inner }
    :half_even if versus_middle == 0 => if inner.bits() % 2 == 0 { inner } else { outer }
    :half_even => if versus_middle > 0 { outer } else { inner }
  }

  if not chosen.is_finite() { return none }
  (if is_negative { -chosen } else { chosen }).bits()
}

// Infinity stands for 2^1024, which would be the next float if exponents had no limit.
fn units_or_limit(x: F64) -> Integer {
  if x.is_finite() { units_of(x) } else { Integer.from_int(1).shl(2148 + 1024) }
}
