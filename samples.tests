// Floats and numbers for tests to try.

import big { Integer }
import ./model { model_text, units_of, units_of_product }

pub const infinity = F64.infinity()
pub const largest = F64.max_value()
pub const smallest = F64.from_bits(1)
const normal = F64.smallest_normal()

// Floats where the gap to the next one changes, and the ends of the range.
pub const edges = [0.0, smallest, normal - smallest, normal, 1.0, 2.0 - F64.epsilon(), largest]

// Returns where rounding changes near a float: at it, halfway to the next one and at that one.
pub fn marks_after(x: F64) -> List<Integer> {
  gap = if x == largest { F64(1).ldexp(971) } else { x.nextafter(largest) - x }
  List.filled_by(3, halves => units_of(x).add(units_of(gap).shr(1).mul_int(halves)))
}

// A few exponents, so that terms often overlap and cancel, at both ends of the range and between.
type Band = subnormal | tiny | small | ordinary | large | huge

// A finite float, for generated tests.
pub type Sample { is_negative: Bool, band: Band, offset: u8, fraction: u64 }

pub fn Sample.float(self) -> F64 {
  offset = u64(@offset % 64)
  exponent = match @band {
    :subnormal => 0
    :tiny => 1 + offset
    :small => 460 + offset
    :ordinary => 1000 + offset
    :large => 1500 + offset
    :huge => 2046 - offset
  }

  F64.from_bits((u64(@is_negative) << 63) | (exponent << 52) | (@fraction % (1 << 52)))
}

// A call on a total, for generated tests.
pub type Step =
  | add(Sample)
  | subtract(Sample)
  | add_product(Sample, Sample)
  | subtract_product(Sample, Sample)

pub fn model_after(steps: [Step]) -> Integer {
  var units = Integer.from_int(0)
  for step in steps {
    units = match step {
      :add(x) => units.add(units_of(x.float()))
      :subtract(x) => units.sub(units_of(x.float()))
      :add_product(a, b) => units.add(units_of_product(a.float(), b.float()))
      :subtract_product(a, b) => units.sub(units_of_product(a.float(), b.float()))
    }
  }

  units
}

// A total with digits below one unit, for generated tests. It's a total of floats and products,
// plus digits / 2^places units.
pub data Fine { steps: List<Step>, digits: i16, places: u8 }

// The model counts these in units of 2^-2404.
pub const fine_places = 256

pub fn Fine.model(self) -> Integer {
  model_after(@steps).shl(fine_places).add(Integer.from_int(@digits).shl(fine_places - @places))
}

// Its text, with a point and that many spare zeros at the end.
pub fn Fine.padded_text(self, zeros: Size) -> Text {
  written = model_text(@model(), fine_places)
  (if written.has('.') { written } else { "{written}.0" }) + "0".repeat(zeros)
}
