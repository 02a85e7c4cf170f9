// Floats for generated tests.

// A few exponents, so that terms often overlap and cancel, at both ends of the range and between.
type Band = subnormal | tiny | small | ordinary | large | huge

pub type Sample { is_negative: Bool, band: Band, offset: u8, fraction: u64 }

pub fn Sample.float(self) -> F64 {
  offset = u64(@offset % 64)
  exponent = match @band {
    :subnormal => 0
    :tiny => 1 + offset
    :small => 460 + offset
    :ordinary => 1000 + offset
    :large => 1500 + offset
    :huge => 2046 - offset
  }

  F64.from_bits((u64(@is_negative) << 63) | (exponent << 52) | (@fraction % (1 << 52)))
}
