import ./model { units_of }

expect format(units_of(0.0)) == "0x0"
expect format(units_of(256.0)) == "0x100"
expect format(units_of(-0.001953125)) == "-0x0.008"
expect format(units_of(0.1)) == "0x0.1999999999999a"
expect format(Integer.from_int(1)) == "0x0.{"0".repeat(536)}1"

expect parse("0x01F.80") == units_of(31.5)
expect parse("0xA.{"0".repeat(537)}") == units_of(10.0)
expect parse("-0x0") == units_of(0.0)

test "a number reads back" (digits: Int, place: u16, low: Int) {
  units = Integer.from_int(digits).shl(place % 5000).add_int(low)
  expect parse(format(units)) == units
}

test "malformed text is refused" {
  text =
    each("", "-", "1", "0x", "0x.8", "0x1.", "0x1.2.3", "--0x1", "0x-1", "0x1p4", " 0x1", "0xé")
  expect parse(text) is none
}

test "a digit too small for a total is refused, and not dropped" {
  expect parse("0x0.{"0".repeat(537)}1") is none
}

test "whatever is read can be written and read again" (text: Text) {
  if parse("0x{text}") is some(units) { expect parse(format(units)) == units }
}

// The claims allow extra zeros and capitals. This pins the one spelling that machines exchange.
test "a number is written in lower case, with no zeros to spare" (
  digits: Int,
  place: u16,
  low: Int,
) {
  units = Integer.from_int(digits).shl(place % 5000).add_int(low)
  sign = if units.negative { "-" } else { "" }
  whole = units.magnitude.shr(2148).to_radix(16)
  fraction = units.magnitude.low_bits(2148).to_radix(16).pad_start(537, '0')
  expect format(units) == "{sign}0x{whole}.{fraction.trim_end_chars("0")}".trim_suffix(".")
}
