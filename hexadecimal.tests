import ./model { model_text, units_of }

expect format(units_of(0.0), 0) == "0x0"
expect format(units_of(256.0), 0) == "0x100"
expect format(units_of(-0.001953125), 0) == "-0x0.008"
expect format(units_of(0.1), 0) == "0x0.1999999999999a"
expect format(Integer.from_int(1), 0) == "0x0.{"0".repeat(536)}1"

expect parse("0x01F.80") == (units_of(31.5), 0)
expect parse("0xA.{"0".repeat(537)}") == (units_of(10.0), 0)
expect parse("-0x0") == (units_of(0.0), 0)

test "a number reads back" (digits: Int, place: u16, low: Int) {
  units = Integer.from_int(digits).shl(place % 5000).add_int(low)
  expect parse(format(units, 0)) == (units, 0)
}

test "a number with digits below one unit reads back" (digits: Int, place: u16, extra: u8) {
  numerator = Integer.from_int(digits).shl(place % 5000 + 1).add_int(1)
  expect parse(format(numerator, 4 * Int(extra))) == (numerator, 4 * Int(extra))
}

test "malformed text is refused" {
  text =
    each("", "-", "1", "0x", "0x.8", "0x1.", "0x1.2.3", "--0x1", "0x-1", "0x1p4", " 0x1", "0xé")
  expect parse(text) is none
}

test "a digit below one unit is read, and not dropped" {
  expect parse("0x0.{"0".repeat(537)}1") == (Integer.from_int(1), 4)
}

test "a spare zero below one unit is read" {
  expect parse("0x1.{"0".repeat(538)}") == (units_of(1.0).shl(4), 4)
  expect parse("0x1.{"0".repeat(537)}10") == (units_of(1.0).shl(8).add_int(16), 8)
}

test "whatever is read can be written and read again" (text: Text) {
  if parse("0x{text}") is some((units, places)) {
    expect parse(format(units, places)) == (units, places)
  }
}

// The claims allow extra zeros and capitals. This pins the one spelling that machines exchange.
test "a number is written in lower case, with no zeros to spare" (
  digits: Int,
  place: u16,
  low: Int,
  extra: u8,
) {
  units = Integer.from_int(digits).shl(place % 5000).add_int(low)
  for places in [0, 4 * Int(extra)] { expect format(units, places) == model_text(units, places) }
}
