import bytes { Bytes }
import json { Json }
import ../samples { Fine, Step, infinity, largest, smallest }

data RawReport is Json, Bytes { total: Text }

test "a total's text is the same in every version" {
  (x, text) = each((-31.5, "-0x1f.8"), (infinity, "inf"), (-infinity, "-inf"), (F64.nan(), "nan"))
  expect json.encode(Report { total: one_by_one([x]) }) == "\{\"total\":\"{text}\"}"
  expect Total.parse(text) == one_by_one([x])
}

test "a total can be sent as text, JSON or bytes, and added to" (steps: List<Step>, x: F64) {
  var total = total_after(steps)
  total.add(x)
  report = Report { total }
  expect json.try_decode<Report>(json.encode(report)) == report
  expect bytes.try_decode<Report>(bytes.encode(report)) == report

  var received = Total.parse("{total}") else panic("a total's text is valid")
  received.add_product(largest, largest)
  total.add_product(largest, largest)
  expect received == total
}

test "JSON and bytes refuse text that isn't a total's" {
  (text, expected) = each(
    ("0x1.8", Total.parse("0x1.8")),
    ("", none),
    ("1.5", none),
    ("0x1.", none),
    ("0x1.8p+0", none),
    ("NaN", none),
  )

  raw = RawReport { total: text }
  expect json.try_decode<Report>(json.encode(raw))?.total == expected
  expect bytes.try_decode<Report>(bytes.encode(raw))?.total == expected
}

test "JSON that isn't a total's is refused with an example of one" {
  message = "{json.decode<Report>(`{"total":"1.5"}`).total}" catch e { "{e}" }
  expect message.contains("must be an exact total, such as -0x1f.8")
}

test "any number of spare zeros is read, and none is written" {
  total = Total.parse("0x1.8{"0".repeat(each(536, 537, 5000))}")
  expect total == Total.of([1.5]) and total?.text() == "0x1.8"
}

test "a spare zero after a digit below one unit is read, and isn't written" {
  total = Total.parse("0x0.{"0".repeat(537)}10")
  expect total == Total.of([0.0625]).times([smallest, smallest])
  expect total?.text() == "0x0.{"0".repeat(537)}1"
}

test "spare zeros never change whether a total is read, or its value" (start: Fine, zeros: u16) {
  expect Total.parse(start.padded_text(zeros % 2000)) == start.total()
}
