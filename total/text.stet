// Writes a total as text, and reads it back.

part of exactsum

// A total prints with every digit, as in "-0x1f.8", or as "inf", "-inf" or "nan". Equal totals have
// the same text, and JSON and the other formats write it too, so a total can be sent anywhere.
pub Total is Shown, FromText {
  misfit = "must be an exact total, such as -0x1f.8"

  fn text(self) -> Text {
    claim never panics
    claim @is_written_as(result)
    claim if @is_finite() { result == hexadecimal.format(@numerator(), @tail.places()) }

    match @kind {
      :finite => hexadecimal.format(@numerator(), @tail.places())
      :infinity => "inf"
      :negative_infinity => "-inf"
      :nan => "nan"
    }
  }

  fn read(text: Str) -> Total? { Total.parse(text) }
}

internal spec fn Total.is_written_as(self, text: [u8]) -> Bool {
  match @kind {
    :finite => meaning.units_of_text(text) is some(written) and written.is_same_as(@value())
    :infinity => text == "inf"
    :negative_infinity => text == "-inf"
    :nan => text == "nan"
  }
}

// Reads a total's text. Returns none for anything else, and never rounds. You have to know that the
// text is all there, since one that's cut short can read as another total.
pub fn Total.parse(text: Str) -> Total? {
  claim never panics
  claim (result is not none)
    == (meaning.units_of_text(text) is not none or text == "inf" or text == "-inf" or text == "nan")
  claim if result is some(total) { total.is_written_as(text) }

  kind: Kind = match text {
    "inf" => :infinity
    "-inf" => :negative_infinity
    "nan" => :nan
    else => {
      (numerator, places) = try hexadecimal.parse(text)
      return Total.from_fraction(numerator, places)
    }
  }

  Total { ..Total.new(), kind }
}
