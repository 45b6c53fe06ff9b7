// How figures and names are written on the page.

// Sites are lettered A to Z, and then AA, AB and so on.
pub fn letter(position: Int) -> Text {
  last = "{Char(u8(65 + position % 26))}"
  if position < 26 { last } else { letter(position / 26 - 1) + last }
}

expect [0, 25, 26, 53].map(letter) == ["A", "Z", "AA", "BB"]
