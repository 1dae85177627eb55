// The names that Sione gives. A page keeps only its number, so changing this list would rename the
// chicks that are already in the book.
const names: List<Text> = [
  "Pickle", "Ginger", "Parcel", "Biscuit", "Yam", "Toast", "Thermos", "Purl", "Crumpet",
  "Postscript", "Hankie", "Bobbin", "Marmalade", "Snooker", "Brolly", "Taro", "Mitten", "Fruitcake",
  "Airmail", "Teaspoon", "Stub", "Talanoa", "Cardigan", "Chutney", "Bifocal", "Pawpaw", "Doily",
  "Telegram", "Scone", "Footnote", "Saucer", "Tuppence", "Lamington", "Slipper", "Kettle", "Hush",
]

const numerals: List<(Int, Text)> = [
  (1000, "M"), (900, "CM"), (500, "D"), (400, "CD"), (100, "C"), (90, "XC"), (50, "L"), (40, "XL"),
  (10, "X"), (9, "IX"), (5, "V"), (4, "IV"), (1, "I"),
]

pub fn name_of(number: Int) -> Text {
  require number >= 1

  (name, round) = (names[(number - 1) % names.size], (number - 1) / names.size + 1)
  if round == 1 { name } else { "{name} {numeral(round)}" }
}

// Roman numerals stop at 3,999, and plain figures go on from there.
fn numeral(number: Int) -> Text {
  if number > 3999 { return "{number}" }
  var letters = "", left = number
  for (worth, letter) in numerals {
    letters.add(letter.repeat(left / worth))
    left %= worth
  }

  letters
}
