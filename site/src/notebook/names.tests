import ../rules/neighbors { Neighbor }

test "the names come round with II, and so on" {
  expect [1, 36, 37, 72, 73, 109, 289, 1729].map(name_of) == [
    "Pickle", "Hush", "Pickle II", "Hush II", "Pickle III", "Pickle IV", "Pickle IX",
    "Pickle XLIX",
  ]
}

test "no two chicks share a name, even once the numerals have run out" {
  expect Set.of(List.filled_by(150_000, i => name_of(i + 1))).size == 150_000
}

test "no name has a neighbor's or another chick's in it" {
  all = names + Neighbor.all.map(who => Text(who.title))
  for name in all { expect all.filter(other => other.contains(name)) == [name] }
}

test "the chicks that are already in people's notebooks keep their names" {
  expect List.filled_by(36, i => name_of(i + 1)).join(" ")
    == "Pickle Ginger Parcel Biscuit Yam Toast Thermos Purl Crumpet Postscript Hankie Bobbin "
      + "Marmalade Snooker Brolly Taro Mitten Fruitcake Airmail Teaspoon Stub Talanoa Cardigan "
      + "Chutney Bifocal Pawpaw Doily Telegram Scone Footnote Saucer Tuppence Lamington Slipper "
      + "Kettle Hush"
}
