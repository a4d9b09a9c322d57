test "a name loses the spaces at its ends, and keeps the rest" {
  expect checked(each("Kimberly W", "  Kimberly W\t", "\u{a0}Kimberly W\u{3000}"), ["Kimberly"])
    == "Kimberly W"
}

test "a name has 1 to 20 characters, however many bytes each takes" {
  letter = each("a", "é", "e\u{301}", "李", "👩‍🎨")
  expect checked(letter, []) == letter and checked(" {letter.repeat(20)} ", []) == letter.repeat(20)
  expect checked(letter.repeat(21), []) fails Refusal.long_name
  expect checked(each("", "   ", "\u{a0}"), []) fails Refusal.blank_name
}

test "a name is taken whatever its capitals, but accents count" {
  others: List<Text> = ["Ana", "Élodie"]
  expect checked(each(" ana ", "ANA", "élodie", "E\u{301}LODIE"), others) fails Refusal.taken_name
  expect checked("Elodie", others) == "Elodie"
}

fn sealed(name: Str) -> SavedName? { SavedName { name: Name(name), is_sealed: true } }

fn changed(name: Str) -> SavedName? { SavedName { name: Name(name), is_sealed: false } }

fn called(saved: [SavedName?]) -> List<Text> { settled(saved).map(name => name.text) }

test "a lost name gets the lowest number that nobody has, even further down the list" {
  expect called([none]) == ["Painter 1"]
  expect called([none, sealed("painter 1"), none, changed("Painter 3")])
    == ["Painter 2", "painter 1", "Painter 4", "Painter 3"]
}

test "a name that two have stays with the one who was given it, or else with the first" {
  expect called([changed("ben"), sealed("Ben")]) == ["Painter 1", "Ben"]
  expect called([sealed("Ben"), changed("ben")]) == ["Ben", "Painter 1"]
  expect called([sealed("Ben"), sealed("BEN"), sealed("ben")]) == ["Ben", "Painter 1", "Painter 2"]
  expect called([changed("Ben"), changed("BEN")]) == ["Ben", "Painter 1"]
}
