import ./examples { read_neighborhood }
import ./samples { retyped }

test "case, breaks, and how an accent or an apostrophe was typed don't change a spelling" {
  expect read_spelling(" Ng’o-MBE ") == "ng'ombe"
  expect read_spelling("mu\u{303}ndu") == read_spelling("mũndu")
  expect read_syllables("Ma-3") == ["ma", "3"]
}

test "a spelling is one word of a limited size" {
  expect read_spelling("a".repeat(48)).size == 48
  expect read_spelling("a".repeat(49)) fails Rejection { code: :invalid, .. }
  expect read_spelling(each("", "-", "kula fare", "doo!")) fails Rejection { code: :invalid, .. }
}

test "syllables can't be empty, or too many" {
  expect read_syllables("a-b-c-d-e-f-g-h").size == 8
  typed = each("", "-", "-ma", "ma--", "ma -", "ma-tu-", "ma--tu", "ma - tu", "a-b-c-d-e-f-g-h-i")
  expect read_syllables(typed) fails Rejection { code: :invalid, .. }
}

test "a word that ends with its only hyphen is one syllable" {
  expect read_syllables(each("doo-", " Doo- ", "doo-\u{a0}")) == ["doo"]
}

test "a spelling that's accepted reads back as itself" (typed: Text) {
  spelling = read_spelling(typed) catch _ { return }
  expect read_spelling(spelling) == spelling
}

test "a size is measured once the apostrophes and spaces are plain" {
  simulate(() => {
    (sound, spelling, place) = ("'".repeat(8), "'".repeat(48), "' ".repeat(31) + "ab")
    expect read_sound(retyped(sound)) == sound
    expect read_sound(retyped(sound + "'")) fails Rejection { code: :invalid, .. }
    expect read_syllables(retyped(spelling)) == [spelling]
    expect read_spelling(retyped(spelling + "'")) fails Rejection { code: :invalid, .. }
    expect read_neighborhood(retyped(" {place} ")) == place
    expect read_neighborhood(retyped(place + "'")) fails Rejection { code: :invalid, .. }
    expect read_neighborhood(retyped(" ")) fails Rejection { code: :invalid, .. }
  })
}
