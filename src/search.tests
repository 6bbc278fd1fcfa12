fn lexicon_of(typed: [Str], rules: [(Str, Str, lexicon.Cost)] = []) -> Lexicon {
  var words = Lexicon()
  for spelling in typed { words.add_spelling(spelling) }
  for (a, b, cost) in rules { words.set_substitution(a, b, cost) }
  words
}

// Returns each match's spelling and cost.
fn costs(words: Lexicon, query: Spelling, max_cost: MaxCost = 100, limit: Size = 20) -> Text {
  find(words, query, max_cost, limit).map(found => "{found.spelling} {found.cost}").join(", ")
}

test "a match lists its substitutions in order, with the word that each gives" {
  words = lexicon_of(["ma-the-ra"], [("dh", "th", 10), ("r", "l", 15)])
  [found] = find(words, "madhela", 100, 20) else panic("one match")
  expect found.cost == 25
  expect found.steps == [
    :substitute(Substituted { from: "dh", to: "th", gives: "mathela", cost: 10 }),
    :substitute(Substituted { from: "l", to: "r", gives: "mathera", cost: 15 }),
  ]
}

test "a substitution works both ways, and can drop or add a sound at either end" {
  words = lexicon_of(["ha-o", "a-o", "a-oh"], [("h", "", 7)])
  expect costs(words, "ao") == "ao 0, aoh 7, hao 7"
  expect costs(words, "hao") == "hao 0, ao 7, aoh 14"
}

test "the cheapest of several routes is the one that's given" {
  words = lexicon_of(["tha-o"], [("dh", "th", 40), ("d", "t", 5)])
  expect costs(words, "dhao") == "thao 5"
}

test "a sound that was substituted isn't substituted again" {
  words = lexicon_of(["da"], [("r", "l", 1), ("l", "d", 1)])
  expect costs(words, "ra") == ""
}

test "max_cost is inclusive, and a limit cuts ties in alphabetical order" {
  words = lexicon_of(["ca", "ba", "da"], [("x", "d", 9), ("x", "c", 9), ("x", "b", 9)])
  expect costs(words, "xa", max_cost: 8) == ""
  expect costs(words, "xa", max_cost: 9, limit: 2) == "ba 9, ca 9"
}

test "letters of several bytes are substituted whole" {
  expect costs(lexicon_of(["mũ-ndũ"], [("u", "ũ", 3)]), "mũndu") == "mũndũ 3"
}

test "a removed substitution no longer applies in either direction" {
  var words = lexicon_of(["la", "ra"], [("r", "l", 1)])
  words.remove_substitution("l", "r")
  expect costs(words, "la") == "la 0" and costs(words, "ra") == "ra 0"
}
