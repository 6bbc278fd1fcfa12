import ./samples { retyped }

fn lexicon_of(typed: [Str], rules: [(Str, Str, lexicon.Cost)] = []) -> Lexicon {
  var words = Lexicon()
  for spelling in typed { words.add_spelling(spelling) }
  for (a, b, cost) in rules { words.set_substitution(a, b, cost) }
  words
}

// Returns each match's spelling and cost, for a search that's complete.
fn costs(words: Lexicon, query: Spelling, max_cost: MaxCost = 100, limit: Size = 20) -> Text {
  answer = find(words, query, max_cost, limit)
  expect answer.partial is none
  answer.matches.map(found => "{found.spelling} {found.cost}").join(", ")
}

test "a match lists its substitutions in order, with the word that each gives" {
  words = lexicon_of(["ma-the-ra"], [("dh", "th", 10), ("r", "l", 15)])
  [found] = find(words, "madhela", 100, 20).matches else panic("one match")
  expect found.cost == 25
  expect found.steps == [
    :substitute(Substituted { from: "dh", to: "th", gives: "mathela", cost: 10 }),
    :substitute(Substituted { from: "l", to: "r", gives: "mathera", cost: 15 }),
  ]
}

test "a substitution works both ways, and can drop or add a sound at either end" {
  words = lexicon_of(["ha-o", "a-o", "a-oh"], [("h", "", 7)])
  expect costs(words, "ao") == "ao 0, aoh 7, hao 7"
  expect costs(words, "hao") == "hao 0, ao 7, aoh 14"
}

test "the cheapest of several routes is the one that's given" {
  words = lexicon_of(["tha-o"], [("dh", "th", 40), ("d", "t", 5)])
  expect costs(words, "dhao") == "thao 5"
}

test "a sound that was substituted isn't substituted again" {
  words = lexicon_of(["da"], [("r", "l", 1), ("l", "d", 1)])
  expect costs(words, "ra") == ""
}

test "max_cost is inclusive, and a limit cuts ties in alphabetical order" {
  words = lexicon_of(["ca", "ba", "da"], [("x", "d", 9), ("x", "c", 9), ("x", "b", 9)])
  expect costs(words, "xa", max_cost: 8) == ""
  expect costs(words, "xa", max_cost: 9, limit: 2) == "ba 9, ca 9"
}

test "letters of several bytes are substituted whole" {
  expect costs(lexicon_of(["mũ-ndũ"], [("u", "ũ", 3)]), "mũndu") == "mũndũ 3"
}

test "a removed substitution no longer applies in either direction" {
  var words = lexicon_of(["la", "ra"], [("r", "l", 1)])
  words.remove_substitution("l", "r")
  expect costs(words, "la") == "la 0" and costs(words, "ra") == "ra 0"
}

test "a swap is explained after the substitutions, with the syllables in their new order" {
  words = lexicon_of(["fe-gi"], [("g", "k", 10)])
  [found] = find(words, "kife", 100, 20).matches else panic("one match")
  expect found.cost == 40
  expect found.steps == [
    :substitute(Substituted { from: "k", to: "g", gives: "gife", cost: 10 }),
    :swap(Swapped { syllables: ("gi", "fe"), gives: "fe-gi", cost: 30 }),
  ]
}

test "a match can take two swaps, but not three" {
  expect costs(lexicon_of(["ki-ta-bu"]), "tabuki") == "kitabu 60"
  expect costs(lexicon_of(["a-b-c-d"]), "bcda", max_cost: 1_000) == ""
}

test "only whole syllables swap, so correcting the breaks changes what's found" {
  var words = lexicon_of(["nyum-ba"])
  expect costs(words, "mbanyu") == "" and costs(words, "banyum") == "nyumba 30"
  words.add_spelling("nyu-mba")
  expect costs(words, "mbanyu") == "nyumba 30" and costs(words, "banyum") == ""
}

test "a match brings the spellings that are grouped with it" {
  var words = lexicon_of(["ma-ta-tu", "ma-3"])
  words.group("ma3", "matatu")
  expect costs(words, "tamatu") == "matatu 30, ma3 35"
  expect costs(words, "tamatu", max_cost: 34) == "matatu 30"
  expect find(words, "ma3", 100, 20).matches[1].steps
    == [:variant(Variant { headword: "matatu", gives: "matatu", cost: 5 })]
}

// ## A slow model, which tries every rewrite against every order of every word

// With so few pieces, generated words and sounds often overlap.
table Piece  | letters: Str {
  a          | "a"
  b          | "b"
  apostrophe | "'"
  ab         | "ab"
  ba         | "ba"
}

type Pieces = List<Piece> where 1 <= it.size <= 4

// A spelling is sent with its breaks, with none, or as one syllable.
type Marking = breaks | unmarked | whole
type Markings = List<Marking> where it.size <= 2
data Entry { pieces: Pieces, sent_again: Markings }

data Rule { first: Piece, second: Piece?, cost: lexicon.Cost }

// Groups two of the spellings, or with no `into`, ungroups one. The numbers wrap around the list.
data Regrouping { spelling: u8, into: u8? }

data Model {
  breaks: Map<Text, List<Text>> = Map(),  // each spelling's syllables
  headwords: Map<Text, Text> = Map(),
  rules: Map<(Text, Text), Int> = Map(),
}

fn Model.headword(self, spelling: Str) -> Text { @headwords.get(spelling) else panic("it's known") }

// Returns the spellings of a word, in order.
fn Model.word(self, spelling: Str) -> List<Text> {
  @headwords.keys().filter(other => @headword(other) == @headword(spelling)).sorted()
}

fn Model.group(edit self, spelling: Str, into: Str) {
  headword = @headword(into)
  for member in @word(spelling) { @headwords[member] = headword }
}

fn Model.ungroup(edit self, spelling: Str) {
  others = @word(spelling).filter(other => other != spelling)
  if @headword(spelling) == spelling {
    for other in others { @headwords[other] = others[0] }
  }

  @headwords[spelling] = spelling
}

// Returns every text that `rest` can be rewritten to with at most `room` letters, at its least
// cost.
fn all_rewrites(rest: Str, rules: Map<(Text, Text), Int>, room: Int) -> Map<Text, Int> {
  var reached = Map<(Int, Text), Int>(), pending: List<(Int, Text, Int)> = [(0, "", 0)]
  var whole = Map<Text, Int>()
  while not pending.is_empty() {
    for (at, text, cost) in replace(edit pending, []) {
      if text.size > room { continue }
      if reached.get((at, text)) is some(known) and known <= cost { continue }
      reached[(at, text)] = cost
      if at == rest.size { whole[text] = cost }
      if at < rest.size { pending.push((at + 1, text + rest[at..at + 1], cost)) }
      for (from, to), price in rules {
        if rest[at..].starts_with(from) { pending.push((at + from.size, text + to, cost + price)) }
      }
    }
  }

  whole
}

fn least_cost(parts: [Text], rewrites: Map<Text, Int>, swaps_left: Int) -> Int? {
  var options = List<Int>()
  if rewrites.get(parts.join("")) is some(cost) { options.push(cost) }
  if swaps_left == 0 { return options.min() }
  for i in 0..parts.size {
    for j in 0..i {
      var swapped = copy parts
      swapped.swap(i, j)
      if least_cost(swapped, rewrites, swaps_left - 1) is some(cost) { options.push(cost + 30) }
    }
  }

  options.min()
}

// Returns every spelling that can be reached at any cost, with that cost, in order.
fn Model.matches(self, query: Str) -> List<(Int, Text)> {
  rewrites = all_rewrites(query, @rules, 8)
  var direct = Map<Text, Int>(), ranked = List<(Int, Text)>()
  for spelling, parts in @breaks {
    if least_cost(parts, rewrites, 2) is some(cost) { direct[spelling] = cost }
  }

  for spelling in @breaks.keys() {
    routes = @word(spelling).filter_map(via => {
      direct.get(via).map(cost => if via == spelling { cost } else { cost + 5 })
    })

    if routes.min() is some(cost) { ranked.push((cost, spelling)) }
  }

  ranked.sorted()
}

// Returns the syllables that a match's swaps have to use, which are those of the spelling that the
// last swap gives.
fn Model.swapped_syllables(self, found: Match) -> List<Text> {
  some(:swap(last)) = found.steps.last_where(step => step is :swap(_)) else return []
  breaks = @breaks.get(last.gives.replace("-", "")) else panic("swaps end at a known spelling")
  expect last.gives == breaks.join("-")
  breaks
}

// Follows a match's steps from the query, as a reader would.
fn Model.expect_sound_steps(self, query: Str, found: Match) {
  var word: Text = query, total = 0
  breaks = @swapped_syllables(found)
  for step in found.steps {
    match step {
      :substitute(Substituted { from, to, gives, cost }) => {
        expect @rules.get((from, to)) == some(cost)
        expect List.filled_by(word.size + 1, at => at).any(at => {
          word[at..].starts_with(from) and "{word[..at]}{to}{word[at + from.size..]}" == gives
        })

        word = gives
        total += cost
      }
      :variant(Variant { headword, gives, cost }) => {
        expect gives != word and cost == 5
        expect headword == @headword(word) and headword == @headword(gives)
        word = gives
        total += cost
      }
      :swap(Swapped { syllables, gives, cost }) => {
        parts = gives.split('-').map(part => copy part)
        expect parts.sorted() == breaks.sorted() and cost == 30
        expect swaps_back_to(parts, syllables, word)
        word = parts.join("")
        total += cost
      }
    }
  }

  expect word == found.spelling and total == found.cost
}

fn swaps_back_to(parts: [Text], pair: (Text, Text), word: Str) -> Bool {
  for i in 0..parts.size {
    for j in 0..i {
      var earlier = copy parts
      earlier.swap(i, j)
      if earlier[j] == pair.0 and earlier[i] == pair.1 and earlier.join("") == word { return true }
    }
  }

  false
}

fn add_to_both(edit words: Lexicon, edit model: Model, parts: [Text], marking: Marking) {
  spelling = parts.join("")
  sent: Text = match marking {
    :breaks => parts.join("-")
    :unmarked => spelling
    :whole => "{spelling}-"
  }

  words.add_spelling(retyped(sent))
  if sent.has('-') or not model.breaks.has(spelling) {
    model.breaks[spelling] = if marking is :breaks { copy parts } else { [spelling] }
  }

  model.headwords[spelling] = spelling
}

fn lexicon_and_model(typed: [Entry], regroupings: [Regrouping], given: [Rule]) -> (Lexicon, Model) {
  var words = Lexicon(), model = Model {}
  for entry in typed {
    parts = entry.pieces.map(piece => copy piece.letters)
    for marking in [Marking.breaks] + entry.sent_again {
      add_to_both(edit words, edit model, parts, marking)
    }
  }

  known = model.breaks.keys().map(spelling => spellings.read_spelling(spelling))
  for regrouping in regroupings {
    if known.is_empty() { break }
    spelling = known[Int(regrouping.spelling) % known.size]
    if regrouping.into.map(number => known[Int(number) % known.size]) is some(into) {
      words.group(spelling, into)
      model.group(spelling, into)
    } else {
      words.ungroup(spelling)
      model.ungroup(spelling)
    }
  }

  for rule in given.filter(rule => rule.second != some(rule.first)) {
    first: Text = rule.first.letters
    second: Text = rule.second?.letters else ""
    words.set_substitution(retyped(first), retyped(second), rule.cost)
    model.rules[(first, second)] = rule.cost
    model.rules[(second, first)] = rule.cost
  }

  (words, model)
}

fn listed(matches: [(Int, Text)]) -> Text {
  matches.map(((cost, spelling)) => "{spelling} {cost}").join(", ")
}

test "a search agrees with the model" (
  typed: List<Entry>,
  regroupings: List<Regrouping>,
  given: [Rule; 3],
  heard: Pieces,
) {
  (words, model) = lexicon_and_model(typed, regroupings, given)
  for spelling, breaks in model.breaks {
    expect words.form(spellings.read_spelling(spelling)).syllables == breaks
  }

  query = spellings.read_spelling(retyped(heard.map(piece => piece.letters).join("")))
  expected = model.matches(query).filter(((cost, _)) => cost <= 1_000)
  for found in find(words, query, 1_000, 1_000).matches { model.expect_sound_steps(query, found) }

  // A `max_cost` or a `limit` can only go wrong at a match, so this cuts at each of them.
  var cuts: List<MaxCost> = [100, 1_000]
  for (cost, _) in expected {
    for cut in [cost - 1, cost].filter_map(each_cost => MaxCost.of(each_cost)) {
      cuts.push_unique(cut)
    }
  }

  for max_cost in cuts {
    expect costs(words, query, max_cost, 1_000)
      == listed(expected.filter(((cost, _)) => cost <= max_cost))
  }

  for limit in 1..=expected.size {
    expect costs(words, query, 1_000, limit) == listed(expected[..limit])
  }
}

type Limit = Int where 1 <= it <= 8

test "wherever its quota runs out, a search gives the first matches and says that it stopped" (
  typed: List<Entry>,
  regroupings: List<Regrouping>,
  given: [Rule; 3],
  heard: Pieces,
  limit: Limit,
) {
  (words, model) = lexicon_and_model(typed, regroupings, given)
  query = spellings.read_spelling(heard.map(piece => piece.letters).join(""))
  complete = find(words, query, 1_000, limit)

  // This is enough to try every rule at each place in the query as it was typed.
  enough_for_itself = (query.size + 1) * (model.rules.size + 1)
  var quota: Size = 0, sure_of = 0
  loop {
    quota += 1 + quota / 20
    answer = find(words, query, 1_000, limit, quota) catch e {
      expect e.code is :limit and sure_of == 0
      expect quota < enough_for_itself or not model.breaks.has(query)
      continue
    }

    if answer == complete { break }
    expect answer.partial == true and answer.matches.size >= max(sure_of, 1)
    sure_of = answer.matches.size
    expect answer.matches == complete.matches.first_items(sure_of)
  }
}
