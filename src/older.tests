// Saves random data as the last program did that kept apostrophes and spaces apart, and opens it
// with the real main. The model is written from NOTES.md.
import json
import server/rules
import server/saved_state
import server/scenarios { power_loss, run_command, start, write_bytes }
import server/store
import ./evidence { Quote }
import ./examples { Consent, ExampleId }
import ./main
import ./protocol { Reply, Request }
import ./lexicon

with scenarios

// ## What was saved

// These are in Unicode order. Of the other apostrophes, a spelling could only have U+02BB and
// U+02BC, which count as letters.
table Typed | breaks: Str   | plain: Str {
  ana_1     | "a'-na"       | "a'na"
  ana_2     | "a-\u{2bb}na" | "a'na"
  ana_3     | "a\u{2bc}n-a" | "a'na"
  doo       | "do-o"        | "doo"
  nga_1     | "n-g'a"       | "ng'a"
  nga       | "nga"         | "nga"
  nga_2     | "ng\u{2bb}-a" | "ng'a"
  nga_3     | "ng\u{2bc}a"  | "ng'a"
}

fn Typed.saved(self) -> Text { @breaks.replace("-", "") }

table Sound | saved: Str | plain: Str {
  silent    | ""         | ""
  mark_1    | "g'"       | "g'"
  ga        | "ga"       | "ga"
  mark_2    | "g\u{2bb}" | "g'"
  mark_3    | "g\u{2bc}" | "g'"
}

table Place | saved: Str        | plain: Str {
  langata_1 | "lang'ata"        | "lang'ata"
  langata_2 | "lang`ata"        | "lang'ata"
  langata_3 | "lang\u{2bc}ata"  | "lang'ata"
  langata_4 | "lang\u{2018}ata" | "lang'ata"
  south_1   | "south\t\u{a0}b"  | "south b"
  south_2   | "south b"         | "south b"
}

// Each spelling has one meaning, whose id is its name here.
data Heard { sense: Typed, spelling: Typed, place: Place, consent: Consent, is_withdrawn: Bool }
data Rule { first: Sound, second: Sound, cost: lexicon.Cost }

// A spelling is known if a grouping or an example names it.
data Fieldwork { groupings: List<(Typed, Typed)>, rules: List<Rule>, heard: List<Heard> }

// Returns the headword of each spelling that's known.
fn Fieldwork.headwords(self) -> Map<Typed, Typed> {
  var headwords = Map<Typed, Typed>()
  for (a, b) in @groupings + @heard.map(row => (row.sense, row.spelling)) {
    headwords[a] = a
    headwords[b] = b
  }

  for (spelling, into) in @groupings {
    from = headwords.get(spelling) else panic("it's known")
    to = headwords.get(into) else panic("it's known")
    headwords =
      Map.of_pairs(headwords.map((one, head) => (one, if head == from { to } else { head })))
  }

  headwords
}

fn Fieldwork.costs(self) -> Map<(Sound, Sound), Int> {
  var costs = Map<(Sound, Sound), Int>()
  for rule in @rules {
    pair = [rule.first, rule.second].sorted_by(sound => sound.saved)
    if rule.first != rule.second { costs[(pair[0], pair[1])] = rule.cost }
  }

  costs
}

// ## The older program, with its own types

data Form { syllables: List<Text>, headword: Text }
data Meaning { spelling: Text, gloss: Text }
data Usage { spelling: Text, text: Text, speaker: Text, neighborhood: Text, year: Int }
data Example { meaning: Text, consent: Consent, usage: Usage }

data Lexicon is store.Tables {
  forms: store.Table<Text, Form> = store.Table(),
  substitutions: store.Table<(Text, Text), Int> = store.Table(),
}

data Corpus is store.Tables {
  meanings: store.Table<Text, Meaning> = store.Table(),
  examples: store.Table<Text, Example> = store.Table(),
  withdrawn: store.Table<Text, Moment> = store.Table(),
}

data State is store.Tables { lexicon: Lexicon = Lexicon {}, corpus: Corpus = Corpus {} }

State is saved_state.Stored {
  fn rules(_before: State, _after: State, edit _tx: saved_state.Tx) {}
}

const database = saved_state.Database<State>.new()

const prose = "ng\u{2bc}ombe  `na` \u{2018}doo\u{2019}"

fn State.add(edit self, work: Fieldwork) {
  for spelling, headword in work.headwords() {
    syllables = spelling.breaks.split('-').map(part => copy part)
    @lexicon.forms.put(spelling.saved(), Form { syllables, headword: headword.saved() })
    @corpus.meanings.put(spelling.name, Meaning { spelling: spelling.saved(), gloss: prose })
  }

  for (a, b), cost in work.costs() { @lexicon.substitutions.put((a.saved, b.saved), cost) }
  for at, row in work.heard {
    if row.is_withdrawn {
      @corpus.withdrawn.put("e{at}", Moment.epoch())
      continue
    }

    usage = Usage {
      spelling: row.spelling.saved(),
      text: prose,
      speaker: "otis",
      neighborhood: row.place.saved,
      year: 2020,
    }

    @corpus.examples.put("e{at}", Example { meaning: row.sense.name, consent: row.consent, usage })
  }
}

fn older_main(work: Fieldwork) -> u8 {
  with saved_state.Store = database.open_in("data") {
    database.change(rules.no_caller(), (state, _) => state.add(work))
  }

  0
}

// ## What it should now say

// Returns every spelling that can be reached from this one by an old grouping or a new likeness, in
// Unicode order.
fn Fieldwork.joined_with(self, spelling: Typed) -> List<Typed> {
  headwords = @headwords()
  var members: List<Typed> = [spelling]
  for _ in Typed.all {
    members = Typed.all.filter(
      other => headwords.has(other)
        and members.any(
          member => member.plain == other.plain or headwords.get(member) == headwords.get(other)
        )
    )
  }

  members
}

fn ask(request: Request) -> Reply {
  json.decode<Reply>(write_bytes("rita", "{json.encode(request)}\n", 10s).bytes())
}

fn expect_word(work: Fieldwork, spelling: Typed) {
  members = work.joined_with(spelling)
  var forms = members.sorted_by(member => member.plain)
  forms.dedup_by(member => member.plain)
  headwords = members.filter(member => work.headwords().get(member) == member)
  :word(word) =
    ask(:word(protocol.OneSpelling { spelling: spelling.saved() })) else panic("it's lost")
  expect word.headword == headwords.map(head => copy head.plain).min()
  expect word.spellings
    == forms.map(form => form.breaks.replace("\u{2bb}", "'").replace("\u{2bc}", "'"))

  listing = protocol.ListMeanings { spelling: spelling.saved(), min_speakers: 0 }
  expect ask(:meanings(listing)) is :meanings(page)
    and page.meanings.map(item => "{item.id} {item.spelling} {item.gloss}").sorted()
      == members.map(member => "{member.name} {member.plain} {prose}").sorted()
}

fn quotes_from(sense: Typed, place: Str) -> List<Quote> {
  filter = protocol.Filter { neighborhood: place }
  var request = Request.examples(protocol.ListExamples { meaning: sense.name, filter })
  var quotes = List<Quote>()
  loop {
    :examples(page) = ask(request) else panic("its meaning is lost")
    quotes.extend(page.examples)
    request = :next(protocol.NextPage { cursor: page.cursor else return quotes })
  }
}

fn expect_examples(work: Fieldwork) {
  var expected = Map<(Typed, Text), List<Quote>>()
  for at, row in work.heard {
    id: ExampleId = "e{at}"
    edit quotes = expected.get_or_insert((row.sense, row.place.plain), [])
    if row.is_withdrawn {
      reply = ask(:set_consent(protocol.SetConsent { example: id, consent: :public }))
      expect reply is :error(reason) and reason.code is :withdrawn
      continue
    }

    quotes.push(Quote {
      id,
      spelling: row.spelling.plain,
      text: prose,
      speaker: "otis",
      neighborhood: row.place.plain,
      year: 2020,
      consent: row.consent,
    })
  }

  for (sense, place), quotes in expected {
    expect quotes_from(sense, place) == quotes.sorted_by(quote => quote.id[..])
  }
}

fn expect_substitutions(work: Fieldwork) {
  var lowest = Map<List<Text>, Int>()
  for (a, b), cost in work.costs() {
    pair = [a, b].map(sound => copy sound.plain).sorted()
    if a.plain != b.plain { lowest[pair] = min(cost, lowest.get(pair) else cost) }
  }

  // No request lists them.
  rows = scenarios.stored_rows("lexicon.substitutions")
  expect rows.map(row => "{row.key} {row.value}").sorted()
    == lowest.map((pair, cost) => "\"{pair[0]}\", \"{pair[1]}\" {cost}").sorted()
}

fn expect_converted(work: Fieldwork) {
  expect ask(:sign_in(protocol.SignIn { token: "the-token-of-rita" })) is :signed_in(_)
  for spelling in work.headwords().keys() { expect_word(work, spelling) }
  expect_examples(work)
  expect_substitutions(work)
}

// ## Opening it

const settings: List<Str> = [
  "--listen", "127.0.0.1:8090", "RESEARCHERS=rita:the-token-of-rita",
  "EDITORS=edna:the-token-of-edna",
]

// The server hasn't started when the scenario begins.
fn with_saved(work: Fieldwork, scenario: fn()) {
  scenarios.run(
    main.main,
    autostart: false,
    settings: settings,
    other_programs: _ => older_main(work),
    () => {
      expect run_command("", program: "older").exit_code == 0
      scenario()
    },
  )
}

test "any older data is read by today's rules, and nothing is lost or brought back" (
  work: Fieldwork,
) {
  with_saved(work, () => {
    for _ in 0..2 {
      start([])
      expect_converted(work)
      power_loss()
      scenarios.close("rita")
    }
  })
}

// Its four words become one, and it has more to convert than one change takes.
fn tangle() -> Fieldwork {
  Fieldwork {
    groupings: [(:ana_1, :nga), (:ana_2, :nga_3), (:ana_3, :nga_1), (:nga_2, :doo)],
    rules: Sound.all.flat_map(first => Sound.all.map(second => Rule {
      first,
      second,
      cost: 50 - Int(first),
    })),
    heard: [true, false].map(is_withdrawn => Heard {
      sense: :nga_3,
      spelling: :ana_2,
      place: :south_1,
      consent: :research,
      is_withdrawn,
    }),
  }
}

test "a conversion that's cut short between its changes ends as it would have" {
  with_saved(tangle(), () => {
    simulate(() => start([]))
    start([])
    expect_converted(tangle())
  })
}

test "older data isn't served until the disk has room to convert it" {
  with_saved(tangle(), () => {
    scenarios.main_host().edit_disk(disk => { disk.free_bytes = 0 })
    since = scenarios.checkpoint()
    start([])
    expect since.exit_codes() == [1]

    scenarios.main_host().edit_disk(disk => { disk.free_bytes = 1 << 30 })
    start([])
    expect_converted(tangle())
  })
}
