// These tests run the real main on a simulated network, disk and clock.
import json
import sim
import tasks
import server/scenarios { checkpoint, power_loss, send_sigterm, set_disk_fault, start, write_bytes }
import ./protocol
import ./scenes/server { ok, refusal, send, sign_in, sign_in_on, with_server, with_store }

with scenarios

fn example_request(id: Str, meaning: Str, speaker: Str, consent: Str = "public") -> Text {
  json.object()
    .put("op", "add_example")
    .put("id", id)
    .put("meaning", meaning)
    .put("spelling", "mbao")
    .put("text", "words of {id}")
    .put("speaker", speaker)
    .put("neighborhood", "Kibera")
    .put("year", 2020)
    .put("consent", consent)
    .finish()
}

// ## Reading evidence

// Returns the id, speakers and examples of each meaning in a reply.
fn counts(reply: Str) -> Text {
  var lines = List<Text>()
  page = json.parse(reply)
  for item in page.at("meanings").items() {
    lines.push("{item.at("id").text()} {item.at("speakers").int()}/{item.at("examples").int()}")
  }

  lines.join(", ")
}

fn ranks(connection: Str) -> Text { counts(send(connection, `{"op":"meanings"}`)) }

// ## Apostrophes and spaces

fn meanings_in(place: Str) -> Text {
  filter = json.object().put("neighborhood", place)
  send("reader", json.object().put("op", "meanings").object("filter", filter).finish())
}

// The last program that kept ʼ (U+02BC) apart from ' saved these:
// - ng'o-mbe, which means "cow", and ngʼo-mbe, which means "fool" and has the variant ngo-mbe
// - three examples of ngʼombe under "fool": e1 is public and from Langʼata, e2 is for research and
//   from South B with a space and a no-break space, and e3 was withdrawn
// - the substitutions ng'/ng at 20, and ngʼ/ng at 3
const older_store = embed "older_store/"

fn expect_one_ngombe() {
  sign_in("rita")
  for spelling in ["ng'ombe", "ngombe"] {
    expect send("reader", `{"op":"word","spelling":"?"}`.replace("?", spelling))
      == `{"reply":"word","headword":"ng'ombe","spellings":["ng'o-mbe","ngo-mbe"]}`
    request = `{"op":"meanings","spelling":"?","min_speakers":0}`.replace("?", spelling)
    expect counts(send("reader", request)) == "fool 1/1, cow 0/0"
  }

  expect send("reader", `{"op":"examples","meaning":"fool","filter":{"neighborhood":"Lang'ata"}}`)
    == `{"reply":"examples","examples":[{"id":"e1","spelling":"ng'ombe","text":"Huyo ni ngʼombe",`
      + `"neighborhood":"lang'ata","year":2020,"consent":"public"}]}`
  expect ranks("rita") == "fool 2/2"
  expect send("rita", `{"op":"examples","meaning":"fool"}`).contains(`"neighborhood":"south b"`)
  withdrawn = example_request("e3", "fool", "kevo").replace("mbao", "ngombe")
  expect refusal("rita", withdrawn) == "withdrawn"
  expect send("reader", `{"op":"search","query":"ngombe"}`).contains(`"ng'ombe","cost":3,`)
}

test "older data is read by the same rules, and a restart changes nothing" {
  with_store(older_store, () => {
    for _ in 0..2 {
      start([])
      expect_one_ngombe()
      power_loss()
      for name in ["rita", "reader"] { scenarios.close(name) }
    }
  })
}

test "whatever fails as older data is opened, the next start finishes converting it" {
  with_store(older_store, () => {
    simulate(() => start([]))
    start([])
    expect_one_ngombe()
  })
}

// ## Cursors

const next_page = `{"op":"next","cursor":1}`

// ## Editing

const begin = `{"op":"begin"}`
const commit = `{"op":"commit"}`

// Signs in an editor, who makes these edits in a transaction and leaves it open.
fn draft(editor: Str, edits: [Str]) {
  sign_in(editor)
  expect send(editor, begin) == ok
  for request in edits { expect send(editor, request) == ok }
}

const reassign_e2 = `{"op":"reassign","meaning":"coin","into":"wood","examples":["e2"]}`

// ## People with several codes

// Each example is an id, a meaning, a speaker, a neighborhood, a year and a consent.
fn with_fieldwork(heard: [(Str, Str, Str, Str, Str, Str)], scenario: fn()) {
  with_server(() => {
    setup = [
      `{"op":"add_spelling","spelling":"mba-o"}`,
      `{"op":"add_meaning","id":"coin","spelling":"mbao","gloss":"20 shillings"}`,
      `{"op":"add_meaning","id":"wood","spelling":"mbao","gloss":"timber"}`,
    ]
    for request in setup { expect send("rita", request) == ok }
    for (id, meaning, speaker, place, year, consent) in heard {
      request = example_request(id, meaning, speaker, consent)
      expect send("rita", request.replace("Kibera", place).replace("2020", year)) == ok
    }

    scenario()
  })
}

fn link(a: Str, b: Str) -> Text { `{"op":"link","speakers":` + json.encode([a, b]) + "}" }

// Makes a request whose only field is a speaker code.
fn naming(op: Str, speaker: Str) -> Text {
  json.object().put("op", op).put("speaker", speaker).finish()
}

fn withdraw(id: Str) -> Text {
  json.object().put("op", "withdraw").put("example", id).finish()
}

fn commit_edits(editor: Str, edits: [Str]) {
  draft(editor, edits)
  expect send(editor, commit) == ok
}

test "older data opens with nobody linked, and its codes can be linked" {
  with_store(older_store, () => {
    start([])
    sign_in("rita")
    expect ranks("rita") == "fool 2/2"
    draft("eric", [naming("unlink", "otis")])
    commit_edits("edna", [link("otis", "shiku")])
    expect refusal("eric", commit) == "conflict"
    expect ranks("rita") == "fool 1/2"
    expect send("rita", naming("withdraw_speaker", "shiku")) == ok
    expect ranks("rita") == ""
  })
}

// ## Looking people up

// Returns the codes, examples and public examples of each person in a reply.
fn people(reply: Str) -> Text {
  :speakers(page) = json.decode<protocol.Reply>(reply) else panic("it lists people")
  page.speakers.map(one => "{one.codes.join("+")} {one.examples}/{one.public}").join(", ")
}

// ## A person's consent

// Returns the ids of all the examples that staff can read.
fn examples_left(connection: Str) -> Text {
  var ids = List<Text>()
  for meaning in ["coin", "wood"] {
    request = json.object().put("op", "examples").put("meaning", meaning).finish()
    page = json.parse(send(connection, request))
    for item in page.at("examples").items() { ids.push(item.at("id").text()) }
  }

  ids.join(" ")
}

// ## Corrections

// The neighborhood of e1 and the year of e2 were mistyped.
fn with_typos(scenario: fn()) {
  with_fieldwork(
    [
      ("e1", "coin", "k1", "Kibrea", "2022", "public"),
      ("e2", "coin", "k2", "Kibera", "2042", "public"),
      ("e3", "wood", "k3", "Kibera", "2023", "public"),
      ("e4", "wood", "d4", "Dandora", "2024", "research"),
    ],
    scenario,
  )
}

fn correct(id: Str, fields: Str) -> Text {
  `{"op":"correct_example","example":` + json.encode(id) + "," + fields + "}"
}

const to_kibera = `"neighborhood":"Kibera"`
const to_2024 = `"year":2024`
const coin_examples = `{"op":"examples","meaning":"coin"}`
const coin_as_typed = "e1 kibrea 2022, e2 kibera 2042"

// Returns the id, neighborhood and year of each quote in a reply.
fn places(reply: Str) -> Text {
  :examples(page) = json.decode<protocol.Reply>(reply) else panic("it lists examples")
  page.examples.map(quote => "{quote.id} {quote.neighborhood} {quote.year}").join(", ")
}

test "an example is filtered and counted by its corrected neighborhood, even after a restart" {
  with_typos(() => {
    expect counts(meanings_in("Kibera")) == "coin 1/1, wood 1/1"
    for _ in 0..2 { expect send("rita", correct("e1", to_kibera)) == ok }
    reply = meanings_in("Kibera")
    expect counts(reply) == "coin 2/2, wood 1/1"
    expect reply.contains(
      `{"id":"e1","spelling":"mbao","text":"words of e1","neighborhood":"kibera","year":2022,`
    )

    power_loss()
    scenarios.close("reader")
    start([])
    expect meanings_in("Kibera") == reply
    expect meanings_in("Kibrea") == `{"reply":"meanings","meanings":[]}`
  })
}

test "an example is filtered by its corrected year" {
  with_typos(() => {
    request = `{"op":"examples","meaning":"coin","filter":{"to_year":2025}}`
    expect places(send("reader", request)) == "e1 kibrea 2022"
    expect send("rita", correct("e2", to_2024)) == ok
    expect places(send("reader", request)) == "e1 kibrea 2022, e2 kibera 2024"
  })
}

test "one request corrects both, and the example keeps its meaning, speaker and consent" {
  with_typos(() => {
    expect send("rita", correct("e4", `"neighborhood":"Lang’ata","year":2021`)) == ok
    expect send("rita", naming("speaker_examples", "d4"))
      == `{"reply":"examples","examples":[{"id":"e4","meaning":"wood","spelling":"mbao",`
        + `"text":"words of e4","speaker":"d4","neighborhood":"lang'ata","year":2021,`
        + `"consent":"research"}]}`
    expect people(send("rita", `{"op":"speakers","filter":{"neighborhood":"Dandora"}}`)) == ""
  })
}

test "a correction with neither field, a bad value or another field changes nothing" {
  with_typos(() => {
    expect refusal("rita", `{"op":"correct_example","example":"e1"}`) == "invalid"
    mistakes: List<Text> = [
      `"neighborhood":"Kibera","year":999`,
      `"neighborhood":""`,
      `"year":2023,"text":"Sina mbao"`,
      `"neighborhood":" ","year":2023`,
      `"neighborhood":` + json.encode("n".repeat(65)),
      `"year":10000`,
      `"neighborhood":null,"year":2023`,
      `"neighborhood":"Kibera","year":null`,
    ]
    for fields in mistakes { expect refusal("rita", correct("e1", fields)) == "invalid" }
    expect places(send("rita", coin_examples)) == coin_as_typed
  })
}

test "only staff learn from a correction whether an example is unknown or withdrawn" {
  with_typos(() => {
    expect refusal("rita", correct("zz", to_2024)) == "missing"
    expect send("rita", withdraw("e3")) == ok
    expect refusal("rita", correct("e3", to_2024)) == "withdrawn"
    expect refusal("reader", correct("e1", to_2024)) == "forbidden"
    for id in ["e3", "e4", "zz"] {
      expect send("reader", correct(id, to_2024)) == send("reader", correct("e1", to_2024))
    }
  })
}

test "a correction is refused in a transaction, and a colleague's outlasts the commit" {
  with_typos(() => {
    draft("edna", [`{"op":"merge","meaning":"coin","into":"wood"}`])
    expect refusal("edna", correct("e2", to_2024)) == "transaction"
    expect send("rita", correct("e2", to_2024)) == ok
    expect send("edna", commit) == ok
    expect places(send("rita", `{"op":"examples","meaning":"wood"}`))
      == "e1 kibrea 2022, e2 kibera 2024, e3 kibera 2023, e4 dandora 2024"
    expect send("edna", correct("e1", to_kibera)) == ok
  })
}

test "no kind of cursor skips an example that's corrected out of its filter" {
  with_typos(() => {
    commit_edits("edna", [link("k1", "k2")])
    lists = [
      `{"op":"meanings"`,
      `{"op":"examples","meaning":"coin"`,
      `{"op":"speakers"`,
      `{"op":"speaker_examples","speaker":"k1"`,
    ]
    for list in lists {
      expect send("rita", list + `,"filter":{"from_year":2022},"limit":1}`).contains("cursor")
    }

    for id in ["e1", "e2", "e3"] { expect send("edna", correct(id, `"year":1999`)) == ok }
    pages = [1, 2, 3, 4].map(cursor => send("rita", next_page.replace("1", "{cursor}")))
    expect counts(pages[0]) == "coin 1/2"
    expect places(pages[1]) == "e2 kibera 1999"
    expect people(pages[2]) == "k1+k2 2/2, k3 1/1"
    expect places(pages[3]) == "e2 kibera 1999"
  })
}

test "two corrections, a commit and a restriction that come at once are all kept" {
  with_typos(() => {
    sign_in("eric")
    sign_in("esi")
    draft("edna", [reassign_e2])
    requests: List<(Text, Text)> = [
      ("rita", correct("e2", to_2024)),
      ("eric", correct("e2", `"neighborhood":"Mathare"`)),
      ("edna", commit),
      ("esi", naming("restrict_speaker", "k2")),
    ]
    replies = simulate(only: [], () => tasks.map(requests, ((name, line)) => send(name, line)))
    expect replies.all(reply => reply == ok)
    request = `{"op":"examples","meaning":"wood"}`
    expect places(send("rita", request)) == "e2 mathare 2024, e3 kibera 2023, e4 dandora 2024"
    expect places(send("reader", request)) == "e3 kibera 2023"
  })
}

test "whatever fails, a correction is saved whole, and is kept once it or its retry is confirmed" {
  with_typos(() => {
    request = correct("e1", `"neighborhood":"Kibera","year":2023`)
    reply = simulate(() => {
      first = send("rita", request)
      if first == ok { first } else { send("rita", request) }
    })

    power_loss()
    start([])
    seen = places(send("reader", coin_examples))
    expect seen == "e1 kibera 2023, e2 kibera 2042" or (seen == coin_as_typed and reply != ok)
  })
}

test "a correction that races a withdrawal brings nothing back, and neither place is left on disk" {
  with_typos(() => {
    sign_in("edna")
    requests = [("rita", correct("e1", `"neighborhood":"Mathare"`)), ("edna", withdraw("e1"))]
    replies = simulate(only: [], () => tasks.map(requests, ((name, line)) => send(name, line)))
    expect replies[0] == ok or replies[0].contains(`"code":"withdrawn"`)
    expect replies[1] == ok and examples_left("rita") == "e2 e3 e4"
    scenarios.wait(1h)
    for remnant in ["words of e1", "kibrea", "mathare"] {
      expect scenarios.count_files_containing(remnant) == 0
    }
  })
}

test "an example in older data can be corrected" {
  with_store(older_store, () => {
    start([])
    sign_in("rita")
    expect send("rita", correct("e1", to_2024)) == ok
    power_loss()
    start([])
    request = `{"op":"examples","meaning":"fool"}`
    expect places(send("reader", request)) == "e1 lang'ata 2024"
  })
}

// ## Blank evidence

// Puts another string in place of one of a request's.
fn retold(request: Str, was: Str, now: Str) -> Text {
  request.replace(json.quote(was), json.quote(now))
}

// The last program that took blank evidence saved these:
// - the meanings "coin" and "blank" of mba-o, and the gloss of "blank" is one space
// - the public examples e0 to e3 of "coin", from Kibera in 2020. But e3's text is one space, and
//   its neighborhood ends with U+001B.
const blank_store = embed "blank_store/"

test "blank evidence that's already saved opens as it is, and can be found, moved and corrected" {
  with_store(blank_store, () => {
    start([])
    sign_in("rita")
    in_kibera = `{"op":"examples","meaning":"coin","filter":{"neighborhood":"Kibera"}}`
    expect send("reader", retold(in_kibera, "Kibera", "Kibera\u{1b}"))
      == `{"reply":"examples","examples":[{"id":"e3","spelling":"mbao","text":" ",`
        + `"neighborhood":"kibera\u001b","year":2020,"consent":"public"}]}`
    expect send("reader", `{"op":"meanings","min_speakers":0}`).contains(`"gloss":" "`)

    expect send("rita", correct("e3", to_2024)) == ok
    commit_edits("edna", [`{"op":"merge","meaning":"coin","into":"blank"}`])
    expect counts(meanings_in("Kibera")) == "blank 3/3"
    expect send("rita", correct("e3", to_kibera)) == ok
    expect counts(meanings_in("Kibera")) == "blank 4/4"
    expect send("rita", withdraw("e3")) == ok
    expect ranks("rita") == "blank 3/3"
  })
}
