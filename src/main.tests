// These tests run the real main on a simulated network, disk and clock.
import json
import sim
import tasks
import server/scenarios { checkpoint, power_loss, send_sigterm, set_disk_fault, start, write_bytes }
import ./protocol
import ./scenes/server { ok, refusal, send, sign_in, sign_in_on, with_server, with_store }

with scenarios

fn example_request(id: Str, meaning: Str, speaker: Str, consent: Str = "public") -> Text {
  json.object()
    .put("op", "add_example")
    .put("id", id)
    .put("meaning", meaning)
    .put("spelling", "mbao")
    .put("text", "words of {id}")
    .put("speaker", speaker)
    .put("neighborhood", "Kibera")
    .put("year", 2020)
    .put("consent", consent)
    .finish()
}

// ## Reading evidence

// Returns the id, speakers and examples of each meaning in a reply.
fn counts(reply: Str) -> Text {
  var lines = List<Text>()
  page = json.parse(reply)
  for item in page.at("meanings").items() {
    lines.push("{item.at("id").text()} {item.at("speakers").int()}/{item.at("examples").int()}")
  }

  lines.join(", ")
}

fn ranks(connection: Str) -> Text { counts(send(connection, `{"op":"meanings"}`)) }

// ## Apostrophes and spaces

fn meanings_in(place: Str) -> Text {
  filter = json.object().put("neighborhood", place)
  send("reader", json.object().put("op", "meanings").object("filter", filter).finish())
}

// The last program that kept ʼ (U+02BC) apart from ' saved these:
// - ng'o-mbe, which means "cow", and ngʼo-mbe, which means "fool" and has the variant ngo-mbe
// - three examples of ngʼombe under "fool": e1 is public and from Langʼata, e2 is for research and
//   from South B with a space and a no-break space, and e3 was withdrawn
// - the substitutions ng'/ng at 20, and ngʼ/ng at 3
const older_store = embed "older_store/"

fn expect_one_ngombe() {
  sign_in("rita")
  for spelling in ["ng'ombe", "ngombe"] {
    expect send("reader", `{"op":"word","spelling":"?"}`.replace("?", spelling))
      == `{"reply":"word","headword":"ng'ombe","spellings":["ng'o-mbe","ngo-mbe"]}`
    request = `{"op":"meanings","spelling":"?","min_speakers":0}`.replace("?", spelling)
    expect counts(send("reader", request)) == "fool 1/1, cow 0/0"
  }

  expect send("reader", `{"op":"examples","meaning":"fool","filter":{"neighborhood":"Lang'ata"}}`)
    == `{"reply":"examples","examples":[{"id":"e1","spelling":"ng'ombe","text":"Huyo ni ngʼombe",`
      + `"neighborhood":"lang'ata","year":2020,"consent":"public"}]}`
  expect ranks("rita") == "fool 2/2"
  expect send("rita", `{"op":"examples","meaning":"fool"}`).contains(`"neighborhood":"south b"`)
  withdrawn = example_request("e3", "fool", "kevo").replace("mbao", "ngombe")
  expect refusal("rita", withdrawn) == "withdrawn"
  expect send("reader", `{"op":"search","query":"ngombe"}`).contains(`"ng'ombe","cost":3,`)
}

test "older data is read by the same rules, and a restart changes nothing" {
  with_store(older_store, () => {
    for _ in 0..2 {
      start([])
      expect_one_ngombe()
      power_loss()
      for name in ["rita", "reader"] { scenarios.close(name) }
    }
  })
}

test "whatever fails as older data is opened, the next start finishes converting it" {
  with_store(older_store, () => {
    simulate(() => start([]))
    start([])
    expect_one_ngombe()
  })
}

// ## Editing

const begin = `{"op":"begin"}`
const commit = `{"op":"commit"}`

// Signs in an editor, who makes these edits in a transaction and leaves it open.
fn draft(editor: Str, edits: [Str]) {
  sign_in(editor)
  expect send(editor, begin) == ok
  for request in edits { expect send(editor, request) == ok }
}

// ## People with several codes

fn link(a: Str, b: Str) -> Text { `{"op":"link","speakers":` + json.encode([a, b]) + "}" }

// Makes a request whose only field is a speaker code.
fn naming(op: Str, speaker: Str) -> Text {
  json.object().put("op", op).put("speaker", speaker).finish()
}

fn withdraw(id: Str) -> Text {
  json.object().put("op", "withdraw").put("example", id).finish()
}

fn commit_edits(editor: Str, edits: [Str]) {
  draft(editor, edits)
  expect send(editor, commit) == ok
}

test "older data opens with nobody linked, and its codes can be linked" {
  with_store(older_store, () => {
    start([])
    sign_in("rita")
    expect ranks("rita") == "fool 2/2"
    draft("eric", [naming("unlink", "otis")])
    commit_edits("edna", [link("otis", "shiku")])
    expect refusal("eric", commit) == "conflict"
    expect ranks("rita") == "fool 1/2"
    expect send("rita", naming("withdraw_speaker", "shiku")) == ok
    expect ranks("rita") == ""
  })
}

// ## Corrections

fn correct(id: Str, fields: Str) -> Text {
  `{"op":"correct_example","example":` + json.encode(id) + "," + fields + "}"
}

const to_kibera = `"neighborhood":"Kibera"`
const to_2024 = `"year":2024`

// Returns the id, neighborhood and year of each quote in a reply.
fn places(reply: Str) -> Text {
  :examples(page) = json.decode<protocol.Reply>(reply) else panic("it lists examples")
  page.examples.map(quote => "{quote.id} {quote.neighborhood} {quote.year}").join(", ")
}

test "an example in older data can be corrected" {
  with_store(older_store, () => {
    start([])
    sign_in("rita")
    expect send("rita", correct("e1", to_2024)) == ok
    power_loss()
    start([])
    request = `{"op":"examples","meaning":"fool"}`
    expect places(send("reader", request)) == "e1 lang'ata 2024"
  })
}

// ## Blank evidence

// Puts another string in place of one of a request's.
fn retold(request: Str, was: Str, now: Str) -> Text {
  request.replace(json.quote(was), json.quote(now))
}

// The last program that took blank evidence saved these:
// - the meanings "coin" and "blank" of mba-o, and the gloss of "blank" is one space
// - the public examples e0 to e3 of "coin", from Kibera in 2020. But e3's text is one space, and
//   its neighborhood ends with U+001B.
const blank_store = embed "blank_store/"

test "blank evidence that's already saved opens as it is, and can be found, moved and corrected" {
  with_store(blank_store, () => {
    start([])
    sign_in("rita")
    in_kibera = `{"op":"examples","meaning":"coin","filter":{"neighborhood":"Kibera"}}`
    expect send("reader", retold(in_kibera, "Kibera", "Kibera\u{1b}"))
      == `{"reply":"examples","examples":[{"id":"e3","spelling":"mbao","text":" ",`
        + `"neighborhood":"kibera\u001b","year":2020,"consent":"public"}]}`
    expect send("reader", `{"op":"meanings","min_speakers":0}`).contains(`"gloss":" "`)

    expect send("rita", correct("e3", to_2024)) == ok
    commit_edits("edna", [`{"op":"merge","meaning":"coin","into":"blank"}`])
    expect counts(meanings_in("Kibera")) == "blank 3/3"
    expect send("rita", correct("e3", to_kibera)) == ok
    expect counts(meanings_in("Kibera")) == "blank 4/4"
    expect send("rita", withdraw("e3")) == ok
    expect ranks("rita") == "blank 3/3"
  })
}
