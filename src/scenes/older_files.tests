// Opens files that earlier versions of the program really wrote. ../older.tests opens random data.
import server/scenarios { power_loss, start }
import ./fixtures { meanings_in, ranks }
import ./replies { counts, places }
import ./requests as op { Filter }
import ./server { commit_edits, draft, ok, refusal, send, sign_in, with_store }

with scenarios

// ## Other apostrophes and spaces, and no links

// The last program that kept ʼ (U+02BC) apart from ' saved these:
// - ng'o-mbe, which means "cow", and ngʼo-mbe, which means "fool" and has the variant ngo-mbe
// - three examples of ngʼombe under "fool": e1 is public and from Langʼata, e2 is for research and
//   from South B with a space and a no-break space, and e3 was withdrawn
// - the substitutions ng'/ng at 20, and ngʼ/ng at 3
const older_store = embed "older_store/"

fn expect_one_ngombe() {
  sign_in("rita")
  for spelling in ["ng'ombe", "ngombe"] {
    expect send("reader", op.word(spelling))
      == `{"reply":"word","headword":"ng'ombe","spellings":["ng'o-mbe","ngo-mbe"]}`
    expect counts(send("reader", op.meanings(spelling, min_speakers: 0))) == "fool 1/1, cow 0/0"
  }

  expect send("reader", op.examples("fool", Filter { neighborhood: "Lang'ata" }))
    == `{"reply":"examples","examples":[{"id":"e1","spelling":"ng'ombe","text":"Huyo ni ngʼombe",`
      + `"neighborhood":"lang'ata","year":2020,"consent":"public"}]}`
  expect ranks("rita") == "fool 2/2"
  expect send("rita", op.examples("fool")).contains(`"neighborhood":"south b"`)
  expect refusal("rita", op.add_example("e3", "fool", "kevo", spelling: "ngombe")) == "withdrawn"
  expect send("reader", op.search("ngombe")).contains(`"ng'ombe","cost":3,`)
}

test "older data is read by the same rules, and a restart changes nothing" {
  with_store(older_store, () => {
    for _ in 0..2 {
      start([])
      expect_one_ngombe()
      power_loss()
      for name in ["rita", "reader"] { scenarios.close(name) }
    }
  })
}

test "whatever fails as older data is opened, the next start finishes converting it" {
  with_store(older_store, () => {
    simulate(() => start([]))
    start([])
    expect_one_ngombe()
  })
}

test "older data opens with nobody linked, and its codes can be linked" {
  with_store(older_store, () => {
    start([])
    sign_in("rita")
    expect ranks("rita") == "fool 2/2"
    draft("eric", [op.unlink("otis")])
    commit_edits("edna", [op.link(["otis", "shiku"])])
    expect refusal("eric", op.commit()) == "conflict"
    expect ranks("rita") == "fool 1/2"
    expect send("rita", op.withdraw_speaker("shiku")) == ok
    expect ranks("rita") == ""
  })
}

test "an example in older data can be corrected" {
  with_store(older_store, () => {
    start([])
    sign_in("rita")
    expect send("rita", op.correct_example("e1", year: 2024)) == ok
    power_loss()
    start([])
    expect places(send("reader", op.examples("fool"))) == "e1 lang'ata 2024"
  })
}

// ## Blank evidence

// The last program that took blank evidence saved these:
// - the meanings "coin" and "blank" of mba-o, and the gloss of "blank" is one space
// - the public examples e0 to e3 of "coin", from Kibera in 2020. But e3's text is one space, and
//   its neighborhood ends with U+001B.
const blank_store = embed "blank_store/"

test "blank evidence that's already saved opens as it is, and can be found, moved and corrected" {
  with_store(blank_store, () => {
    start([])
    sign_in("rita")
    expect send("reader", op.examples("coin", Filter { neighborhood: "Kibera\u{1b}" }))
      == `{"reply":"examples","examples":[{"id":"e3","spelling":"mbao","text":" ",`
        + `"neighborhood":"kibera\u001b","year":2020,"consent":"public"}]}`
    expect send("reader", op.meanings(min_speakers: 0)).contains(`"gloss":" "`)

    expect send("rita", op.correct_example("e3", year: 2024)) == ok
    commit_edits("edna", [op.merge("coin", "blank")])
    expect counts(meanings_in("Kibera")) == "blank 3/3"
    expect send("rita", op.correct_example("e3", "Kibera")) == ok
    expect counts(meanings_in("Kibera")) == "blank 4/4"
    expect send("rita", op.withdraw("e3")) == ok
    expect ranks("rita") == "blank 3/3"
  })
}
