// Spellings, their syllables, substitutions and search.
import server/scenarios { power_loss, set_disk_fault, start }
import ./fixtures { with_coin_and_wood, with_mbao }
import ./replies { breaks, costs }
import ./requests as op
import ./server { ok, refusal, send, with_server }

with scenarios

// ## Saving a spelling

test "a confirmed spelling survives a power failure" {
  with_server(() => {
    expect send("rita", op.add_spelling("Ma-ta-tu")) == ok
    power_loss()
    start([])
    expect send("reader", op.word("matatu"))
      == `{"reply":"word","headword":"matatu","spellings":["ma-ta-tu"]}`
  })
}

test "a write that can't be saved isn't visible" {
  with_server(() => {
    set_disk_fault(:full)
    expect refusal("rita", op.add_spelling("do-o")) == "unavailable"
    expect refusal("reader", op.word("doo")) == "missing"
  })
}

// ## Syllables

fn breaks_of(spelling: Str) -> Text { breaks(send("reader", op.word(spelling))) }

test "adding a known spelling without hyphens keeps its syllable breaks, even after a restart" {
  with_mbao(() => {
    expect send("rita", op.add_spelling("Mbao")) == ok
    for _ in 0..2 {
      expect breaks_of("mbao") == "mba-o"
      expect costs(send("reader", op.search("omba"))) == "mbao 30"
      power_loss()
      scenarios.close("reader")
      start([])
    }
  })
}

test "hyphens replace the breaks, and a word that ends with its only hyphen is one syllable" {
  with_mbao(() => {
    expect send("rita", op.add_spelling("m-ba-o")) == ok
    for typed in ["-mbao", "mba-o-", "mbao--"] {
      expect refusal("rita", op.add_spelling(typed)) == "invalid"
    }

    expect breaks_of("mbao") == "m-ba-o"
    expect send("rita", op.add_spelling("mbao-")) == ok
    expect breaks_of("mbao") == "mbao" and costs(send("reader", op.search("omba"))) == ""
    expect send("rita", op.add_spelling("doo")) == ok
    expect breaks_of("doo") == "doo"
  })
}

test "white space may come around a spelling but not before its hyphen, and reads ignore hyphens" {
  with_coin_and_wood(() => {
    expect send("rita", op.add_spelling("\u{a0}m-ba-o\u{a0}")) == ok
    expect breaks_of("mbao") == "m-ba-o"
    expect refusal("rita", op.add_spelling("mbao\u{a0}-")) == "invalid"
    expect send("rita", op.add_spelling("\u{a0}mbao-\u{a0}")) == ok
    expect breaks_of("mbao") == "mbao"

    expect breaks_of("-m--bao-") == "mbao"
    expect costs(send("reader", op.search("-m--bao-"))) == "mbao 0"
  })
}

// ## Apostrophes

test "a word is the same whichever apostrophe is typed" {
  with_server(() => {
    for typed in ["ng\u{2bc}o-mbe", "ng\u{2018}o-mbe"] {
      expect send("rita", op.add_spelling(typed)) == ok
    }

    expect send("reader", op.word("ng`ombe"))
      == `{"reply":"word","headword":"ng'ombe","spellings":["ng'o-mbe"]}`
    expect send("reader", op.search("ng\u{2bb}ombe"))
      == `{"reply":"matches","matches":[{"spelling":"ng'ombe","cost":0,"steps":[]}]}`
  })
}

test "a sound is the same whichever apostrophe is typed" {
  with_server(() => {
    expect refusal("rita", op.set_substitution("ng\u{2bc}", "ng'", 3)) == "invalid"
    expect send("rita", op.set_substitution("ng\u{2bc}", "ng", 3)) == ok
    expect send("rita", op.remove_substitution("ng\u{2018}", "ng")) == ok
  })
}

// ## Searching

test "a search explains each match" {
  with_server(() => {
    expect send("rita", op.add_spelling("ma-the")) == ok
    expect send("rita", op.set_substitution("th", "dh", 10)) == ok
    expect send("reader", op.search("Madhe"))
      == `{"reply":"matches","matches":[{"spelling":"mathe","cost":10,"steps":[`
        + `{"step":"substitute","from":"dh","to":"th","gives":"mathe","cost":10}]}]}`

    expect send("rita", op.remove_substitution("dh", "th")) == ok
    expect send("reader", op.search("madhe")) == `{"reply":"matches","matches":[]}`
  })
}
