// Recording meanings and examples, and which texts, glosses and neighborhoods are accepted.
import json
import sim
import server/scenarios { checkpoint, set_disk_fault }
import ./fixtures { meanings_in, with_coin_and_wood, with_mbao, with_three_speakers }
import ./replies { counts, places }
import ./requests as op
import ./server { draft, ok, refusal, send, sign_in }

with scenarios

// ## Recording an example

test "an example that's sent twice is recorded once, and a bad one isn't recorded" {
  with_mbao(() => {
    expect refusal("rita", op.add_example("e4", "coin", "kevo", consent: none)) == "invalid"
    expect refusal("rita", op.add_example("e4", "coin", "Kevo")) == "invalid"
    expect refusal("rita", op.add_example("e4", "coin", "kevo", year: 20)) == "invalid"
    expect refusal("rita", op.add_example("e4", "coin", "kevo", neighborhood: " ")) == "invalid"
    expect refusal("rita", op.add_example("e4", "coin", "kevo", spelling: "mbau")) == "missing"
    expect send("rita", op.add_example("e4", "coin", "kevo")) == ok
    expect refusal("rita", op.add_example("e4", "coin", "kevo")) == "exists"
  })
}

fn kevos_secret(id: Str, year: Int = 2020) -> Text {
  op.add_example(id, "wood", "kevo", year: year, consent: "research", text: "secret words")
}

test "an example's words and speaker stay out of the log, even when it's refused" {
  with_mbao(() => {
    since = checkpoint()
    expect refusal("rita", kevos_secret("e4", year: 20)) == "invalid"
    expect send("rita", kevos_secret("e4")) == ok
    set_disk_fault(:full)
    expect refusal("rita", kevos_secret("e5")) == "unavailable"
    expect refusal("rita", op.withdraw_speaker("kevo")) == "unavailable"
    expect since.places_reached("can't save a change") == [:log]
    for secret in ["secret words", "kevo"] { expect since.places_reached(secret).is_empty() }
  })
}

// ## Apostrophes and spaces

// Records one example of "coin" from each place, each by another speaker.
fn record_from(neighborhoods: [Text], text: Str) {
  for at, place in neighborhoods {
    expect send("rita", op.add_example("p{at}", "coin", "s{at}", place, text: text)) == ok
  }
}

test "a neighborhood is the same whichever apostrophe is typed, and prose stays as it was typed" {
  with_mbao(() => {
    neighborhoods = ["'", "\u{2019}", "\u{2bc}", "\u{2018}"].map(mark => "Lang{mark}ata")
    record_from(neighborhoods, "Huyo ni ng\u{2bc}ombe")
    for place in neighborhoods {
      reply = meanings_in(place)
      expect counts(reply) == "coin 4/4"
      expect reply.count("\"Huyo ni ng\u{2bc}ombe\"," + `"neighborhood":"lang'ata"`) == 3
    }

    expect send("rita", op.add_meaning("plank", "a  ‘plank’")) == ok
    expect send("reader", op.meanings(min_speakers: 0)).contains(`"gloss":"a  ‘plank’"`)
  })
}

test "any run of white space in a neighborhood is one space" {
  with_mbao(() => {
    record_from(["South B", "South  B", "South\tB", "South\u{a0}B", "SouthB"], "Nipe mbao")
    expect counts(meanings_in("south   b")) == "coin 4/4"
    expect counts(meanings_in("southb")) == "coin 1/1"
  })
}

// ## Blanks and control characters

test "a blank text or gloss is refused by every request that takes one" {
  blank = each(" ", "\t\n", "\u{a0}", "\u{1}")
  with_three_speakers(() => {
    expect refusal("rita", op.add_example("e3", "coin", "k3", text: blank)) == "invalid"
    expect refusal("rita", op.add_meaning("fare", blank)) == "invalid"
    draft("edna", [])
    expect refusal("edna", op.split("coin", "note", blank, ["e2"])) == "invalid"
    expect refusal("edna", op.reword("wood", blank)) == "invalid"

    expect send("rita", op.add_example("e3", "coin", "k3", text: " Nipe\nmbao ")) == ok
    expect send("reader", op.examples("coin")).contains(`"text":" Nipe\nmbao "`)
  })
}

test "a zero-width space isn't blank, and is quoted exactly" {
  with_coin_and_wood(() => {
    expect send("rita", op.add_example("e3", "wood", "k3", text: "\u{200b}")) == ok
    page = json.parse(send("reader", op.examples("wood")))
    expect page.at("examples").item(1).at("text").text() == "\u{200b}"
  })
}

// The two requests that save a neighborhood.
fn placings(neighborhood: Str) -> List<Text> {
  [op.add_example("e3", "coin", "k3", neighborhood), op.correct_example("e0", neighborhood)]
}

test "a new neighborhood can't have a control character, unless that's white space" {
  with_three_speakers(() => {
    for request in placings("\u{1}") + placings("Kibera\u{1b}") {
      expect refusal("rita", request) == "invalid"
    }

    for request in placings("Kibera\tDrive") { expect send("rita", request) == ok }
    expect places(send("reader", op.examples("coin")))
      == "e0 kibera drive 2020, e1 kibera 2020, e2 kibera 2020, e3 kibera drive 2020"
  })
}

// A control character that's white space counts as a space.
table Ink | samples: Str {
  visible | "K!~\u{a1}\u{169}"
  space   | " \t\n\u{b}\u{c}\r\u{85}\u{a0}\u{1680}\u{2000}\u{200a}\u{2028}\u{2029}\u{3000}"
  control | "\u{0}\u{8}\u{e}\u{1c}\u{1f}\u{7f}\u{84}\u{86}\u{9f}"
}

type Inks = List<Ink> where it.size <= 4

test "prose needs a visible character, and a neighborhood also can't have a control one" (
  inks: Inks,
) {
  typed = inks.map(ink => "{sim.one_of(ink.samples.char_list())}").join("")
  is_prose = inks.has(:visible)
  is_place = is_prose and not inks.has(:control)
  requests: List<(Text, Bool)> = [
    (op.add_example("e3", "wood", "k3", text: typed), is_prose),
    (op.add_example("e4", "wood", "k3", neighborhood: typed), is_place),
    (op.correct_example("e0", neighborhood: typed), is_place),
    (op.add_meaning("fare", typed), is_prose),
    (op.begin(), true),
    (op.split("coin", "note", typed, ["e2"]), is_prose),
    (op.reword("wood", typed), is_prose),
    (op.commit(), true),
  ]
  with_three_speakers(() => {
    sign_in("edna")
    for (request, is_valid) in requests {
      reply = send("edna", request)
      expect if is_valid { reply == ok } else { reply.contains(`"code":"invalid"`) }
    }

    listed = send("reader", op.meanings(min_speakers: 0))
    expect listed.count(`"text":` + json.quote(typed)) == if is_prose { 1 } else { 0 }
    expect listed.count(`"gloss":` + json.quote(typed)) == if is_prose { 3 } else { 0 }
  })
}
