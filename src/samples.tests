// Data that the tests of several modules share.
import sim
import ./corpus { Corpus, Meaning }
import ./examples { Consent, Example, MeaningId, Neighborhood, Speaker, Usage, Year }

pub fn example(
  meaning: MeaningId,
  speaker: Speaker,
  consent: Consent = :public,
  neighborhood: Neighborhood = "kibera",
  year: Year = 2020,
) -> Example {
  usage = Usage { spelling: "mbao", text: "Nipe mbao", speaker, neighborhood, year }
  Example { meaning, consent, usage }
}

// Has the meanings "coin", "fare" and "wood" of "mbao". The examples get the ids e0, e1 and so on.
pub fn corpus_of(heard: [Example]) -> Corpus {
  var sample = Corpus()
  for id in ["coin", "fare", "wood"] {
    sample.add_meaning(id, Meaning { spelling: "mbao", gloss: "some {id}" })
  }

  for index, one in heard { sample.add_example("e{index}", one) }
  sample
}

const apostrophes: List<Text> = ["'", "\u{2019}", "\u{2018}", "\u{2bc}", "\u{2bb}", "`"]
const spaces: List<Text> = [" ", "  ", "\t", "\u{a0}", "\r\n", "\u{202f}", " \u{3000}\u{85}"]

// Returns a spelling, a sound or a neighborhood as some keyboard might type it.
pub fn retyped(plain: Str) -> Text {
  var typed = ""
  for c in plain.chars {
    match c {
      '\'' => typed.add(sim.one_of(apostrophes))
      ' ' => typed.add(sim.one_of(spaces))
      else => typed.push_char(c)
    }
  }

  typed
}
