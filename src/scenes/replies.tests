// Sums up a reply in a line of text that a scene can compare.
//
// Like requests.tests, this goes by the names that are sent, and not by the types in protocol.stet.
import json

// Describes each item of a reply's list. That has the reply's own name.
fn describe(reply: Str, kind: Str, item_text: fn(json.Node) -> Text fails json.Error) -> Text {
  page = json.parse(reply)
  expect page.at("reply").text() == kind
  page.at(kind).list(f: item_text).join(", ")
}

// The spelling and cost of each match.
pub fn costs(reply: Str) -> Text {
  describe(reply, "matches", found => "{found.at("spelling").text()} {found.at("cost").int()}")
}

// The id, speakers and examples of each meaning.
pub fn counts(reply: Str) -> Text {
  describe(
    reply,
    "meanings",
    item => "{item.at("id").text()} {item.at("speakers").int()}/{item.at("examples").int()}",
  )
}

// The codes, examples and public examples of each person.
pub fn people(reply: Str) -> Text {
  describe(reply, "speakers", person => {
    codes = person.at("codes").list(f: code => code.text())
    "{codes.join("+")} {person.at("examples").int()}/{person.at("public").int()}"
  })
}

// The id of each quote.
pub fn ids(reply: Str) -> Text { describe(reply, "examples", quote => quote.at("id").text()) }

// The id, meaning and speaker code of each quote.
pub fn filings(reply: Str) -> Text {
  describe(
    reply,
    "examples",
    quote => "{quote.at("id").text()} {quote.at("meaning").text()} {quote.at("speaker").text()}",
  )
}

// The id, neighborhood and year of each quote.
pub fn places(reply: Str) -> Text {
  describe(
    reply,
    "examples",
    quote => "{quote.at("id").text()} {quote.at("neighborhood").text()} {quote.at("year").int()}",
  )
}

// The spellings of a word, with their syllable breaks.
pub fn breaks(reply: Str) -> Text {
  json.parse(reply).at("spellings").list(f: spelling => spelling.text()).join(", ")
}
