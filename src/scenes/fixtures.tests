// The data that scenes begin with, and the requests that many of them make of it.
import ./replies { counts, ids }
import ./requests as op
import ./server { commit_edits, ok, send, with_server }

// Adds "mba-o" with the meanings "coin" and "wood", and then sends these requests for examples.
pub fn with_fieldwork(examples: [Text], scenario: fn()) {
  with_server(() => {
    expect send("rita", op.add_spelling("mba-o")) == ok
    expect send("rita", op.add_meaning("coin", "20 shillings")) == ok
    expect send("rita", op.add_meaning("wood", "timber")) == ok
    for request in examples { expect send("rita", request) == ok }
    scenario()
  })
}

// Two speakers used "mbao" for a coin, and one of them for wood.
pub fn with_mbao(scenario: fn()) {
  with_fieldwork(
    [
      op.add_example("e1", "coin", "otis"),
      op.add_example("e2", "coin", "shiku"),
      op.add_example("e3", "wood", "otis"),
    ],
    scenario,
  )
}

// The public examples e0, e1 and e2 of "coin" are by k0, k1 and k2, who aren't linked.
pub fn with_three_speakers(scenario: fn()) {
  with_fieldwork(List.filled_by(3, n => op.add_example("e{n}", "coin", "k{n}")), scenario)
}

// The same, but e2 is under "wood".
pub fn with_coin_and_wood(scenario: fn()) {
  with_fieldwork(
    [
      op.add_example("e0", "coin", "k0"),
      op.add_example("e1", "coin", "k1"),
      op.add_example("e2", "wood", "k2"),
    ],
    scenario,
  )
}

// Until an editor links them, k1, d7 and m3 count as three people.
pub fn with_field_codes(scenario: fn()) {
  with_fieldwork(
    [
      op.add_example("e1", "coin", "k1", "Kibera", 2022),
      op.add_example("e2", "coin", "d7", "Dandora", 2024),
      op.add_example("e3", "coin", "m3", "Mathare", 2024),
      op.add_example("e4", "wood", "k2", "Kibera", 2023),
      op.add_example("e5", "wood", "k3", "Kibera", 2024),
      op.add_example("e6", "wood", "d7", "Dandora", 2025, "research"),
    ],
    scenario,
  )
}

pub fn link_the_three() {
  commit_edits("edna", [op.link(["k1", "d7"]), op.link(["d7", "m3"])])
}

pub const first_meaning: Text = op.meanings(limit: 1)
pub const split_coin: Text = op.split("coin", "note", "a note", ["e2"])
pub const merge_wood: Text = op.merge("wood", "coin")
pub const reassign_e2: Text = op.reassign("coin", "wood", ["e2"])
pub const reword_wood: Text = op.reword("wood", "a plank")

// The whole ranking, as this connection sees it.
pub fn ranks(connection: Str) -> Text { counts(send(connection, op.meanings())) }

// What the public is sent for the ranking in one neighborhood.
pub fn meanings_in(neighborhood: Str) -> Text {
  send("reader", op.meanings(filter: op.Filter { neighborhood }))
}

// The ids of all the examples that this connection can read.
pub fn examples_left(connection: Str) -> Text {
  lists = ["coin", "wood"].map(meaning => ids(send(connection, op.examples(meaning))))
  lists.filter(list => not list.is_empty()).join(", ")
}
