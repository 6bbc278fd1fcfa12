// The four kinds of list, their filters and their cursors.
import server/scenarios
import ./fixtures {
  first_meaning, link_the_three, merge_wood, ranks, with_coin_and_wood, with_field_codes, with_mbao,
}
import ./replies { counts, filings, ids, people }
import ./requests as op { Filter }
import ./server { commit_edits, ok, refusal, send }

with scenarios

// ## Filters

test "a filter ignores a neighborhood's case, and its years have to be in order" {
  with_mbao(() => {
    for (neighborhood, expected) in [(" KIBERA", "coin 2/2, wood 1/1"), (" Dandora", "")] {
      expect counts(send("reader", op.meanings("mbao", Filter { neighborhood }))) == expected
    }

    expect counts(send("reader", op.meanings(filter: Filter { from_year: 2021 }))) == ""
    expect counts(send("reader", op.meanings(filter: Filter { to_year: 2019 }))) == ""
    expect counts(send("rita", op.meanings(filter: Filter { consent: "research" }))) == ""
    backward = Filter { from_year: 2021, to_year: 2020 }
    expect refusal("reader", op.meanings(filter: backward)) == "invalid"
  })
}

test "a null spelling or part of a filter is as if it were left out, but a null filter is invalid" {
  with_coin_and_wood(() => {
    expect counts(send("reader", `{"op":"meanings","spelling":null}`)) == "coin 2/2, wood 1/1"
    expect counts(send("reader", `{"op":"meanings","filter":{"neighborhood":null}}`))
      == "coin 2/2, wood 1/1"
    expect refusal("reader", `{"op":"meanings","filter":null}`) == "invalid"
  })
}

// ## Cursors

test "a page has 20 items by default, and a bad limit doesn't move the cursor" {
  with_coin_and_wood(() => {
    added = List.filled_by(21, n => "x{n.zero_pad(2)}")
    for id in added { expect send("rita", op.add_example(id, "wood", "k2")) == ok }
    first = send("reader", op.examples("wood"))
    expect ids(first) == "e2, {added[..19].join(", ")}" and first.ends_with(`"cursor":1}`)
    for limit in [0, 101] { expect refusal("reader", op.next(1, limit)) == "invalid" }

    last = send("reader", op.next(1))
    expect ids(last) == "x19, x20" and not last.contains("cursor")
    expect refusal("reader", op.next(1)) == "missing"
  })
}

test "a cursor keeps its view while new examples change the ranks" {
  with_mbao(() => {
    first = send("reader", first_meaning)
    expect counts(first) == "coin 2/2" and first.ends_with(`"cursor":1}`)
    expect send("rita", op.add_example("e4", "wood", "kevo")) == ok
    expect send("rita", op.add_example("e5", "wood", "shiku")) == ok
    expect ranks("reader") == "wood 3/3, coin 2/2"

    last = send("reader", op.next(1))
    expect counts(last) == "wood 1/1" and not last.contains("cursor")
    expect refusal("reader", op.next(1)) == "missing"
  })
}

test "a cursor belongs to its connection" {
  with_mbao(() => {
    expect counts(send("rita", first_meaning)) == "coin 2/2"
    expect refusal("reader", op.next(1)) == "missing"
  })
}

test "closing a cursor makes room for another" {
  with_mbao(() => {
    for _ in 0..8 { expect counts(send("reader", first_meaning)) == "coin 2/2" }
    expect refusal("reader", first_meaning) == "limit"
    expect send("reader", op.close(1)) == ok
    expect send("reader", first_meaning).ends_with(`"cursor":9}`)
    expect refusal("reader", op.next(1)) == "missing"
  })
}

// ## Looking people up

test "staff can list people, with all of their codes, and count the examples that pass a filter" {
  with_field_codes(() => {
    link_the_three()
    expect people(send("rita", op.speakers())) == "d7+k1+m3 4/3, k2 1/1, k3 1/1"
    expect send("rita", op.speakers(filter: Filter { neighborhood: "Dandora" }))
      == `{"reply":"speakers","speakers":[{"codes":["d7","k1","m3"],"examples":2,"public":1}]}`
    expect people(send("rita", op.speakers("k2", Filter { to_year: 2022 }))) == ""
    expect refusal("reader", op.speakers()) == "forbidden"
  })
}

test "staff can page through a person's examples, under all of their codes and meanings" {
  with_field_codes(() => {
    link_the_three()
    first = send("rita", op.speaker_examples("m3", limit: 3))
    expect filings(first) == "e1 coin k1, e2 coin d7, e3 coin m3" and first.ends_with(`"cursor":1}`)

    // The cursor keeps the links and meanings that it saw.
    commit_edits("edna", [op.unlink("d7"), merge_wood])
    expect send("rita", op.next(1))
      == `{"reply":"examples","examples":[{"id":"e6","meaning":"wood","spelling":"mbao",`
        + `"text":"words of e6","speaker":"d7","neighborhood":"dandora","year":2025,`
        + `"consent":"research"}]}`

    request = op.speaker_examples("d7", Filter { from_year: 2025 })
    expect filings(send("rita", request)) == "e6 coin d7"
  })
}
