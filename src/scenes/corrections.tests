// Correcting an example's neighborhood or year.
import tasks
import server/scenarios { power_loss, start }
import ./fixtures { examples_left, meanings_in, reassign_e2, with_fieldwork }
import ./replies { counts, people, places }
import ./requests as op { Filter }
import ./server { commit_edits, draft, ok, refusal, send, sign_in }

with scenarios

// The neighborhood of e1 and the year of e2 were mistyped.
fn with_typos(scenario: fn()) {
  with_fieldwork(
    [
      op.add_example("e1", "coin", "k1", "Kibrea", 2022),
      op.add_example("e2", "coin", "k2", "Kibera", 2042),
      op.add_example("e3", "wood", "k3", "Kibera", 2023),
      op.add_example("e4", "wood", "d4", "Dandora", 2024, "research"),
    ],
    scenario,
  )
}

const coin_as_typed = "e1 kibrea 2022, e2 kibera 2042"

fn to_2024(id: Str) -> Text { op.correct_example(id, year: 2024) }

// ## What a correction changes

test "an example is filtered and counted by its corrected neighborhood, even after a restart" {
  with_typos(() => {
    expect counts(meanings_in("Kibera")) == "coin 1/1, wood 1/1"
    for _ in 0..2 {
      expect send("rita", op.correct_example("e1", "Kibera")) == ok
    }

    reply = meanings_in("Kibera")
    expect counts(reply) == "coin 2/2, wood 1/1"
    expect reply.contains(
      `{"id":"e1","spelling":"mbao","text":"words of e1","neighborhood":"kibera","year":2022,`
    )

    power_loss()
    scenarios.close("reader")
    start([])
    expect meanings_in("Kibera") == reply
    expect meanings_in("Kibrea") == `{"reply":"meanings","meanings":[]}`
  })
}

test "an example is filtered by its corrected year" {
  with_typos(() => {
    request = op.examples("coin", Filter { to_year: 2025 })
    expect places(send("reader", request)) == "e1 kibrea 2022"
    expect send("rita", to_2024("e2")) == ok
    expect places(send("reader", request)) == "e1 kibrea 2022, e2 kibera 2024"
  })
}

test "one request corrects both, and the example keeps its meaning, speaker and consent" {
  with_typos(() => {
    expect send("rita", op.correct_example("e4", "Lang’ata", 2021)) == ok
    expect send("rita", op.speaker_examples("d4"))
      == `{"reply":"examples","examples":[{"id":"e4","meaning":"wood","spelling":"mbao",`
        + `"text":"words of e4","speaker":"d4","neighborhood":"lang'ata","year":2021,`
        + `"consent":"research"}]}`
    expect people(send("rita", op.speakers(filter: Filter { neighborhood: "Dandora" }))) == ""
  })
}

test "no kind of cursor skips an example that's corrected out of its filter" {
  with_typos(() => {
    commit_edits("edna", [op.link(["k1", "k2"])])
    filter = Filter { from_year: 2022 }
    lists = [
      op.meanings(filter: filter, limit: 1),
      op.examples("coin", filter, limit: 1),
      op.speakers(filter: filter, limit: 1),
      op.speaker_examples("k1", filter, limit: 1),
    ]
    for request in lists { expect send("rita", request).contains("cursor") }

    for id in ["e1", "e2", "e3"] {
      expect send("edna", op.correct_example(id, year: 1999)) == ok
    }

    expect counts(send("rita", op.next(1))) == "coin 1/2"
    expect places(send("rita", op.next(2))) == "e2 kibera 1999"
    expect people(send("rita", op.next(3))) == "k1+k2 2/2, k3 1/1"
    expect places(send("rita", op.next(4))) == "e2 kibera 1999"
  })
}

// ## Refusals

test "a correction with neither field, a bad value or another field changes nothing" {
  with_typos(() => {
    mistakes: List<Text> = [
      op.correct_example("e1"),
      op.correct_example("e1", "Kibera", 999),
      op.correct_example("e1", ""),
      op.correct_example("e1", " ", 2023),
      op.correct_example("e1", "n".repeat(65)),
      op.correct_example("e1", year: 10000),
      `{"op":"correct_example","example":"e1","year":2023,"text":"Sina mbao"}`,
      `{"op":"correct_example","example":"e1","neighborhood":null,"year":2023}`,
      `{"op":"correct_example","example":"e1","neighborhood":"Kibera","year":null}`,
    ]
    for request in mistakes { expect refusal("rita", request) == "invalid" }
    expect places(send("rita", op.examples("coin"))) == coin_as_typed
  })
}

test "only staff learn from a correction whether an example is unknown or withdrawn" {
  with_typos(() => {
    expect refusal("rita", to_2024("zz")) == "missing"
    expect send("rita", op.withdraw("e3")) == ok
    expect refusal("rita", to_2024("e3")) == "withdrawn"
    expect refusal("reader", to_2024("e1")) == "forbidden"
    for id in ["e3", "e4", "zz"] {
      expect send("reader", to_2024(id)) == send("reader", to_2024("e1"))
    }
  })
}

test "a correction is refused in a transaction, and a colleague's outlasts the commit" {
  with_typos(() => {
    draft("edna", [op.merge("coin", "wood")])
    expect refusal("edna", to_2024("e2")) == "transaction"
    expect send("rita", to_2024("e2")) == ok
    expect send("edna", op.commit()) == ok
    expect places(send("rita", op.examples("wood")))
      == "e1 kibrea 2022, e2 kibera 2024, e3 kibera 2023, e4 dandora 2024"
    expect send("edna", op.correct_example("e1", "Kibera")) == ok
  })
}

// ## Races and failures

test "two corrections, a commit and a restriction that come at once are all kept" {
  with_typos(() => {
    sign_in("eric")
    sign_in("esi")
    draft("edna", [reassign_e2])
    requests = [
      ("rita", to_2024("e2")),
      ("eric", op.correct_example("e2", "Mathare")),
      ("edna", op.commit()),
      ("esi", op.restrict_speaker("k2")),
    ]
    replies = simulate(only: [], () => tasks.map(requests, ((name, line)) => send(name, line)))
    expect replies.all(reply => reply == ok)
    request = op.examples("wood")
    expect places(send("rita", request)) == "e2 mathare 2024, e3 kibera 2023, e4 dandora 2024"
    expect places(send("reader", request)) == "e3 kibera 2023"
  })
}

test "a correction that races a withdrawal brings nothing back, and neither place is left on disk" {
  with_typos(() => {
    sign_in("edna")
    requests = [("rita", op.correct_example("e1", "Mathare")), ("edna", op.withdraw("e1"))]
    replies = simulate(only: [], () => tasks.map(requests, ((name, line)) => send(name, line)))
    expect replies[0] == ok or replies[0].contains(`"code":"withdrawn"`)
    expect replies[1] == ok and examples_left("rita") == "e2, e3, e4"
    scenarios.wait(1h)
    for remnant in ["words of e1", "kibrea", "mathare"] {
      expect scenarios.count_files_containing(remnant) == 0
    }
  })
}

test "whatever fails, a correction is saved whole, and is kept once it or its retry is confirmed" {
  with_typos(() => {
    request = op.correct_example("e1", "Kibera", 2023)
    reply = simulate(() => {
      first = send("rita", request)
      if first == ok { first } else { send("rita", request) }
    })

    power_loss()
    start([])
    seen = places(send("reader", op.examples("coin")))
    expect seen == "e1 kibera 2023, e2 kibera 2042" or (seen == coin_as_typed and reply != ok)
  })
}
