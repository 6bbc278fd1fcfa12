// Editors' transactions, and the edits of words and meanings. links.tests has the edits of people.
import tasks
import server/scenarios
import ./fixtures {
  first_meaning, merge_wood, ranks, reassign_e2, reword_wood, split_coin, with_coin_and_wood,
  with_mbao,
}
import ./replies { costs, counts, ids }
import ./requests as op
import ./server { commit_edits, draft, ok, refusal, send, sign_in }

with scenarios

// ## One editor

test "only an editor has transactions, and they hold only edits" {
  with_mbao(() => {
    expect refusal("rita", op.begin()) == "forbidden"
    sign_in("edna")
    for request in [op.commit(), op.rollback(), op.ungroup("mbao")] {
      expect refusal("edna", request) == "transaction"
    }

    expect send("edna", op.begin()) == ok
    expect refusal("edna", op.begin()) == "transaction"
    expect refusal("edna", op.add_example("e4", "coin", "kevo")) == "transaction"
    expect send("edna", op.withdraw("e3")) == ok
    expect send("edna", op.rollback()) == ok
    expect ranks("reader") == "coin 2/2"
  })
}

test "a grouping is private until it's committed" {
  ending = each(op.commit(), op.rollback())
  with_mbao(() => {
    expect send("rita", op.add_spelling("mba-u")) == ok
    draft("edna", [op.group("mbau", "mbao")])
    expect counts(send("edna", op.meanings("mbau"))) == "coin 2/2, wood 1/1"
    expect send("edna", op.word("mbau"))
      == `{"reply":"word","headword":"mbao","spellings":["mba-o","mba-u"]}`
    expect counts(send("reader", op.meanings("mbau"))) == ""

    expect send("edna", ending) == ok
    expected = if ending == op.commit() { "coin 2/2, wood 1/1" } else { "" }
    for name in ["edna", "reader"] { expect counts(send(name, op.meanings("mbau"))) == expected }
  })
}

test "only its editor's search finds a variant that's grouped in a transaction" {
  with_coin_and_wood(() => {
    expect send("rita", op.add_spelling("bla-u")) == ok
    draft("edna", [op.group("blau", "mbao")])
    swap = `{"step":"swap","syllables":["o","mba"],"gives":"mba-o","cost":30}`
    expect send("edna", op.search("omba"))
      == `{"reply":"matches","matches":[{"spelling":"mbao","cost":30,"steps":[`
        + swap
        + `]},`
        + `{"spelling":"blau","cost":35,"steps":[`
        + swap
        + `,{"step":"variant","headword":"mbao","gives":"blau","cost":5}]}]}`
    expect costs(send("reader", op.search("omba"))) == "mbao 30"

    expect send("edna", op.rollback()) == ok
    expect costs(send("edna", op.search("omba"))) == "mbao 30"
  })
}

test "a refused edit leaves the transaction as it was, and a lost connection discards it" {
  with_mbao(() => {
    draft("edna", [merge_wood])
    expect refusal("edna", op.split("coin", "note", "a note", ["e9"])) == "missing"
    expect send("edna", split_coin) == ok
    expect ranks("edna") == "coin 1/2, note 1/1"
    scenarios.close("edna")
    expect ranks("edna") == "coin 2/2, wood 1/1"
  })
}

test "whatever fails, a transaction is saved whole or not at all, and a confirmed one is kept" {
  with_mbao(() => {
    draft("edna", [split_coin, merge_wood])
    reply = simulate(() => send("edna", op.commit()))
    seen = ranks("reader")
    expect seen == "coin 1/2, note 1/1" or (seen == "coin 2/2, wood 1/1" and reply != ok)
  })
}

// ## Cursors that are open across a commit

test "an example that moves to a later page isn't shown twice, and the old gloss stays" {
  with_mbao(() => {
    expect counts(send("reader", first_meaning)) == "coin 2/2"
    commit_edits("edna", [reassign_e2, reword_wood])
    old_view = send("reader", op.next(1))
    expect counts(old_view) == "wood 1/1" and old_view.contains("timber")
    new_view = send("reader", first_meaning)
    expect counts(new_view) == "wood 2/2" and new_view.contains("a plank")
  })
}

test "a merge counts a shared speaker once, and an open cursor doesn't see it" {
  with_mbao(() => {
    expect counts(send("reader", first_meaning)) == "coin 2/2"
    commit_edits("edna", [merge_wood])
    expect ranks("reader") == "coin 2/3"
    expect counts(send("reader", op.next(1))) == "wood 1/1"
  })
}

// ## Rivals

test "a conflict stops an editor's new reads, but not their cursors or a change of consent" {
  with_coin_and_wood(() => {
    commit_edits("eric", [op.reword("wood", "some wood")])  // Only the draft will say "timber".
    draft("edna", [op.reword("wood", "timber")])
    first = send("edna", first_meaning)
    expect counts(first) == "coin 2/2" and first.ends_with(`"cursor":1}`)

    commit_edits("eric", [op.reword("wood", "plank")])
    for request in [op.search("mbao"), op.word("mbao")] {
      expect refusal("edna", request) == "conflict"
    }

    last = send("edna", op.next(1))
    expect counts(last) == "wood 1/1" and last.contains(`"gloss":"timber"`)
    expect send("edna", op.restrict_speaker("k0")) == ok
    expect ids(send("reader", op.examples("coin"))) == "e1"
  })
}

test "when rival editors commit as a speaker withdraws, one editor wins and the withdrawal holds" {
  with_mbao(() => {
    draft("edna", [split_coin])
    draft("eric", [merge_wood])
    requests = [("edna", op.commit()), ("eric", op.commit()), ("rita", op.withdraw("e2"))]
    replies = simulate(only: [], () => tasks.map(requests, ((name, line)) => send(name, line)))
    expect replies.count(reply => reply == ok) == 2
    expect replies[..2].count(reply => reply.contains(`"code":"conflict"`)) == 1
    expect ranks("reader") == if replies[0] == ok { "coin 1/1, wood 1/1" } else { "coin 1/2" }
  })
}
