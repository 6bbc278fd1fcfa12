// Linking and unlinking the codes of one person.
import tasks
import server/scenarios { power_loss, start }
import ./fixtures { link_the_three, merge_wood, ranks, with_field_codes }
import ./replies { counts }
import ./requests as op
import ./server { commit_edits, draft, ok, refusal, send, sign_in }

with scenarios

// ## One editor

test "links are private until they're committed, and then a person counts once" {
  with_field_codes(() => {
    draft("edna", [op.link(["k1", "d7"]), op.link(["d7", "m3"])])
    expect ranks("edna") == "wood 3/3, coin 1/3"
    expect ranks("reader") == "coin 3/3, wood 2/2"
    expect send("edna", op.commit()) == ok
    expect ranks("reader") == "wood 2/2, coin 1/3"

    power_loss()
    start([])
    expect ranks("newcomer") == "wood 2/2, coin 1/3"
    commit_edits("eric", [op.unlink("d7")])
    expect ranks("newcomer") == "coin 2/3, wood 2/2"
  })
}

test "a link needs a transaction, and a pair of different codes that are known" {
  with_field_codes(() => {
    sign_in("edna")
    expect refusal("edna", op.link(["k1", "d7"])) == "transaction"
    draft("edna", [op.link(["k1", "d7"]), op.link(["d7", "k1"]), op.unlink("k2")])
    mistakes: List<List<Text>> = [["k1", "k1"], ["k1"], ["k1", "d7", "m3"], ["k1", "M3"]]
    for codes in mistakes { expect refusal("edna", op.link(codes)) == "invalid" }
    for request in [op.link(["k1", "zz"]), op.unlink("zz")] {
      expect refusal("edna", request) == "missing"
      expect refusal("reader", request) == "forbidden"
    }
  })
}

test "a cursor goes by the links that it saw when it was opened" {
  with_field_codes(() => {
    request = op.meanings(min_speakers: 3, limit: 1)
    first = send("rita", request)
    expect counts(first) == "coin 3/3" and first.ends_with(`"cursor":1}`)
    commit_edits("edna", [op.link(["k2", "k3"])])
    expect counts(send("rita", op.next(1))) == "wood 3/3"
    again = send("rita", request)
    expect counts(again) == "coin 3/3" and not again.contains("cursor")
  })
}

// ## Conflicts

test "links conflict over one person, but not over different people, or with a merge" {
  with_field_codes(() => {
    draft("edna", [op.link(["k1", "d7"])])
    draft("eric", [op.link(["d7", "m3"])])
    draft("esi", [op.link(["k2", "k3"]), merge_wood])
    expect send("edna", op.commit()) == ok
    expect refusal("eric", op.commit()) == "conflict"
    expect send("esi", op.commit()) == ok
    expect ranks("reader") == "coin 3/5"
  })
}

test "when rivals commit links of one person at once, just one of them wins" {
  with_field_codes(() => {
    link_the_three()
    draft("edna", [op.unlink("k1")])
    draft("eric", [op.link(["m3", "k2"]), op.link(["k2", "k3"])])
    replies = simulate(only: [], () => tasks.map(["edna", "eric"], name => send(name, op.commit())))
    expect replies.count(reply => reply == ok) == 1
    expect replies.count(reply => reply.contains(`"code":"conflict"`)) == 1
    expect ranks("reader")
      == if replies[0] == ok { "coin 2/3, wood 2/2" } else { "coin 1/3, wood 1/2" }
  })
}

test "a link isn't committed once its code was forgotten, even if that's recorded again" {
  request = each(op.link(["k1", "d7"]), op.link(["d7", "k1"]), op.unlink("k1"))
  with_field_codes(() => {
    draft("edna", [request])
    expect send("rita", op.withdraw("e1")) == ok
    expect send("rita", op.add_example("e7", "coin", "k1")) == ok
    expect refusal("edna", op.commit()) == "conflict"
  })
}

test "a link is committed if its codes stay known, or were only recorded after it began" {
  with_field_codes(() => {
    draft("edna", [op.link(["k1", "d7"])])
    expect send("rita", op.add_example("e7", "coin", "k1")) == ok
    expect send("rita", op.add_example("e8", "coin", "n5")) == ok
    expect send("rita", op.withdraw("e1")) == ok
    for request in [op.link(["n5", "k1"]), op.commit()] { expect send("edna", request) == ok }
    expect ranks("reader") == "coin 2/4, wood 2/2"
  })
}
