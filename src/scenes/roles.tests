// What each role may do and see, and what a sign-in keeps or ends.
import server/scenarios { start }
import ./fixtures {
  first_meaning, link_the_three, merge_wood, ranks, reassign_e2, reword_wood, split_coin,
  with_coin_and_wood, with_field_codes, with_mbao,
}
import ./replies { counts, people }
import ./requests as op
import ./server { draft, ok, refusal, send, sign_in, sign_in_on, with_server }

with scenarios

// ## What a role may do

test "a reader can't write until they sign in" {
  with_server(() => {
    expect refusal("guest", op.add_spelling("do-o")) == "forbidden"
    expect send("guest", op.sign_in("the-token-of-edna")) == `{"reply":"signed_in","role":"editor"}`
    expect send("guest", op.add_spelling("do-o")) == ok
  })
}

test "a token that's in both lists makes an editor" {
  with_server(() => {
    start(["RESEARCHERS=rita:the-token-of-edna"])
    expect send("guest", op.sign_in("the-token-of-edna")) == `{"reply":"signed_in","role":"editor"}`
  })
}

test "every write needs its role" {
  with_mbao(() => {
    fieldwork = [
      op.set_substitution("r", "l", 1),
      op.remove_substitution("r", "l"),
      op.add_meaning("fare", "fare"),
      op.add_example("e4", "coin", "kevo"),
    ]
    edits = [
      op.begin(),
      op.commit(),
      op.rollback(),
      split_coin,
      merge_wood,
      reassign_e2,
      reword_wood,
      op.group("mbao", "mbao"),
      op.ungroup("mbao"),
      op.link(["otis", "shiku"]),
      op.unlink("otis"),
    ]
    for request in fieldwork { expect refusal("guest", request) == "forbidden" }
    for request in edits {
      for name in ["guest", "rita"] { expect refusal(name, request) == "forbidden" }
    }
  })
}

// ## What a role may see

test "only staff are shown speakers, and examples that were shared for research" {
  with_mbao(() => {
    expect send("rita", op.add_example("e4", "wood", "kevo", consent: "research")) == ok
    expect send("reader", op.examples("wood"))
      == `{"reply":"examples","examples":[{"id":"e3","spelling":"mbao","text":"words of e3",`
        + `"neighborhood":"kibera","year":2020,"consent":"public"}]}`
    expect send("rita", op.examples("wood")).contains(`"text":"words of e4","speaker":"kevo"`)
    expect ranks("reader") == "coin 2/2, wood 1/1"
    expect ranks("rita") == "coin 2/2, wood 2/2"
  })
}

test "the public can't name a speaker, or tell whether a code is known" {
  name = each("speakers", "speaker_examples", "restrict_speaker")
  with_field_codes(() => {
    link_the_three()
    expect refusal("rita", op.naming(name, "zz")) == "missing"
    expect refusal("reader", op.naming(name, "m3")) == "forbidden"
    expect send("reader", op.naming(name, "zz")) == send("reader", op.naming(name, "m3"))
  })
}

// ## Signing in on a connection that's in use

test "a cursor keeps the role that opened it" {
  with_mbao(() => {
    expect send("rita", op.add_example("e4", "wood", "kevo", consent: "research")) == ok
    expect counts(send("edna", first_meaning)) == "coin 2/2"
    sign_in("edna")
    page = send("edna", op.next(1))
    expect counts(page) == "wood 1/1" and not page.contains("otis")
  })
}

test "the next person to sign in on a connection can't read or commit an editor's draft" {
  colleague = each("rita", "eric")
  with_mbao(() => {
    draft("edna", [reword_wood])
    expect counts(send("edna", first_meaning)) == "coin 2/2"
    sign_in_on("edna", colleague)
    expect send("edna", op.meanings()).contains("timber")
    expect refusal("edna", op.next(1)) == "missing"
    expect refusal("edna", op.commit())
      == if colleague == "rita" { "forbidden" } else { "transaction" }
    expect send("edna", op.add_example("e4", "coin", "kevo")) == ok
  })
}

test "the numbers of a colleague's cursors aren't used again" {
  with_coin_and_wood(() => {
    sign_in("edna")
    ednas = send("edna", op.speakers(limit: 1))
    expect people(ednas) == "k0 1/1" and ednas.ends_with(`"cursor":1}`)
    sign_in_on("edna", "rita")
    expect refusal("edna", op.next(1)) == "missing"
    ritas = send("edna", op.speakers(limit: 1))
    expect people(ritas) == "k0 1/1" and ritas.ends_with(`"cursor":2}`)
  })
}

test "an editor who signs in again keeps their draft and cursors" {
  with_mbao(() => {
    draft("edna", [reword_wood])
    expect counts(send("edna", first_meaning)) == "coin 2/2"
    sign_in("edna")
    expect send("edna", op.next(1)).contains("a plank")
    expect send("edna", op.commit()) == ok
  })
}
