// Withdrawals and restrictions, of one example or of all of a person's.
import server/scenarios { power_loss, start }
import ./fixtures {
  examples_left, first_meaning, link_the_three, merge_wood, ranks, split_coin, with_field_codes,
  with_mbao, with_three_speakers,
}
import ./replies { counts, people }
import ./requests as op
import ./server { commit_edits, draft, ok, refusal, send, sign_in }

with scenarios

// Each of these hides from the public an example that's its speaker's only one.
fn each_change_of_mind(id: Str, speaker: Str) -> Text {
  each(
    op.withdraw(id),
    op.withdraw_speaker(speaker),
    op.restrict_speaker(speaker),
    op.set_consent(id, "research"),
  )
}

// ## Cursors that are already open

test "an example disappears from open cursors, however its consent is taken away" {
  change_of_mind = each_change_of_mind("e4", "kevo")
  with_mbao(() => {
    expect send("rita", op.add_example("e4", "wood", "kevo")) == ok
    expect counts(send("browser", first_meaning)) == "coin 2/2"
    expect send("quoter", op.examples("wood", limit: 1)).ends_with(`"cursor":1}`)
    expect refusal("browser", change_of_mind) == "forbidden"
    expect send("rita", change_of_mind) == ok

    page = send("browser", op.next(1))
    expect counts(page) == "wood 1/1" and not page.contains("e4")
    expect send("quoter", op.next(1)) == `{"reply":"examples","examples":[]}`
  })
}

test "an example disappears from cursors that were opened inside a transaction" {
  withdrawer = each("rita", "edna")
  ending = each("", op.commit(), op.rollback())
  with_mbao(() => {
    draft("edna", [split_coin, merge_wood])
    expect counts(send("edna", first_meaning)) == "coin 1/2"
    expect send("edna", op.examples("coin", limit: 1)).ends_with(`"cursor":2}`)
    for id in ["e2", "e3"] { expect send(withdrawer, op.withdraw(id)) == ok }

    if ending != "" { expect send("edna", ending) == ok }
    expect send("edna", op.next(1)) == `{"reply":"meanings","meanings":[]}`
    expect send("edna", op.next(2)) == `{"reply":"examples","examples":[]}`
    expect ranks("edna") == "coin 1/1"
  })
}

test "a restriction hides all of a person's examples, and open cursors follow it" {
  with_field_codes(() => {
    link_the_three()
    first = send("reader", first_meaning)
    expect counts(first) == "wood 2/2" and first.ends_with(`"cursor":1}`)
    listed = send("rita", op.speakers(limit: 1))
    expect people(listed) == "d7+k1+m3 4/3" and listed.ends_with(`"cursor":1}`)

    for _ in 0..2 { expect send("rita", op.restrict_speaker("m3")) == ok }
    expect send("reader", op.next(1)) == `{"reply":"meanings","meanings":[]}`
    expect people(send("rita", op.speakers("k1"))) == "d7+k1+m3 4/0"

    expect send("rita", op.restrict_speaker("k2")) == ok
    expect send("rita", op.withdraw_speaker("k3")) == ok
    expect send("rita", op.next(1))
      == `{"reply":"speakers","speakers":[{"codes":["k2"],"examples":1,"public":0}]}`
  })
}

// ## Links that aren't committed

test "a withdrawal goes by committed links only, and a link of its code then conflicts" {
  with_field_codes(() => {
    draft("edna", [op.link(["k1", "d7"])])
    expect send("rita", op.withdraw_speaker("k1")) == ok
    expect examples_left("rita") == "e2, e3, e4, e5, e6"
    expect refusal("edna", op.commit()) == "conflict"
    expect send("edna", op.rollback()) == ok
    expect people(send("edna", op.speakers("d7"))) == "d7 2/1"
  })
}

test "a restriction in a transaction is saved at once, for committed links and earlier examples" {
  with_field_codes(() => {
    draft("edna", [op.link(["k1", "d7"])])
    draft("eric", [op.link(["k2", "k3"])])
    expect send("eric", op.restrict_speaker("k1")) == ok
    expect ranks("reader") == "coin 2/2, wood 2/2"
    expect send("edna", op.commit()) == ok
    expect send("rita", op.add_example("e7", "coin", "k1")) == ok
    expect people(send("rita", op.speakers("k1"))) == "d7+k1 4/2"
  })
}

test "a person's change of consent is refused until the sender's link of them is committed" {
  with_three_speakers(() => {
    draft("edna", [op.link(["k0", "k1"])])
    expect refusal("edna", op.withdraw_speaker("k0")) == "transaction"
    expect refusal("edna", op.restrict_speaker("k1")) == "transaction"
    expect send("edna", op.withdraw_speaker("k0"))
      .contains("commit or roll back, and send it again")
    expect examples_left("reader") == "e0, e1, e2"

    expect send("edna", op.restrict_speaker("k2")) == ok
    expect refusal("edna", op.restrict_speaker("zz")) == "missing"
    expect examples_left("reader") == "e0, e1"

    expect send("edna", op.commit()) == ok
    expect send("edna", op.withdraw_speaker("k0")) == ok
    expect examples_left("rita") == "e2"
  })
}

test "an uncommitted unlink of any of a person's codes stops its own editor, and nobody else" {
  with_three_speakers(() => {
    commit_edits("edna", [op.link(["k0", "k1"])])
    draft("edna", [op.unlink("k1")])
    expect refusal("edna", op.withdraw_speaker("k0")) == "transaction"
    expect send("rita", op.restrict_speaker("k0")) == ok
    expect examples_left("reader") == "e2"

    expect send("edna", op.commit()) == ok
    expect send("edna", op.withdraw_speaker("k0")) == ok
    expect examples_left("rita") == "e1, e2"
  })
}

test "a link that has a conflict still stops a person's change of consent, but not an example's" {
  name = each("withdraw_speaker", "restrict_speaker")
  with_three_speakers(() => {
    draft("edna", [op.link(["k0", "k1"])])
    expect send("edna", op.set_consent("e0", "research")) == ok
    expect send("edna", op.withdraw("e0")) == ok
    expect refusal("edna", op.commit()) == "conflict"
    expect refusal("edna", op.naming(name, "k0")) == "missing"
    expect refusal("edna", op.naming(name, "k1")) == "transaction"
    expect examples_left("reader") == "e1, e2"

    for request in [op.rollback(), op.naming(name, "k1")] { expect send("edna", request) == ok }
    expect examples_left("reader") == "e2"
  })
}

// ## What's forgotten and erased

test "a person withdraws by a code that has no example left, and their codes start afresh" {
  with_field_codes(() => {
    link_the_three()
    expect send("rita", op.withdraw("e1")) == ok
    expect people(send("rita", op.speakers("k1"))) == "d7+k1+m3 3/2"
    expect send("rita", op.withdraw_speaker("k1")) == ok
    expect examples_left("rita") == "e4, e5"
    for code in ["k1", "d7", "m3"] {
      for name in ["speakers", "speaker_examples", "withdraw_speaker", "restrict_speaker"] {
        expect refusal("rita", op.naming(name, code)) == "missing"
      }
    }

    expect send("rita", op.add_example("e7", "coin", "k1")) == ok
    expect send("rita", op.add_example("e8", "coin", "d7")) == ok
    expect ranks("reader") == "coin 2/2, wood 2/2"
  })
}

test "withdrawn words and their speaker are erased from the files within an hour" {
  with_mbao(() => {
    expect scenarios.count_files_containing("words of e2") > 0
    expect send("rita", op.withdraw("e2")) == ok
    scenarios.wait(1h)
    for remnant in ["words of e2", "shiku"] {
      expect scenarios.count_files_containing(remnant) == 0
    }
  })
}

test "withdrawn words are erased from the files even if the server keeps restarting" {
  with_mbao(() => {
    expect send("rita", op.withdraw("e2")) == ok
    for _ in 0..6 {
      power_loss()
      start([])
      scenarios.wait(10m)
    }

    expect scenarios.count_files_containing("words of e2") == 0
  })
}

// The codes are long, since two bytes could turn up in a file by chance.
test "a person's codes leave the files within an hour, however their last example goes" {
  ending = each("withdraw_speaker", "withdraw", "unlink")
  codes = ["team-k1", "team-d7", "team-m3"]
  with_mbao(() => {
    for at, code in codes {
      expect send("rita", op.add_example("t{at}", "coin", code)) == ok
    }

    commit_edits("edna", [
      op.link(["team-k1", "team-d7"]),
      op.link(["team-d7", "team-m3"]),
      op.link(["team-m3", "otis"]),
    ])
    commit_edits("edna", [op.unlink("otis")])
    if ending == "unlink" { commit_edits("edna", [op.link(["team-k1", "shiku"])]) }
    expect send("rita", op.withdraw("t0")) == ok
    scenarios.wait(1h)
    for code in codes { expect scenarios.count_files_containing(code) > 0 }

    for name in ["rita", "edna"] { scenarios.close(name) }
    sign_in("rita")
    last: List<Text> = if ending == "withdraw_speaker" {
      [op.withdraw_speaker("team-k1")]
    } else {
      [op.withdraw("t1"), op.withdraw("t2")]
    }

    for request in last { expect send("rita", request) == ok }
    if ending == "unlink" { commit_edits("edna", [op.unlink("shiku")]) }
    scenarios.wait(1h)
    for code in codes { expect scenarios.count_files_containing(code) == 0 }
  })
}
