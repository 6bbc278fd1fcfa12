// Withdrawals and restrictions, of one example or of all of a person's.
import runtime
import tasks
import server/scenarios { power_loss, set_disk_fault, start }
import ./fixtures {
  examples_left, first_meaning, link_the_three, merge_wood, ranks, split_coin, with_field_codes,
  with_mbao, with_three_speakers,
}
import ./replies { counts, people, places }
import ./requests as op
import ./server { commit_edits, draft, ok, refusal, send, sign_in }

with scenarios

// Each of these hides from the public an example that's its speaker's only one.
fn each_change_of_mind(id: Str, speaker: Str) -> Text {
  each(
    op.withdraw(id),
    op.withdraw_speaker(speaker),
    op.restrict_speaker(speaker),
    op.set_consent(id, "research"),
  )
}

// ## Cursors that are already open

test "an example disappears from open cursors, however its consent is taken away" {
  change_of_mind = each_change_of_mind("e4", "kevo")
  with_mbao(() => {
    expect send("rita", op.add_example("e4", "wood", "kevo")) == ok
    expect counts(send("browser", first_meaning)) == "coin 2/2"
    expect send("quoter", op.examples("wood", limit: 1)).ends_with(`"cursor":1}`)
    expect refusal("browser", change_of_mind) == "forbidden"
    expect send("rita", change_of_mind) == ok

    page = send("browser", op.next(1))
    expect counts(page) == "wood 1/1" and not page.contains("e4")
    expect send("quoter", op.next(1)) == `{"reply":"examples","examples":[]}`
  })
}

test "an example disappears from cursors that were opened inside a transaction" {
  withdrawer = each("rita", "edna")
  ending = each("", op.commit(), op.rollback())
  with_mbao(() => {
    draft("edna", [split_coin, merge_wood])
    expect counts(send("edna", first_meaning)) == "coin 1/2"
    expect send("edna", op.examples("coin", limit: 1)).ends_with(`"cursor":2}`)
    for id in ["e2", "e3"] { expect send(withdrawer, op.withdraw(id)) == ok }

    if ending != "" { expect send("edna", ending) == ok }
    expect send("edna", op.next(1)) == `{"reply":"meanings","meanings":[]}`
    expect send("edna", op.next(2)) == `{"reply":"examples","examples":[]}`
    expect ranks("edna") == "coin 1/1"
  })
}

test "a restriction hides all of a person's examples, and open cursors follow it" {
  with_field_codes(() => {
    link_the_three()
    first = send("reader", first_meaning)
    expect counts(first) == "wood 2/2" and first.ends_with(`"cursor":1}`)
    listed = send("rita", op.speakers(limit: 1))
    expect people(listed) == "d7+k1+m3 4/3" and listed.ends_with(`"cursor":1}`)

    for _ in 0..2 { expect send("rita", op.restrict_speaker("m3")) == ok }
    expect send("reader", op.next(1)) == `{"reply":"meanings","meanings":[]}`
    expect people(send("rita", op.speakers("k1"))) == "d7+k1+m3 4/0"

    expect send("rita", op.restrict_speaker("k2")) == ok
    expect send("rita", op.withdraw_speaker("k3")) == ok
    expect send("rita", op.next(1))
      == `{"reply":"speakers","speakers":[{"codes":["k2"],"examples":1,"public":0}]}`
  })
}

// ## Links that aren't committed

test "a withdrawal goes by committed links only, and a link of its code then conflicts" {
  with_field_codes(() => {
    draft("edna", [op.link(["k1", "d7"])])
    expect send("rita", op.withdraw_speaker("k1")) == ok
    expect examples_left("rita") == "e2, e3, e4, e5, e6"
    expect refusal("edna", op.commit()) == "conflict"
    expect send("edna", op.rollback()) == ok
    expect people(send("edna", op.speakers("d7"))) == "d7 2/1"
  })
}

test "a restriction in a transaction is saved at once, for committed links and earlier examples" {
  with_field_codes(() => {
    draft("edna", [op.link(["k1", "d7"])])
    draft("eric", [op.link(["k2", "k3"])])
    expect send("eric", op.restrict_speaker("k1")) == ok
    expect ranks("reader") == "coin 2/2, wood 2/2"
    expect send("edna", op.commit()) == ok
    expect send("rita", op.add_example("e7", "coin", "k1")) == ok
    expect people(send("rita", op.speakers("k1"))) == "d7+k1 4/2"
  })
}

test "a person's change of consent is refused until the sender's link of them is committed" {
  with_three_speakers(() => {
    draft("edna", [op.link(["k0", "k1"])])
    expect refusal("edna", op.withdraw_speaker("k0")) == "transaction"
    expect refusal("edna", op.restrict_speaker("k1")) == "transaction"
    expect send("edna", op.withdraw_speaker("k0"))
      .contains("commit or roll back, and send it again")
    expect examples_left("reader") == "e0, e1, e2"

    expect send("edna", op.restrict_speaker("k2")) == ok
    expect refusal("edna", op.restrict_speaker("zz")) == "missing"
    expect examples_left("reader") == "e0, e1"

    expect send("edna", op.commit()) == ok
    expect send("edna", op.withdraw_speaker("k0")) == ok
    expect examples_left("rita") == "e2"
  })
}

test "an uncommitted unlink of any of a person's codes stops its own editor, and nobody else" {
  with_three_speakers(() => {
    commit_edits("edna", [op.link(["k0", "k1"])])
    draft("edna", [op.unlink("k1")])
    expect refusal("edna", op.withdraw_speaker("k0")) == "transaction"
    expect send("rita", op.restrict_speaker("k0")) == ok
    expect examples_left("reader") == "e2"

    expect send("edna", op.commit()) == ok
    expect send("edna", op.withdraw_speaker("k0")) == ok
    expect examples_left("rita") == "e1, e2"
  })
}

test "a link that has a conflict still stops a person's change of consent, but not an example's" {
  name = each("withdraw_speaker", "restrict_speaker")
  with_three_speakers(() => {
    draft("edna", [op.link(["k0", "k1"])])
    expect send("edna", op.set_consent("e0", "research")) == ok
    expect send("edna", op.withdraw("e0")) == ok
    expect refusal("edna", op.commit()) == "conflict"
    expect refusal("edna", op.naming(name, "k0")) == "missing"
    expect refusal("edna", op.naming(name, "k1")) == "transaction"
    expect examples_left("reader") == "e1, e2"

    for request in [op.rollback(), op.naming(name, "k1")] { expect send("edna", request) == ok }
    expect examples_left("reader") == "e2"
  })
}

// ## What's forgotten and erased

test "a person withdraws by a code that has no example left, and their codes start afresh" {
  with_field_codes(() => {
    link_the_three()
    expect send("rita", op.withdraw("e1")) == ok
    expect people(send("rita", op.speakers("k1"))) == "d7+k1+m3 3/2"
    expect send("rita", op.withdraw_speaker("k1")) == ok
    expect examples_left("rita") == "e4, e5"
    for code in ["k1", "d7", "m3"] {
      for name in ["speakers", "speaker_examples", "withdraw_speaker", "restrict_speaker"] {
        expect refusal("rita", op.naming(name, code)) == "missing"
      }
    }

    expect send("rita", op.add_example("e7", "coin", "k1")) == ok
    expect send("rita", op.add_example("e8", "coin", "d7")) == ok
    expect ranks("reader") == "coin 2/2, wood 2/2"
  })
}

test "withdrawn words and their speaker are erased from the files within an hour" {
  with_mbao(() => {
    expect scenarios.count_files_containing("words of e2") > 0
    expect send("rita", op.withdraw("e2")) == ok
    scenarios.wait(1h)
    for remnant in ["words of e2", "shiku"] {
      expect scenarios.count_files_containing(remnant) == 0
    }
  })
}

test "withdrawn words are erased from the files even if the server keeps restarting" {
  with_mbao(() => {
    expect send("rita", op.withdraw("e2")) == ok
    for _ in 0..6 {
      power_loss()
      start([])
      scenarios.wait(10m)
    }

    expect scenarios.count_files_containing("words of e2") == 0
  })
}

// The codes are long, since two bytes could turn up in a file by chance.
test "a person's codes leave the files within an hour, however their last example goes" {
  ending = each("withdraw_speaker", "withdraw", "unlink")
  codes = ["team-k1", "team-d7", "team-m3"]
  with_mbao(() => {
    for at, code in codes {
      expect send("rita", op.add_example("t{at}", "coin", code)) == ok
    }

    commit_edits("edna", [
      op.link(["team-k1", "team-d7"]),
      op.link(["team-d7", "team-m3"]),
      op.link(["team-m3", "otis"]),
    ])
    commit_edits("edna", [op.unlink("otis")])
    if ending == "unlink" { commit_edits("edna", [op.link(["team-k1", "shiku"])]) }
    expect send("rita", op.withdraw("t0")) == ok
    scenarios.wait(1h)
    for code in codes { expect scenarios.count_files_containing(code) > 0 }

    for name in ["rita", "edna"] { scenarios.close(name) }
    sign_in("rita")
    last: List<Text> = if ending == "withdraw_speaker" {
      [op.withdraw_speaker("team-k1")]
    } else {
      [op.withdraw("t1"), op.withdraw("t2")]
    }

    for request in last { expect send("rita", request) == ok }
    if ending == "unlink" { commit_edits("edna", [op.unlink("shiku")]) }
    scenarios.wait(1h)
    for code in codes { expect scenarios.count_files_containing(code) == 0 }
  })
}

// ## Crashes and retries

// NOTES.md tells a client to send `withdraw_speaker` again until it gets one of these.
fn is_confirmation(reply: Str) -> Bool { reply == ok or reply.contains(`"code":"missing"`) }

test "whatever fails, a confirmed withdrawal is kept" {
  with_mbao(() => {
    reply = simulate(() => send("rita", op.withdraw_speaker("otis")))
    left = ranks("reader")
    expect left == "coin 1/1" or (left == "coin 2/2, wood 1/1" and reply != ok)
  })
}

test "whatever fails, a confirmed change of consent is kept" {
  (change_of_mind, changed) = each(
    (op.set_consent("e2", "research"), "coin 2/2, wood 1/1"),
    (op.withdraw("e2"), "coin 1/1, wood 1/1"),
  )
  with_mbao(() => {
    reply = simulate(() => send("rita", change_of_mind))
    power_loss()
    start([])
    sign_in("edna")
    seen = [ranks("reader"), ranks("edna")]
    expect seen == ["coin 1/1, wood 1/1", changed]
      or (seen.all(one => one == "coin 2/2, wood 1/1") and reply != ok)
  })
}

test "whatever fails, a change of consent is kept once a retry or a colleague has it confirmed" {
  change_of_mind = each_change_of_mind("e2", "shiku")
  with_mbao(() => {
    sign_in("edna")
    replies = simulate(() => tasks.map(["rita", "edna"], name => {
      first = send(name, change_of_mind)
      if is_confirmation(first) { first } else { send(name, change_of_mind) }
    }))

    power_loss()
    start([])
    left = ranks("reader")
    expect left == "coin 1/1, wood 1/1"
      or (left == "coin 2/2, wood 1/1" and not replies.any(reply => is_confirmation(reply)))
  })
}

test "whatever fails, an unconfirmed grant of consent doesn't outlast taking it back" {
  with_mbao(() => {
    expect send("rita", op.set_consent("e2", "research")) == ok
    reply = simulate(() => {
      _ = send("rita", op.set_consent("e2", "public"))
      send("rita", op.set_consent("e2", "research"))
    })

    power_loss()
    start([])
    left = ranks("reader")
    expect left == "coin 1/1, wood 1/1" or (left == "coin 2/2, wood 1/1" and reply != ok)
  })
}

// ## A server that's full

test "a change of consent is saved when the disk has no room for new data" {
  change_of_mind = each_change_of_mind("e2", "shiku")
  is_first_write = each(false, true)
  with_mbao(() => {
    fieldwork = op.add_example("e4", "coin", "kevo")
    scenarios.main_host().edit_disk(disk => { disk.free_bytes = 0 })
    if not is_first_write { expect refusal("rita", fieldwork) == "unavailable" }
    expect send("rita", change_of_mind) == ok
    expect refusal("rita", fieldwork) == "unavailable"
    expect ranks("reader") == "coin 1/1, wood 1/1"

    power_loss()
    start([])
    expect ranks("newcomer") == "coin 1/1, wood 1/1"
  })
}

test "a change of consent is saved when memory has no room for new data" {
  change_of_mind = each_change_of_mind("e2", "shiku")
  with_mbao(() => {
    runtime.simulate_memory_shortage(true)
    expect refusal("rita", op.add_example("e4", "coin", "kevo")) == "unavailable"
    expect send("rita", change_of_mind) == ok
    expect ranks("reader") == "coin 1/1, wood 1/1"
  })
}

test "a change of consent isn't confirmed while the disk fails every write" {
  change_of_mind = each_change_of_mind("e2", "shiku")
  with_mbao(() => {
    set_disk_fault(:full)
    expect refusal("rita", change_of_mind) == "unavailable"
    expect ranks("reader") == "coin 2/2, wood 1/1"
  })
}

// ## A person's change that's saved in parts

// Gives each code this many public examples of "coin", and links the codes. Memory is then so short
// that a change of consent takes them 100 at a time.
fn add_talkative_person(codes: [Str], examples_each: Int) {
  for code in codes {
    for n in 0..examples_each {
      expect send("rita", op.add_example("{code}{n}", "coin", code)) == ok
    }
  }

  for code in codes[1..] { commit_edits("edna", [op.link([codes[0], code])]) }
  runtime.simulate_memory_shortage(true)
}

const without_kevo = "coin 2/2, wood 1/1"

test "a withdrawal that stops partway is unconfirmed, and sending it again finishes it" {
  is_killed = each(false, true)
  with_mbao(() => {
    add_talkative_person(["kevo"], 250)
    set_disk_fault(:error_after(1))
    expect send("rita", op.withdraw_speaker("kevo")) == `{"reply":"unconfirmed"}`
    expect ranks("reader") == "coin 3/152, wood 1/1"

    if is_killed { scenarios.kill() }
    set_disk_fault(:ok)
    if is_killed { start([]) }
    sign_in("edna")
    expect send("edna", op.withdraw_speaker("kevo")) == ok
    expect ranks("edna") == without_kevo

    power_loss()
    start([])
    expect ranks("newcomer") == without_kevo
  })
}

test "whatever fails, once a withdrawal in parts is confirmed to anyone, no example is left" {
  with_mbao(() => {
    add_talkative_person(["kevo"], 250)
    sign_in("edna")
    request = op.withdraw_speaker("kevo")
    replies = simulate(() => tasks.map(["rita", "edna"], name => send(name, request)))
    power_loss()
    start([])
    left = ranks("reader")
    is_unfinished = [252, 152, 52].any(count => left == "coin 3/{count}, wood 1/1")
    expect left == without_kevo
      or (is_unfinished and not replies.any(reply => is_confirmation(reply)))
  })
}

// Each is an op, and how the talkative pair a and b is listed after none, one, two and all three of
// its parts.
fn each_change_in_parts() -> (Text, List<Text>) {
  each(
    ("withdraw_speaker", ["a+b 300/300, ", "a+b 200/200, ", "a+b 100/100, ", ""]),
    ("restrict_speaker", ["a+b 300/300, ", "a+b 300/200, ", "a+b 300/100, ", "a+b 300/0, "]),
  )
}

const bystanders = "d7 2/1, k1 1/1, k2 1/1, k3 1/1, m3 1/1"

test "a person's change of consent that stops partway is finished by the same request" {
  (name, stages) = each_change_in_parts()
  request = op.naming(name, each("a", "b"))
  with_field_codes(() => {
    add_talkative_person(["a", "b"], 150)
    set_disk_fault(:error_after(2))
    expect send("rita", request) == `{"reply":"unconfirmed"}`
    expect people(send("rita", op.speakers())) == stages[2] + bystanders

    scenarios.kill()
    set_disk_fault(:ok)
    start([])
    sign_in("eric")
    expect send("eric", request) == ok
    expect people(send("eric", op.speakers())) == stages[3] + bystanders
  })
}

test "whatever fails, once a person's change of consent is confirmed by any code, it's whole" {
  (name, stages) = each_change_in_parts()
  with_field_codes(() => {
    add_talkative_person(["a", "b"], 150)
    requests = [("rita", op.naming(name, "a")), ("edna", op.naming(name, "b"))]
    replies = simulate(() => tasks.map(requests, ((sender, line)) => send(sender, line)))
    power_loss()
    start([])
    sign_in("eric")
    allowed = if replies.any(reply => is_confirmation(reply)) { stages[3..] } else { stages[..] }
    expect allowed.map(stage => stage + bystanders).has(people(send("eric", op.speakers())))
  })
}

test "a change of consent stops if its person is linked partway to a code in the sender's draft" {
  request = each(op.withdraw_speaker("a"), op.restrict_speaker("a"))
  with_field_codes(() => {
    add_talkative_person(["a", "b"], 150)
    draft("edna", [op.unlink("k1")])
    draft("eric", [op.link(["a", "k1"])])
    set_disk_fault(:slow(500ms))
    replies = tasks.all(
      () => send("edna", request),
      () => {
        scenarios.wait(100ms)
        runtime.simulate_memory_shortage(false)  // A commit needs room.
        send("eric", op.commit())
      },
    )

    expect replies.0 == `{"reply":"unconfirmed"}` and replies.1 == ok
    expect refusal("edna", request) == "transaction"
    expect places(send("reader", op.examples("coin", op.Filter { from_year: 2022 })))
      == "e1 kibera 2022, e2 dandora 2024, e3 mathare 2024"
  })
}

test "a restriction that's too large for a full disk to take whole is saved in parts" {
  with_field_codes(() => {
    for n in 0..400 {
      request = op.add_example("a{n}", "coin", "a", text: "{"w".repeat(900)} a{n}")
      expect send("rita", request) == ok
    }

    scenarios.main_host().edit_disk(disk => { disk.free_bytes = 0 })
    expect send("rita", op.restrict_speaker("a")) == ok
    power_loss()
    start([])
    sign_in("eric")
    expect people(send("eric", op.speakers())) == "a 400/0, " + bystanders
  })
}
