#!/usr/bin/env python3
"""Tries the built server with many clients, the largest requests and full memory."""
import itertools
import os
import random
from concurrent.futures import ThreadPoolExecutor

from harness import OK, TOKEN, Client, add_meanings, example, server, timed

SIZE = int(os.environ.get("SIZE", 20_000))  # how many spellings to send, and how many examples


def send_from_many_clients(op, requests, clients=50):
    def send_share(first):
        client = Client(TOKEN)
        for fields in requests[first::clients]:
            client.do(op, **fields)

    with timed(f"{len(requests)} of {op}"), ThreadPoolExecutor(clients) as pool:
        list(pool.map(send_share, range(clients)))


def try_searches(editor, reader):
    rng = random.Random(1)
    syllables = [c + v for c in "b ch d dh f g k l m mb n r s t th".split() for v in "aeiou"]
    words = ["-".join(rng.choices(syllables, k=rng.randint(2, 4))) for _ in range(SIZE)]
    longest = [letter * 6 for letter in "abcdefgh"]
    send_from_many_clients("add_spelling", [{"spelling": w} for w in words + ["-".join(longest)]])
    for pair in [("r", "l"), ("dh", "th"), ("g", "k"), ("mb", "b"), ("h", ""), ("e", "i")]:
        editor.do("set_substitution", sounds=pair, cost=10)

    with timed("1000 searches"):
        for word in words[:1000]:
            assert reader.ask("search", query=word)["matches"][0]["cost"] == 0

    # The most substitutions there can be, each as cheap as it can be.
    sounds = [""] + list("abcdefghijklmnopqrstuvwxyz") + syllables[:19]
    pairs = list(itertools.combinations(sounds, 2))[:998]
    send_from_many_clients("set_substitution", [{"sounds": pair, "cost": 1} for pair in pairs])
    assert editor.ask("set_substitution", sounds=["zz", "z"], cost=1)["code"] == "limit"
    with timed("the broadest search"):
        reply = reader.ask("search", query="".join(longest), max_cost=1000, limit=100)
    assert costs(reply) == [("".join(longest), 0)] and reply["partial"] is True
    assert reader.ask("search", query="z" * 48, max_cost=1000, limit=100)["code"] == "limit"


def costs(reply):
    assert reply["reply"] == "matches", reply
    return [(each["spelling"], each["cost"]) for each in reply["matches"]]


def try_searches_that_reach_the_quota(**settings):
    with server(**settings):
        editor, reader = Client(TOKEN), Client()
        syllables = [c + v for c in "hwyn" for v in "aiu"]
        words = ["-".join(each) for each in itertools.product(syllables, repeat=3)]
        words += ["wa-na-hi-ya-ko", "wa-na-i-ya-ko"]
        send_from_many_clients("add_spelling", [{"spelling": w} for w in words], clients=10)
        for sound in "hwyaiun":
            editor.do("set_substitution", sounds=[sound, ""], cost=10)

        reply = reader.ask("search", query="wanahiyako")
        assert costs(reply) == [("wanahiyako", 0), ("wanaiyako", 10)]
        assert reply.pop("partial") is True
        assert reader.ask("search", query="wanahiyako", max_cost=40) == reply
        assert reader.ask("search", query="wanahiyako", limit=2) == reply
        assert reader.ask("search", query="wanahiyazo")["code"] == "limit"


def example_id(number):
    return f"{number:064}"


def add_examples(editor):
    add_meanings(editor)
    send_from_many_clients(
        "add_example", [example(example_id(n), "coin", f"s{n % 100}") for n in range(SIZE)])


def try_editing(editor, reader):
    page = reader.ask("examples", meaning="coin", limit=1)
    editor.do("begin")
    with timed("198 small edits"):
        for n in range(198):
            editor.do("reword", meaning="wood", gloss=f"wording {n}")
    with timed("a split of nearly 1 MiB, and a merge of the rest"):
        ids = [example_id(n) for n in range(15_000)]
        editor.do("split", meaning="coin", into="note", gloss="a note", examples=ids)
        editor.do("merge", meaning="coin", into="wood")
    assert editor.ask("reword", meaning="wood", gloss="one too many")["code"] == "limit"
    with timed("the commit"):
        editor.do("commit")
    with timed("a ranking"):
        assert reader.ranks() == [("note", 100, 15_000), ("wood", 100, SIZE - 15_000)]

    editor.do("withdraw_speaker", speaker="s7")
    with timed("paging through the old view"):
        seen = page["examples"]
        while "cursor" in page:
            page = reader.ask("next", cursor=page["cursor"], limit=100)
            seen += page["examples"]
    assert [each["id"] for each in seen] == [example_id(n) for n in range(SIZE) if n % 100 != 7]


def try_corrections(reader):
    """Every example of "note" is corrected out of the filter of a cursor that's open."""
    def ids_in(place):
        quotes = read_all(reader, "examples", "examples", meaning="note",
                          filter=dict(neighborhood=place))
        return [each["id"] for each in quotes]

    typed, meant = "n" * 64, "m" * 64
    ids = ids_in(typed)
    page = reader.ask("examples", meaning="note", filter=dict(neighborhood=typed), limit=1)
    send_from_many_clients(
        "correct_example", [dict(example=id, neighborhood=meant, year=9999) for id in ids])
    assert [each["id"] for each in read_rest(reader, page, "examples")] == ids
    assert ids_in(meant) == ids and ids_in(typed) == []

    # A neighborhood's size is measured once its spaces have been joined.
    editor = Client(TOKEN)
    with timed("two corrections of nearly 1 MiB"):
        editor.do("correct_example", example=ids[0], neighborhood="a" + " " * 1_048_000 + "b")
        reply = editor.ask("correct_example", example=ids[0], neighborhood="a" * 1_048_000)
    assert reply["code"] == "invalid" and ids_in("a b") == ids[:1]


def link_all(editor, codes):
    for first in range(1, len(codes), 200):
        editor.do("begin")
        for at in range(first, min(first + 200, len(codes))):
            editor.do("link", speakers=codes[at - 1:at + 1])
        editor.do("commit")


def read_all(client, op, items, **fields):
    return read_rest(client, client.ask(op, limit=100, **fields), items)


def read_rest(client, page, items):
    seen = page[items]
    while "cursor" in page:
        page = client.ask("next", cursor=page["cursor"], limit=100)
        seen += page[items]
    return seen


def try_people():
    """Every example has a code of its own, and a tenth of the codes are one person's."""
    with server(DATA="people"):
        editor, reader = Client(TOKEN), Client()
        add_meanings(editor)
        codes = [example_id(n) for n in range(SIZE)]
        send_from_many_clients("add_example", [example(code, "coin", code) for code in codes])
        linked = codes[:SIZE // 10]
        with timed(f"linking {len(linked)} codes"):
            link_all(editor, linked)
        with timed("a ranking of people"):
            assert reader.ranks() == [("coin", SIZE - len(linked) + 1, SIZE)]
        with timed("paging through everyone"):
            people = read_all(editor, "speakers", "speakers")
        assert [each["codes"] for each in people] == [linked] + [[c] for c in codes[len(linked):]]
        with timed("paging through a person's examples"):
            quotes = read_all(editor, "speaker_examples", "examples", speaker=linked[-1])
        assert [each["id"] for each in quotes] == linked

        editor.do("begin")
        with timed("200 unlinks"):
            for code in linked[-200:]:
                editor.do("unlink", speaker=code)
        editor.do("rollback")

        for op in ["restrict_speaker", "withdraw_speaker"]:
            with timed(f"{op} under {len(linked)} codes"):
                editor.do(op, speaker=linked[0])
            assert reader.ranks() == [("coin", SIZE - len(linked), SIZE - len(linked))]
        assert editor.ask("speakers", speaker=linked[-1])["code"] == "missing"


def offer_examples(count):
    """Returns whether each sender's all fitted. Half are by "otis", scattered among the others."""
    def send_share(share):
        client = Client(TOKEN)
        for _ in range(count // 20):
            fields = example(os.urandom(32).hex(), "coin", ["otis", "kevo"][share % 2])
            reply = client.ask("add_example", **fields)
            if reply != OK:
                assert reply["code"] == "unavailable"
                return False
        return True

    with ThreadPoolExecutor(20) as pool:
        return list(pool.map(send_share, range(20)))


def fill_memory():
    with timed("filling the memory"):
        assert not any(offer_examples(200_000))


def try_consent_when_full():
    small = dict(DATA="full", STET_MEMORY="64M")
    with server(**small):
        editor, reader = Client(TOKEN), Client()
        add_meanings(editor)
        for id, speaker in [("w1", "shiku"), ("w2", "shiku"), ("w3", "shiku"), ("w4", "otis")]:
            editor.do("add_example", **example(id, "wood", speaker))

        for op, fields, left in [
            ("set_consent", dict(example="w1", consent="research"), ["w2", "w3", "w4"]),
            ("withdraw", dict(example="w2"), ["w3", "w4"]),
            ("withdraw_speaker", dict(speaker="otis"), ["w3"]),
        ]:
            fill_memory()
            with timed(f"{op} on a full server"):
                Client(TOKEN).do(op, **fields)
            assert reader.example_ids("wood") == left

    with server(**small):
        assert Client().example_ids("wood") == ["w3"]
        assert Client(TOKEN).example_ids("wood") == ["w1", "w3"]
        assert Client(TOKEN).ask("withdraw_speaker", speaker="otis")["code"] == "missing"


def try_person_when_full():
    small = dict(DATA="person", STET_MEMORY="64M")
    codes = ["otis", "kevo"] + [example_id(n) for n in range(1000)]
    with server(**small):
        editor = Client(TOKEN)
        add_meanings(editor)
        send_from_many_clients(
            "add_example", [example(code, "wood", code) for code in codes], clients=10)
        link_all(editor, codes)
        fill_memory()
        with timed("restrict_speaker of everything on a full server"):
            editor.do("restrict_speaker", speaker=codes[-1])

    # A full server has no room to count them.
    with server(DATA="person"):
        [person] = Client(TOKEN).ask("speakers")["speakers"]
        assert person["examples"] > 10_000 and person["public"] == 0

    with server(**small):
        editor = Client(TOKEN)
        fill_memory()
        with timed("withdraw_speaker of everything on a full server"):
            editor.do("withdraw_speaker", speaker=codes[-1])
        assert editor.ask("speakers")["speakers"] == []
        assert editor.ask("speakers", speaker="otis")["code"] == "missing"


def try_merge_when_full():
    with server(DATA="no-room", STET_MEMORY="64M"):
        editor = Client(TOKEN)
        add_meanings(editor)
        editor.do("begin")
        editor.do("reword", meaning="wood", gloss="a plank")
        fill_memory()
        assert editor.ask("merge", meaning="coin", into="wood")["code"] == "unavailable"
        for speaker in ["otis", "kevo"]:
            editor.do("withdraw_speaker", speaker=speaker)
        editor.do("commit")
        assert Client().ask("meanings", min_speakers=0)["meanings"][1]["gloss"] == "a plank"


def try_large_requests():
    """Each has to be answered, and truthfully. Returns the ops that there was no room for."""
    editor, outcomes = Client(TOKEN), {}

    def fits(op, **fields):
        reply = editor.ask(op, **fields)
        if reply["reply"] in [op.removeprefix("speaker_"), "ok"]:
            return True
        outcomes[op] = reply.get("code", reply["reply"])

        # If memory runs out as the store takes a commit, the server can't know whether it's saved.
        assert outcomes[op] == "unavailable" or (op, outcomes[op]) == ("commit", "unconfirmed")
        return False

    fits("meanings", limit=100)
    fits("examples", meaning="coin", limit=100)
    fits("speakers", limit=100)
    fits("speaker_examples", speaker="otis", limit=100)
    editor.do("begin")

    # This takes the examples there and back, which leaves them ready for the next round.
    gloss = os.urandom(8).hex()
    is_saved = (fits("reword", meaning="mark", gloss=gloss)
                and fits("split", meaning="coin", into="spare", gloss="for now", examples=[])
                and fits("merge", meaning="coin", into="spare")
                and fits("split", meaning="spare", into="coin", gloss="again", examples=[])
                and fits("merge", meaning="spare", into="coin")
                and fits("commit"))
    if not is_saved:
        editor.do("rollback")
    assert editor.ask("examples", meaning="spare")["code"] == "missing"
    if outcomes.get("commit") != "unconfirmed":
        [mark] = editor.ask("meanings", spelling="alama", min_speakers=0)["meanings"]
        assert (mark["gloss"] == gloss) == is_saved
    return set(outcomes)


def try_requests_as_memory_fills():
    with server(DATA="filling", STET_MEMORY="64M"), timed("large requests as memory fills"):
        editor, refused = Client(TOKEN), set()
        add_meanings(editor)
        editor.do("add_spelling", spelling="a-la-ma")
        editor.do("add_meaning", id="mark", spelling="alama", gloss="shows what was committed")
        assert all(offer_examples(500)) and try_large_requests() == set()
        while all(offer_examples(1000)):
            refused |= try_large_requests()
        assert {"examples", "merge", "commit"} <= refused | try_large_requests()


def hoard_cursors(op, **fields):
    """Strangers open a list until they're refused. Returns each cursor, with its client."""
    held = []
    while True:
        reader = Client()
        for _ in range(8):
            reply = reader.ask(op, limit=1, **fields)
            if "cursor" not in reply:
                assert reply["code"] == "unavailable", reply
                return held
            held.append((reader, reply["cursor"]))


def try_staff_among_hoarders():
    with server(DATA="hoard", STET_MEMORY="64M"), timed("staff among hoarders"):
        editor = Client(TOKEN)
        add_meanings(editor)
        fieldwork = [example(example_id(n), "coin", "otis") for n in range(5_000)]
        send_from_many_clients("add_example", fieldwork, clients=10)
        for id in ["w1", "w2"]:
            editor.do("add_example", **example(id, "wood", "shiku"))
        for n in range(500):
            editor.do("add_meaning", id=f"m{n}", spelling="mbao", gloss="g" * 1000)

        # These are large because of their ids, their evidence and their glosses.
        for op, fields in [
            ("examples", dict(meaning="coin")),
            ("meanings", dict()),
            ("meanings", dict(min_speakers=0, filter=dict(to_year=1999))),
        ]:
            held = hoard_cursors(op, **fields)
            assert len(held) >= 16, (op, fields, len(held))
            for client, meaning in [(editor, "coin"), (Client(), "wood")]:
                page = client.ask("examples", meaning=meaning, limit=1)
                client.do("close", cursor=page["cursor"])

            ids = [example_id(n) for n in range(500)]
            for source, into in [("coin", "wood"), ("wood", "coin")]:
                editor.do("begin")
                editor.do("reassign", meaning=source, into=into, examples=ids)
                editor.do("commit")

            # The next hoard needs the room that's freed by closing cursors, and by hanging up.
            for reader, cursor in held[:8]:
                reader.do("close", cursor=cursor)
            for other in {client for client, _ in held[8:]}:
                other.hang_up()


def main():
    with server():
        editor, reader = Client(TOKEN), Client()
        try_searches(editor, reader)
        add_examples(editor)
        try_editing(editor, reader)
        try_corrections(reader)
        assert Client().ask("search", query="a" * (1 << 20))["code"] == "limit"
        before_kill = reader.ranks()

    with timed("a restart"), server() as process:
        assert Client().ranks() == before_kill
        process.terminate()
        assert process.wait(30) == 0

    try_searches_that_reach_the_quota(DATA="quota")
    try_searches_that_reach_the_quota(DATA="small-quota", STET_MEMORY="64M")
    try_people()
    try_consent_when_full()
    try_person_when_full()
    try_merge_when_full()
    try_requests_as_memory_fills()
    try_staff_among_hoarders()


main()
