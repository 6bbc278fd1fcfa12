#!/usr/bin/env python3
"""Tries to keep staff out of the built server, by taking all of its connections."""
import json
import threading
import time
from contextlib import contextmanager, suppress

from harness import OK, TOKEN, Client, add_meanings, example, server, timed

LOOKUP = b'{"op":"word","spelling":"mbao"}\n'
OPENINGS = [LOOKUP, LOOKUP + b"{", b"\n", b'{"op":"sign_in"}\n', b'{"op":"begin"}\n',
            b'{"op":"sign_in","token":"a-guess"}\n', b"HELO\n", b"{", b""]


def is_served(reader):
    return reader.ask("word", spelling="mbao")["reply"] == "word"


def can_withdraw():
    editor = Client()
    is_admitted = editor.ask("sign_in", token=TOKEN)["reply"] == "signed_in"
    return is_admitted and editor.ask("withdraw", example="w1") == OK


def wait_until(is_true, seconds=20):
    """The server only notices a closed or silent connection after a while."""
    deadline = time.monotonic() + seconds
    while not is_true():
        assert time.monotonic() < deadline
        time.sleep(0.05)


@contextmanager
def small_server():
    """It has room for 32 connections. Yields the editor who has the first."""
    with server(DATA=f"crowd-{time.monotonic_ns()}", STET_MEMORY="64M"):
        editor = Client(TOKEN)
        add_meanings(editor)
        editor.do("add_example", **example("w1", "wood", "shiku"))
        yield editor


def try_withdrawal_in_a_crowd():
    with small_server():
        # The public gets seven eighths of them, and a reader who signs in frees their place.
        crowd = []
        while is_served(reader := Client()):
            crowd.append(reader)
        assert len(crowd) == 28
        assert json.loads(Client().file.read())["code"] == "unavailable"  # It has sent nothing.
        assert Client().ask("sign_in", token="a-guess")["code"] == "bad_token"
        crowd[0].ask("sign_in", token=TOKEN)
        assert is_served(Client())

        for sent in OPENINGS:
            with timed(f"a withdrawal among strangers who sent {sent}"):
                crowd = []
                for _ in range(40):
                    crowd.append(Client())
                    crowd[-1].send(sent)
                wait_until(can_withdraw)
                crowd.clear()
                wait_until(lambda: is_served(Client()))


def seated_readers(count):
    readers = [Client() for _ in range(count)]
    assert all(map(is_served, readers))
    return readers


@contextmanager
def strangers(openings):
    """Each sends its opening, and then 10,000 spaces a second for as long as it's connected."""
    clients, has_ended = [Client() for _ in openings], threading.Event()

    def keep_sending():
        while not has_ended.wait(0.1):
            for client in clients:
                with suppress(ConnectionError):
                    client.socket.sendall(b" " * 1000)

    for client, opening in zip(clients, openings):
        client.send(opening)
    sender = threading.Thread(target=keep_sending)
    sender.start()
    try:
        yield
    finally:
        has_ended.set()
        sender.join()


def try_lines_that_never_end():
    with small_server() as editor:
        editor.hang_up()
        readers = seated_readers(28)
        for head_start in [0, 1, 6]:
            with timed("a withdrawal among lines that never end"), strangers([b"{"] * 4):
                time.sleep(head_start)
                wait_until(can_withdraw, seconds=10)
        assert all(map(is_served, readers))


def expect_room_for_all_staff():
    """Every connection that's kept for staff has to come free, so one stranger can fail this."""
    staff = []

    def are_all_in():
        client = Client()
        if client.ask("sign_in", token=TOKEN)["reply"] == "signed_in":
            staff.append(client)
        return len(staff) == 4

    wait_until(are_all_in, seconds=7)


def try_strangers_who_keep_sending():
    long = b"{" + b" " * 100_000  # The listener itself wouldn't evict a client who has sent this.
    openings = OPENINGS + [long, b"{" + b" " * (1 << 20), b"GET / HTTP/1.1\r\n"]

    # Each has the readers who come first, the strangers, and the readers who come last.
    crowds = [(28, openings[at:at + 4], 0) for at in range(0, len(openings), 4)]
    crowds += [(0, [long] * 4, 28), (0, [long] * 32, 0), (0, [b"HELO\n"] * 32, 0)]
    for early, sent, late in crowds:
        with small_server() as editor:
            editor.hang_up()
            readers = seated_readers(early)
            with timed(f"staff among {set(each[:20] for each in sent)}"), strangers(sent):
                readers += seated_readers(late)
                expect_room_for_all_staff()
                assert all(map(is_served, readers))


try_withdrawal_in_a_crowd()
try_strangers_who_keep_sending()
try_lines_that_never_end()
