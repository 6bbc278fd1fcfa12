#!/usr/bin/env python3
"""Tries to keep staff out of the built server, by taking all of its connections."""
import threading
import time
from contextlib import contextmanager, suppress

from harness import OK, TOKEN, Client, add_meanings, example, server, timed


def is_served(reader):
    return reader.ask("word", spelling="mbao")["reply"] == "word"


def can_withdraw():
    editor = Client()
    is_admitted = editor.ask("sign_in", token=TOKEN)["reply"] == "signed_in"
    return is_admitted and editor.ask("withdraw", example="w1") == OK


def wait_until(is_true, seconds=20):
    """The server only notices a closed or silent connection after a while."""
    deadline = time.monotonic() + seconds
    while not is_true():
        assert time.monotonic() < deadline
        time.sleep(0.05)


@contextmanager
def small_server():
    """It has room for 32 connections. Yields the editor who has the first."""
    with server(DATA=f"crowd-{time.monotonic_ns()}", STET_MEMORY="64M"):
        editor = Client(TOKEN)
        add_meanings(editor)
        editor.do("add_example", **example("w1", "wood", "shiku"))
        yield editor


def try_withdrawal_in_a_crowd():
    lookup = b'{"op":"word","spelling":"mbao"}\n'
    with small_server():
        # The public gets seven eighths of them, and a reader who signs in frees their place.
        crowd = []
        while is_served(reader := Client()):
            crowd.append(reader)
        assert len(crowd) == 28
        crowd[0].ask("sign_in", token=TOKEN)
        assert is_served(Client())

        for sent in [lookup, lookup + b"{", b"\n", b'{"op":"sign_in"}\n', b'{"op":"begin"}\n',
                     b'{"op":"sign_in","token":"a-guess"}\n', b"HELO\n", b"{", b""]:
            with timed(f"a withdrawal among strangers who sent {sent}"):
                crowd = []
                for _ in range(40):
                    crowd.append(Client())
                    crowd[-1].send(sent)
                wait_until(can_withdraw)
                crowd.clear()
                wait_until(lambda: is_served(Client()))


def seated_readers(count):
    readers = [Client() for _ in range(count)]
    assert all(map(is_served, readers))
    return readers


@contextmanager
def strangers(count, opening):
    """Each sends the opening, and then 10,000 spaces a second for as long as it's connected."""
    sockets, has_ended = [Client().socket for _ in range(count)], threading.Event()

    def send_to_all(data):
        for each in sockets:
            with suppress(ConnectionError):
                each.sendall(data)

    def keep_sending():
        while not has_ended.wait(0.1):
            send_to_all(b" " * 1000)

    send_to_all(opening)
    sender = threading.Thread(target=keep_sending)
    sender.start()
    try:
        yield
    finally:
        has_ended.set()
        sender.join()


def try_lines_that_never_end():
    with small_server() as editor:
        editor.hang_up()
        readers = seated_readers(28)
        for head_start in [0, 1, 6]:
            with timed("a withdrawal among lines that never end"), strangers(4, b"{"):
                time.sleep(head_start)
                wait_until(can_withdraw, seconds=10)
        assert all(map(is_served, readers))


try_withdrawal_in_a_crowd()
try_lines_that_never_end()
