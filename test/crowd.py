#!/usr/bin/env python3
"""Tries to keep staff out of the built server, by taking all of its connections."""
import time

from harness import OK, TOKEN, Client, add_meanings, example, server, timed


def is_served(reader):
    return reader.ask("word", spelling="mbao")["reply"] == "word"


def can_withdraw():
    editor = Client()
    is_admitted = editor.ask("sign_in", token=TOKEN)["reply"] == "signed_in"
    return is_admitted and editor.ask("withdraw", example="w1") == OK


def wait_until(is_true):
    """The server only notices a closed or silent connection after a while."""
    deadline = time.monotonic() + 20
    while not is_true():
        assert time.monotonic() < deadline
        time.sleep(0.05)


def try_withdrawal_in_a_crowd():
    lookup = b'{"op":"word","spelling":"mbao"}\n'
    with server(DATA="crowd", STET_MEMORY="64M"):  # This has room for 32 connections.
        editor = Client(TOKEN)
        add_meanings(editor)
        editor.do("add_example", **example("w1", "wood", "shiku"))

        # The public gets seven eighths of them, and a reader who signs in frees their place.
        crowd = []
        while is_served(reader := Client()):
            crowd.append(reader)
        assert len(crowd) == 28
        crowd[0].ask("sign_in", token=TOKEN)
        assert is_served(Client())

        for sent in [lookup, lookup + b"{", b"\n", b'{"op":"sign_in"}\n', b'{"op":"begin"}\n',
                     b'{"op":"sign_in","token":"a-guess"}\n', b"HELO\n", b"{", b""]:
            with timed(f"a withdrawal among strangers who sent {sent}"):
                crowd = []
                for _ in range(40):
                    crowd.append(Client())
                    crowd[-1].send(sent)
                wait_until(can_withdraw)
                crowd.clear()
                wait_until(lambda: is_served(Client()))


try_withdrawal_in_a_crowd()
