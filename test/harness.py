"""What the scripts share. The test runner starts each in an empty folder, with PROGRAM and PORT."""
import json
import os
import socket
import subprocess
import time
from contextlib import contextmanager

PORT = int(os.environ["PORT"])
TOKEN = os.urandom(16).hex()
OK = {"reply": "ok"}


class Client:
    def __init__(self, token=None):
        self.socket = socket.create_connection(("127.0.0.1", PORT), timeout=120)
        self.file = self.socket.makefile("rwb")
        if token:
            assert self.ask("sign_in", token=token)["role"] == "editor"

    def send(self, data):
        self.file.write(data)
        self.file.flush()

    def ask(self, op, **fields):
        self.send(json.dumps({"op": op, **fields}).encode() + b"\n")
        return json.loads(self.file.readline())

    def do(self, op, **fields):
        reply = self.ask(op, **fields)
        assert reply == OK, (op, reply)

    def hang_up(self):
        self.socket.shutdown(socket.SHUT_WR)
        assert self.file.read() == b""

    def ranks(self):
        meanings = self.ask("meanings")["meanings"]
        return [(each["id"], each["speakers"], each["examples"]) for each in meanings]

    def example_ids(self, meaning):
        return [each["id"] for each in self.ask("examples", meaning=meaning)["examples"]]


@contextmanager
def server(**settings):
    settings |= {"EDITORS": f"edna:{TOKEN}", "RESEARCHERS": f"rita:{os.urandom(16).hex()}"}
    command = [os.environ["PROGRAM"], "--listen", f"127.0.0.1:{PORT}"]
    process = subprocess.Popen(command, env={**os.environ, **settings}, stdout=subprocess.PIPE)
    try:
        assert process.stdout.readline().startswith(b"listening")
        yield process
    finally:
        process.kill()
        process.wait()


@contextmanager
def timed(name):
    start = time.monotonic()
    yield
    print(f"{name}: {time.monotonic() - start:.3f} s", flush=True)


def example(id, meaning, speaker):
    return dict(id=id, meaning=meaning, spelling="mbao", text="t" * 1000, speaker=speaker,
                neighborhood="n" * 64, year=2020, consent="public")


def add_meanings(editor):
    editor.do("add_spelling", spelling="mba-o")
    for meaning in ["coin", "wood"]:
        editor.do("add_meaning", id=meaning, spelling="mbao", gloss="g" * 1000)
