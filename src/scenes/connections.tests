// What opens, keeps and closes a connection. test/crowd.py tries a server whose connections are
// all taken.
import json
import server/scenarios { checkpoint, send_sigterm, write_bytes }
import ./fixtures { with_coin_and_wood }
import ./requests as op
import ./server { refusal, with_server }

with scenarios

test "a blank line gets no reply, and a request may have CR LF after it or spaces before it" {
  with_coin_and_wood(() => {
    reply = write_bytes("guest", "\n \r\n{op.sign_in("the-token-of-rita")}\r\n", 10s)
    expect reply.bytes().utf8_lossy() == `{"reply":"signed_in","role":"researcher"}` + "\n"
    expect write_bytes("guest", "\n  {op.word("mbao")}\n", 10s).bytes().utf8_lossy()
      == `{"reply":"word","headword":"mbao","spellings":["mba-o"]}` + "\n"
  })
}

test "a mistake in a request leaves the connection open" {
  with_server(() => {
    for request in [`{"op":"sing"}`, `{"op":"word"}`, `{"op":"word","spelling":"a","b":1}`, `{"`] {
      expect refusal("reader", request) == "invalid"
    }
  })
}

test "a line of another protocol closes the connection, and the lines after it aren't run" {
  with_server(() => {
    reply = write_bytes("stranger", "HELO\n{op.word("doo")}\n", 1s)
    expect json.parse(reply.bytes()).at("code").text() == "invalid"
    expect reply.is_closed()
  })
}

test "a wrong token closes the connection" {
  with_server(() => {
    reply = write_bytes("guest", "{op.sign_in("a-guess")}\n", 1s)
    expect json.parse(reply.bytes()).at("code").text() == "bad_token"
    expect reply.is_closed()
  })
}

test "while there's room, a first line may begin late, and has 30 s to arrive" {
  with_server(() => {
    for name in ["slow", "stalled"] { expect not write_bytes(name, "", 1m).is_closed() }
    expect not write_bytes("slow", `{"op":"word",`, 29s).is_closed()
    expect refusal("slow", `"spelling":"doo"}`) == "missing"

    reply = write_bytes("stalled", `{"op":"word",`, 31s)
    expect reply.is_closed() and reply.bytes().is_empty()
  })
}

test "a shutdown doesn't wait for an idle client" {
  with_server(() => {
    expect refusal("reader", op.word("doo")) == "missing"
    since = checkpoint()
    send_sigterm()
    expect since.exit_codes() == [0]
    expect checkpoint().at - since.at < 1000
  })
}
