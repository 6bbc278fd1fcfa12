// A scene runs the real main on a simulated network, disk and clock. This file starts the server
// and talks to it. requests.tests builds what's sent, replies.tests reads what comes back, and
// fixtures.tests has the data that scenes begin with. Each other file has one topic's scenes.
import json
import server/scenarios
import ../main
import ./requests as op

pub const ok = `{"reply":"ok"}`

const settings: List<Str> = [
  "--listen",
  "127.0.0.1:8090",
  "RESEARCHERS=rita:the-token-of-rita",
  "EDITORS=edna:the-token-of-edna,eric:the-token-of-eric,esi:the-token-of-esi",
]

// Rita the researcher is signed in when the scenario begins.
pub fn with_server(scenario: fn()) {
  scenarios.run(main.main, settings: settings, () => {
    sign_in("rita")
    scenario()
  })
}

// The data folder has these files, and the server hasn't started when the scenario begins.
pub fn with_store(files: [(Str, [u8])], scenario: fn()) {
  scenarios.run(main.main, autostart: false, settings: settings, () => {
    for (name, contents) in files { scenarios.write_file("data/{name}", contents) }
    scenario()
  })
}

// Sends a request on the named connection, which stays open. Returns the reply, which is empty if
// there wasn't one.
pub fn send(connection: Str, request: Str) -> Text {
  scenarios.write_bytes(connection, "{request}\n", 10s).bytes().utf8_lossy().trim_end()
}

// Sends a request that should be refused, and returns the error's code.
pub fn refusal(connection: Str, request: Str) -> Text {
  json.parse(send(connection, request)).at("code").text()
}

// Signs in on the connection that has this person's name.
pub fn sign_in(name: Str) { sign_in_on(name, name) }

pub fn sign_in_on(connection: Str, name: Str) {
  expect send(connection, op.sign_in("the-token-of-{name}")).starts_with(`{"reply":"signed_in"`)
}

// Signs in an editor, who makes these edits in a transaction and leaves it open.
pub fn draft(editor: Str, edits: [Text]) {
  sign_in(editor)
  expect send(editor, op.begin()) == ok
  for request in edits { expect send(editor, request) == ok }
}

pub fn commit_edits(editor: Str, edits: [Text]) {
  draft(editor, edits)
  expect send(editor, op.commit()) == ok
}
