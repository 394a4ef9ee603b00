// What the scenes share. A scene is a test that runs the real main on a simulated network and
// clock.
import tasks
import server/scenarios { write_bytes }
import /src/main

// These are written out, so that a slip in the server's own wording is noticed.
pub const unknown = "ERR unknown that isn't a command"
pub const too_long = "ERR too_long a line can have 1024 bytes"
pub const args = "ERR args the command has the wrong arguments"
pub const bad = "ERR bad a value is malformed or out of range"
pub const no_bus = "ERR no_bus no bus of that name is plugged in"
pub const over_limit = "ERR over_limit that's more than the site's grid connection can carry"

pub const in_force =
  "ERR in_force a cap of that name holds now, so use another name, or UNCAP it first"

// Its clock only moves by ADVANCE.
pub fn with_server(scenario: fn()) { with_server_at_speed(0, scenario) }

pub fn with_server_at_speed(speed: Int, scenario: fn()) {
  scenarios.run(main.main, settings: ["--listen", "127.0.0.1:8090", "--speed", "{speed}"], scenario)
}

pub fn with_options(options: [Text], scenario: fn()) {
  scenarios.run(main.main, settings: options + ["--listen=127.0.0.1:8090", "--speed=0"], scenario)
}

// Sends a request on the named connection, which stays open, and returns the reply.
pub fn send(connection: Str, request: Str) -> Text {
  write_bytes(connection, "{request}\n", 10s).bytes().utf8_lossy().trim_end()
}

pub fn ask(request: Str) -> Text { send("caller", request) }

// Returns the lines that arrive on a connection without its asking.
pub fn receive(connection: Str) -> List<Text> {
  write_bytes(connection, "", 1s).bytes().utf8_lossy().lines().map(line => copy line)
}

// Sends requests that have to be accepted.
pub fn given(requests: [Str]) {
  for request in requests { expect ask(request).starts_with("OK") }
}

// Sends each request, and compares its reply. A slash between spaces parts the lines of a listing.
pub fn expect_replies(exchanges: [(Str, Str)]) {
  for (request, reply) in exchanges { expect ask(request) == reply.replace(" / ", "\n") }
}

// Sends these bytes as they are, and expects just this refusal before the server hangs up.
pub fn expect_hang_up(connection: Str, bytes: [u8], refusal: Str) {
  reply = write_bytes(connection, bytes, 1s)
  expect reply.bytes() == "{refusal}\n"
  expect reply.is_closed()
}

// Sends each request from a caller of its own, and returns their replies. The test is run again
// with the callers in other orders.
pub fn ask_at_once(requests: [Str]) -> List<Text> {
  simulate(only: [], () => tasks.map_index(requests.size, i => send("c{i}", requests[i])))
}

// Returns the value of one `key=value` in a line.
pub fn field(line: Str, key: Str) -> Text {
  line.words().filter_map(word => word.strip_prefix("{key}=").map(value => copy value))[0]
}

fn status_of(name: Str) -> Text { ask("STATUS {name}").lines()[1] }

pub fn state_of(name: Str) -> Text { status_of(name).words().list()[2] }

pub fn field_of(name: Str, key: Str) -> Text { field(status_of(name), key) }

// Returns the lines for the first cabinet's modules.
pub fn first_modules() -> List<Text> { ask("MODULES").lines()[1..5].map(line => copy line) }

// Returns all the events of these kinds so far, each from its time on.
pub fn past_events(kinds: [Str]) -> List<Text> {
  history = send("historian", "WATCH 1")
  scenarios.close("historian")
  events = history.lines()[1..].map(line => line.words().list())
  events.filter(words => kinds.has(words[3])).map(words => words[2..].join(" "))
}
