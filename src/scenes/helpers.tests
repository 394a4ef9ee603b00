// What the scenes share. A scene is a test that runs the real main on a simulated network and
// clock.
import server/scenarios { write_bytes }
import /src/main

pub const in_force =
  "ERR in_force a cap of that name holds now, so use another name, or UNCAP it first"

// Its clock only moves by ADVANCE.
pub fn with_server(scenario: fn()) { with_server_at_speed(0, scenario) }

pub fn with_server_at_speed(speed: Int, scenario: fn()) {
  scenarios.run(main.main, settings: ["--listen", "127.0.0.1:8090", "--speed", "{speed}"], scenario)
}

pub fn with_options(options: [Text], scenario: fn()) {
  scenarios.run(main.main, settings: options + ["--listen=127.0.0.1:8090", "--speed=0"], scenario)
}

// Sends a request on the named connection, which stays open, and returns the reply.
pub fn send(connection: Str, request: Str) -> Text {
  write_bytes(connection, "{request}\n", 10s).bytes().utf8_lossy().trim_end()
}

pub fn ask(request: Str) -> Text { send("caller", request) }

// Returns the lines that arrive on a connection without its asking.
pub fn receive(connection: Str) -> List<Text> {
  write_bytes(connection, "", 1s).bytes().utf8_lossy().lines().map(line => copy line)
}

// Sends requests that have to be accepted.
pub fn given(requests: [Str]) {
  for request in requests { expect ask(request).starts_with("OK") }
}

// Sends each request, and compares its reply. A slash between spaces parts the lines of a listing.
pub fn expect_replies(exchanges: [(Str, Str)]) {
  for (request, reply) in exchanges { expect ask(request) == reply.replace(" / ", "\n") }
}

fn status_words(name: Str) -> List<Text> {
  ask("STATUS {name}").lines()[1].words().map(word => copy word)
}

pub fn state_of(name: Str) -> Text { status_words(name)[2] }

// Returns the value of one `key=value` in a bus's status.
pub fn field_of(name: Str, key: Str) -> Text {
  status_words(name).filter_map(word => word.strip_prefix("{key}=").map(value => copy value))[0]
}

// Returns the lines for the first cabinet's modules.
pub fn first_modules() -> List<Text> { ask("MODULES").lines()[1..5].map(line => copy line) }

// Returns all the `disabled` and `enabled` events so far, without their numbers.
pub fn service_events() -> List<Text> {
  history = send("watcher", "WATCH 1")
  changes = history.lines().filter(line => line.contains("abled module="))
  changes.map(line => line.words().list()[2..].join(" "))
}
