// No name of a bus or a cap can make a reply pass for an event.
import server/scenarios
import ./helpers { ask, bad, expect_replies, given, send, with_options, with_server }

with scenarios

test "EVENT is refused wherever a bus or a cap is named" {
  with_server(() => {
    for request in [
      "PLUG EVENT A1 20",
      "DEPART EVENT 06:00",
      "UNPLUG EVENT",
      "STATUS EVENT",
      "CAP EVENT 04:00 05:00 30",
      "CAP EVENT 04:00 05:00 1000001 daily",
      "UNCAP EVENT",
    ] {
      expect ask(request) == bad
    }

    expect_replies([("STATUS", "OK 0"), ("CAPS", "OK 0")])
  })
}

test "a name that's only like EVENT is accepted" {
  with_server(() => {
    name = each("Event", "event", "EVEN", "EVENTS", "EVENT-1", "PREVENT")
    given(["PLUG {name} A1 20", "CAP {name} 04:00 05:00 30"])
  })
}

// Returns all that a watcher gets as it gives a bus and a cap this name, and asks for each listing.
fn lines_about(name: Str) -> List<Text> {
  requests: List<Text> = [
    "WATCH",
    "PLUG {name} A1 20",
    "DEPART {name} 21:00",
    "CAP {name} 04:00 05:00 30",
    "STATUS",
    "STATUS {name}",
    "SHORT",
    "TRY 04:00 05:00 0",
    "CAPS",
    "ADVANCE 30s",
    "MODULES",
    "UNCAP {name}",
    "UNPLUG {name}",
    "ADVANCE 10s",
  ]
  ask(requests.join("\n")).lines().map(line => copy line)
}

test "only events begin with EVENT, whichever of the server's own words is used as a name" {
  with_options(["--cabinets=1", "--modules=1"], () => {
    var lines = lines_about("42")
    words = Set.of(lines.join(" ").words().map(word => copy word))
    for word in words { lines.append(lines_about(word)) }

    events = send("other", "WATCH 1").lines()[1..].map(line => copy line)
    expect lines.filter(line => line.words().first() == "EVENT") == events
  })
}
