// Callers who act at the same time.
import server/scenarios
import ./helpers {
  ask, ask_at_once, given, in_force, past_events, receive, send, with_options, with_server,
}

with scenarios

test "when callers want the same cable at once, only one gets it" {
  with_server(() => {
    replies = ask_at_once(["PLUG 0 A1 20", "PLUG 1 A1 20", "PLUG 2 A1 20"])
    expect replies.count(reply => reply == "OK") == 1
    expect replies.count(reply => reply.starts_with("ERR occupied ")) == 2
  })
}

test "when callers move the clock at once, no step is lost" {
  with_server(() => {
    _ = ask_at_once(["ADVANCE 90m", "ADVANCE 90m", "ADVANCE 90m"])
    expect ask("SITE").starts_with("OK time=2/00:30:00 ")
  })
}

test "when the allowance is lowered as the clock moves, the draw ends up within it" {
  with_server(() => {
    given(["PLUG 42 A1 20", "ADVANCE 30s"])
    _ = ask_at_once(["ADVANCE 10s", "ALLOW 25", "ADVANCE 10s"])
    expect ask("SITE") == "OK time=1/20:00:50 draw=25 allowance=25 limit=600 buses=1"
  })
}

test "when callers act at once, each watcher gets every event once, in the same order" {
  with_server(() => {
    for watcher in ["one", "two"] { expect send(watcher, "WATCH") == "OK" }
    _ = ask_at_once(["PLUG 0 A1 20", "PLUG 1 A2 20", "PLUG 2 A3 20"])
    events = receive("one")
    expect events.map(event => event.first_bytes(8)) == ["EVENT 1 ", "EVENT 2 ", "EVENT 3 "]
    expect receive("two") == events
  })
}

test "when callers want the last room for a cap at once, only one gets it" {
  with_options(["--cabinets=1"], () => {
    given([List.filled_by(99, i => "CAP {i} 22:00 23:00 5").join("\n")])
    replies = ask_at_once(["CAP c0 22:00 23:00 5", "CAP c1 22:00 23:00 5", "CAP c2 22:00 23:00 5"])
    expect replies.count(reply => reply.starts_with("OK ")) == 1
    expect replies.count(reply => reply.starts_with("ERR too_many ")) == 2
  })
}

test "a cap that's replaced as others move the clock and raise the allowance never lets go" {
  with_options(["--cabinets=1"], () => {
    given(["PLUG 42 A1 20", "CAP grid 20:00 20:02 25", "ADVANCE 40s"])
    expect send("watcher", "WATCH") == "OK"
    replies =
      ask_at_once(["ADVANCE 20s", "CAP grid 20:00 20:30 25", "ALLOW 500", "TRY 20:00 21:00 0"])
    expect replies[0] == "OK time=1/20:01:00"
    expect replies[1].ends_with(" until=1/20:30:00 draw=25")
    expect replies[2..] == ["OK draw=25", "OK 0"]

    given(["ADVANCE 2m"])
    expect ask("SITE") == "OK time=1/20:03:00 draw=25 allowance=25 limit=600 buses=1 uncapped=500"
    expect receive("watcher").is_empty()
  })
}

test "when two callers book a name at once, the cap that begins now is never the one that's lost" {
  with_options(["--cabinets=1"], () => {
    replies = ask_at_once(["CAP grid 19:00 23:00 30", "CAP grid 02:00 04:00 30"])
    expect replies[0] == "OK from=1/20:00:00 until=1/23:00:00 draw=0"
    expect replies[1] == in_force or replies[1] == "OK from=2/02:00:00 until=2/04:00:00 draw=0"
    expect ask("CAPS") == "OK 1\ngrid active from=1/20:00:00 until=1/23:00:00 kw=30"
  })
}

test "a cap that's put off just as another caller's ADVANCE begins it never begins, or else stays" {
  with_options(["--cabinets=1"], () => {
    given(["CAP grid 20:01 23:00 30", "ADVANCE 50s"])
    replies = ask_at_once(["CAP grid 02:00 04:00 30", "ADVANCE 10s"])
    history = send("watcher", "WATCH 1")
    if replies[0] == in_force {
      expect history == "OK\nEVENT 1 1/20:01:00 allowance kw=30"
    } else {
      expect replies[0] == "OK from=2/02:00:00 until=2/04:00:00 draw=0" and history == "OK"
    }
  })
}

test "a module that two callers disable as others move the clock and allow more goes out once" {
  with_options(["--cabinets=1", "--modules=2"], () => {
    given(["PLUG 42 A1 20", "ALLOW 100", "ADVANCE 40s"])
    replies =
      ask_at_once(["DISABLE A.m1", "DISABLE A.m1", "ADVANCE 20s", "ALLOW 600", "ENABLE A.m2"])
    expect replies[..3] == ["OK draw=60", "OK draw=60", "OK time=1/20:01:00"]

    given(["ADVANCE 10s"])
    expect ask("MODULES") == "OK 2\nA.m1 disabled bus=- kw=0\nA.m2 connected bus=42 kw=60"
    expect past_events(["disabled", "enabled"]) is [only]
      and only.ends_with(" disabled module=A.m1")
  })
}

test "when callers disable and enable a module at once, it ends up as the last event says" {
  with_options(["--cabinets=1", "--modules=1"], () => {
    given(["PLUG 42 A1 20", "ADVANCE 40s"])
    replies = ask_at_once(["DISABLE A.m1", "ENABLE A.m1", "ADVANCE 10s"])
    expect replies[0] == "OK draw=0"

    given(["ADVANCE 20s"])
    changes = past_events(["disabled", "enabled"]).map(event => copy event[11..])
    outcome = (changes.join(", "), ask("MODULES"))
    expect outcome is ("disabled module=A.m1", "OK 1\nA.m1 disabled bus=- kw=0")
      | ("disabled module=A.m1, enabled module=A.m1", "OK 1\nA.m1 connected bus=42 kw=60")
  })
}
