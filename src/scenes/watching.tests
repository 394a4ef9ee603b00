// WATCH, and the events that it sends.
import server/scenarios { wait, write_bytes }
import ./helpers { ask, given, receive, send, with_options, with_server }

with scenarios

test "a watcher is told what happens to a bus from its arrival to its departure" {
  with_server(() => {
    expect send("watcher", "WATCH") == "OK"
    given(["PLUG 42 A1 10 battery=100 max=60 target=30", "DEPART 42 21:00", "ALLOW 500"])
    given(["ADVANCE 2h"])
    expect receive("watcher") == [
      "EVENT 1 1/20:00:00 plugged bus=42 cable=A1",
      "EVENT 2 1/20:00:00 scheduled bus=42 departs=1/21:00:00",
      "EVENT 3 1/20:00:00 allowance kw=500",
      "EVENT 4 1/20:00:30 passed bus=42",
      "EVENT 5 1/20:00:30 switched module=A.m1 from=- to=42",
      "EVENT 6 1/20:10:40 progress bus=42 charge=20",
      "EVENT 7 1/20:20:40 ready bus=42 charge=30",
      "EVENT 8 1/20:20:50 switched module=A.m1 from=42 to=-",
      "EVENT 9 1/21:00:00 left bus=42 charge=30 target=30 short_kwh=0",
    ]
  })
}

test "a watcher sees a module go to a more urgent bus, and come back when that one is ready" {
  with_options(["--modules=1"], () => {
    expect send("watcher", "WATCH") == "OK"
    given(["PLUG slow A1 0 battery=10 target=30", "ADVANCE 110s"])
    given(["PLUG urgent A2 0 battery=10 target=20", "DEPART urgent 20:30", "ADVANCE 1h"])

    // A module gives each of these batteries a tenth in a minute.
    expect receive("watcher") == [
      "EVENT 1 1/20:00:00 plugged bus=slow cable=A1",
      "EVENT 2 1/20:00:30 passed bus=slow",
      "EVENT 3 1/20:00:30 switched module=A.m1 from=- to=slow",
      "EVENT 4 1/20:01:40 progress bus=slow charge=10",
      "EVENT 5 1/20:01:50 plugged bus=urgent cable=A2",
      "EVENT 6 1/20:01:50 scheduled bus=urgent departs=1/20:30:00",
      "EVENT 7 1/20:02:20 passed bus=urgent",
      "EVENT 8 1/20:02:30 switched module=A.m1 from=slow to=urgent",
      "EVENT 9 1/20:03:40 progress bus=urgent charge=10",
      "EVENT 10 1/20:04:40 ready bus=urgent charge=20",
      "EVENT 11 1/20:04:50 switched module=A.m1 from=urgent to=slow",
      "EVENT 12 1/20:05:20 progress bus=slow charge=20",
      "EVENT 13 1/20:06:20 ready bus=slow charge=30",
      "EVENT 14 1/20:06:30 switched module=A.m1 from=slow to=-",
      "EVENT 15 1/20:30:00 left bus=urgent charge=20 target=20 short_kwh=0",
    ]
  })
}

test "a watcher is told that a bus's module is off it before it's told that the bus has left" {
  with_options(["--modules=1"], () => {
    given(["PLUG first A1 10", "DEPART first 20:02", "PLUG next A2 10", "ADVANCE 1m"])
    expect send("watcher", "WATCH") == "OK"
    given(["ADVANCE 2m"])
    expect receive("watcher") == [
      "EVENT 7 1/20:02:10 switched module=A.m1 from=first to=next",
      "EVENT 8 1/20:02:10 left bus=first charge=10 target=100 short_kwh=359",
    ]
  })
}

test "a watcher can start from an earlier event, stay silent for long, and still send commands" {
  with_server(() => {
    given(["PLUG 42 A1 10 volts=100", "ADVANCE 1m"])
    expect send("watcher", "WATCH 2") == "OK\nEVENT 2 1/20:00:20 failed_voltage bus=42"
    wait(1h)
    expect send("watcher", "ALLOW 5") == "OK draw=0\nEVENT 3 1/20:01:00 allowance kw=5"
  })
}

test "a watcher's request may arrive in pieces, with events in between" {
  with_server(() => {
    expect write_bytes("watcher", "WATCH\nALLOW 1", 1s).bytes() == "OK\n"
    given(["ALLOW 5"])
    expect receive("watcher") == ["EVENT 1 1/20:00:00 allowance kw=5"]
    expect send("watcher", "23") == "OK draw=0\nEVENT 2 1/20:00:00 allowance kw=123"
  })
}

// Makes `count` events, of which the nth sets the allowance to n modulo 500.
fn change_allowance(count: Int) {
  requests = List.filled_by(count, i => "ALLOW {(i + 1) % 500}")
  expect ask(requests.join("\n")).lines().size == count
}

test "a watcher that catches up on many events gets each of them once" {
  with_options(["--cabinets=1"], () => {
    change_allowance(450)
    expect send("watcher", "WATCH 1").lines()[1..].join("\n")
      == List.filled_by(450, i => "EVENT {i + 1} 1/20:00:00 allowance kw={i + 1}").join("\n")
  })
}

test "a watcher that stops reading holds nobody up, and is disconnected after a minute" {
  with_options(["--cabinets=1"], () => {
    expect send("watcher", "WATCH") == "OK"
    change_allowance(2_500)
    pause = each(55s, 65s)
    wait(pause)
    reply = write_bytes("watcher", "", 1s)
    expect reply.is_closed() == (pause > 1m)
    expect reply.bytes().ends_with("EVENT 2500 1/20:00:00 allowance kw=0\n") == (pause < 1m)
  })
}
