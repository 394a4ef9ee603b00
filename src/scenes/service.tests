// DISABLE and ENABLE.
import server/scenarios { send_sigterm }
import ./helpers { ask, first_modules, given, receive, send, with_options, with_server }

with scenarios

test "a refused DISABLE or ENABLE is told the first thing that's wrong, and changes nothing" {
  with_server(() => {
    given(["PLUG 42 A1 20", "DISABLE A.m2", "ADVANCE 1m"])
    expect send("watcher", "WATCH") == "OK"
    before = ask("MODULES")
    for command in ["DISABLE", "ENABLE"] {
      for (words, reason) in [
        ("", "args"),
        ("A.m1 A.m2", "args"),
        ("E.m0 now", "args"),
        ("A2", "bad"),
        ("a.m2", "bad"),
        ("E.m0", "bad"),
        ("A.m99999999999999999999", "bad"),
        ("A.m5", "no_module"),
        ("E.m1", "no_module"),
        ("Z.m9223372036854775807", "no_module"),
      ] {
        expect ask("{command} {words}").starts_with("ERR {reason} ")
      }
    }

    expect ask("MODULES") == before
    expect receive("watcher").is_empty()
  })
}

test "a module that's disabled in use is stopped at once, and only then switched off its bus" {
  with_server(() => {
    given(["PLUG 42 A1 20 max=60", "ADVANCE 1m"])
    expect send("watcher", "WATCH") == "OK"
    expect ask("DISABLE A.m1") == "OK draw=0"
    for expected in [
      ["A.m1 switching bus=42 kw=0", "A.m2 open bus=- kw=0"],
      ["A.m1 disabled bus=- kw=0", "A.m2 switching bus=42 kw=0"],
      ["A.m1 disabled bus=- kw=0", "A.m2 connected bus=42 kw=60"],
    ] {
      expect first_modules()[..2].join("\n") == expected.join("\n")
      given(["ADVANCE 10s"])
    }

    expect receive("watcher") == [
      "EVENT 4 1/20:01:00 disabled module=A.m1",
      "EVENT 5 1/20:01:10 switched module=A.m1 from=42 to=-",
      "EVENT 6 1/20:01:10 switched module=A.m2 from=- to=42",
    ]
  })
}

test "a module that's disabled at any point of a handover gives neither bus any power" {
  with_options(["--cabinets=1", "--modules=1"], () => {
    given(["PLUG first A1 10", "ADVANCE 1m", "PLUG urgent A2 10", "DEPART urgent 23:00"])
    given(["ADVANCE {each(20, 30, 40, 50)}s"])
    expect ask("DISABLE A.m1") == "OK draw=0"
    expect ask("ALLOW 600") == "OK draw=0"
    given(["ADVANCE 10s"])
    expect ask("MODULES") == "OK 1\nA.m1 disabled bus=- kw=0"

    given(["ENABLE A.m1", "ADVANCE 20s"])
    expect ask("MODULES") == "OK 1\nA.m1 connected bus=urgent kw=60"
  })
}

test "a restart puts every module back in service" {
  with_server(() => {
    given(["DISABLE A.m1"])
    send_sigterm()
    scenarios.start([])
    expect send("later", "MODULES").lines()[1] == "A.m1 open bus=- kw=0"
  })
}
