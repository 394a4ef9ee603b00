// Which buses get the modules, and the power.
import server/scenarios
import ./helpers { ask, field_of, first_modules, given, state_of, with_options, with_server }

with scenarios

test "a bus gets as many whole modules as it can use, once it has passed its checks" {
  with_server(() => {
    given(["PLUG 42 A1 20 max=121", "PLUG leaky A2 20 insulation=1", "ADVANCE 20s"])
    expect field_of("42", "modules") == "0"
    given(["ADVANCE 20s"])
    expect first_modules() == [
      "A.m1 connected bus=42 kw=60",
      "A.m2 connected bus=42 kw=60",
      "A.m3 connected bus=42 kw=1",
      "A.m4 open bus=- kw=0",
    ]
  })
}

test "modules go to the bus with the least time to spare, and not to the first to leave" {
  with_server(() => {
    given(["PLUG early A1 60", "DEPART early 05:00", "PLUG empty A2 5", "DEPART empty 05:30"])
    given(["PLUG idle A3 0", "ADVANCE 1m"])
    expect ["early", "empty", "idle"].map(name => field_of(name, "modules")) == ["1", "3", "0"]

    given(["DEPART idle 23:00", "ADVANCE 20s"])
    expect ["early", "empty", "idle"].map(name => field_of(name, "modules")) == ["0", "1", "3"]
  })
}

test "a module that's handed over is stopped, then switched, and only then started" {
  with_server(() => {
    given(["PLUG first A1 10 max=240", "ADVANCE 1m"])
    given(["PLUG urgent A2 10 max=60", "DEPART urgent 23:00", "ADVANCE 10s"])
    for expected in [
      "A.m1 connected bus=first kw=60",
      "A.m1 switching bus=first kw=0",
      "A.m1 switching bus=urgent kw=0",
      "A.m1 connected bus=urgent kw=60",
    ] {
      given(["ADVANCE 10s"])
      expect first_modules().count(line => line.ends_with(" bus=first kw=60")) >= 3
      expect first_modules().has(expected)
    }
  })
}

test "modules pass to the next bus as a battery fills and accepts less" {
  with_server(() => {
    given(["PLUG first A1 65 battery=120 max=240", "DEPART first 21:00"])
    given(["PLUG next A2 0 battery=2000 max=240"])
    for (span, first, next) in [
      ("1m", 240, 0),
      ("3m", 180, 60),
      ("5m", 120, 120),
      ("6m", 60, 180),
      ("15m", 0, 240),
    ] {
      given(["ADVANCE {span}"])
      expect [field_of("first", "kw"), field_of("next", "kw")] == ["{first}", "{next}"]
    }

    expect state_of("first") == "ready"
  })
}

test "two buses with the same time to spare lose little of it to switching" {
  with_server(() => {
    departure = each("10:00", "02:30")  // With the second, they both run out of time on the way.
    for (name, cable) in [("a", "A1"), ("b", "A2")] {
      given(["PLUG {name} {cable} 0 battery=1000 max=240", "DEPART {name} {departure}"])
    }

    // With no switching at all, 240 kW for four hours would be 48 percent each.
    given(["ADVANCE 4h"])
    for name in ["a", "b"] { expect field_of(name, "charge").to_int() is some(45..=48) }
  })
}

test "a bus that runs out of time between deals takes a module from one that can wait" {
  with_options(["--modules=1"], () => {
    // `long` wins the first deal by ten seconds. `quick` needs one minute, and leaves in five.
    given(["PLUG long A1 0 battery=100 max=60 target=56", "DEPART long 21:00"])
    given(["PLUG quick A2 0 battery=100 max=60 target=1", "DEPART quick 20:05", "ADVANCE 40s"])
    expect [state_of("long"), state_of("quick")] == ["charging", "waiting"]
    expect ask("SHORT") == "OK 0"

    given(["ADVANCE 250s"])
    expect [state_of("long"), state_of("quick")] == ["waiting", "charging"]
  })
}

test "a lower allowance takes effect at once, and is taken from the buses that can best wait" {
  with_server(() => {
    given(["PLUG late A1 20", "DEPART late 08:00", "PLUG soon B1 20", "DEPART soon 04:00"])
    given(["PLUG spare C1 20", "ADVANCE 1m"])
    for (allowance, powers) in [(200, "150 50 0"), (0, "0 0 0"), (450, "150 150 150")] {
      expect ask("ALLOW {allowance}") == "OK draw={allowance}"
      expect ["soon", "late", "spare"].map(name => field_of(name, "kw")).join(" ") == powers
    }

    expect ask("SITE") == "OK time=1/20:01:00 draw=450 allowance=450 limit=600 buses=3"
  })
}
