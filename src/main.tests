// Scenes about the server as a whole: its options, its clock, its refusals and its shutdown. Those
// about other subjects are in scenes/.
import server/scenarios { checkpoint, run_command, send_sigterm, wait }
import ./scenes/helpers {
  ask, field_of, given, state_of, with_options, with_server, with_server_at_speed,
}

with scenarios

test "by default there are four cabinets, and a minute passes each second from eight o'clock" {
  scenarios.run(main, settings: ["--listen=127.0.0.1:8090"], () => {
    wait(10s)
    expect ask("SITE").starts_with("OK time=1/20:10:")
    expect ask("SITE").ends_with(" draw=0 allowance=600 limit=600 buses=0")
    expect ask("MODULES").lines().last() == "D.m4 open bus=- kw=0"
  })
}

test "an option that's out of range stops the server from starting" {
  scenarios.run(main, autostart: false, () => {
    for (option, values) in [
      ("--cabinets", ["0", "27"]),
      ("--cables", ["0", "13"]),
      ("--modules", ["0", "13"]),
      ("--module-kw", ["0", "2001"]),
      ("--site-kw", ["-1", "1000001"]),
      ("--start", ["24:00", "8:00"]),
      ("--speed", ["-1", "3601"]),
    ] {
      for value in values {
        outcome = run_command("--listen=127.0.0.1:8090 {option}={value}")
        expect outcome.exit_code == 2 and outcome.stderr.contains(option)
      }
    }

    expect run_command("--speed=0").exit_code == 2  // It has no address.
  })
}

test "a second server on the same address fails, and the first carries on" {
  with_server(() => {
    expect run_command("--listen=127.0.0.1:8090").exit_code == 1
    given(["SITE"])
  })
}

test "each option sets its own part of the depot" {
  options: List<Text> = [
    "--cabinets=2", "--cables=3", "--modules=5", "--module-kw=7", "--site-kw=33",
  ]
  with_options(options + ["--start=06:15"], () => {
    expect ask(each("PLUG 7 C1 20", "PLUG 7 A4 20")).starts_with("ERR no_cable ")
    given(["PLUG 42 B3 20", "ADVANCE 40s"])
    expect ask("SITE") == "OK time=1/06:15:40 draw=33 allowance=33 limit=33 buses=1"
    expect ask("MODULES").lines()[9..]
      == ["B.m4 connected bus=42 kw=7", "B.m5 connected bus=42 kw=5"]
  })
}

test "the smallest depot charges the smallest bus" {
  options: List<Text> = [
    "--cabinets=1", "--cables=1", "--modules=1", "--module-kw=1", "--site-kw=1",
  ]
  with_options(options + ["--start=00:00"], () => {
    given(["PLUG 1 A1 0 battery=1 max=1", "ADVANCE 3630s"])
    expect state_of("1") == "charging"
    given(["ADVANCE 10s"])
    expect state_of("1") == "ready"
  })
}

test "the largest depot charges the largest bus, on its last cable" {
  options: List<Text> = ["--cabinets=26", "--cables=12", "--modules=12", "--module-kw=2000"]
  with_options(options + ["--site-kw=1000000", "--start=23:59"], () => {
    name = "x".repeat(32)
    given(["PLUG {name} Z12 0 battery=2000 max=2000 volts=1000", "ADVANCE 1m"])
    expect ask("SITE") == "OK time=2/00:00:00 draw=2000 allowance=1000000 limit=1000000 buses=1"
    expect ask("MODULES").lines()[301] == "Z.m1 connected bus={name} kw=2000"
    given(["ADVANCE 90m"])
    expect [state_of(name), field_of(name, "charge")] == ["ready", "100"]
  })
}

test "the clock runs by itself at the chosen speed, and the buses charge as it does" {
  with_server_at_speed(60, () => {
    given(["PLUG 42 A1 10 battery=300"])
    wait(61s)
    expect field_of("42", "charge") == "60"
    expect ask("SITE").starts_with("OK time=1/21:01:")
  })
}

// Returns the real time in milliseconds, and the depot's in seconds since the start of day 1.
fn read_clocks() -> (Int, Int) {
  real = checkpoint().at
  time = ask("SITE").strip_prefix("OK time=1/").map(rest => copy rest[..8]) else panic("it's day 1")
  parts = time.split(':').map(part => part.to_int() else panic("it's a number"))
  (real, parts[0] * 3_600 + parts[1] * 60 + parts[2])
}

test "the clock keeps time to within a step, at the slowest speed and at the fastest" {
  (speed, span) = each((1, 5m), (7, 5m), (3_600, 2s))
  with_server_at_speed(speed, () => {
    given(["SITE"])
    (real_before, depot_before) = read_clocks()
    wait(span)
    (real, depot_time) = read_clocks()
    expect ((depot_time - depot_before) * 1_000 - (real - real_before) * speed).abs() <= 10_000
  })
}

test "a refused request is told why, and changes nothing" {
  with_server(() => {
    given(["PLUG 42 A1 20"])
    before = ask("STATUS")
    for (request, reason) in [
      ("PLUG 7 A2", "args"),
      ("PLUG 7 A2 20 color=3", "args"),
      ("PLUG 7 A2 20 target", "args"),
      ("PLUG 7 A2 20 target=80 target=90", "args"),
      ("PLUG 7 A2 101", "bad"),
      ("PLUG 7 A2 -1", "bad"),
      ("PLUG 7 A2 99999999999999999999", "bad"),
      ("PLUG 7 A2 20 battery=0", "bad"),
      ("PLUG 7 A2 20 target=101", "bad"),
      ("PLUG b=7 A2 20", "bad"),
      ("PLUG - A2 20", "bad"),
      ("PLUG 7 A0 20", "bad"),
      ("PLUG 7 A5 20", "no_cable"),
      ("PLUG 7 E1 20", "no_cable"),
      ("PLUG 7 A1 20", "occupied"),
      ("PLUG 42 A2 20", "duplicate"),
      ("PLUG 7 A2 20 volts=0", "bad"),
      ("PLUG 7 A2 20 max=0", "bad"),
      ("PLUG 7 A2 20 max=2001", "bad"),
      ("PLUG 7 A2 20 battery=2001", "bad"),
      ("PLUG 7 A2 20 volts=10001", "bad"),
      ("PLUG 7 A2 20 insulation=-1", "bad"),
      ("PLUG {"x".repeat(33)} A2 20", "bad"),
      ("DEPART 42", "args"),
      ("DEPART 42 24:00", "bad"),
      ("DEPART 7 06:00", "no_bus"),
      ("UNPLUG 7", "no_bus"),
      ("ALLOW -1", "bad"),
      ("ALLOW 601", "over_limit"),
      ("ALLOW 1000001", "bad"),
      ("WATCH 0", "bad"),
      ("WATCH 3", "bad"),
      ("ADVANCE", "args"),
      ("ADVANCE 10", "bad"),
      ("ADVANCE 15s", "bad"),
      ("ADVANCE 25h", "bad"),
      ("ADVANCE 86410s", "bad"),
      ("ADVANCE 9223372036854775807h", "bad"),
      ("STATUS 7", "no_bus"),
    ] {
      expect ask(request).starts_with("ERR {reason} ")
    }

    expect ask("STATUS") == before
  })
}

test "a shutdown doesn't wait for an idle caller, or for the clock" {
  with_server_at_speed(each(0, 1), () => {
    given(["STATUS"])
    since = checkpoint()
    send_sigterm()
    expect since.exit_codes() == [0]
    expect checkpoint().at - since.at < 1_000
  })
}
