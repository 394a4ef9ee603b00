// One long story on one server, in which each part goes on from the one before.
import server/scenarios { write_bytes }
import ./helpers {
  args, ask, bad, expect_hang_up, expect_replies, first_modules, given, in_force, no_bus,
  over_limit, past_events, receive, unknown, with_options,
}

with scenarios

test "two nights with caps, modules out of service and callers' slips" {
  with_options(["--cabinets=1", "--site-kw=240"], () => {
    book_and_replace_caps()
    take_modules_out_and_back()
    keep_a_cut_in_force()
    send_odd_lines_and_names()
    see_off_a_bus_that_failed()
    share_power_between_two_buses()
    try_caps_over_a_cut()
    send_wrong_arguments()
  })
}

fn book_and_replace_caps() {
  // Asking first.
  given(["PLUG 42 A1 0 battery=1000 max=120 target=60", "DEPART 42 02:00", "ADVANCE 1h"])
  expect_replies([
    ("SHORT", "OK 0"),
    ("TRY 22:00 01:00 0", "OK 1 / 42 departs=2/02:00:00 charge=35 target=60 short_kwh=242"),
    ("TRY 22:00 01:00 90", "OK 0"),
    ("CAPS", "OK 0"),
  ])

  // Booking.
  expect_replies([
    ("CAP grid 22:00 01:00 60", "OK from=1/22:00:00 until=2/01:00:00 draw=120"),
    ("SHORT", "OK 1 / 42 departs=2/02:00:00 charge=53 target=60 short_kwh=62"),
    ("CAPS", "OK 1 / grid booked from=1/22:00:00 until=2/01:00:00 kw=60"),
  ])

  // The first moment.
  given(["ADVANCE 3590s"])
  expect ask("SITE") == "OK time=1/21:59:50 draw=120 allowance=240 limit=240 buses=1"
  given(["ADVANCE 10s"])
  expect ask("SITE") == "OK time=1/22:00:00 draw=60 allowance=60 limit=240 buses=1 uncapped=240"

  // ALLOW during a cap.
  expect_replies([
    ("ALLOW 200", "OK draw=60"),
    ("SITE", "OK time=1/22:00:00 draw=60 allowance=60 limit=240 buses=1 uncapped=200"),
    ("ALLOW 40", "OK draw=40"),
    ("SITE", "OK time=1/22:00:00 draw=40 allowance=40 limit=240 buses=1"),
    ("ALLOW 240", "OK draw=60"),
  ])

  // A daily cap, booked late, over another.
  peak = "peak booked from=2/21:30:00 until=2/23:00:00 kw=30 daily"
  expect_replies([
    ("CAP peak 21:30 23:00 30 daily", "OK from=1/22:00:00 until=1/23:00:00 draw=30"),
    ("ADVANCE 1h", "OK time=1/23:00:00"),
    ("SITE", "OK time=1/23:00:00 draw=60 allowance=60 limit=240 buses=1 uncapped=240"),
    ("CAPS", "OK 2 / grid active from=1/22:00:00 until=2/01:00:00 kw=60 / {peak}"),
  ])

  // Replacing, and refusals.
  expect_replies([
    ("CAP grid 22:00 00:00 90", "OK from=1/23:00:00 until=2/00:00:00 draw=90"),
    ("CAP grid 22:00 22:00 10", bad),
    ("CAP grid 22:00 00:00 241", over_limit),
    ("CAP grid 22:00 00:00 10 weekly", args),
    ("UNCAP nobody", "ERR no_cap no cap of that name is booked"),
    ("SITE", "OK time=1/23:00:00 draw=90 allowance=90 limit=240 buses=1 uncapped=240"),
  ])

  // Back to back, and called off.
  expect_replies([
    ("CAP late 00:00 00:30 90", "OK from=2/00:00:00 until=2/00:30:00 draw=90"),
    ("SHORT", "OK 1 / 42 departs=2/02:00:00 charge=58 target=60 short_kwh=17"),
    ("ADVANCE 1h", "OK time=2/00:00:00"),
    ("CAPS", "OK 2 / late active from=2/00:00:00 until=2/00:30:00 kw=90 / {peak}"),
    ("UNCAP late", "OK draw=120"),
    ("SHORT", "OK 1 / 42 departs=2/02:00:00 charge=59 target=60 short_kwh=2"),
  ])

  // The next evening.
  given(["ADVANCE 1290m"])
  expect ask("SITE") == "OK time=2/21:30:00 draw=0 allowance=30 limit=240 buses=0 uncapped=240"
  expect past_events(["left"]) == ["2/02:00:10 left bus=42 charge=59 target=60 short_kwh=2"]
  expect past_events(["allowance"]) == [
    "1/22:00:00 allowance kw=60",
    "1/22:00:00 allowance kw=40",
    "1/22:00:00 allowance kw=60",
    "1/22:00:00 allowance kw=30",
    "1/23:00:00 allowance kw=60",
    "1/23:00:00 allowance kw=90",
    "2/00:00:00 allowance kw=240",
    "2/21:30:00 allowance kw=30",
  ]
}

fn take_modules_out_and_back() {
  // Out of service.
  expect_replies([("UNCAP peak", "OK draw=0"), ("DISABLE A.m2", "OK draw=0")])
  expect ask("MODULES").lines() == [
    "OK 4",
    "A.m1 open bus=- kw=0",
    "A.m2 disabled bus=- kw=0",
    "A.m3 open bus=- kw=0",
    "A.m4 open bus=- kw=0",
  ]

  // A bus does without it.
  given(["PLUG 7 A1 0 battery=1000 max=240 target=60", "DEPART 7 00:30", "ADVANCE 1m"])
  expect ask("STATUS 7").lines() == [
    "OK 1",
    "7 A1 charging charge=0 target=60 kw=180 accepts=240 modules=3 departs=3/00:30:00 spare=29m",
  ]
  expect_replies([
    ("SHORT", "OK 1 / 7 departs=3/00:30:00 charge=53 target=60 short_kwh=62"),
    ("TRY 22:00 23:00 120", "OK 1 / 7 departs=3/00:30:00 charge=47 target=60 short_kwh=122"),
  ])

  // Repeats and refusals.
  expect_replies([
    ("DISABLE A.m2", "OK draw=180"),
    ("ENABLE A.m1", "OK draw=180"),
    ("DISABLE", args),
    ("DISABLE A.m1 now", args),
    ("DISABLE A2", bad),
    ("DISABLE A.m0", bad),
    ("DISABLE A.m5", "ERR no_module the depot has no such module"),
    ("ENABLE B.m1", "ERR no_module the depot has no such module"),
    ("SITE", "OK time=2/21:31:00 draw=180 allowance=240 limit=240 buses=1"),
  ])

  // Back in service.
  expect ask("ENABLE A.m2") == "OK draw=180"
  expect first_modules()[1] == "A.m2 open bus=- kw=0"
  expect ask("SHORT") == "OK 0"
  given(["ADVANCE 10s"])
  expect first_modules()[1] == "A.m2 switching bus=7 kw=0"
  given(["ADVANCE 10s"])
  expect ask("SITE") == "OK time=2/21:31:20 draw=240 allowance=240 limit=240 buses=1"

  // A whole cabinet.
  given(["ADVANCE 3h", "ADVANCE 40s"])
  for number in 1..=4 { given(["DISABLE A.m{number}"]) }
  given(["PLUG 8 A1 50", "DEPART 8 06:00", "PLUG 9 A2 50", "DEPART 9 03:00", "ADVANCE 1m"])
  expect ask("STATUS").lines() == [
    "OK 2",
    "8 A1 waiting charge=50 target=100 kw=0 accepts=150 modules=0 departs=3/06:00:00 spare=178m",
    "9 A2 waiting charge=50 target=100 kw=0 accepts=150 modules=0 departs=3/03:00:00 spare=-2m",
  ]
  expect ask("SHORT").lines() == [
    "OK 2",
    "9 departs=3/03:00:00 charge=50 target=100 short_kwh=200",
    "8 departs=3/06:00:00 charge=50 target=100 short_kwh=200",
  ]

  // One module for two buses.
  expect ask("ENABLE A.m3") == "OK draw=0"
  given(["ADVANCE 20s"])
  expect ask("MODULES").lines() == [
    "OK 4",
    "A.m1 disabled bus=- kw=0",
    "A.m2 disabled bus=- kw=0",
    "A.m3 connected bus=9 kw=60",
    "A.m4 disabled bus=- kw=0",
  ]
  expect ask("SHORT").lines() == [
    "OK 2",
    "9 departs=3/03:00:00 charge=86 target=100 short_kwh=54",
    "8 departs=3/06:00:00 charge=93 target=100 short_kwh=28",
  ]

  // The events.
  expect past_events(["disabled", "enabled"]) == [
    "2/21:30:00 disabled module=A.m2",
    "2/21:31:00 enabled module=A.m2",
    "3/00:32:00 disabled module=A.m1",
    "3/00:32:00 disabled module=A.m2",
    "3/00:32:00 disabled module=A.m3",
    "3/00:32:00 disabled module=A.m4",
    "3/00:33:00 enabled module=A.m3",
  ]
}

fn keep_a_cut_in_force() {
  // The cut stays.
  expect_replies([
    ("CAP grid 00:00 03:00 30", "OK from=3/00:33:20 until=3/03:00:00 draw=30"),
    ("CAP grid 04:00 05:00 30", in_force),
    ("CAP grid 00:34 03:00 30 daily", in_force),
    ("CAP grid 04:00 05:00 241", over_limit),
    ("CAPS", "OK 1 / grid active from=3/00:33:20 until=3/03:00:00 kw=30"),
    ("SITE", "OK time=3/00:33:20 draw=30 allowance=30 limit=240 buses=2 uncapped=240"),
  ])

  // Replacing still works.
  expect_replies([
    ("CAP grid 00:33 01:00 45 daily", "OK from=3/00:33:20 until=3/01:00:00 draw=45"),
    ("CAP next 04:00 05:00 20", "OK from=3/04:00:00 until=3/05:00:00 draw=45"),
    ("CAP next 01:00 02:00 20", "OK from=3/01:00:00 until=3/02:00:00 draw=45"),
  ])

  // A cap's last and first moments.
  given(["ADVANCE 1590s"])
  expect_replies([
    ("CAP grid 04:00 05:00 30", in_force),
    ("ADVANCE 10s", "OK time=3/01:00:00"),
    ("CAP grid 04:00 05:00 30", "OK from=3/04:00:00 until=3/05:00:00 draw=20"),
    ("CAP next 04:00 05:00 20", in_force),
  ])

  // Lifting it on purpose.
  expect_replies([
    ("UNCAP next", "OK draw=60"),
    ("CAP next 04:00 05:00 20", "OK from=3/04:00:00 until=3/05:00:00 draw=60"),
  ])
}

fn send_odd_lines_and_names() {
  // Blank lines.
  expect ask("SITE\n\n  \t\r\nALLOW 1").lines()
    == ["OK time=3/01:00:00 draw=60 allowance=240 limit=240 buses=2", "OK draw=1"]

  // A watcher, and a stranger.
  expect write_bytes("watcher", "\nWATCH\n\n", 1s).bytes() == "OK\n"
  expect ask("ALLOW 2") == "OK draw=2"
  expect receive("watcher") is [event] and event.ends_with(" 3/01:00:00 allowance kw=2")
  expect_hang_up("stranger", "\nPOST / HTTP/1.1\n\nALLOW 240\n", unknown)
  expect ask("SITE").contains(" allowance=2 ")

  // The name.
  expect_replies([
    ("PLUG EVENT A3 20", bad),
    ("CAP EVENT 04:00 05:00 30", bad),
    ("STATUS EVENT", bad),
    ("UNCAP EVENT", bad),
    ("PLUG Event A4 20", "OK"),
    ("CAP EVENTS 04:00 05:00 30", "OK from=3/04:00:00 until=3/05:00:00 draw=2"),
  ])
}

fn see_off_a_bus_that_failed() {
  given(["PLUG leaky A3 50 volts=651 insulation=65", "ADVANCE 30s"])
  expect ask("STATUS leaky").lines() == [
    "OK 1",
    "leaky A3 failed_insulation charge=50 target=100 kw=0 accepts=150 modules=0 departs=- spare=-",
  ]
  expect_replies([
    ("DEPART leaky 01:00", "OK departs=4/01:00:00"),
    ("UNPLUG leaky", "OK"),
    ("DEPART leaky 06:00", "ERR leaving the bus is already leaving"),
    ("ADVANCE 10s", "OK time=3/01:00:40"),
    ("STATUS leaky", no_bus),
  ])
}

fn share_power_between_two_buses() {
  // A tight allowance.
  for name in ["A.m1", "A.m02", "A.m4"] { expect ask("ENABLE {name}") == "OK draw=2" }
  expect ask("ALLOW 100") == "OK draw=60"
  given(["ADVANCE 30s"])
  expect ask("MODULES").lines() == [
    "OK 4",
    "A.m1 connected bus=9 kw=60",
    "A.m2 connected bus=9 kw=40",
    "A.m3 connected bus=9 kw=0",
    "A.m4 connected bus=8 kw=0",
  ]

  // Of the requests that leave the allowance and the modules as they are, only ALLOW shares afresh.
  given(["DEPART 8 02:00", "CAP loose 01:00 02:00 100", "UNCAP loose", "ENABLE A.m1"])
  rest = "accepts=150 modules=1 departs=3/02:00:00 spare=-90m"
  expect_replies([
    ("STATUS 8", "OK 1 / 8 A1 waiting charge=50 target=100 kw=0 {rest}"),
    ("ALLOW 100", "OK draw=100"),
    ("STATUS 8", "OK 1 / 8 A1 charging charge=50 target=100 kw=60 {rest}"),
  ])

  // Out and back within a step.
  expect ask("ALLOW 240") == "OK draw=210"
  given(["ADVANCE 30s"])
  expect ask("DISABLE A.m4") == "OK draw=180"
  expect ask("MODULES").lines() == [
    "OK 4",
    "A.m1 connected bus=8 kw=60",
    "A.m2 connected bus=8 kw=60",
    "A.m3 connected bus=9 kw=60",
    "A.m4 switching bus=8 kw=0",
  ]
  expect ask("ENABLE A.m4") == "OK draw=210"
  expect first_modules()[3] == "A.m4 connected bus=8 kw=30"

  // Unplugged while charging.
  given(["UNPLUG 9"])
  expect ask("SITE") == "OK time=3/01:01:40 draw=210 allowance=240 limit=240 buses=3"
  given(["ADVANCE 10s"])
  expect ask("STATUS 9").lines() == [
    "OK 1",
    "9 A2 leaving charge=55 target=100 kw=0 accepts=150 modules=1 departs=3/01:01:40 spare=-140m",
  ]
  given(["ADVANCE 10s"])
  expect ask("STATUS 9") == no_bus
}

fn try_caps_over_a_cut() {
  short = "OK 1 / 8 departs=3/02:00:00 charge=57 target=100 short_kwh=170"
  expect_replies([
    ("CAP cut 01:00 02:00 30", "OK from=3/01:02:00 until=3/02:00:00 draw=30"),
    ("SHORT", short),
    ("TRY 01:00 02:00 240", short),
    ("TRY 01:00 02:00 0", "OK 1 / 8 departs=3/02:00:00 charge=50 target=100 short_kwh=199"),
  ])
  expect ask("CAPS").lines()[1..].map(line => line.cut(' ').0) == ["cut", "EVENTS", "grid", "next"]
}

// None of these hangs up, so the SITE at the end is answered on the same connection.
fn send_wrong_arguments() {
  for command in "PLUG DEPART UNPLUG ALLOW CAP UNCAP TRY DISABLE ENABLE ADVANCE".words() {
    expect ask(command) == args
  }

  for command in "CAPS STATUS SHORT MODULES SITE WATCH".words() {
    expect ask("{command} a b") == args
  }

  expect_replies([
    ("ALLOW 1000001", bad),
    ("CAP big 04:00 05:00 1000001", over_limit),
    ("SITE", "OK time=3/01:02:00 draw=30 allowance=30 limit=240 buses=2 uncapped=240"),
  ])
}
