// SHORT and TRY.
import server/scenarios
import ./helpers { ask, field_of, given, with_options, with_server }

with scenarios

test "a lower allowance shows which buses will leave short, and by how much" {
  with_server(() => {
    given(["PLUG 42 A1 10 target=60", "DEPART 42 22:00", "PLUG 7 B1 50", "DEPART 7 08:00"])
    given(["PLUG parked C1 0"])
    expect ask("SHORT") == "OK 0"

    // 60 kW for two hours, less 40 seconds for the checks and the switch, is 119.3 of 200 kWh.
    given(["ALLOW 60"])
    expect ask("SHORT") == "OK 1\n42 departs=1/22:00:00 charge=39 target=60 short_kwh=81"
    expect ask("SITE").starts_with("OK time=1/20:00:00 ")

    given(["ADVANCE 2h"])
    expect field_of("42", "charge") == "39"
  })
}

test "a bus that will fail its checks is known to be short before it does" {
  with_server(() => {
    given(["PLUG leaky A1 99 insulation=1", "DEPART leaky 06:00"])
    expect ask("SHORT") == "OK 1\nleaky departs=2/06:00:00 charge=99 target=100 short_kwh=4"
  })
}

test "buses that each have time to spare are short if they don't have enough between them" {
  with_server(() => {
    for name in ["1", "2"] {
      given(["PLUG {name} A{name} 10 target=70 max=240", "DEPART {name} 21:30"])
      expect field_of(name, "spare") == "30m"
    }

    expect ask("SHORT").starts_with("OK 2\n")
  })
}

test "a site with no power at all charges nothing, as SHORT knows a whole day ahead" {
  with_options(["--site-kw=0", "--cabinets=1"], () => {
    given(["PLUG 42 A1 20"])
    expect ask("DEPART 42 20:00") == "OK departs=2/20:00:00"
    expect ask("ALLOW 1").starts_with("ERR over_limit ")
    expect ask("SHORT") == "OK 1\n42 departs=2/20:00:00 charge=20 target=100 short_kwh=320"
    expect ask("ADVANCE 0s") == "OK time=1/20:00:00"
    expect ask("ADVANCE 24h") == "OK time=2/20:00:00"
    expect ask("STATUS") == "OK 0"
  })
}

test "TRY takes in a daily cap's next turn" {
  with_options(["--cabinets=1"], () => {
    given(["PLUG 42 A1 0 battery=2000 max=60", "DEPART 42 20:00"])

    // That's 60 kW from 21:00 until 20:00 tomorrow, or only until 10:00.
    expect ask("TRY 10:00 21:00 0")
      == "OK 1\n42 departs=2/20:00:00 charge=69 target=100 short_kwh=620"
    expect ask("TRY 10:00 21:00 0 daily")
      == "OK 1\n42 departs=2/20:00:00 charge=39 target=100 short_kwh=1220"
  })
}

test "when there's no room for another cap, TRY still adds one to them all" {
  with_options(["--cabinets=1"], () => {
    given(["PLUG 42 A1 0 max=60 target=30", "DEPART 42 23:00"])
    given([List.filled_by(100, i => "CAP {i} 20:00 21:00 {i}").join("\n")])
    expect ask("CAP new 21:00 22:00 0").starts_with("ERR too_many ")
    expect ask("SHORT") == "OK 0"
    expect ask("TRY 21:00 22:00 0")
      == "OK 1\n42 departs=1/23:00:00 charge=15 target=30 short_kwh=60"
    expect ask("CAPS").starts_with("OK 100\n")
  })
}

test "TRY replaces no cap, even one with a name that it would have given its own" {
  with_options(["--cabinets=1"], () => {
    given(["PLUG 42 A1 0", "DEPART 42 22:00"])
    given(["CAP extra-1 20:00 21:00 0", "CAP extra-2 21:00 22:00 0"])
    expect ask("TRY 20:00 22:00 600")
      == "OK 1\n42 departs=1/22:00:00 charge=0 target=100 short_kwh=400"
  })
}
