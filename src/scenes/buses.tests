// A bus's arrival, its checks and its departure.
import server/scenarios
import /src/layout
import ./helpers { ask, field_of, given, send, state_of, with_server }

with scenarios

test "every caller sees the buses that are plugged in, in the order of their cables" {
  with_server(() => {
    given(["PLUG 42 B1 20", "PLUG night-7 A4 55 target=90 battery=300"])
    expect send("other", "STATUS").lines() == [
      "OK 2",
      "night-7 A4 locking charge=55 target=90 kw=0 accepts=150 modules=0 departs=- spare=-",
      "42 B1 locking charge=20 target=100 kw=0 accepts=150 modules=0 departs=- spare=-",
    ]
    expect ask("STATUS 42").starts_with("OK 1\n42 B1 ")
  })
}

test "a new connection goes through its checks in thirty seconds" {
  with_server(() => {
    given(["PLUG 42 A1 20"])
    for state in ["handshake", "insulation_test", "waiting"] {
      given(["ADVANCE 10s"])
      expect state_of("42") == state
    }
  })
}

test "a bus fails its checks if its voltage is out of range or its insulation is weak" {
  with_server(() => {
    cases = [
      ("volts=199", "failed_voltage"),
      ("volts=200", "ready"),
      ("volts=1000", "ready"),
      ("volts=1001", "failed_voltage"),
      ("volts=650 insulation=65", "ready"),
      ("volts=651 insulation=65", "failed_insulation"),
    ]
    for i, (details, _) in cases {
      given(["PLUG {i} {layout.cabinet_letter(i / 2)}{1 + i % 2} 100 {details}"])
    }

    given(["ADVANCE 1h"])
    for i, (_, state) in cases { expect state_of("{i}") == state }
  })
}

test "time to spare is what's left before the departure after a charge at full power" {
  with_server(() => {
    given(["PLUG 42 A1 10 battery=300 target=60"])
    expect ask("DEPART 42 06:00") == "OK departs=2/06:00:00"
    expect field_of("42", "spare") == "540m"
    expect ask("DEPART 42 20:45") == "OK departs=1/20:45:00"
    expect field_of("42", "spare") == "-15m"
  })
}

test "a bus leaves at its departure time, which frees its cable and its name" {
  with_server(() => {
    given(["PLUG 42 A1 100", "DEPART 42 21:00", "ADVANCE 3590s"])
    expect state_of("42") == "ready"
    given(["ADVANCE 10s", "PLUG 42 A1 50"])
  })
}

test "a bus that's being unplugged can't be called back" {
  with_server(() => {
    given(["PLUG 42 A1 20", "UNPLUG 42"])
    expect state_of("42") == "leaving"
    expect ask("DEPART 42 06:00").starts_with("ERR leaving ")
    given(["ADVANCE 10s"])
    expect ask("STATUS") == "OK 0"
  })
}

test "a bus that's unplugged while it's charging stays until its modules are off it" {
  with_server(() => {
    given(["PLUG 42 A1 20", "ADVANCE 1m", "UNPLUG 42", "ADVANCE 10s"])
    expect [field_of("42", "kw"), field_of("42", "modules")] == ["0", "3"]
    given(["ADVANCE 10s"])
    expect ask("STATUS") == "OK 0"
  })
}
