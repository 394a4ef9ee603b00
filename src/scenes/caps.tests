// CAP, UNCAP and CAPS.
import server/scenarios { wait }
import ./helpers {
  ask, expect_replies, given, in_force, receive, send, with_options, with_server,
  with_server_at_speed,
}

with scenarios

test "a refused cap is told the first thing that's wrong with it, and changes nothing" {
  with_server(() => {
    given(["PLUG 42 A1 20", "CAP grid 19:00 23:00 50", "ADVANCE 1m"])
    before = [ask("CAPS"), ask("SITE")]
    for (request, reason) in [
      ("CAP", "args"),
      ("CAP grid 22:00 23:00", "args"),
      ("CAP grid 22:00 23:00 10 DAILY", "args"),
      ("CAP grid 22:00 23:00 10 daily daily", "args"),
      ("CAP -grid 24:00 24:00 601 weekly", "args"),
      ("CAP -grid 22:00 23:00 1000001", "bad"),
      ("CAP {"x".repeat(33)} 22:00 23:00 10", "bad"),
      ("CAP grid 24:00 23:00 10", "bad"),
      ("CAP grid 22:00 3:00 10", "bad"),
      ("CAP grid 22:00 22:00 601 daily", "bad"),
      ("CAP grid 22:00 23:00 -1", "bad"),
      ("CAP grid 22:00 23:00 daily", "bad"),
      ("CAP grid 22:00 23:00 99999999999999999999", "bad"),
      ("CAP grid 22:00 23:00 601", "over_limit"),
      ("CAP grid 22:00 23:00 1000001", "over_limit"),
      ("UNCAP", "args"),
      ("UNCAP grid daily", "args"),
      ("UNCAP -grid", "bad"),
      ("UNCAP 42", "no_cap"),
      ("CAPS grid", "args"),
      ("TRY 22:00 23:00", "args"),
      ("TRY 22:00 23:00 10 weekly", "args"),
      ("TRY grid 22:00 23:00 10", "args"),
      ("TRY 22:00 23:00 10 daily daily", "args"),
      ("TRY 22:00 23:60 10", "bad"),
      ("TRY 22:00 22:00 601", "bad"),
      ("TRY 22:00 23:00 601 daily", "over_limit"),
    ] {
      expect ask(request).starts_with("ERR {reason} ")
    }

    expect [ask("CAPS"), ask("SITE")] == before
  })
}

test "caps are listed by when they begin, even past day 9, and then by the bytes of their names" {
  with_options(["--cabinets=1", "--cables=1", "--modules=1"], () => {
    for _ in 0..8 { given(["ADVANCE 24h"]) }
    for name in ["b", "a9", "a10", "Z"] { given(["CAP {name} 01:00 02:00 0"]) }
    given(["CAP x 23:00 03:00 600 daily", "CAP z 18:00 21:00 5", "CAP y 19:00 22:00 5"])
    expect ask("CAPS").lines() == [
      "OK 7",
      "y active from=9/20:00:00 until=9/22:00:00 kw=5",
      "z active from=9/20:00:00 until=9/21:00:00 kw=5",
      "x booked from=9/23:00:00 until=10/03:00:00 kw=600 daily",
      "Z booked from=10/01:00:00 until=10/02:00:00 kw=0",
      "a10 booked from=10/01:00:00 until=10/02:00:00 kw=0",
      "a9 booked from=10/01:00:00 until=10/02:00:00 kw=0",
      "b booked from=10/01:00:00 until=10/02:00:00 kw=0",
    ]
  })
}

test "a daily cap comes back every day until it's removed, even if it's only off for a minute" {
  with_options(["--cabinets=1"], () => {
    expect send("watcher", "WATCH") == "OK"
    given(["CAP peak 21:01 21:00 30 daily", "ADVANCE 24h", "ADVANCE 2h", "UNCAP peak"])
    given(["ADVANCE 24h"])
    expect receive("watcher") == [
      "EVENT 1 1/20:00:00 allowance kw=30",
      "EVENT 2 1/21:00:00 allowance kw=600",
      "EVENT 3 1/21:01:00 allowance kw=30",
      "EVENT 4 2/21:00:00 allowance kw=600",
      "EVENT 5 2/21:01:00 allowance kw=30",
      "EVENT 6 2/22:00:00 allowance kw=600",
    ]
  })
}

test "the running clock begins and ends a cap" {
  with_server_at_speed(60, () => {
    expect send("watcher", "WATCH") == "OK"
    given(["CAP grid 20:30 20:40 5"])
    wait(45s)
    expect receive("watcher")
      == ["EVENT 1 1/20:30:00 allowance kw=5", "EVENT 2 1/20:40:00 allowance kw=600"]
  })
}

test "booking the next cut under the same name is refused, and doesn't lift the one in force" {
  with_options(["--cabinets=1", "--site-kw=240"], () => {
    given(["PLUG 7 A1 20", "CAP grid 19:00 23:00 30", "ADVANCE 1m"])
    expect send("watcher", "WATCH") == "OK"
    expect_replies([
      ("CAP grid 02:00 04:00 30", in_force),
      ("CAPS", "OK 1 / grid active from=1/20:00:00 until=1/23:00:00 kw=30"),
      ("SITE", "OK time=1/20:01:00 draw=30 allowance=30 limit=240 buses=1 uncapped=240"),
    ])
    expect receive("watcher").is_empty()
  })
}

test "a cap that holds is kept, daily or not, even while something else keeps the allowance lower" {
  with_options(["--cabinets=1"], () => {
    given(["CAP grid 19:00 23:00 600{each("", " daily")}"])
    given([each("ALLOW 10", "CAP deep 19:00 23:30 10")])
    before = ask("CAPS")
    for terms in ["20:01 23:00 0", "23:00 01:00 600 daily", "19:00 20:00 5"] {
      expect ask("CAP grid {terms}") == in_force
    }

    expect ask("CAPS") == before
  })
}
