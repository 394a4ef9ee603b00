// Blank lines, which are skipped.
import server/scenarios { send_sigterm, wait, write_bytes }
import ./helpers {
  ask, expect_hang_up, given, receive, send, too_long, unknown, with_options, with_server,
}

with scenarios

test "a blank line gets no reply, and the requests behind it are run" {
  with_server(() => {
    expect ask("SITE\n\nALLOW 1").lines()
      == ["OK time=1/20:00:00 draw=0 allowance=600 limit=600 buses=0", "OK draw=0"]
    expect ask("SITE").contains(" allowance=1 ")
  })
}

test "only spaces and tabs are blank, so a line with other white space closes the connection" {
  with_server(() => {
    line = each("\r\r", " \r ", "\u{b}", "\u{c}", "\u{a0}", "\u{feff}")
    expect_hang_up("stranger", "{line}\nALLOW 1\n", unknown)
  })
}

test "a blank line may have 1,024 bytes, and one more closes the connection" {
  with_server(() => {
    given([each("SITE", "WATCH")])
    ending = each("\n", "\r\n")
    expect ask("{" ".repeat(1_024)}{ending}STATUS") == "OK 0"
    expect_hang_up("caller", "{" ".repeat(1_025)}{ending}STATUS\n", too_long)
  })
}

test "a watcher that has sent a blank line can stay silent for long, and its events go on" {
  with_server(() => {
    expect send("watcher", "WATCH\n") == "OK"
    wait(1h)
    given(["ALLOW 5"])
    expect receive("watcher") == ["EVENT 1 1/20:00:00 allowance kw=5"]
  })
}

// There's one for each way that a connection deals with a line.
table Sample | line: Str {
  plug       | "PLUG 42 A1 20"
  allow      | " \tALLOW 5 "
  status     | "STATUS"
  short      | "SHORT"
  advance    | "ADVANCE 40s"
  watch      | "WATCH"
  catch_up   | "WATCH 1"
  refused    | "ALLOW"
  unknown    | "site"
}

data Blank { tabs: List<Bool>, has_crlf: Bool } where tabs.size <= 1_024
type Gap = List<Blank> where it.size <= 3
type Script = List<(Gap, Sample)> where it.size <= 8

fn text_of(gap: Gap) -> Text {
  var text = ""
  for blank in gap {
    for is_tab in blank.tabs {
      text.add(if is_tab { "\t" } else { " " })
    }

    text.add(if blank.has_crlf { "\r\n" } else { "\n" })
  }

  text
}

// Returns all that a caller gets for sending this at once, and all that another can then find out.
fn outcome_of(text: Str) -> (Text, Bool, Text) {
  reply = write_bytes("caller", text, 1s)
  seen = send("onlooker", "SITE\nSTATUS\nMODULES\nWATCH 1")
  for connection in ["caller", "onlooker"] { scenarios.close(connection) }
  (reply.bytes().utf8_lossy(), reply.is_closed(), seen)
}

test "blank lines among any requests change no reply, no event and nothing in the depot" (
  script: Script,
  last_gap: Gap,
) {
  with_options(["--cabinets=1"], () => {
    plain = outcome_of(script.map(((_, sample)) => "{sample.line}\n").join(""))
    send_sigterm()
    scenarios.start([])
    spaced = script.map(((gap, sample)) => "{text_of(gap)}{sample.line}\n").join("")
    expect outcome_of(spaced + text_of(last_gap)) == plain
  })
}
