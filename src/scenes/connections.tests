// When the server hangs up on a caller, or turns one away.
import server/listener
import server/scenarios { wait, write_bytes }
import /src/depot { Depot }
import /src/layout { Layout }
import /src/state { Shared }
import /src/talk
import ./helpers { ask, expect_hang_up, given, send, too_long, unknown, with_server }

with scenarios

test "a line that isn't a command closes the connection, and the lines after it aren't run" {
  with_server(() => {
    expect_hang_up("stranger", "HELLO\nPLUG 42 A1 20\n", unknown)
    expect ask("STATUS") == "OK 0"
  })
}

test "a line in lower case isn't a command, and nor is one that isn't text" {
  with_server(() => {
    not_text: List<u8> = [0xff, '\n']
    expect_hang_up("stranger", each("site\n".bytes, not_text[..]), unknown)
  })
}

test "a line that's too long is refused" {
  with_server(() => {
    expect ask("STATUS {"x".repeat(2_000)}").starts_with("ERR too_long ")
  })
}

test "a line may have 1,024 bytes, and one more closes the connection" {
  with_server(() => {
    expect ask("STATUS".pad_end(1_024)) == "OK 0"
    expect_hang_up("caller", "{"STATUS".pad_end(1_025)}\nPLUG 42 A1 20\n", too_long)
    expect send("other", "STATUS") == "OK 0"
  })
}

fn is_connected(connection: Str) -> Bool { not write_bytes(connection, "", 100ms).is_closed() }

test "a caller that's silent for ten minutes is disconnected" {
  with_server(() => {
    // It may have said nothing at all, or stopped in the middle of a line.
    _ = write_bytes(
      "caller",
      each("", "SITE\n", "WATCH 0\n", "PLUG 42 A1 20", "WATCH\nPLUG 42 A1 20"),
      1s,
    )
    wait(595s)
    expect is_connected("caller")
    wait(10s)
    expect not is_connected("caller")
    expect send("other", "STATUS") == "OK 0"
  })
}

test "each request or blank line gives a caller another ten minutes" {
  with_server(() => {
    is_blank = each(false, true)
    for _ in 0..3 {
      if is_blank { _ = write_bytes("caller", "\n", 1s) } else { given(["SITE"]) }
      wait(595s)
      expect is_connected("caller")
    }
  })
}

// Like main, but with room for just two callers.
fn small_server() -> u8 {
  layout = Layout { cabinets: 1, cables: 1, modules: 1, module_kw: 60, site_kw: 60 }
  with Shared = state.new(Depot(layout, 0)) {
    _ = listener.serve(
      "127.0.0.1",
      8090,
      listener.Options { ..talk.options, max_connections: 2 },
      _ => {},
      connection => talk.handle_connection(edit connection),
      talk.send_goodbye,
    )
  }

  0
}

test "a full server turns a new caller away, and takes it once another has gone" {
  scenarios.run(small_server, () => {
    for watcher in ["one", "two"] { expect send(watcher, "WATCH") == "OK" }
    expect_hang_up("third", "ALLOW 5\n", "ERR full the server has too many callers")
    expect send("one", "SITE").contains(" allowance=60 ")

    scenarios.close("two")
    wait(1s)
    expect send("again", "ALLOW 5") == "OK draw=0"
  })
}
