// Plays whole days in the largest depot on the built server, for what a simulation can't show:
// real sockets, speed and memory. The program's path is in PROGRAM, and a free port in PORT.
import exec
import net
import settings
import streams
import tasks
import unix

const cabinets = 26
const cables = 12

type Caller { socket: net.Conn, reader: streams.LineReader }

fn Caller.new(port: net.Port) -> Caller {
  Caller { socket: net.connect("127.0.0.1", port), reader: streams.LineReader.new(1_024) }
}

fn Caller.next_line(edit self) -> Text {
  if not @socket.next_line(edit @reader) { panic("the server closed the connection") }
  @reader.line().utf8_lossy()
}

// Returns what follows the OK.
fn Caller.ask(edit self, request: Str) -> Text {
  @socket.add("{request}\n".bytes)
  reply = @next_line()
  copy (reply.strip_prefix("OK") else panic("{request} got {reply}")).trim()
}

fn Caller.list(edit self, request: Str) -> List<Text> {
  var lines = List<Text>()
  for _ in 0..(@ask(request).to_int() else panic("no count")) { lines.push(@next_line()) }

  lines
}

// The departures are spread over the whole day, and the early ones come too soon for a full charge.
fn fill_depot(edit caller: Caller) {
  for bus in 0..cabinets * cables {
    place = "{Char(u8('A' + bus / cables))}{1 + bus % cables}"
    _ = caller.ask("PLUG bus-{bus} {place} {bus * 7 % 60} battery=1000 max={100 + bus % 5 * 50}")
    _ = caller.ask("DEPART bus-{bus} {(bus % 24).zero_pad(2)}:{(bus % 60).zero_pad(2)}")
  }
}

// Returns the buses that left short, worded as SHORT words them but without the time.
fn read_short_departures(edit watcher: Caller) -> List<Text> {
  var short = List<Text>(), departures = 0
  while departures < cabinets * cables {
    outcome = watcher.next_line().cut_text(" left bus=").1.map(rest => copy rest) else continue
    departures += 1
    if not outcome.ends_with(" short_kwh=0") { short.push(outcome) }
  }

  short
}

fn without_time(line: Str) -> Text {
  line.words().filter(word => not word.starts_with("departs=")).join(" ")
}

// These are as many as there can be, with the longest names. They overlap, and half are daily.
fn book_caps(edit caller: Caller) {
  for cap in 0..100 {
    hours = [cap, cap + 2].map(hour => "{(hour % 24).zero_pad(2)}:{(cap % 60).zero_pad(2)}")
    repeat = if cap % 2 == 0 { " daily" } else { "" }
    _ = caller.ask("CAP {cap.zero_pad(32)} {hours[0]} {hours[1]} {12_000 + 50 * cap}{repeat}")
  }
}

// Cap 19 holds at 20:00, and there's no room for another.
fn check_cap_stays(edit caller: Caller) {
  caller.socket.add("CAP {19.zero_pad(32)} 02:00 04:00 0\n".bytes)
  if not caller.next_line().starts_with("ERR in_force ") { panic("a cap that holds wasn't kept") }
}

// The first cabinet loses all of its modules, and each of the others loses two.
fn disable_modules(edit caller: Caller) {
  for cabinet in 0..cabinets {
    for number in 1..=12 {
      if cabinet > 0 and number % 6 != cabinet % 6 { continue }
      _ = caller.ask("DISABLE {Char(u8('A' + cabinet))}.m{number}")
    }
  }
}

// Each of `requests` has to foretell the day.
fn play_day(port: net.Port, requests: [Str]) {
  var caller = Caller(port), watcher = Caller(port)
  _ = watcher.ask("WATCH")  // It reads nothing until the day is over, which mustn't hold it up.
  fill_depot(edit caller)
  _ = caller.ask("ALLOW 17000")

  forecasts =
    tasks.map(requests, request => Caller(port).list(request).map(line => without_time(line)))
  (_, counts) = tasks.all(
    () => Caller(port).ask("ADVANCE 24h"),
    () => tasks.map_index(100, _ => Caller(port).list("MODULES").size),
  )
  if counts.any(count => count != cabinets * 12) { panic("a listing was cut short") }

  short = read_short_departures(edit watcher)
  if not 0 < short.size < cabinets * cables { panic("{short.size} buses left short") }
  if forecasts.any(forecast => forecast != short) { panic("a forecast was wrong") }
}

// A reply mustn't wait for slow requests that were sent behind it. These would take seconds in all.
fn check_prompt_replies(port: net.Port) {
  var onlooker = Caller(port)
  _ = onlooker.ask("PLUG slow A1 0")
  _ = onlooker.ask("DEPART slow 20:00")
  for slow in ["SHORT\n", "TRY 22:00 23:00 0\n", "ADVANCE 24h\n"] {
    _ = Caller(port).ask("ALLOW 0\n{slow.repeat(200)}ALLOW 1")
    if not onlooker.ask("SITE").contains(" allowance=0 ") { panic("a reply waited for {slow}") }
  }
}

fn check_blank_lines(port: net.Port) {
  gap = "\n".repeat(100_000) + "{" \t".repeat(512)}\r\n".repeat(1_000)
  var caller = Caller(port)
  for request in ["WATCH", "SITE"] { _ = caller.ask("{gap}{request}") }
}

fn main() {
  program = Env.get("PROGRAM") else panic("PROGRAM isn't set")
  port = settings.port("PORT") else panic("PORT isn't set")
  command = exec.any_program(program, [
    "--listen=127.0.0.1:{port}",
    "--speed=0",
    "--cabinets={cabinets}",
    "--cables={cables}",
    "--modules=12",
    "--site-kw=20000",
  ])
  :started(server) = exec.start(command, exec.Start { output: :pipe, error: :inherit })
    else panic("the server didn't start")
  if Exec.stream(server, :output)?.next() is none { panic("the server didn't start") }

  play_day(port, ["SHORT", "SHORT", "SHORT", "SHORT"])

  // The caps that these try are above the allowance, so they make no difference.
  var planner = Caller(port)
  book_caps(edit planner)
  check_cap_stays(edit planner)
  play_day(port, ["SHORT", "SHORT", "TRY 22:00 01:00 18000", "TRY 19:00 21:00 18000 daily"])
  if planner.list("CAPS").size != 50 { panic("the daily caps aren't the ones that are left") }

  disable_modules(edit planner)
  play_day(port, ["SHORT", "TRY 22:00 01:00 18000"])
  disabled = planner.list("MODULES").count(line => line.ends_with(" disabled bus=- kw=0"))
  if disabled != 12 + 2 * (cabinets - 1) { panic("{disabled} modules are disabled") }

  check_blank_lines(port)
  check_prompt_replies(port)

  // On Windows, :term is a kill.
  stopped = exec.stop(server, :term, 10s)
  if stopped is not :exited(0) and Process.system() is not :windows {
    panic("the server didn't stop cleanly")
  }
}
