// Handles one connection: it reads each line, carries it out and sends the reply.
import cores
import net
import server/listener
import ./depot { Depot }
import ./forecast
import ./pacing
import ./protocol { Request }
import ./rejection { Rejection }
import ./reports
import ./state { change_depot, event_added, read_depot, read_journal }
import ./times

const max_line_size = 1_024
const events_per_write = 200

pub const options: listener.Options = listener.Options {
  idle_timeout: 10m,
  shutdown_timeout: 4s,
  files_per_connection: 0,
  memory_per_connection: 256 << 10,  // This is enough for a listing of the largest depot.
}

pub fn handle_connection(edit connection: listener.Connection) {
  var next_event: Int? = none  // Once the caller is watching, this is the first that it hasn't had.
  loop {
    line = next_line(edit connection, edit next_event)
    if protocol.is_blank(line) { continue }

    reply = {
      request = protocol.parse(line)

      // Replies to requests that arrive together are held back, but mustn't wait for a slow one.
      if request is :short | :try_cap(_) | :advance(_) { connection.flush() }
      respond(request, edit next_event)
    } catch Rejection(reason) {
      connection.send(refusal(reason))

      // The caller may be speaking another protocol, so its later lines mustn't run as commands.
      if reason is :unknown { return }
      continue
    }

    connection.send("{reply}\n")
  }
}

// A watcher is sent events while it's waited for. It only has a position in the journal, so a slow
// one holds up nobody else.
fn next_line(edit connection: listener.Connection, edit next_event: Int?) -> List<u8> {
  edit position = next_event else {
    connection.mark_idle()  // A shutdown doesn't wait for a connection that is between requests.
    return connection.read_line(max_line_size)
  }

  // A watcher may only listen, but a line that it has begun still has to arrive in time.
  connection.idle_timeout = forever
  connection.read_timeout = options.idle_timeout
  loop {
    position = send_events(edit connection, position)
    connection.mark_idle()
    return connection.read_line_or(
      max_line_size,
      event_added,
      () => read_journal(journal => journal.next_number > position),
    ) else continue
  }
}

// Sends the events that have happened so far, and returns the number of the next one.
fn send_events(edit connection: listener.Connection, from: Int) -> Int {
  end = read_journal(journal => journal.next_number)
  var position = from
  while position < end {
    page = read_journal(journal => journal.page(position, events_per_write))
    connection.send(page.text)
    position = page.next_number
  }

  position
}

fn refusal(reason: Rejection) -> Text { "ERR {reason.name} {reason.explanation}\n" }

fn respond(request: Request, edit next_event: Int?) -> Text {
  // The uncapped allowance is only set by ALLOW, and to the number that was asked for.
  claim before Depot.set_allowance(_, kw) { request == :allow(kw) }
  claim if succeeds and request is :allow(_) { Depot.set_allowance returned _ }

  // A cap is only booked by CAP and removed by UNCAP, just as they ask.
  claim before Depot.book_cap(_, name, terms) { request == :cap(name, terms) }
  claim before Depot.remove_cap(_, name) { request == :uncap(name) }
  claim if succeeds and request is :cap(_, _) { Depot.book_cap returned _ }
  claim if succeeds and request is :uncap(_) { Depot.remove_cap returned _ }

  // A module is only taken out of service by DISABLE and put back by ENABLE, and it's the one
  // named.
  claim before Depot.set_service(_, id, is_in_service) {
    request == if is_in_service { :enable(id) } else { :disable(id) }
  }

  claim if succeeds and request is :disable(_) | :enable(_) { Depot.set_service returned _ }

  match request {
    :plug(place, bus) => {
      change_depot(depot => depot.plug(place, bus))
      "OK"
    }
    :depart(name, time_of_day) => change_depot(depot => {
      time = times.next(time_of_day, depot.now)
      depot.set_departure(name, time)
      "OK departs={times.label(time)}"
    })
    :unplug(name) => {
      change_depot(depot => depot.set_departure(name, depot.now))
      "OK"
    }
    :allow(kw) => change_depot(depot => {
      depot.set_allowance(kw)
      "OK draw={depot.draw()}"
    })
    :cap(name, terms) => change_depot(depot => {
      depot.book_cap(name, terms)
      "OK {reports.period_fields(depot.caps[name])} draw={depot.draw()}"
    })
    :uncap(name) => change_depot(depot => {
      depot.remove_cap(name)
      "OK draw={depot.draw()}"
    })
    :caps => read_depot(depot => reports.caps(depot))
    :status(name) => read_depot(depot => reports.status(depot, name))
    :short => list_short_buses(read_depot(depot => depot))
    :try_cap(terms) => list_short_buses(read_depot(depot => depot.with_extra_cap(terms)))
    :modules => read_depot(depot => reports.modules(depot))
    :disable(id) | :enable(id) => change_depot(depot => {
      depot.set_service(id, is_in_service: request is :enable(_))
      "OK draw={depot.draw()}"
    })
    :site => read_depot(depot => reports.site(depot))
    :watch(from) => {
      upcoming = read_journal(journal => journal.next_number)
      first = from else upcoming
      if not 1 <= first <= upcoming { fail Rejection.bad }
      next_event = first
      "OK"
    }
    :advance(steps) => {
      pacing.advance(steps)
      "OK time={times.label(read_depot(depot => depot.now))}"
    }
  }
}

// A large depot's forecast takes a while, so it runs on another thread.
fn list_short_buses(snapshot: Depot) -> Text {
  reports.short(cores.compute(() => forecast.short_buses(snapshot)) else fail Rejection.interrupted)
}

pub fn send_goodbye(socket: net.Conn, reason: listener.EndReason) {
  match reason {
    :full => _ = Net.write(socket, "ERR full the server has too many callers\n")
    :too_long => _ = Net.write(socket, "ERR too_long a line can have {max_line_size} bytes\n")
    :draining | :idle | :stopped(_) | :closed | :aborted => {}
  }
}
