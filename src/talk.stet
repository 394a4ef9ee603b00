// Handles one connection: it reads each line, carries it out and sends the reply.
import cores
import net
import server/listener
import ./forecast
import ./pacing
import ./protocol { Request }
import ./rejection { Rejection }
import ./reports
import ./state { change_depot, read_depot }
import ./times

const max_line_size = 1_024

pub const options: listener.Options = listener.Options {
  idle_timeout: 10m,
  shutdown_timeout: 4s,
  files_per_connection: 0,
  memory_per_connection: 256 << 10,  // This is enough for a listing of the largest depot.
}

pub fn handle_connection(edit connection: listener.Connection) {
  loop {
    connection.mark_idle()  // A shutdown doesn't wait for a connection that is between requests.
    line = connection.read_line(max_line_size)
    reply = respond(protocol.parse(line)) catch reason {
      connection.send(refusal(reason))

      // The caller may be speaking another protocol, so its later lines mustn't run as commands.
      if reason is :unknown { return }
      continue
    }

    connection.send("{reply}\n")
  }
}

fn refusal(reason: Rejection) -> Text { "ERR {reason.name} {reason.explanation}\n" }

fn respond(request: Request) -> Text {
  match request {
    :plug(place, bus) => {
      change_depot(depot => depot.plug(place, bus))
      "OK"
    }
    :depart(name, time_of_day) => change_depot(depot => {
      time = times.next(time_of_day, depot.now)
      depot.set_departure(name, time)
      "OK departs={times.label(time)}"
    })
    :unplug(name) => {
      change_depot(depot => depot.set_departure(name, depot.now))
      "OK"
    }
    :allow(kw) => change_depot(depot => {
      depot.set_allowance(kw)
      "OK draw={depot.draw()}"
    })
    :status(name) => read_depot(depot => reports.status(depot, name))
    :short => {
      // A large depot's forecast takes a while, so it runs on another thread.
      snapshot = read_depot(depot => depot)
      reports.short(
        cores.compute(() => forecast.short_buses(snapshot)) else fail Rejection.interrupted
      )
    }
    :modules => read_depot(depot => reports.modules(depot))
    :site => read_depot(depot => reports.site(depot))
    :advance(steps) => {
      pacing.advance(steps)
      "OK time={times.label(read_depot(depot => depot.now))}"
    }
  }
}

pub fn send_goodbye(socket: net.Conn, reason: listener.EndReason) {
  match reason {
    :full => _ = Net.write(socket, "ERR full the server has too many callers\n")
    :too_long => _ = Net.write(socket, "ERR too_long a line can have {max_line_size} bytes\n")
    :draining | :idle | :stopped(_) | :closed | :aborted => {}
  }
}
