// A server that plays a bus depot's chargers. README.md describes its protocol.
import cli
import net
import tasks
import server/listener
import ./battery { Kw, RatingKw }
import ./depot { Depot }
import ./layout { CabinetCount, CableCount, Layout, ModuleCount }
import ./pacing { Speed }
import ./state { Shared }
import ./talk
import ./times

type StartTime = Text where times.parse_time_of_day(it) is not none, "has to be HH:MM"

// Plays the charging cabinets of a bus depot.
data Options is cli.Cli {
  listen: net.Address,  // where callers connect
  cabinets: CabinetCount = 4,  // how many cabinets the depot has
  cables: CableCount = 4,  // how many cables each cabinet has
  modules: ModuleCount = 4,  // how many power modules each cabinet has
  module_kw: RatingKw = 60,  // what one module can give
  site_kw: Kw = 600,  // the most that the site can ever be allowed, and its allowance at first
  start: StartTime = "20:00",  // the time on the depot's clock when it starts
  speed: Speed = 60,  // depot seconds per real second, or 0 to move only by ADVANCE
}

// Nothing but a caller's request sets the uncapped allowance, books or removes a cap, or changes
// which modules are in service.
claim never uses Depot.set_allowance except [talk.respond]
claim never uses Depot.book_cap except [talk.respond]
claim never uses Depot.remove_cap except [talk.respond]
claim never uses Depot.set_service except [talk.respond]

// The exit code is 2 for a bad option, and 1 for any other failure.
pub fn main() {
  options = cli.read<Options>("depot")
  (address, speed) = (options.listen, options.speed)
  layout = Layout {
    cabinets: options.cabinets,
    cables: options.cables,
    modules: options.modules,
    module_kw: options.module_kw,
    site_kw: options.site_kw,
  }

  start = times.parse_time_of_day(options.start) else panic("its type has checked it")
  with Shared = state.new(Depot(layout, start)) {
    has_listened = listener.serve(
      address.host,
      address.port,
      talk.options,
      port => Console.line("listening on {address.line_with_port(port)}"),
      connection => talk.handle_connection(edit connection),
      talk.send_goodbye,
      background: () => pacing.keep_time(speed),
    )
    if not has_listened { tasks.quit(1) }
  }
}
