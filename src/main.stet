// sampler --listen HOST:PORT [--speed N]
//
// Plays a set of soil chambers that share one gas analyzer. README.md has the protocol.
import cli
import net
import tasks
import server/listener
import ./pacing { Speed }
import ./site
import ./state { Shared, State }
import ./talk

data Options is cli.Cli {
  listen: net.Address,  // where callers connect
  speed: Speed = 1,     // simulated seconds per real second, or 0 to move time only by ADVANCE
}

// The exit code is 2 for a bad option, and 1 for any other failure.
fn main() {
  options = cli.read<Options>("sampler")
  address = options.listen
  with Shared = state.share(State(site.demo(), has_manual_clock: options.speed == 0)) {
    has_listened = listener.serve(
      address.host,
      address.port,
      talk.options,
      port => Console.line("listening on {address.line_with_port(port)}"),
      connection => talk.handle_connection(edit connection),
      talk.send_goodbye,
      background: () => pacing.keep_time(options.speed),
    )
    if not has_listened { tasks.quit(1) }
  }
}
