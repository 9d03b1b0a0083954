// sampler --listen HOST:PORT [--site FILE] [--speed N]
//
// Plays a set of soil chambers that share one gas analyzer. README.md has the protocol.
import cli
import net
import settings
import tasks
import server/listener
import ./fit
import ./outcome
import ./pacing { Speed }
import ./site { Site }
import ./state { Shared, State }
import ./talk

// Every fit goes through the function that only takes samples of cleared air.
claim never uses fit.fit_curve except [outcome.assess]
claim never uses fit.fit_line except [outcome.assess]

data Options is cli.Cli {
  listen: net.Address,  // where callers connect
  site: cli.File?,  // a JSON file that describes the chambers, in place of the eight built-in ones
  speed: Speed = 1,  // simulated seconds per real second, or 0 to move time only by ADVANCE
}

// The exit code is 2 for a bad option or site, and 1 for any other failure.
fn main() {
  options = cli.read<Options>("sampler")
  address = options.listen
  field_site = if options.site is some(file) {
    settings.json_file<Site>(file.path())
  } else {
    site.demo()
  }

  with Shared = state.share(State(field_site, has_manual_clock: options.speed == 0)) {
    has_listened = listener.serve(
      address.host,
      address.port,
      talk.options,
      port => Console.line("listening on {address.line_with_port(port)}"),
      connection => talk.handle_connection(edit connection),
      talk.send_goodbye,
      background: () => pacing.keep_time(options.speed),
    )
    if not has_listened { tasks.quit(1) }
  }
}
