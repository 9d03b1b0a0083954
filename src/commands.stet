// The requests that change something. Each edits a draft of the State, which is dropped if the
// request is rejected.
import ./protocol { Command }
import ./rejection { Rejection }
import ./state { State }

// Returns the reply.
pub fn run(edit state: State, command: Command) -> Text {
  match command {
    :open_valve(name) => state.manifold.open(state.site.find(name))
    :close_valve(name) => state.manifold.close(state.site.find(name))
    :start_pump => state.manifold.start_pump()
    :stop_pump => state.manifold.stop_pump()
    :advance(seconds) => {
      if not state.has_manual_clock { fail Rejection.clock }
      state.advance(seconds)
      return "OK {state.now}"
    }
  }

  "OK"
}
