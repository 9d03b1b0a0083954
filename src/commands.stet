// The requests that change something. Each edits a draft of the State, which is dropped if the
// request is rejected.
import ./protocol { Command }
import ./rejection { Rejection }
import ./state { State }

// Returns the reply.
pub fn run(edit state: State, command: Command) -> Text {
  match command {
    :open_valve(name) => state.manifold.open(state.site.find(name))
    :close_valve(name) => state.manifold.close(state.site.find(name))
    :start_pump => state.manifold.start_pump()
    :stop_pump => state.manifold.stop_pump()
    :open_lid(name) => state.sampler.open_lid(state.site.find(name))
    :shut_lid(name, seconds) => {
      index = state.site.find(name)
      id = state.sampler.shut_lid(index, seconds else state.site.chambers[index].lid_limit_s)
      return "OK {id}"
    }
    :set_flux(name, flux) => state.air.plots[state.site.find(name)].flux = flux
    :set_leak(name, leak) => state.air.plots[state.site.find(name)].leak = leak
    :set_wind(name, wind) => state.air.plots[state.site.find(name)].wind = wind
    :advance(seconds) => {
      if not state.has_manual_clock { fail Rejection.clock }
      state.advance(seconds)
      return "OK {state.sampler.now}"
    }
  }

  "OK"
}
