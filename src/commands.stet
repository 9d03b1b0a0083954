// The requests that change something. Each edits a draft of the State, which is dropped if the
// request is rejected.
import ./protocol { Command }
import ./rejection { Rejection }
import ./state { State }

// Returns the reply.
pub fn run(edit state: State, command: Command) -> Text {
  if would_disturb_round(state, command) { fail Rejection.busy }
  match command {
    :open_valve(name) => state.manifold.open(state.site.find(name))
    :close_valve(name) => state.manifold.close(state.site.find(name))
    :start_pump => state.manifold.start_pump()
    :stop_pump => state.manifold.stop_pump()
    :open_lid(name) => state.open_lid(state.site.find(name))
    :shut_lid(name, seconds) => {
      index = state.site.find(name)
      id = state.shut_lid(index, seconds else state.site.chambers[index].lid_limit_s)
      return "OK {id}"
    }
    :extend_closure(name, seconds) =>
      return "OK {state.extend_closure(state.site.find(name), seconds)}"
    :set_flux(name, flux) => state.set_flux(state.site.find(name), flux)
    :set_leak(name, leak) => state.set_leak(state.site.find(name), leak)
    :set_wind(name, wind) => state.set_wind(state.site.find(name), wind)
    :schedule(names, seconds, timing) => {
      chambers = state.site.find_all(names)
      return "OK {state.scheduler.add(state.site, state.sampler.now, chambers, seconds, timing)}"
    }
    :cancel(id) => state.cancel_round(id)
    :advance(seconds) => {
      if not state.has_manual_clock { fail Rejection.clock }
      state.advance(seconds)
      return "OK {state.sampler.now}"
    }
  }

  "OK"
}

fn would_disturb_round(state: State, command: Command) -> Bool {
  match command {
    :open_valve(_) | :close_valve(_) | :start_pump | :stop_pump =>
      state.scheduler.running() is not none

    // A round waits for the closures in progress, so new ones could put it off forever.
    :shut_lid(_, _) => state.scheduler.has_round_due(state.sampler.now)

    // An extension can't, since the lid's limit still ends the closure.
    :extend_closure(_, _) => false
    :open_lid(_) | :set_flux(_, _) | :set_leak(_, _) | :set_wind(_, _) => false
    :schedule(_, _, _) | :cancel(_) | :advance(_) => false
  }
}
