// Helpers for tests that speak the protocol to a State, with no network.
import ./commands
import ./logbook { Capacity }
import ./protocol
import ./queries
import ./sampler { ClosureId }
import ./site { Chamber, Site }
import ./state { State }

pub fn demo_state(capacity: Capacity = Capacity {}) -> State {
  State(site.demo(), has_manual_clock: true, capacity: capacity)
}

pub fn state_with(chambers: [Chamber]) -> State { State(Site { chambers }, has_manual_clock: true) }

// Handles a request as talk.stet does, but leaves the explanation out of a rejection.
pub fn send(edit state: State, line: Str) -> Text {
  var draft = copy state
  reply = respond(edit draft, line) catch rejection { return "ERR {rejection.name}" }
  state = draft
  reply
}

fn respond(edit state: State, line: Str) -> Text {
  match protocol.parse(line) {
    :query(query) => queries.run(state, query)
    :command(command) => commands.run(edit state, command)
  }
}

// Sends requests that all have to succeed.
pub fn send_all(edit state: State, lines: [Str]) {
  for line in lines {
    expect (line, send(edit state, line).first_bytes(2)) == (line, "OK")
  }
}

pub fn result_after(take state: State, requests: [Str], id: ClosureId = 1) -> Text {
  send_all(edit state, requests)
  send(edit state, "RESULT {id}")
}

// The value of a `key=value` word in a reply.
pub fn field(reply: Str, key: Str) -> Text {
  for word in reply.words() {
    if word.strip_prefix("{key}=") is some(value) { return value }
  }

  panic("no {key} in {reply}")
}

pub fn number(reply: Str, key: Str) -> F64 {
  field(reply, key).to_float() else panic("{key} isn't a number in {reply}")
}
