import ./caller { demo_state, field, send, send_all }
import ./state { State }

fn lid_of_p1(edit state: State) -> Text { field(send(edit state, "CHAMBERS").lines()[1], "lid") }

test "a lid opens by itself, after the time that was asked for or at its limit" {
  (line, seconds) = each(("LID p1 CLOSE 45", 45), ("LID p1 CLOSE", 300))
  var state = demo_state()
  expect send(edit state, line) == "OK 1"
  state.advance(seconds - 1)
  expect lid_of_p1(edit state) == "shut"
  state.advance(1)
  expect lid_of_p1(edit state) == "airing"
}

test "a lid can't be kept shut by asking for too long, by asking again or by blinking" {
  var state = demo_state()
  expect send(edit state, "LID p1 CLOSE 301") == "ERR limit"
  expect send(edit state, "LID p1 CLOSE 0") == "ERR bad"
  send_all(edit state, ["LID p1 CLOSE", "ADVANCE 299"])
  expect send(edit state, "LID p1 CLOSE") == "ERR shut"
  send_all(edit state, ["LID p1 OPEN"])
  expect send(edit state, "LID p1 CLOSE") == "ERR airing"
  send_all(edit state, ["ADVANCE 29", "LID p1 OPEN"])
  expect send(edit state, "LID p1 CLOSE") == "ERR airing"
  send_all(edit state, ["ADVANCE 1"])
  expect lid_of_p1(edit state) == "open"
  expect send(edit state, "LID p1 CLOSE") == "OK 2"
}
