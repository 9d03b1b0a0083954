import ./caller { demo_state, field, send, send_all }

test "opening a valve closes the one that was open" {
  var state = demo_state()
  expect field(send(edit state, "STATUS"), "valve") == "p1"
  send_all(edit state, ["VALVE p3 OPEN", "VALVE p1 CLOSE"])
  status = send(edit state, "STATUS")
  expect (field(status, "valve"), field(status, "pump")) == ("p3", "on")
}

test "the pump and closed valves are refused together, whichever comes first" {
  var state = demo_state()
  expect send(edit state, "VALVE p1 CLOSE") == "ERR pumping"
  send_all(edit state, ["PUMP OFF", "VALVE p1 CLOSE"])
  expect send(edit state, "PUMP ON") == "ERR sealed"
  status = send(edit state, "STATUS")
  expect (field(status, "valve"), field(status, "pump")) == ("-", "off")
  send_all(edit state, ["VALVE p2 OPEN", "PUMP ON"])
}

test "a valve has to exist" {
  var state = demo_state()
  expect send(edit state, "VALVE p9 OPEN") == "ERR chamber"
  expect send(edit state, "VALVE p1 AJAR") == "ERR args"
}
