import ./caller { demo_state, field, number, send, send_all, state_with }
import ./site { Chamber }
import ./state { State }

fn results(edit state: State) -> List<Text> {
  send(edit state, "RESULTS").lines()[1..].map(line => "{line}")
}

// Each closure's chamber, and when its lid shut.
fn visits(edit state: State) -> List<Text> {
  results(edit state).map(line => "{line.words().list()[1]}@{field(line, "shut")}")
}

test "a round measures every plot" {
  var state = demo_state()
  send_all(edit state, ["PUMP OFF", "VALVE p1 CLOSE", "ROUND * 180", "ADVANCE 3600"])
  lines = results(edit state)
  expect lines.size == 8
  for index, line in lines {
    expect number(line, "flux").is_near(2.0 + 0.5 * F64(index), 0.05)
    expect field(line, "flags") == "-"
  }

  expect send(edit state, "ROUNDS") == "OK 0"
}

test "a round clears the line before it shuts a lid, and drains the tube before it moves on" {
  var state = demo_state()
  send_all(edit state, ["ROUND p8,p2 100", "ADVANCE 1000"])

  // p8 clears in 70 s and has a tail of 42 s, and p2 clears in 30 s.
  expect visits(edit state) == ["p8@70", "p2@{70 + 100 + 42 + 1 + 30}"]
}

test "a round starts when it's told to, and repeats on time" {
  var state = demo_state()
  expect send(edit state, "ROUND p1 60 IN 100 EVERY 500 TIMES 3") == "OK 1"
  send_all(edit state, ["ADVANCE 200"])
  expect send(edit state, "ROUNDS")
    == "OK 1\n1 p1 seconds=60 state=waiting due=600 every=500 left=2"
  send_all(edit state, ["ADVANCE 5000"])
  expect visits(edit state) == ["p1@100", "p1@600", "p1@1100"]
}

test "rounds that overrun take turns, and a plot is aired between its closures" {
  var state = demo_state()
  send_all(edit state, ["ROUND p1 60 EVERY 1", "ROUND p2 60 IN 150", "ADVANCE 450"])
  send_all(edit state, ["CANCEL 1", "ADVANCE 100"])
  expect visits(edit state) == ["p1@25", "p1@115", "p2@207", "p1@296", "p1@386"]
}

test "of two rounds that are due in the same second, the one that was scheduled first runs first" {
  var state = demo_state()
  send_all(edit state, ["ROUND p3,p1 60 EVERY 600", "ROUND p2 60", "ADVANCE 10"])
  expect send(edit state, "ROUNDS") == """
    OK 2
    1 p3,p1 seconds=60 state=running due=0 every=600 left=-
    2 p2 seconds=60 state=due due=0 every=0 left=1
    """
  send_all(edit state, ["ADVANCE 490"])
  expect visits(edit state) == ["p3@35", "p1@128", "p2@220"]
}

test "a round that's kept waiting past its next start stays off its old timetable" {
  var state = demo_state()
  send_all(edit state, ["ROUND p1 120 EVERY 600", "ADVANCE 700", "ROUND * 300", "ADVANCE 5000"])
  expect visits(edit state)[10..] == ["p1@3649", "p1@3799", "p1@4370", "p1@4970", "p1@5570"]
  expect send(edit state, "ROUNDS")
    == "OK 1\n1 p1 seconds=120 state=waiting due=6170 every=600 left=-"
}

test "a running round has the valves and the pump, but anyone may open its lid" {
  var state = demo_state()
  send_all(edit state, ["ROUND p1,p2 200", "ADVANCE 100"])
  expect field(send(edit state, "STATUS"), "round") == "1"
  for line in ["VALVE p2 OPEN", "VALVE p1 CLOSE", "PUMP OFF", "PUMP ON", "LID p3 CLOSE"] {
    expect send(edit state, line) == "ERR busy"
  }

  send_all(edit state, ["LID p1 OPEN", "ADVANCE 300", "VALVE p3 OPEN"])
  expect visits(edit state) == ["p1@25", "p2@131"]
}

test "a round waits for a caller's closure, and no other may begin meanwhile" {
  var state = demo_state()
  send_all(edit state, ["LID p1 CLOSE 150", "ROUND p2 60", "ADVANCE 100"])
  expect field(send(edit state, "ROUNDS"), "state") == "due"
  expect send(edit state, "LID p3 CLOSE") == "ERR busy"
  send_all(edit state, ["ADVANCE 300"])
  expect visits(edit state) == ["p1@0", "p2@181"]
  expect field(send(edit state, "RESULT 1"), "flags") == "-"
}

test "a round keeps lids from shutting as soon as it's due, but leaves the valves until it runs" {
  var state = demo_state()
  send_all(edit state, [
    "LID p1 CLOSE 150", "ROUND p2 60 IN 10", "ADVANCE 9", "LID p3 CLOSE 1", "ADVANCE 1",
  ])
  expect send(edit state, "LID p4 CLOSE") == "ERR busy"
  send_all(edit state, ["PUMP OFF", "VALVE p1 CLOSE", "VALVE p3 OPEN", "PUMP ON"])
}

test "canceling a round opens the lid that it has got to" {
  var state = demo_state()
  send_all(edit state, ["ROUND p1,p2,p3 100", "ADVANCE 200", "CANCEL 1", "ADVANCE 500"])
  expect visits(edit state) == ["p1@25", "p2@156"]
  expect field(send(edit state, "RESULT 2"), "opened") == "200"
}

test "a round has to suit the limit of each of its lids" {
  chambers = [Chamber { name: "a", tube_m: 2 }, Chamber { name: "b", tube_m: 2, lid_limit_s: 60 }]
  var state = state_with(chambers)
  names = each("a,b", "b,a", "*")
  expect send(edit state, "ROUND {names} 61") == "ERR limit"
  send_all(edit state, ["ROUND {names} 60", "ADVANCE 200"])
  expect visits(edit state).size == 2
}

test "canceling a round opens its lid, and the closure still gets a result" {
  var state = demo_state()
  send_all(edit state, ["ROUND * 300 EVERY 3600", "ROUND p1 9 IN 999", "ADVANCE 150", "CANCEL 2"])
  expect send(edit state, "CHAMBERS").contains("p1 lid=shut")
  send_all(edit state, ["CANCEL 1", "ADVANCE 5000"])
  expect send(edit state, "RESULTS").starts_with("OK 1\n1 p1 shut=25 opened=150 ")
  expect send(edit state, "CANCEL 1") == "ERR missing"
}

test "a round shuts each lid for just the time that was asked for" {
  var state = demo_state()
  seconds = each(1, 2, 300)
  send_all(edit state, ["ROUND p1,p8 {seconds}", "ADVANCE 1000"])
  durations = results(edit state).map(line => number(line, "opened") - number(line, "shut"))
  expect durations == [F64(seconds), F64(seconds)]
}

// Each closure's chamber, its lid's times and its count of samples.
fn closures(edit state: State) -> List<Text> {
  results(edit state).map(line => line.words().list()[1..5].join(" "))
}

test "a round waits for its extended closure, and its others keep their length" {
  var state = demo_state()
  send_all(edit state, ["ROUND p1,p2 120 EVERY 1000 TIMES 2", "ADVANCE 100"])
  expect send(edit state, "LID p1 EXTEND 60") == "OK 205"
  expect send(edit state, "LID p2 EXTEND 60") == "ERR open"
  send_all(edit state, ["ADVANCE 1900"])
  expect closures(edit state) == [
    "p1 shut=25 opened=205 samples=161",
    "p2 shut=236 opened=356 samples=98",
    "p1 shut=1025 opened=1145 samples=101",
    "p2 shut=1176 opened=1296 samples=98",
  ]
}

test "a caller's closure can be extended while a round is due, and the round waits" {
  var state = demo_state()
  send_all(edit state, ["LID p1 CLOSE 60", "ROUND p2 120", "ADVANCE 10"])
  expect send(edit state, "LID p1 EXTEND 40") == "OK 100"
  send_all(edit state, ["ADVANCE 400"])
  expect closures(edit state)
    == ["p1 shut=0 opened=100 samples=76", "p2 shut=131 opened=251 samples=98"]
}

test "canceling a round opens its lid at once, though the closure was extended" {
  var state = demo_state()
  send_all(edit state, ["ROUND p1 120", "ADVANCE 100"])
  expect send(edit state, "LID p1 EXTEND 100") == "OK 245"
  send_all(edit state, ["ADVANCE 60", "CANCEL 1", "ADVANCE 100"])
  expect closures(edit state) == ["p1 shut=25 opened=160 samples=116"]
}

// A caller that cancels a round by an old id mustn't drop someone else's.
test "a round's id is never used again" {
  var state = demo_state()
  send_all(edit state, ["ROUND p1 60", "ROUND p2 60 IN 999", "ADVANCE 200", "CANCEL 2"])
  expect send(edit state, "ROUND p3 60") == "OK 3"
  expect send(edit state, "CANCEL {each(1, 2)}") == "ERR missing"
}

test "a round that can't be run is refused" {
  var state = demo_state()
  for (line, rejection) in [
    ("ROUND p1", "args"),
    ("ROUND p1 60 IN", "args"),
    ("ROUND p1 60 IN 1 IN 2", "args"),
    ("ROUND p1 60 EVERY 1 EVERY 2", "args"),
    ("ROUND p1 60 TIMES 1 TIMES 2", "args"),
    ("ROUND p1 60 IN {366 * 86_400 + 1}", "bad"),
    ("ROUND p1 60 AT 5", "args"),
    ("ROUND p1 0", "bad"),
    ("ROUND p1 60 TIMES 0", "bad"),
    ("ROUND p1 60 IN 9223372036854775807", "bad"),
    ("ROUND p1,p9 60", "chamber"),
    ("ROUND , 60", "chamber"),
    ("ROUND p1,p2,p1 60", "twice"),
    ("ROUND p1 301", "limit"),
  ] {
    expect send(edit state, line) == "ERR {rejection}"
  }

  for _ in 0..100 { send_all(edit state, ["ROUND p1 300 IN {366 * 86_400}"]) }
  expect send(edit state, "ROUND p1 300") == "ERR full"
}
