import ./caller { demo_state, field, number, result_after, send, send_all, state_with }
import ./state { State }

fn lid_of_p1(edit state: State) -> Text { field(send(edit state, "CHAMBERS").lines()[1], "lid") }

test "a lid opens by itself, after the time that was asked for or at its limit" {
  (line, seconds) = each(("LID p1 CLOSE 45", 45), ("LID p1 CLOSE", 300))
  var state = demo_state()
  expect send(edit state, line) == "OK 1"
  state.advance(seconds - 1)
  expect lid_of_p1(edit state) == "shut"
  state.advance(1)
  expect lid_of_p1(edit state) == "airing"
}

test "a lid that's given no time stays shut for its own limit" {
  lid_limit_s = each(1, 3_600)
  state = state_with([Chamber { name: "a", tube_m: 2, lid_limit_s }])
  expect field(result_after(state, ["LID a CLOSE", "ADVANCE 3601"]), "opened") == "{lid_limit_s}"
}

test "a plot's air is let out at the limit, though its tube has yet to drain" {
  var state = demo_state()
  send_all(edit state, ["VALVE p8 OPEN", "LID p8 CLOSE", "ADVANCE 299"])
  var ppm = List<F64>()
  for _ in 299..=301 {
    ppm.push(number(send(edit state, "PLOT p8"), "ppm"))
    state.advance(1)
  }

  expect ppm[0] < ppm[1] and ppm[2] < ppm[1]
  expect send(edit state, "RESULT 1") == "OK 1 p8 pending"
}

test "a lid can't be kept shut by asking for too long, by asking again or by blinking" {
  var state = demo_state()
  expect send(edit state, "LID p1 CLOSE 301") == "ERR limit"
  expect send(edit state, "LID p1 CLOSE 0") == "ERR bad"
  send_all(edit state, ["LID p1 CLOSE", "ADVANCE 299"])
  expect send(edit state, "LID p1 CLOSE") == "ERR shut"
  send_all(edit state, ["LID p1 OPEN"])
  expect send(edit state, "LID p1 CLOSE") == "ERR airing"
  send_all(edit state, ["ADVANCE 29", "LID p1 OPEN"])
  expect send(edit state, "LID p1 CLOSE") == "ERR airing"
  send_all(edit state, ["ADVANCE 1"])
  expect lid_of_p1(edit state) == "open"
  expect send(edit state, "LID p1 CLOSE") == "OK 2"
}

test "an extension gives a short closure the time for a good rate" {
  var state = demo_state()
  send_all(edit state, ["ADVANCE 30", "LID p1 CLOSE 45", "ADVANCE 40"])
  left_alone = result_after(state, ["ADVANCE 200"])
  expect field(left_alone, "flags") == "poor"

  expect send(edit state, "LID p1 EXTEND 75") == "OK 150"
  send_all(edit state, ["ADVANCE 200"])
  expect send(edit state, "RESULTS")
    == "OK 1\n1 p1 shut=30 opened=150 samples=101 flux=2.002 error=0.018 loss=1.8 r2=0.9998 flags=-"
}

test "a closure can be extended again until its lid opens, and is aired from then" {
  var state = demo_state()
  send_all(edit state, ["LID p1 CLOSE 60"])
  expect send(edit state, "LID p1 EXTEND 20") == "OK 80"
  send_all(edit state, ["ADVANCE 79"])
  expect send(edit state, "LID p1 EXTEND 1") == "OK 81"
  send_all(edit state, ["ADVANCE 2"])
  expect send(edit state, "LID p1 EXTEND 1") == "ERR open"
  send_all(edit state, ["ADVANCE 29"])
  expect send(edit state, "LID p1 CLOSE 60") == "ERR airing"
  send_all(edit state, ["ADVANCE 1"])
  expect send(edit state, "LID p1 CLOSE 60") == "OK 2"
  expect send(edit state, "RESULT 1").starts_with("OK 1 p1 shut=0 opened=81 samples=57 ")
}

test "a closure whose lid has opened can't be extended, though its result is pending" {
  var state = demo_state()
  send_all(edit state, ["VALVE p8 OPEN", "LID p8 CLOSE 100", "ADVANCE 101"])
  expect send(edit state, "RESULT 1") == "OK 1 p8 pending"
  expect send(edit state, "LID p8 EXTEND 30") == "ERR open"
  send_all(edit state, ["ADVANCE 200"])
  expect send(edit state, "RESULT 1")
    == "OK 1 p8 shut=0 opened=100 samples=73 flux=5.483 error=0.034 loss=1.5 r2=1.0000 flags=-"
}

test "an extended lid can be opened at once, and an extension doesn't shut it again" {
  var state = demo_state()
  send_all(edit state, ["LID p1 CLOSE 60", "LID p1 EXTEND 100", "ADVANCE 70", "LID p1 OPEN"])
  expect send(edit state, "LID p1 EXTEND {each(1, 3_600)}") == "ERR open"
  send_all(edit state, ["ADVANCE 1"])
  expect field(send(edit state, "RESULT 1"), "opened") == "70"
}

test "extensions take a lid up to its limit, counted from when it shut, and no further" {
  var state = demo_state()
  send_all(edit state, ["ADVANCE 1000", "LID p1 CLOSE 100", "LID p2 CLOSE", "ADVANCE 99"])
  expect send(edit state, "LID p2 EXTEND 1") == "ERR limit"
  expect send(edit state, "LID p1 EXTEND {each(201, 3_600)}") == "ERR limit"
  expect send(edit state, "LID p1 EXTEND 150") == "OK 1250"
  send_all(edit state, ["ADVANCE 150"])
  expect send(edit state, "LID p1 EXTEND 51") == "ERR limit"
  expect send(edit state, "LID p1 EXTEND 50") == "OK 1300"
  expect send(edit state, "LID p1 EXTEND 1") == "ERR limit"
  send_all(edit state, ["ADVANCE 51"])
  expect lid_of_p1(edit state) == "airing"
}

// Its chamber p6 has a delay of 30 s, so it clears in 50 s.
fn demo_sampler() -> Sampler { Sampler(site.demo()) }

const p6 = 5

// Returns the times of the samples in the closures that were completed.
fn Sampler.run(edit self, feeder: ChamberIndex?, seconds: Int) -> List<Int> {
  var times = List<Int>()
  for _ in 0..seconds {
    for closure in @tick(feeder, 0) { times += closure.samples.map(sample => sample.at) }
  }

  times
}

fn times(first: Int, last: Int) -> List<Int> { List.filled_by(last - first + 1, i => first + i) }

test "a closure's samples are shifted by the tube's delay, and go on after the lid opens" {
  var sampler = demo_sampler()
  _ = sampler.run(p6, 100)
  _ = sampler.shut_lid(p6, 60)
  expect sampler.run(p6, 200) == times(100 + 30 + 15, 160 + 30 - 8)
}

test "a lid that shuts as its valve opens gets no samples until the line has cleared" {
  var sampler = demo_sampler()
  _ = sampler.run(0, 100)
  _ = sampler.shut_lid(p6, 60)
  expect sampler.run(p6, 200) == times(100 + 30 + 20, 160 + 30 - 8)
}

test "one second of another chamber, or of no pumping, starts the clearing again" {
  interruption: ChamberIndex? = each(some(0), none)
  var sampler = demo_sampler()
  _ = sampler.shut_lid(p6, 200)
  _ = sampler.run(p6, 60)
  _ = sampler.run(interruption, 1)
  expect sampler.run(p6, 300) == times(50, 60) + times(61 + 50, 200 + 30 - 8)
}

test "the line takes longer to clear of air that's over 200 ppm from the new" {
  (old_ppm, extra_seconds) = each((199, 0), (201, 1), (-201, 1), (301, 2), (350_000, 19))
  var sampler = demo_sampler()
  _ = sampler.tick(p6, old_ppm * 1_000)
  _ = sampler.run(p6, 48 + extra_seconds)
  expect sampler.cleared_chamber() is none
  _ = sampler.run(p6, 1)
  expect sampler.cleared_chamber() == p6
}

test "air that was cleared before the last switch doesn't delay the next clearing" {
  var sampler = demo_sampler()
  _ = sampler.tick(0, each(-1, 1) * 350_000_000)
  _ = sampler.run(p6, 50)
  expect sampler.cleared_chamber() == p6
}

test "STATUS says when the line has cleared" {
  var state = demo_state()
  send_all(edit state, ["ADVANCE 100", "VALVE p6 OPEN"])
  expect field(send(edit state, "STATUS"), "air") == "stale"
  send_all(edit state, ["ADVANCE 49"])
  expect field(send(edit state, "STATUS"), "air") == "stale"
  send_all(edit state, ["ADVANCE 1"])
  expect field(send(edit state, "STATUS"), "air") == "clear"
  send_all(edit state, ["PUMP OFF"])
  expect field(send(edit state, "STATUS"), "air") == "stale"
}
