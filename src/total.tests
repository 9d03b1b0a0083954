import ./caller { demo_state, field, number, send, send_all }
import ./logbook { Capacity }
import ./rates { flat_line, poor_curve, sound_curve, verdict_on }
import ./verdict { CurveRate, LineRate }

table Kind      | is_usable: Bool {
  sound         | true
  leak          | true
  faint         | true
  poor          | false
  leak_and_poor | false
  few           | false
}

fn result_of(kind: Kind, flux: F64, shut_at: Int) -> Outcome {
  verdict = match kind {
    :sound => verdict_on(CurveRate { ..sound_curve, flux })
    :leak => verdict_on(CurveRate { ..sound_curve, flux, loss: 40.0 })
    :faint => verdict_on(poor_curve, LineRate { ..flat_line, flux })
    :poor => verdict_on(poor_curve)
    :leak_and_poor => verdict_on(CurveRate { ..poor_curve, loss: 40.0 })
    :few => verdict_on(none)
  }

  Outcome { id: 1, chamber: 0, shut_at, opened_at: shut_at + 1, sample_count: 0, verdict }
}

type Pause = Int where 1 <= it <= 12
type Tenths = Int where -9 <= it <= 9
type Length = Int where 0 <= it <= 60

data Visit { pause: Pause, kind: Kind, tenths: Tenths }

fn Visit.flux(self) -> F64 { F64(@tenths) / 10.0 + 0.0123456789 }

// README.md's rules for a total, a second at a time. Each visit comes with the time when it shut.
fn expect_model(total: Total, visits: [(Int, Visit)], window: Window) {
  inside = visits.filter(((at, _)) => at >= window.from and at < window.to)
  expect total.used == inside.count(((_, visit)) => visit.kind.is_usable)
  expect total.skipped == inside.count(((_, visit)) => not visit.kind.is_usable)

  usable = visits.filter(((_, visit)) => visit.kind.is_usable)
  var fluxes = List<F64>()
  for second in window.from..window.to {
    (start, before) = usable.last_where(((at, _)) => at <= second) else continue
    (end, after) = usable.first_where(((at, _)) => at > second) else continue
    if end - start > window.max_gap { continue }
    (since, until) = (F64(second - start) + 0.5, F64(end - second) - 0.5)
    fluxes.push((before.flux() * until + after.flux() * since) / (since + until))
  }

  expect total.covered == fluxes.size
  if fluxes.is_empty() {
    expect total.mean_flux() is none and total.carbon() is none
  } else {
    expect total.mean_flux() is some(mean) and mean.is_near(fluxes.sum() / F64(fluxes.size), 1e-12)
    expect total.carbon() is some(grams) and grams.is_near(fluxes.sum() * 0.000012011, 1e-15)
  }
}

test "a total agrees with one that's added up a second at a time" (
  visits: [Visit; 16],
  from: Length,
  length: Length,
  max_gap: Pause,
) {
  window = Window { from, to: from + length, max_gap }
  var total = Total {}, timed = List<(Int, Visit)>(), now = 0
  for visit in visits {
    total = total.plus(result_of(visit.kind, visit.flux(), now), window)
    timed.push((now, visit))
    now += visit.pause
  }

  expect_model(total, timed, window)
}

const nothing = "covered=0 mean=- carbon=-"

fn expect_total(reply: Str, start: Str, carbon: F64, mean: F64? = none) {
  expect reply.starts_with("{start} mean=")
  expect number(reply, "carbon").is_near(carbon, 0.001)
  if mean is some(flux) { expect number(reply, "mean").is_near(flux, 0.001) }
  for key in ["mean", "carbon"] { expect field(reply, key).cut('.').1?.size == 6 }
}

test "a poor result is skipped" {
  var state = demo_state()
  send_all(edit state, ["PLOT p1 LEAK 1000", "PLOT p2 FLUX 0.1", "PLOT p2 WIND 5"])
  send_all(edit state, ["PLOT p3 FLUX 0.1", "ROUND p1,p2 120", "ROUND p3 40", "ADVANCE 900"])
  expect send(edit state, "TOTAL p1") == "OK 1\np1 used=0 skipped=1 {nothing}"
}

test "a day's totals include faint plots, and come in the order named" {
  var state = demo_state()
  send_all(edit state, ["PLOT p1 FLUX 0", "PLOT p2 FLUX 0.3", "PLOT p3 FLUX -0.2"])
  send_all(edit state, ["ROUND p1,p2,p3,p4 120 EVERY 1800", "ADVANCE 86400"])
  lines = send(edit state, "TOTAL p4,p3,p1,p5").lines()
  expect lines[0] == "OK 4"
  expect_total(lines[1], "p4 used=48 skipped=0 covered=84600", carbon: 3.557)
  expect_total(lines[2], "p3 used=48 skipped=0 covered=84600", carbon: -0.199)
  expect_total(lines[3], "p1 used=48 skipped=0 covered=84600", carbon: -0.0005)
  expect lines[4] == "p5 used=0 skipped=0 {nothing}"
}

// The rates of p1 are 1.970 at 100, a poor one at 3700, and 6.016 at 7300.
fn state_with_gusty_hour() -> State {
  var state = demo_state()
  send_all(edit state, ["ROUND p1 120 IN 100 EVERY 3600", "ADVANCE 3600", "PLOT p1 WIND 50"])
  send_all(edit state, ["ADVANCE 3600", "PLOT p1 WIND 0", "PLOT p1 FLUX 6", "ADVANCE 3600"])
  state
}

test "rates are joined across a poor one, if they're at most GAP apart" {
  var state = state_with_gusty_hour()
  whole = send(edit state, "TOTAL p1")
  expect_total(whole, "OK 1\np1 used=2 skipped=1 covered=7200", carbon: 0.3453, mean: 3.993)
  expect send(edit state, "TOTAL p1 GAP 7200") == whole
  expect send(edit state, "TOTAL p1 GAP 31622400 TO {Int.max_value()} FROM 0") == whole
  expect send(edit state, "TOTAL p1 GAP 7199") == "OK 1\np1 used=2 skipped=1 {nothing}"
}

test "FROM and TO cut the line between two rates" {
  var state = state_with_gusty_hour()
  first = send(edit state, "TOTAL p1 TO 3700")
  expect_total(first, "OK 1\np1 used=1 skipped=0 covered=3600", carbon: 0.1289)
  second = send(edit state, "TOTAL p1 FROM 3700")
  expect_total(second, "OK 1\np1 used=1 skipped=1 covered=3600", carbon: 0.2164)
  middle = send(edit state, "TOTAL p1 TO 2800 FROM 1000")
  expect_total(middle, "OK 1\np1 used=0 skipped=0 covered=1800", carbon: 0.0645, mean: 2.9815)
}

test "wherever a window is split, its parts add up" {
  state = state_with_gusty_hour()
  window = Window { from: 0, to: 7_400, max_gap: 7_200 }
  whole = add_up(state, window)[0]
  for split in window.from..=window.to {
    first = add_up(state, Window { ..window, to: split })[0]
    second = add_up(state, Window { ..window, from: split })[0]
    expect first.covered + second.covered == whole.covered
    expect (first.micromoles + second.micromoles).is_near(whole.micromoles, 1e-9)
  }
}

test "a pending closure plays no part, and a leak's rate is used" {
  var state = demo_state()
  send_all(edit state, ["ROUND p2 120 IN 100 EVERY 3600", "PLOT p2 LEAK 40", "ADVANCE 3750"])
  expect send(edit state, "RESULT 2") == "OK 2 p2 pending"
  expect send(edit state, "TOTAL p2") == "OK 1\np2 used=1 skipped=0 {nothing}"
  send_all(edit state, ["ADVANCE 250"])
  expect send(edit state, "RESULTS").count("flags=leak") == 2
  reply = send(edit state, "TOTAL p2")
  expect_total(reply, "OK 1\np2 used=2 skipped=0 covered=3570", carbon: 0.1092, mean: 2.547)
}

// How much less than seven hours lies between two rates.
type Slack = Int where 0 <= it <= 25_000

test "by default, all the time is covered between rates that are up to seven hours apart" (
  slacks: [Slack; 3],
) {
  var state = demo_state(), covered = 0
  for slack in slacks {
    send_all(edit state, ["LID p1 CLOSE 120", "ADVANCE {7 * 3_600 - slack}"])
    covered += 7 * 3_600 - slack
  }

  send_all(edit state, ["LID p1 CLOSE 120", "ADVANCE 200"])
  expect send(edit state, "TOTAL p1").starts_with("OK 1\np1 used=4 skipped=0 covered={covered} ")
}

test "by default, rates that are over seven hours apart aren't joined" {
  var state = demo_state()
  (period, rest) = each((25_200, "covered=25200 "), (25_201, nothing))
  send_all(edit state, ["ROUND p1 120 IN 100 EVERY {period} TIMES 2", "ADVANCE 30000"])
  expect send(edit state, "TOTAL p1").starts_with("OK 1\np1 used=2 skipped=0 {rest}")
}

test "a six-hourly round that's held up loses nothing from its total" {
  var state = demo_state()
  send_all(edit state, ["ROUND p1 120 EVERY 21600", "ROUND p2 120 IN 21500", "ADVANCE 86400"])
  expect field(send(edit state, "TOTAL p1 GAP 21600"), "covered") == "43121"
  reply = send(edit state, "TOTAL p1")
  expect reply.starts_with("OK 1\np1 used=4 skipped=0 covered=64775 ")
  expect number(reply, "carbon").is_near(1.556, 0.01)
}

test "a total with wrong names or options is refused" {
  var state = demo_state()
  (request, reason) = each(
    ("TOTAL p9", "chamber"),
    ("TOTAL p1,", "chamber"),
    ("TOTAL p1,p1", "twice"),
    ("TOTAL", "args"),
    ("TOTAL p1 FROM", "args"),
    ("TOTAL p1 EVERY 5", "args"),
    ("TOTAL p1 GAP 5 GAP 5", "args"),
    ("TOTAL p1 FROM 0 FROM 0", "args"),
    ("TOTAL p1 TO 5 TO 5", "args"),
    ("TOTAL p1 GAP 0", "bad"),
    ("TOTAL p1 GAP 31622401", "bad"),
    ("TOTAL p1 FROM -1", "bad"),
    ("TOTAL p1 TO 1.5", "bad"),
    ("TOTAL p1 TO 9223372036854775808", "bad"),
    ("TOTAL p1 FROM 10 TO 9", "bad"),
    ("TOTAL p1 FROM 1", "bad"),
  )
  expect send(edit state, request) == "ERR {reason}"
}

test "a total's options are checked before its names" {
  var state = demo_state()
  expect send(edit state, "TOTAL p9 {each("GAP 0", "FROM 1")}") == "ERR bad"
  expect send(edit state, "TOTAL p1,p1,p9") == "ERR chamber"
}

test "an uptake that rounds to zero has no minus sign" {
  var state = demo_state()
  send_all(edit state, [
    "PLOT p1 FLUX -0.02",
    "ROUND p1 120 IN 100 EVERY 1000 TIMES 2",
    "ADVANCE 2000",
  ])
  expect send(edit state, "TOTAL p1 FROM 600 TO 601")
    == "OK 1\np1 used=0 skipped=0 covered=1 mean=-0.015128 carbon=0.000000"
  expect send(edit state, "TOTAL p1")
    == "OK 1\np1 used=2 skipped=0 covered=1000 mean=-0.015129 carbon=-0.000182"
}

test "an empty window covers nothing" {
  var state = demo_state()
  time = each(10, Int.max_value())
  lines = List.filled_by(8, at => "\np{at + 1} used=0 skipped=0 {nothing}")
  expect send(edit state, "TOTAL * FROM {time} TO {time}") == "OK 8{lines.join("")}"
}

test "once a result is forgotten, FROM has to be a GAP after the oldest that's listed" {
  var state = demo_state(Capacity { outcomes: 3 })
  for _ in 0..3 { send_all(edit state, ["LID p1 CLOSE 1", "ADVANCE 1000"]) }
  expect send(edit state, "TOTAL p1") == "OK 1\np1 used=0 skipped=3 {nothing}"

  send_all(edit state, ["LID p2 CLOSE"])
  expect send(edit state, "RESULTS").starts_with("OK 3\n2 p1 shut=1000 ")
  expect send(edit state, "TOTAL {each("p1", "p8")}") == "ERR forgotten"
  expect send(edit state, "TOTAL p1 GAP 600 FROM 1599") == "ERR forgotten"
  expect send(edit state, "TOTAL p1 GAP 600 FROM 1600") == "OK 1\np1 used=0 skipped=1 {nothing}"
  expect send(edit state, "TOTAL p1 FROM 26199 TO 30000") == "ERR forgotten"
  expect send(edit state, "TOTAL p1 FROM 26200 TO 30000") == "OK 1\np1 used=0 skipped=0 {nothing}"
  expect send(edit state, "TOTAL p9") == "ERR chamber"
}

test "the oldest closure that's listed may be pending" {
  var state = demo_state(Capacity { outcomes: 2 })
  send_all(edit state, ["LID p1 CLOSE 1", "ADVANCE 50", "LID p2 CLOSE", "ADVANCE 5"])
  send_all(edit state, ["LID p1 CLOSE 1", "ADVANCE 50"])
  expect send(edit state, "RESULTS").starts_with("OK 2\n2 p2 pending")
  expect send(edit state, "TOTAL p1 GAP 5 FROM 54") == "ERR forgotten"
  expect send(edit state, "TOTAL p1 GAP 5 FROM 55") == "OK 1\np1 used=0 skipped=1 {nothing}"
}

type Plot = p1 | p2

test "a total that isn't refused is the same as if nothing had been forgotten" (
  closures: [(Plot, Bool); 9],
) {
  var forgetful = demo_state(Capacity { outcomes: 5 }), complete = demo_state()
  for (plot, is_short) in closures {
    shut = "LID {plot.name} CLOSE {if is_short { 1 } else { 150 }}"
    send_all(edit forgetful, ["VALVE {plot.name} OPEN", shut, "ADVANCE 200"])
    send_all(edit complete, ["VALVE {plot.name} OPEN", shut, "ADVANCE 200"])
  }

  for max_gap in [1, 200, 400, 600] {
    for from in [0, 799 + max_gap, 800 + max_gap, 950 + max_gap] {
      request = "TOTAL p1,p2 FROM {from} GAP {max_gap}"
      expected = if from < 800 + max_gap { "ERR forgotten" } else { send(edit complete, request) }
      expect send(edit forgetful, request) == expected
    }
  }
}
