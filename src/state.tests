// Lets callers do anything at all, while an observer checks the rules from what the protocol shows.
import ./caller { demo_state, field, number, send, send_all, state_with }
import ./site { Chamber }

// Each one's clearing time is a second for every two meters, and twenty more.
table Place | tube_m: Int | limit: Int | clearing: Int {
  near      | 1           | 90         | 21
  mid       | 25          | 40         | 33
  far       | 90          | 120        | 65
}

type Seconds = Int where 1 <= it <= 130

type Act =
  | valve(Place, Bool)
  | pump(Bool)
  | shut(Place, Seconds?)
  | extend(Place, Seconds)
  | open(Place)
  | round(Place, Place, Seconds)
  | cancel(Bool)
  | wait(Seconds)

type Observer {
  state: State,
  feeders: List<Text> = [],  // For each second so far, a chamber's name or "-".
  seconds_shut: List<Int> = [0, 0, 0],
  ppm: List<F64> = [420.0, 420.0, 420.0],
  // The seconds in which a plot's air rose, as it only does when shut.
  rises: List<(Place, Int)> = [],
}

fn Observer.new() -> Observer {
  chambers = Place.all.map(place => Chamber {
    name: place.name,
    tube_m: place.tube_m,
    lid_limit_s: place.limit,
  })

  Observer { state: state_with(chambers) }
}

fn Observer.ask(edit self, line: Str) -> Text { send(edit @state, line) }

fn Observer.act(edit self, act: Act) {
  _ = @ask(match act {
    :valve(place, is_open) => "VALVE {place.name} {if is_open { "OPEN" } else { "CLOSE" }}"
    :pump(is_on) => "PUMP {if is_on { "ON" } else { "OFF" }}"
    :shut(place, none) => "LID {place.name} CLOSE"
    :shut(place, some(seconds)) => "LID {place.name} CLOSE {seconds}"
    :extend(place, seconds) => "LID {place.name} EXTEND {seconds}"
    :open(place) => "LID {place.name} OPEN"
    :round(first, second, seconds) => "ROUND {first.name},{second.name} {seconds} EVERY 100"
    :cancel(is_first) => "CANCEL {if is_first { 1 } else { 2 }}"
    :wait(seconds) => return @watch(seconds)
  })

  expect not @ask("STATUS").contains("valve=- pump=on")
}

fn Observer.watch(edit self, seconds: Int) {
  for _ in 0..seconds {
    @state.advance(1)
    status = @ask("STATUS")
    expect not status.contains("valve=- pump=on")
    @feeders.push(if field(status, "pump") == "on" { field(status, "valve") } else { "-" })

    // A lid that's seen shut now will be shut for the coming second.
    lids = @ask("CHAMBERS")
    for at, place in Place.all {
      @seconds_shut[at] = if lids.contains("{place.name} lid=shut") {
        @seconds_shut[at] + 1
      } else {
        0
      }

      expect @seconds_shut[at] <= place.limit

      ppm = number(@ask("PLOT {place.name}"), "ppm")
      if ppm > @ppm[at] { @rises.push((place, @feeders.size - 1)) }
      @ppm[at] = ppm
    }
  }
}

// Returns how long its lid was shut.
fn Observer.check_result(edit self, id: Int) -> Int {
  result = @ask("RESULT {id}")
  place = Place.from_name(result.words().list()[2]) else panic("no chamber in {result}")
  (shut, opened) = (whole(field(result, "shut")), whole(field(result, "opened")))
  expect 0 <= opened - shut <= place.limit
  for second in shut..opened { expect @rises.has((place, second)) }

  samples = @ask("SAMPLES {id}")
  for line in samples.lines()[1..] {
    at = whole(line.cut(' ').0)
    expect @feeders[at - place.clearing..at].all(feeder => feeder == place.name)
    expect shut < at - place.tube_m.ceil_div(2) <= opened
  }

  opened - shut
}

fn whole(text: Str) -> Int { text.to_int() else panic("{text} isn't a whole number") }

test "whatever callers do, the rules hold and every closure gets its result" (
  acts: [(Act, Act, Seconds); 8],
) {
  var observer = Observer()
  for (first, second, seconds) in acts {
    observer.act(first)
    observer.act(second)
    observer.watch(seconds)
  }

  // With the rounds gone, the longest limit and the longest tube are enough to finish.
  for id in 1..=16 { _ = observer.ask("CANCEL {id}") }
  observer.watch(120 + 45)
  var seconds_shut = 0
  for id in 1..=observer.state.sampler.closure_count { seconds_shut += observer.check_result(id) }

  // The air never felt a shut lid that the results don't account for.
  expect observer.rises.size == seconds_shut
}

// All that a caller can see of the lids, the air, the rounds and the closures.
fn Observer.report(edit self) -> List<Text> {
  var replies = ["STATUS", "CHAMBERS", "ROUNDS", "RESULTS"].map(line => @ask(line))
  for id in 1..=@state.sampler.closure_count { replies.push(@ask("SAMPLES {id}")) }
  replies
}

// Four of these are within the limit of `far`.
type Stretch = Int where 1 <= it <= 30

// What else happens while the lid of `far` is shut.
type Aside = Act where not (it is :wait(_) | :open(:far) | :extend(:far, _))

test "an extended closure is just like one that was set for that long from the start" (
  first_seconds: Stretch,
  steps: [(Aside, Seconds, Stretch); 3],
) {
  var extended = Observer(), plain = Observer()
  whole_seconds = first_seconds + steps.sum(step => step.2)
  send_all(edit extended.state, ["VALVE far OPEN", "LID far CLOSE {first_seconds}"])
  send_all(edit plain.state, ["VALVE far OPEN", "LID far CLOSE {whole_seconds}"])

  var opens_at: Int = first_seconds
  for (aside, seconds, stretch) in steps {
    // The wait ends by the lid's last shut second.
    wait = min(seconds, opens_at - 1 - extended.state.sampler.now)
    extended.act(aside)
    plain.act(aside)
    extended.state.advance(wait)
    plain.state.advance(wait)
    opens_at += stretch
    expect extended.ask("LID far EXTEND {stretch}") == "OK {opens_at}"
  }

  // That's long enough for the closure, its tube and the airing.
  for _ in 0..120 + 45 {
    extended.state.advance(1)
    plain.state.advance(1)
    expect extended.report() == plain.report()
  }

  expect extended.ask("RESULT 1").starts_with("OK 1 far shut=0 opened={whole_seconds} ")
}

type Word = Int where 0 <= it < vocabulary.size

const vocabulary: List<Text> = [
  "STATUS", "CHAMBERS", "VALVE", "PUMP", "LID", "PLOT", "ROUND", "ROUNDS", "CANCEL", "RESULT",
  "RESULTS", "SAMPLES", "ADVANCE", "OPEN", "CLOSE", "EXTEND", "ON", "OFF", "FLUX", "LEAK", "WIND",
  "IN", "EVERY", "TIMES", "TOTAL", "FROM", "TO", "GAP", "p1", "*", "0", "1", "-1", "nan",
  "9223372036854775807", "9223372036854775808",
]

test "any line gets a reply" (words: List<Word>, bytes: List<u8>) {
  var state = demo_state()
  line = words.map(word => vocabulary[word]).join(" ")
  for request in [line, "{line} {bytes.utf8_lossy()}"] {
    reply = send(edit state, request)
    expect reply.starts_with("OK") or reply.starts_with("ERR ")
  }
}
