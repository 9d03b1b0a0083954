// Parses a line into a request. README.md lists the commands.
import ./air { Flux, Leak, Wind }
import ./rejection { Rejection }
import ./rounds { RoundId, Times, Timing, Wait }
import ./sampler { ClosureId }
import ./site { LidSeconds }
import ./total { Gap, WindowOptions }

pub type AdvanceSeconds = Int where 1 <= it <= 86_400

pub type Request = query(Query) | command(Command)

pub type Query =
  | chambers
  | status
  | plot(chamber: Text)
  | result(ClosureId)
  | results(after: ClosureId)
  | samples(ClosureId)
  | rounds
  | total(chambers: Text, options: WindowOptions)

pub type Command =
  | open_valve(chamber: Text)
  | close_valve(chamber: Text)
  | start_pump
  | stop_pump
  | open_lid(chamber: Text)
  | shut_lid(chamber: Text, seconds: LidSeconds?)
  | extend_closure(chamber: Text, seconds: LidSeconds)
  | set_flux(chamber: Text, flux: Flux)
  | set_leak(chamber: Text, leak: Leak)
  | set_wind(chamber: Text, wind: Wind)
  | schedule(chambers: Text, seconds: LidSeconds, timing: Timing)
  | cancel(RoundId)
  | advance(AdvanceSeconds)

pub fn parse(line: [u8]) -> Request {
  text = line.utf8() else fail Rejection.unknown
  words = text.words().list()
  match words[..] {
    ["CHAMBERS"] => :query(:chambers)
    ["STATUS"] => :query(:status)
    ["VALVE", chamber, "OPEN"] => :command(:open_valve(chamber))
    ["VALVE", chamber, "CLOSE"] => :command(:close_valve(chamber))
    ["PUMP", "ON"] => :command(:start_pump)
    ["PUMP", "OFF"] => :command(:stop_pump)
    ["LID", chamber, "OPEN"] => :command(:open_lid(chamber))
    ["LID", chamber, "CLOSE"] => :command(:shut_lid(chamber, none))
    ["LID", chamber, "CLOSE", seconds] => :command(:shut_lid(chamber, parse_lid_seconds(seconds)))
    ["LID", chamber, "EXTEND", seconds] =>
      :command(:extend_closure(chamber, parse_lid_seconds(seconds)))
    ["PLOT", chamber] => :query(:plot(chamber))
    ["PLOT", chamber, "FLUX", flux] =>
      :command(:set_flux(chamber, in_range(Flux.of(parse_float(flux)))))
    ["PLOT", chamber, "LEAK", leak] =>
      :command(:set_leak(chamber, in_range(Leak.of(parse_float(leak)))))
    ["PLOT", chamber, "WIND", wind] =>
      :command(:set_wind(chamber, in_range(Wind.of(parse_float(wind)))))
    ["RESULT", id] => :query(:result(parse_whole(id)))
    ["RESULTS"] => :query(:results(0))
    ["RESULTS", after] => :query(:results(parse_whole(after)))
    ["SAMPLES", id] => :query(:samples(parse_whole(id)))
    ["TOTAL", chambers, ..] => :query(:total(chambers, parse_window_options(words[2..])))
    ["ROUND", chambers, seconds, ..] =>
      :command(:schedule(chambers, parse_lid_seconds(seconds), parse_timing(words[3..])))
    ["ROUNDS"] => :query(:rounds)
    ["CANCEL", id] => :command(:cancel(parse_whole(id)))
    ["ADVANCE", seconds] => :command(:advance(in_range(AdvanceSeconds.of(parse_whole(seconds)))))
    [word, ..] if is_command(word) => fail Rejection.args
    else => fail Rejection.unknown
  }
}

fn is_command(word: Str) -> Bool {
  word is "CHAMBERS" | "STATUS" | "VALVE" | "PUMP" | "LID" | "PLOT" | "ROUND" | "ROUNDS" | "CANCEL"
    | "RESULT" | "RESULTS" | "SAMPLES" | "TOTAL" | "ADVANCE"
}

// Reads IN, EVERY and TIMES, each at most once and in any order.
fn parse_timing(words: [Str]) -> Timing {
  var first_in: Wait? = none, period: Wait? = none, times: Times? = none
  for pair in words.chunks(2) {
    match pair {
      ["IN", seconds] if first_in is none => first_in = in_range(Wait.of(parse_whole(seconds)))
      ["EVERY", seconds] if period is none => period = in_range(Wait.of(parse_whole(seconds)))
      ["TIMES", count] if times is none => times = in_range(Times.of(parse_whole(count)))
      else => fail Rejection.args
    }
  }

  if period is none and times is none { times = 1 }
  Timing { first_in: first_in else 0, period: period else 0, times }
}

// Reads FROM, TO and GAP, each at most once and in any order.
fn parse_window_options(words: [Str]) -> WindowOptions {
  var options = WindowOptions {}
  for pair in words.chunks(2) {
    match pair {
      ["FROM", time] if options.from is none => options.from = parse_whole(time)
      ["TO", time] if options.to is none => options.to = parse_whole(time)
      ["GAP", seconds] if options.max_gap is none =>
        options.max_gap = in_range(Gap.of(parse_whole(seconds)))
      else => fail Rejection.args
    }
  }

  options
}

fn parse_whole(word: Str) -> Int { word.parse_digits(10) else fail Rejection.bad }

fn parse_lid_seconds(word: Str) -> LidSeconds { in_range(LidSeconds.of(parse_whole(word))) }

fn parse_float(word: Str) -> F64 { word.to_float() else fail Rejection.bad }

fn in_range<T>(take number: T?) -> T { number else fail Rejection.bad }
