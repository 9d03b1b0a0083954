// Parses a line into a request. README.md lists the commands.
import ./rejection { Rejection }
import ./site { LidSeconds }

pub type AdvanceSeconds = Int where 1 <= it <= 86_400

pub type Request = query(Query) | command(Command)

pub type Query = chambers | status

pub type Command =
  | open_valve(chamber: Text)
  | close_valve(chamber: Text)
  | start_pump
  | stop_pump
  | open_lid(chamber: Text)
  | shut_lid(chamber: Text, seconds: LidSeconds?)
  | advance(AdvanceSeconds)

pub fn parse(line: [u8]) -> Request {
  text = line.utf8() else fail Rejection.unknown
  match text.words().list()[..] {
    ["CHAMBERS"] => :query(:chambers)
    ["STATUS"] => :query(:status)
    ["VALVE", chamber, "OPEN"] => :command(:open_valve(chamber))
    ["VALVE", chamber, "CLOSE"] => :command(:close_valve(chamber))
    ["PUMP", "ON"] => :command(:start_pump)
    ["PUMP", "OFF"] => :command(:stop_pump)
    ["LID", chamber, "OPEN"] => :command(:open_lid(chamber))
    ["LID", chamber, "CLOSE"] => :command(:shut_lid(chamber, none))
    ["LID", chamber, "CLOSE", seconds] => :command(:shut_lid(chamber, parse_lid_seconds(seconds)))
    ["ADVANCE", seconds] =>
      :command(:advance(AdvanceSeconds.of(parse_whole(seconds)) else fail Rejection.bad))
    [word, ..] if is_command(word) => fail Rejection.args
    else => fail Rejection.unknown
  }
}

fn is_command(word: Str) -> Bool {
  word is "CHAMBERS" | "STATUS" | "VALVE" | "PUMP" | "LID" | "ADVANCE"
}

fn parse_whole(word: Str) -> Int { word.parse_digits(10) else fail Rejection.bad }

fn parse_lid_seconds(word: Str) -> LidSeconds {
  LidSeconds.of(parse_whole(word)) else fail Rejection.bad
}
