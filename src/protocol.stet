// Parses a line into a request. README.md lists the commands.
import ./rejection { Rejection }

pub type Request = query(Query) | command(Command)

pub type Query = chambers | status

pub type Command = open_valve(chamber: Text) | close_valve(chamber: Text) | start_pump | stop_pump

pub fn parse(line: [u8]) -> Request {
  text = line.utf8() else fail Rejection.unknown
  match text.words().list()[..] {
    ["CHAMBERS"] => :query(:chambers)
    ["STATUS"] => :query(:status)
    ["VALVE", chamber, "OPEN"] => :command(:open_valve(chamber))
    ["VALVE", chamber, "CLOSE"] => :command(:close_valve(chamber))
    ["PUMP", "ON"] => :command(:start_pump)
    ["PUMP", "OFF"] => :command(:stop_pump)
    [word, ..] if is_command(word) => fail Rejection.args
    else => fail Rejection.unknown
  }
}

fn is_command(word: Str) -> Bool { word is "CHAMBERS" | "STATUS" | "VALVE" | "PUMP" }
