// Parses a line into a request. README.md lists the commands.
import ./rejection { Rejection }

pub type Request = query(Query)

pub type Query = | chambers

pub fn parse(line: [u8]) -> Request {
  text = line.utf8() else fail Rejection.unknown
  match text.words().list()[..] {
    ["CHAMBERS"] => :query(:chambers)
    [word, ..] if is_command(word) => fail Rejection.args
    else => fail Rejection.unknown
  }
}

fn is_command(word: Str) -> Bool { word is "CHAMBERS" }
