// Why a request was rejected. The client gets "ERR", the case's name and its message.

pub table Rejection | message: Str {
  unknown           | "there's no such command"
  args              | "those aren't that command's arguments"
  chamber           | "there's no such chamber"
  pumping           | "stop the pump before closing the last valve"
  sealed            | "open a valve before starting the pump"
  bad               | "a number is malformed or out of range"
  clock             | "time runs by itself, unless the speed is 0"
  limit             | "that's longer than the lid's limit"
  shut              | "the lid is already shut"
  open              | "the lid isn't shut"
  airing            | "the chamber is still airing after its last closure"
  missing           | "there's nothing with that id"
  pending           | "that closure isn't complete yet"
  forgotten         | "that's too old to have been kept"
  busy              | "a round has the instrument, or is waiting for it"
  twice             | "a round visits each chamber only once"
  full              | "too many rounds are scheduled"
}
