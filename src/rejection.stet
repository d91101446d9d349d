// Why a request was rejected. The client gets "ERR", the case's name and the explanation.
pub table Rejection | explanation: Str {
  unknown           | "there's no such command"
  arguments         | "that command takes other arguments"
  bad_name          | "a name is 1 to 64 of a-z, 0-9, - and _"
  bad_gravity       | "a gravity is from 0.9 to 1.3, with at most four decimals"
  bad_temperature   | "a temperature is from -20 to 110 Celsius, with at most two decimals"
  denied            | "the first line has to be AUTH and a valid token"
  full              | "there's no room for another"
}

pub fn Rejection.reply(self) -> Text { "ERR {@name} {@explanation}" }
