// Why a request was rejected. The client gets "ERR", the case's name and the explanation.
pub table Rejection | explanation: Str {
  unknown           | "there's no such command"
  arguments         | "that command takes other arguments"
  bad_name          | "a name is 1 to 64 of a-z, 0-9, - and _"
  bad_gravity       | "a gravity is from 0.9 to 1.3, with at most four decimals"
  bad_temperature   | "a temperature is from -20 to 110 Celsius, with at most two decimals"
  bad_time          | "a time is written as in 2027-03-01T14:30:00Z"
  bad_number        | "an entry's number is written in digits"
  future            | "that time hasn't come yet"
  early             | "that time is before something that it has to follow"
  no_recipe         | "there's no such recipe"
  no_batch          | "that tank has no batch in it"
  no_entry          | "the batch's log has no such entry"
  occupied          | "that tank already has a batch in it"
  crowded           | "another sensor is in that tank, so lift that one first"
  not_placed        | "that sensor has never been in a tank"
  not_planned       | "the batch's plan has no step of that name left"
  denied            | "the first line has to be AUTH and a valid token"
  full              | "there's no room for another"
}

pub fn Rejection.reply(self) -> Text { "ERR {@name} {@explanation}" }
