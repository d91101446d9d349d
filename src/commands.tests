import ./brewery { Brewery, at_hour, hour, with_pale_ale }

test "a rejected request is told why" {
  var brewery = with_pale_ale()
  for (line, rejection) in [
    ("", "unknown"),
    ("sample fv1 1.020", "unknown"),
    ("SAMPLE fv1", "arguments"),
    ("SAMPLE fv1 1.020 yesterday", "arguments"),
    ("SAMPLE FV1 1.020", "bad_name"),
    ("SAMPLE fv1 1020", "bad_gravity"),
    ("SAMPLE fv1 1.02001", "bad_gravity"),
    ("RECIPE pale 1.011 111", "bad_temperature"),
    ("SAMPLE fv1 1.020 AT yesterday", "bad_time"),
    ("SAMPLE fv1 1.020 AT 2027-03-01T00:00:01Z", "future"),
    ("SAMPLE fv1 1.020 AT 9999-12-31T00:00:00Z", "future"),
    ("SAMPLE fv1 1.020 AT 2027-02-28T23:59:59Z", "early"),
    ("SAMPLE fv2 1.020", "no_batch"),
    ("VOID fv1 first", "bad_number"),
    ("VOID fv1 1", "no_entry"),
    ("START fv2 stout 1.060", "no_recipe"),
    ("START fv1 pale 1.050", "occupied"),
  ] {
    expect brewery.send(line) == "ERR {rejection}"
  }
}

test "the log is in order of time, and a voided entry's number isn't used again" {
  var brewery = with_pale_ale()
  brewery.now = hour(50)
  expect brewery.send("ADD fv1 cherries") == "OK 1"
  expect brewery.send("SAMPLE fv1 1.003") == "OK 2"
  expect brewery.send("VOID fv1 2") == "OK"
  expect brewery.send("SAMPLE fv1 1.030 AT 2027-03-02T12:00:00+02:00") == "OK 3"
  expect brewery.send("LOG fv1") == """
    OK 2
    3 2027-03-02T10:00:00Z sample 1.0300
    1 2027-03-03T02:00:00Z addition cherries
    """
}

test "closing a batch frees its tank, and the next batch starts afresh" {
  var brewery = with_pale_ale()
  brewery.now = hour(50)
  brewery.run(["SAMPLE fv1 1.030"])
  expect brewery.send("CLOSE fv1 AT 2027-03-02T00:00:00Z") == "ERR early"
  expect brewery.send("CLOSE fv1") == "OK"
  expect brewery.send("SAMPLE fv1 1.030") == "ERR no_batch"
  expect brewery.send("START fv1 pale 1.050") == "OK 2"
  expect brewery.send("LOG fv1") == "OK 0"
}

type Tank = fv1 | fv2
type Hour = Int where 0 <= it <= 12
type Action = start | sample | add | close

// The test keeps the time of the latest thing that's on record for each tank's beer.
test "a START is early just if it's before what's on record for that tank" (
  steps: List<(Action, Tank, Hour)>,
) {
  var brewery = Brewery { now: hour(12) }, latest = [0, 0], is_full = [false, false]
  brewery.run(["RECIPE pale 1.011 16"])
  for (action, tank, at) in steps {
    line = match action {
      :start => "START {tank.name} pale 1.051"
      :sample => "SAMPLE {tank.name} 1.02"
      :add => "ADD {tank.name} hops"
      :close => "CLOSE {tank.name}"
    }

    reply = brewery.send("{line} {at_hour(at)}")
    i = Int(tank)
    if action is :start and not is_full[i] {
      expect if at < latest[i] { reply == "ERR early" } else { reply.starts_with("OK") }
    }

    if not reply.starts_with("OK") { continue }
    is_full[i] = action is not :close
    if is_full[i] { latest[i] = max(latest[i], at) }
  }
}
