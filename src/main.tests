// These tests run the real main on a simulated network, disk and clock.
import codec
import sha256
import tasks
import server/scenarios { checkpoint, power_loss, send_sigterm, start, udp_connect_to, write_bytes }

with scenarios

const token = "a-token-for-the-tests"
const key_text = "the-key-that-the-sensors-share"

fn with_server(scenario: fn()) {
  scenarios.run(
    main,
    settings: [
      "--listen=127.0.0.1:8090",
      "--sensors=127.0.0.1:8091",
      "TOKENS=ann:{token}",
      "SENSOR_KEY={key_text}",
    ],
    () => {
      udp_connect_to("radio", 8091)
      sign_in("ann")
      scenario()
    },
  )
}

// Sends a request on the named connection, which stays open. Returns the reply, which is empty if
// there wasn't one.
fn send(connection: Str, request: Str) -> Text {
  write_bytes(connection, "{request}\n", 10s).bytes().utf8_lossy().trim_end()
}

fn sign_in(connection: Str) { expect send(connection, "AUTH {token}") == "OK" }

fn now() -> Moment { Moment.from_ms(checkpoint().at) }

fn signed(body: Str, key: Str = key_text) -> Text {
  "{body} {codec.hex(sha256.hmac(key, body).to_send())}"
}

// Returns what the sensor "red" signs.
fn reading(gravity: Str, taken: Moment, sent: Moment) -> Text {
  "READING red {taken.seconds()} {gravity} 19 {sent.seconds()}"
}

test "a client with no valid token can't read or change anything" {
  with_server(() => {
    first_line = each("AUTH wrong", "AUTH ", "RECIPES")
    reply = write_bytes("stranger", "{first_line}\nRECIPE pale 1.011 16\n", 1s)
    expect reply.bytes() == "ERR denied the first line has to be AUTH and a valid token\n"
    expect reply.is_closed()
    expect send("ann", "RECIPES") == "OK 0"
  })
}

test "a recipe survives a power failure" {
  with_server(() => {
    expect send("ann", "RECIPE pale 1.011 16") == "OK"
    power_loss()
    start([])
    sign_in("later")
    expect send("later", "RECIPES") == "OK 1\npale finish=1.0110 coldest=16.00"
  })
}

test "a plan survives a change of its recipe and a power failure" {
  with_server(() => {
    for line in ["RECIPE kriek 1.007 16", "PLAN kriek cherries 1.014", "RECIPE kriek 1.008 16"] {
      expect send("ann", line) == "OK"
    }

    power_loss()
    start([])
    sign_in("later")
    expect send("later", "RECIPES")
      == "OK 1\nkriek finish=1.0080 coldest=16.00 plan=cherries:1.0140"
  })
}

test "a home survives a power failure, and so does the loss of the one that it replaced" {
  with_server(() => {
    for line in ["RECIPE pale 1.011 16", "HOME red fv1", "HOME blue fv1"] {
      expect send("ann", line) == "OK"
    }

    expect send("ann", "SENSOR red") == "OK 1\nred lifted heard=never"
    expect send("ann", "HOME blue fv2") == "OK"
    power_loss()
    start([])
    sign_in("later")
    expect send("later", "START fv1 pale 1.051") == "OK 1"
    expect send("later", "START fv2 pale 1.051") == "OK 2 sensor=blue"
    for _ in 0..2 { expect send("later", "HOME blue") == "OK" }
    expect send("later", "SENSOR blue") == "OK 1\nblue tank=fv2 heard=never"
  })
}

test "a bad argument leaves the connection open, and a line that isn't a command closes it" {
  with_server(() => {
    expect send("ann", "RECIPE pale 11 16").starts_with("ERR bad_gravity ")
    reply = write_bytes("ann", "HELLO\nRECIPE pale 1.011 16\n", 1s)
    expect reply.bytes() == "ERR unknown there's no such command\n"
    expect reply.is_closed()
    sign_in("later")
    expect send("later", "RECIPES") == "OK 0"
  })
}

test "a line can have 1,024 bytes, and a longer one closes the connection with no reply" {
  with_server(() => {
    expect send("ann", "RECIPES".pad_end(1_024)) == "OK 0"
    reply = write_bytes("ann", "{"RECIPES".pad_end(1_025)}\n", 1s)
    expect reply.bytes().is_empty() and reply.is_closed()
  })
}

test "a shutdown doesn't wait for an idle client" {
  with_server(() => {
    expect send("ann", "RECIPES") == "OK 0"
    since = checkpoint()
    send_sigterm()
    expect since.exit_codes() == [0] and checkpoint().at - since.at < 1000
  })
}

test "a reading is acknowledged each time that it's sent, however late" {
  with_server(() => {
    taken = now() - 30h
    for _ in 0..2 {
      expect send("radio", signed(reading("1.05", taken, now()))) == "OK {taken.seconds()}"
    }

    expect send("ann", "SENSOR red").ends_with("gravity=1.0500 temperature=19.00")
  })
}

test "a datagram that's forged or altered gets no reply, and isn't kept" {
  with_server(() => {
    body = reading("1.05", now(), now())
    for datagram in [
      "",
      body,
      "{body} ",
      signed(body, "a guess"),
      signed(body).replace("1.05", "1.01"),
    ] {
      expect send("radio", datagram) == ""
    }

    expect send("radio", signed("READING red")) == "ERR malformed"
    expect send("ann", "SENSOR red").ends_with("heard=never")
  })
}

test "a sensor whose clock is wrong is told the time, and its reading isn't kept" {
  with_server(() => {
    for (taken, sent) in [(-3m, -3m), (3m, 3m), (24h, 0m)] {
      at = now()
      expect send("radio", signed(reading("1.05", at + taken, at + sent)))
        == "ERR clock {at.seconds()}"
    }

    expect send("ann", "SENSOR red").ends_with("heard=never")
  })
}

test "whatever fails, an acknowledged reading or sample is kept" {
  with_server(() => {
    expect send("ann", "RECIPE pale 1.011 16\nSTART fv1 pale 1.051") == "OK\nOK 1"
    (reading_reply, sample_reply) = simulate(() => {
      (send("radio", signed(reading("1.05", now(), now()))), send("ann", "SAMPLE fv1 1.049"))
    })

    power_loss()
    start([])
    sign_in("later")
    if reading_reply.starts_with("OK") { expect send("later", "SENSOR red").contains("1.0500") }
    if sample_reply.starts_with("OK") { expect send("later", "LOG fv1").contains("1.0490") }
  })
}

test "whatever fails, each other kind of command is kept once it's acknowledged" {
  set_time_limit(120s)
  (command, query, evidence) = each(
    ("RECIPE pale 1.009 16", "RECIPES", "finish=1.0090"),
    ("PLAN pale oak 1.014", "RECIPES", "plan=oak:1.0140"),
    ("START fv2 pale 1.06", "TANKS", "fv2 batch=2"),
    ("ADD fv1 oak", "LOG fv1", "addition oak"),
    ("SKIP fv1 hops", "LOG fv1", "skip hops"),
    ("VOID fv1 1", "LOG fv1", "OK 0"),
    ("PLACE blue fv1", "SENSOR blue", "tank=fv1"),
    ("LIFT red", "SENSOR red", "lifted"),
    ("HOME red fv2", "SENSOR red", "home=fv2"),
    ("CLOSE fv1", "BATCHES pale", "tank=fv1"),
  )

  with_server(() => {
    for line in ["RECIPE pale 1.011 16", "START fv1 pale 1.051", "SAMPLE fv1 1.05"] {
      expect send("ann", line).starts_with("OK")
    }

    if command == "LIFT red" { expect send("ann", "PLACE red fv1") == "OK" }
    if command == "SKIP fv1 hops" { expect send("ann", "PLAN pale hops 1.014") == "OK" }
    expect not send("ann", query).contains(evidence)
    reply = simulate(() => send("ann", command))
    power_loss()
    start([])
    sign_in("later")
    if reply.starts_with("OK") { expect send("later", query).contains(evidence) }
  })
}

test "when two brewers fill a tank or place a sensor in it at once, only one succeeds" {
  with_server(() => {
    sign_in("bo")
    expect send("ann", "RECIPE pale 1.011 16") == "OK"
    simulate(only: [], () => {
      starts = tasks.map(["ann", "bo"], brewer => send(brewer, "START fv1 pale 1.051")).sorted()
      expect starts[0].starts_with("ERR occupied ") and starts[1] == "OK 1"
      places = tasks.map(["ann", "bo"], brewer => send(brewer, "PLACE {brewer} fv1")).sorted()
      expect places[0].starts_with("ERR crowded ") and places[1] == "OK"
    })
  })
}

test "when two brewers give a tank a sensor at once and both start it, one sensor is placed" {
  with_server(() => {
    sign_in("bo")
    expect send("ann", "RECIPE pale 1.011 16") == "OK"
    starts = simulate(only: [], () => tasks.map(["ann", "bo"], brewer => {
      expect send(brewer, "HOME {brewer} fv1") == "OK"
      send(brewer, "START fv1 pale 1.051")
    })).sorted()

    expect starts[0].starts_with("ERR occupied ")
    lines = ["ann", "bo"].map(sensor => send("ann", "SENSOR {sensor}"))
    expect lines.count(line => line.ends_with(" home=fv1")) == 1
    for i, sensor in ["ann", "bo"] {
      expect lines[i].contains(" tank=fv1 ") == (starts[1] == "OK 1 sensor={sensor}")
    }

    expect lines.count(line => line.contains(" tank=fv1 ")) == 1
  })
}

test "whatever fails, a batch and its home sensor's stay are kept together or not at all" {
  with_server(() => {
    expect send("ann", "RECIPE pale 1.011 16\nHOME red fv1") == "OK\nOK"
    reply = simulate(() => send("ann", "START fv1 pale 1.051"))
    power_loss()
    start([])
    sign_in("later")
    is_placed = send("later", "SENSOR red").contains(" tank=fv1 ")
    expect is_placed == send("later", "TANKS").contains("fv1 batch=1 ")
    if reply.starts_with("OK") { expect reply == "OK 1 sensor=red" and is_placed }
  })
}

test "when two brewers skip the same step at once, only one succeeds" {
  with_server(() => {
    sign_in("bo")
    for line in ["RECIPE kriek 1.007 16", "PLAN kriek cherries 1.014", "START fv1 kriek 1.051"] {
      expect send("ann", line).starts_with("OK")
    }

    simulate(only: [], () => {
      skips = tasks.map(["ann", "bo"], brewer => send(brewer, "SKIP fv1 cherries")).sorted()
      expect skips[0].starts_with("ERR not_planned ") and skips[1] == "OK 1"
    })
  })
}
