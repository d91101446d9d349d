// These tests run the real main on a simulated network, disk and clock.
import server/scenarios { checkpoint, power_loss, send_sigterm, start, write_bytes }

with scenarios

const token = "a-token-for-the-tests"

fn with_server(scenario: fn()) {
  scenarios.run(main, settings: ["--listen", "127.0.0.1:8090", "TOKENS=ann:{token}"], () => {
    sign_in("ann")
    scenario()
  })
}

// Sends a request on the named connection, which stays open. Returns the reply, which is empty if
// there wasn't one.
fn send(connection: Str, request: Str) -> Text {
  write_bytes(connection, "{request}\n", 10s).bytes().utf8_lossy().trim_end()
}

fn sign_in(connection: Str) { expect send(connection, "AUTH {token}") == "OK" }

test "a client with no valid token can't read or change anything" {
  with_server(() => {
    first_line = each("AUTH wrong", "AUTH ", "RECIPES")
    reply = write_bytes("stranger", "{first_line}\nRECIPE pale 1.011 16\n", 1s)
    expect reply.bytes() == "ERR denied the first line has to be AUTH and a valid token\n"
    expect reply.is_closed()
    expect send("ann", "RECIPES") == "OK 0"
  })
}

test "a recipe survives a power failure" {
  with_server(() => {
    expect send("ann", "RECIPE pale 1.011 16") == "OK"
    power_loss()
    start([])
    sign_in("later")
    expect send("later", "RECIPES") == "OK 1\npale finish=1.0110 coldest=16.00"
  })
}

test "a bad argument leaves the connection open, and a line that isn't a command closes it" {
  with_server(() => {
    expect send("ann", "RECIPE pale 11 16").starts_with("ERR bad_gravity ")
    reply = write_bytes("ann", "HELLO\nRECIPE pale 1.011 16\n", 1s)
    expect reply.bytes() == "ERR unknown there's no such command\n"
    expect reply.is_closed()
    sign_in("later")
    expect send("later", "RECIPES") == "OK 0"
  })
}

test "a shutdown doesn't wait for an idle client" {
  with_server(() => {
    expect send("ann", "RECIPES") == "OK 0"
    since = checkpoint()
    send_sigterm()
    expect since.exit_codes() == [0] and checkpoint().at - since.at < 1000
  })
}
