// Handles one brewer's connection. A command gets its reply only once it's safely on disk.
import error
import net
import server/auth_throttle
import server/config
import server/listener
import server/rules
import server/saved_state
import server/store
import ./commands
import ./protocol
import ./queries
import ./rejection { Rejection }
import ./state { database }
import ./units

const max_line_size = 1_024

pub const options: listener.Options = listener.Options {
  idle_timeout: 15m,  // A person may be typing.
  shutdown_timeout: 4s,
}

pub fn handle_connection(edit connection: listener.Connection, tokens: config.Tokens) {
  if not sign_in(edit connection, tokens) { return connection.send("{Rejection.denied.reply()}\n") }
  connection.send("OK\n")

  loop {
    connection.mark_idle()  // A shutdown doesn't wait for a connection that is between requests.
    line = connection.read_line(max_line_size)
    reply = respond(line) catch e {
      match e {
        // The client may be speaking another protocol, so its later lines mustn't run as commands.
        Rejection(:unknown) => return connection.send("{Rejection.unknown.reply()}\n")
        Rejection(reason) => reason.reply()
        error.Error(failure) => {
          Log.line("the store failed: {failure}")
          "ERR down the store failed, so check whether a change was saved before you repeat it"
        }
      }
    }

    connection.send("{reply}\n")
  }
}

// The protocol has no message for the end of a connection.
pub fn send_goodbye(_socket: net.Conn, _reason: listener.EndReason) {}

fn sign_in(edit connection: listener.Connection, tokens: config.Tokens) -> Bool {
  connection.mark_idle()
  line = connection.read_line(max_line_size).utf8_lossy()
  token = line.strip_prefix("AUTH ") else return false
  auth_throttle.verify_token_text(connection.socket, token, tokens) is :valid(_)
}

fn respond(line: [u8]) -> Text {
  // A command succeeds only once the store has accepted a change.
  claim if succeeds {
    after protocol.parse(_, _) returned :command(_) { saved_state.Database.change returned _ }
  }

  now = units.now()
  match protocol.parse(line, now) {
    :query(query) => store.read_state(database.state(), state => queries.run(state, query, now))
    :command(command) =>
      database.change(rules.no_caller(), (state, _) => commands.run(edit state, command))
  }
}
