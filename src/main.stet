// cellar --listen HOST:PORT --sensors HOST:PORT
//
// Follows each tank's fermentation, and tells a finished beer from one that has stalled. README.md
// describes the protocol and the settings.
import cli
import keys
import net
import system
import tasks
import server/config
import server/listener
import server/saved_state
import server/saved_state_disk
import ./collector
import ./state { database }
import ./talk

data Options is cli.Cli {
  listen: net.Address,   // where brewers connect, over TCP
  sensors: net.Address,  // where sensors send their readings, over UDP
}

fn sensor_key() -> keys.Key {
  if Keys.get("SENSOR_KEY") is some(key) and keys.has_min_size(key, 16) { return key }
  fail config.exit_error(2, "set SENSOR_KEY to at least 16 random characters")
}

fn collect(socket: net.Socket, key: keys.Key) {
  collector.serve(socket, key)
  if tasks.is_canceled() { return }
  Log.line("the sensors' socket failed")
  tasks.quit(1)
}

fn serve(address: net.Address, tokens: config.Tokens, socket: net.Socket, key: keys.Key) {
  has_listened = listener.serve(
    address.host,
    address.port,
    talk.options,
    port => Console.line("listening on {address.line_with_port(port)}"),
    connection => talk.handle_connection(edit connection, tokens),
    talk.send_goodbye,
    background: () => collect(socket, key),
  )
  if not has_listened { tasks.quit(1) }
}

// The exit code is 2 for a bad setting, 3 if the data is in use, 4 if it's damaged, and 1 for any
// other failure.
fn main() {
  system.private_file_modes()  // so that this machine's other users can't read what it saves
  options = cli.read<Options>("cellar")
  tokens = config.tokens_from_env("TOKENS")
  key = sensor_key()
  with saved_state.Store = saved_state_disk.open(database) {
    socket = net.listen_udp(options.sensors.host, options.sensors.port)
    database.upkeep().run(() => serve(options.listen, tokens, socket, key))
  }
}
