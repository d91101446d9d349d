// Receives the sensors' datagrams. A reading is acknowledged only once it's safely on disk, so a
// sensor sends it again until then.
import codec
import keys
import net
import tasks
import server/rules
import server/saved_state
import ./readings
import ./state { database }
import ./units

const max_datagram_size = 512
const max_datagrams_at_once = 256

data Datagram { sender: net.Peer, bytes: List<u8> }

// Runs until it's canceled or the socket fails.
pub fn serve(socket: net.Socket, key: keys.Key) {
  tasks.workers<Datagram>(
    max_tasks: max_datagrams_at_once,
    limits: tasks.request_limits,
    () => next_datagram(socket),
    datagram => handle_datagram(socket, key, datagram),
  )
}

fn next_datagram(socket: net.Socket) -> tasks.Next<Datagram> {
  var bytes = List<u8>()
  match Udp.receive(socket, edit bytes, max_datagram_size) {
    :ok(_, sender) => :ok(Datagram { sender, bytes })
    :refused | :timed_out => :not_yet
    :closed | :canceled | :malformed => :done
  }
}

// A datagram that isn't signed gets no reply, since its sender's address may be forged.
fn handle_datagram(socket: net.Socket, key: keys.Key, datagram: Datagram) {
  claim before Udp.reply(_, _, _) { respond returned _ }

  (body, some(signature)) = datagram.bytes.trim_end().cut_last(' ') else return
  if is_signed(key, body, signature) { _ = Udp.reply(socket, datagram.sender, "{respond(body)}\n") }
}

fn is_signed(key: keys.Key, body: [u8], signature: [u8]) -> Bool {
  code = codec.from_hex(signature) else return false
  verified = keys.verify(key, body, code) catch e {
    Log.line("can't check a signature: {e}")
    return false
  }

  verified is not none
}

fn respond(body: [u8]) -> Text {
  // A reading is acknowledged only once the store has accepted a change.
  claim if succeeds and result.starts_with("OK") { saved_state.Database.change returned _ }

  message = readings.parse(body) else return "ERR malformed"
  now = units.now()
  if not message.has_good_clock(now) { return "ERR clock {now.seconds()}" }

  database.change(
    rules.no_caller(),
    (state, _) => state.add_reading(message.sensor, message.reading),
  ) catch e {
    Log.line("can't save a reading: {e}")
    return "ERR down"
  }

  "OK {message.reading.at.seconds()}"
}
