// withholding --listen HOST:PORT --tables FILE
//
// Reads the rate tables once, and then answers each datagram from them alone.

import cli
import io
import json
import net
import serving
import tasks
import ./protocol
import ./tables { Tables }

// Nothing is sent except in reply to a datagram.
claim never uses Udp.reply except [handle_datagram]
claim never uses Udp.send

const max_datagram_size = 65_507  // This is the most that UDP carries over IPv4.

data Options is cli.Cli {
  listen: net.Address,  // where terminals send their questions
  tables: cli.File,     // the rate tables, in JSON
}

data Datagram { sender: net.Peer, bytes: List<u8> }

fn next_datagram(socket: net.Socket) -> tasks.Next<Datagram> {
  var bytes = List<u8>()
  match Udp.receive(socket, edit bytes, max_datagram_size) {
    :ok(_, sender) => :ok(Datagram { sender, bytes })
    :refused | :timed_out => :not_yet
    :closed | :canceled | :malformed => :done
  }
}

fn handle_datagram(socket: net.Socket, tables: Tables, datagram: Datagram) {
  // Its sender gets one reply at most, which comes from the tables and the datagram alone.
  claim Udp.reply.calls.size <= 1
  claim before Udp.reply(_, to, sent) {
    to == datagram.sender and sent.size <= 3 * datagram.bytes.size
  }

  claim before Udp.reply(_, _, sent) {
    last protocol.reply_to(used, asked) returned some(text)
      and used == tables
      and asked == datagram.bytes
      and sent == text.bytes
  }

  reply = protocol.reply_to(tables, datagram.bytes) else return
  _ = Udp.reply(socket, datagram.sender, reply)  // If it's lost, the terminal asks again.
}

// Returns true if it was canceled, and false if the socket failed.
fn serve(socket: net.Socket, tables: Tables) -> Bool {
  tasks.workers<Datagram>(
    limits: tasks.request_limits,
    () => next_datagram(socket),
    datagram => handle_datagram(socket, tables, datagram),
  )
  tasks.is_canceled()
}

// The exit code is 2 for a bad option or bad tables, and 1 for any other failure.
fn main() -> u8 {
  options = cli.read<Options>("withholding")
  tables = json.decode_strict<Tables>(io.read(options.tables.path())) catch e {
    return io.report(2, "withholding: can't use the tables: {e}")
  }

  _serving = serving.begin()
  socket = net.listen_udp(options.listen.host, options.listen.port)
  Console.line("listening on {options.listen}")
  was_told_to_stop =
    tasks.cancel_when(() => serve(socket, tables), () => { _ = Signal.wait_for_term() })
  if was_told_to_stop { 0 } else { io.report(1, "withholding: the socket failed") }
}
