// collector --listen HOST:PORT
//
// Receives weather reports over UDP. It never replies, since a sender's address can be forged.

import cli
import logging
import net
import serving
import tasks
import ./collector { Collector }

// No datagram is larger. With a smaller limit, a long one would be dropped before it was counted.
const max_udp_size = 65_536

// Receives weather reports over UDP.
data Options is cli.Cli {
  listen: net.Address,  // where stations send their reports
}

// Returns true if it was canceled, and false if the socket failed.
fn receive_datagrams(socket: net.Socket, edit collector: Collector) -> Bool {
  var datagram = List<u8>()
  datagram.reserve(max_udp_size + 1)
  loop {
    datagram.clear()
    match Udp.receive(socket, edit datagram, max_udp_size) {
      :ok(_, sender) => collector.receive(datagram, sender.endpoint()?.text() else "unknown")
      :refused | :timed_out => {}
      :canceled => return true
      :closed | :malformed => return false
    }
  }
}

// The exit code is 2 for a bad option, and 1 for any other failure.
fn main() -> u8 {
  options = cli.read<Options>("collector")
  _serving = serving.begin()
  socket = net.listen_udp(options.listen.host, options.listen.port)
  port = LocalPort.of_socket(socket) else panic("an open UDP socket has a port")
  Console.line("listening on {options.listen.line_with_port(port)}")

  var collector = Collector.new()
  was_told_to_stop = tasks.cancel_when(
    () => receive_datagrams(socket, edit collector),
    () => { _ = Signal.wait_for_term() },
  )
  if not was_told_to_stop { logging.error("the socket failed") }
  collector.totals.log()
  if was_told_to_stop { 0 } else { 1 }
}
