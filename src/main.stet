// collector --listen HOST:PORT --forward HOST:PORT [--capacity REPORTS] [--backlog REPORTS]
//
// Receives weather reports over UDP, and forwards each one once over TCP. It never replies to a
// station, since a sender's address can be forged.

must only panic explicitly

import cli
import logging
import net
import serving
import settings
import tasks
import ./backlog { Limit, Queue }
import ./collector { Collector }
import ./fingerprint { SecretKey }
import ./link
import ./pipeline { Backlog }
import ./ring { Capacity }
import ./summary

// No report gets past the collector's rules.
claim never uses pipeline.forward except [Collector.receive]
claim never uses Backlog except [pipeline.forward, pipeline.close_backlog, pipeline.deliver]
claim never uses Backlog.offer except [pipeline.forward]
claim never uses link.Link.write_line except [pipeline.deliver]

// Nothing is sent to a station.
claim never uses Udp.reply
claim never uses Udp.send

// No datagram is larger. With a smaller limit, a long one would be dropped before it was counted.
const max_udp_size = 65_536

// More datagrams than the socket's buffer holds. Without a limit, a flood could hold off a
// shutdown.
const max_waiting_datagrams = 10_000

// How long the backlog has to reach the pipeline, once the collector has stopped receiving.
const shutdown_timeout = 4s

// Receives weather reports over UDP, and forwards each one once over TCP.
data Options is cli.Cli {
  listen: net.Address,           // where stations send their reports
  forward: settings.Peer,        // where the ingest pipeline listens
  capacity: Capacity = 100_000,  // how many reports the ring remembers
  backlog: Limit = 100_000,      // how many reports may wait, or twice that for a correction
}

fn hand_over(datagram: [u8], sender: net.Peer, edit collector: Collector) {
  collector.receive(datagram, sender.endpoint()?.text() else "unknown", Clock.now())
}

// Returns true if it was canceled, and false if the socket failed.
fn receive_datagrams(socket: net.Socket, edit collector: Collector) -> Bool {
  var datagram = List<u8>()
  datagram.reserve(max_udp_size + 1)
  loop {
    datagram.clear()
    match Udp.receive(socket, edit datagram, max_udp_size) {
      :ok(_, sender) => hand_over(datagram, sender, edit collector)
      :refused | :timed_out => {}
      :canceled => return true
      :closed | :malformed => return false
    }
  }
}

// Receives the datagrams that have already arrived. Returns false if the socket failed.
fn empty_socket(socket: net.Socket, edit collector: Collector) -> Bool {
  for _ in 0..max_waiting_datagrams {
    var datagram = List<u8>()
    match Udp.receive_now(socket, edit datagram, max_udp_size) {
      :ok(_, sender) => hand_over(datagram, sender, edit collector)
      :empty | :refused => break
      :closed => return false
    }

    _ = tasks.sleep(0s)  // This lets the backlog be delivered meanwhile.
  }

  true
}

// Receives until it's told to stop, and then gives the backlog time to empty. Returns false if the
// socket failed.
fn collect(socket: net.Socket, edit collector: Collector) -> Bool {
  // No failure of the socket passes for a clean stop.
  claim result
    == not (Udp.receive returned :closed | :malformed or Udp.receive_now returned :closed)
  claim result or logging.error called

  was_told_to_stop = tasks.cancel_when(
    () => receive_datagrams(socket, edit collector),
    () => { _ = Signal.wait_for_term() },
  )
  has_stopped_cleanly = was_told_to_stop and empty_socket(socket, edit collector)
  if not has_stopped_cleanly { logging.error("the socket failed") }

  pipeline.close_backlog()
  _ = tasks.sleep(shutdown_timeout)  // This is canceled as soon as the backlog has been delivered.
  has_stopped_cleanly
}

// The exit code is 2 for a bad option, and 1 for any other failure.
fn main() -> u8 {
  options = cli.read<Options>("collector")
  _serving = serving.begin()
  socket = net.listen_udp(options.listen.host, options.listen.port)
  port = LocalPort.of_socket(socket) else panic("an open UDP socket has a port")
  Console.line("listening on {options.listen.line_with_port(port)}")

  var collector = Collector.new(SecretKey.random(), options.capacity)
  with Backlog = Queue.new(options.backlog) {
    (has_stopped_cleanly, unsent) =
      tasks.race(() => collect(socket, edit collector), () => pipeline.deliver(options.forward))
    summary.publish(collector.totals, unsent)
    if has_stopped_cleanly and unsent == 0 { 0 } else { 1 }
  }
}
