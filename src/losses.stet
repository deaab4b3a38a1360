// The datagrams that the system drops at the socket, as when its buffer is full. The collector
// never sees them, so only the system can count them.
import logging
import net
import sockets { Datagrams }
import tasks

const warning_interval = 1s

// Warns whenever more have been lost, until it's canceled. Returns the last count that it saw.
pub fn watch(socket: net.Socket) -> Int {
  var lost = 0
  while tasks.sleep(warning_interval) is :woke {
    latest = count(socket, lost)
    if latest > lost { warn(latest) }
    lost = latest
  }

  lost
}

// How many have been lost in all, given an earlier count, which stands if the system gives none.
pub fn count(socket: net.Socket, earlier: Int) -> Int {
  :ok(:number(dropped)) = Datagrams.get_option(socket, :dropped) else return earlier
  since = u32.wrap(dropped) -% u32.wrap(earlier)  // The system's count wraps at 32 bits.
  earlier.checked_add(since) else panic("fewer than 2^63 datagrams arrive")
}

pub fn warn(lost: Int) {
  logging.log(:warn, "datagrams were lost at the socket", numbers: [("count", lost)])
}
