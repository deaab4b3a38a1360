// The warnings of datagrams that the system drops at the socket.
import net
import sockets { Datagrams }
import tasks
import server/scenarios { checkpoint, send_sigterm, wait }
import ./steps { heathrow, send_from, with_collector }

with scenarios

shared port Dropped = Tally { add, count }

type Tally { total: Int = 0 }

fn Tally.add(edit self, count: Int) { @total += count }
fn Tally.count(self) -> Int { @total }

// A system that counts the datagrams that it drops in 32 bits, as Linux does, or gives no count.
type CountingSystem { has_count: Bool }

CountingSystem is Datagrams {
  fn get_option(self, _socket: net.Socket, what: sockets.SocketOption) -> Datagrams.get_option {
    if not @has_count or what is not :dropped { return :failed(:absent) }
    :ok(:number(Dropped.count() % (1 << 32)))
  }

  forward open, set_option, bind, connect, listen, accept, local_address, accept_sender
  forward set_permissions, join_multicast, leave_multicast, send, send_path, receive, reply_from
  forward receive_local
}

const loss_warning = "warn: datagrams were lost at the socket count="

fn losses_logged(since: scenarios.Checkpoint) -> List<Int> {
  since.log_lines().filter_map(line => line.strip_prefix(loss_warning)?.to_int())
}

// So many datagrams are lost, and then so many half seconds pass.
type Loss { count: Int, pause: Int } where 0 <= count <= 1_000_000_000, 1 <= pause <= 12
type Losses = List<Loss> where it.size <= 8

test "lost datagrams are warned of within 5 seconds, at most once a second, and before the totals" (
  losses: Losses,
) with Dropped = Tally {}, Datagrams = CountingSystem { has_count: true } {
  with_collector(() => {
    send_from("a", heathrow)  // The pipeline is down, so this makes the shutdown last.
    since = checkpoint()
    var history = List<(Int, Int)>()  // how many had been lost, and warnings logged
    for loss in losses {
      Dropped.add(loss.count)
      for _ in 0..loss.pause {
        wait(500ms)
        logged = losses_logged(since)
        history.push((Dropped.count(), logged.size))
        expect logged.is_sorted() and Set.of(logged).size == logged.size
        expect logged.all(count => count > 0 and history.any(((lost, _)) => lost == count))
        if history.get(history.size - 10) is some((lost, _)) {
          expect (logged.last() else 0) >= lost
        }

        if history.get(history.size - 3) is some((_, warnings)) {
          expect logged.size <= warnings + 1
        }
      }
    }

    // Those that are lost once it has stopped receiving don't count.
    lost = Dropped.count()
    stopping = checkpoint()
    _ = tasks.all(
      () => send_sigterm(),
      () => {
        wait(1s)
        Dropped.add(1)
      },
    )

    expect losses_logged(stopping).last() == if lost > 0 { some(lost) } else { none }
    expect stopping.log_lines().last() is some(line) and line.ends_with(" dropped=0 stale=0")
    expect stopping.exit_codes() == [1]  // for the report that was left unsent
  })
}

test "where the system doesn't count lost datagrams, nothing is said of them"
    with Dropped = Tally { total: 1 }, Datagrams = CountingSystem { has_count: false } {
  with_collector(() => {
    since = checkpoint()
    wait(10s)
    send_sigterm()
    expect since.log_lines().size == 1 and since.exit_codes() == [0]
  })
}
