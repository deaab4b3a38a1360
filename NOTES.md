# Notes

## Rules that must always hold
1. A report identical to one still in the ring is never forwarded twice, however slow the disk or the network, and whatever the pipeline sends. With `--state`, that holds across any stop or crash.
2. A correction is always forwarded, and replaces the original in the ring. The exception is a copy of the correction in the ring, which is absorbed.
3. An original never undoes a correction that's still in the ring. It's absorbed, even if no copy of it was ever forwarded. With `--state`, no stop or crash makes the pipeline get it after that correction.
4. Any other report is forwarded, unless it's stale. None is taken for a copy of another station's or another time's.
5. The ring never holds more entries than its capacity, and eviction always removes the entry with the oldest observation time.
6. A malformed datagram or a stale report is counted and logged, never reaches the pipeline, and leaves the ring as it was.
7. No more than twice `--backlog` reports ever wait, and originals alone can never fill the backlog so far that a correction is dropped.
8. The pipeline gets the reports that the backlog took once each, and in the order in which they arrived. While both keep running, it gets them all, however slow or stalled it is.
9. With `--state`, after a stop by SIGTERM or SIGINT, a collector with the same options judges each datagram as if it had never stopped, and sends each kept report once, in order.

Rules 2 and 4 give way only when the backlog has no room for the report. Rule 8's reports can be lost to a broken connection, a stop or a crash, as README.md says.

## Other rules

### Reports and the ring
- Two reports are identical if they have the same kind, station, instant (to the microsecond) and content. Case matters, and the sender's address, the time's spelling and the line ending don't. So a correction with its original's content is still forwarded.
- A leap second is accepted at the end of June 30 or December 31 in UTC, and counts as the next second. A time that falls before the year 0 in UTC is malformed.
- Different originals for one station and time are all forwarded and held, and a correction replaces them all. Of different corrections, the last to arrive stands, since a late copy of an earlier one can't be told from a station that corrects back.
- A correction for a station and time that the ring doesn't hold is treated like any other.
- A full ring evicts before it adds, so even a report that's older than all the others is held until the next eviction. Among equally old entries, the station whose name sorts first, byte by byte, goes first. Among one station's different originals for that time, any one may go.
- Nothing leaves the ring or the backlog for growing old, even at a start that restores them.

### The pipeline
- The collector retries an unreachable pipeline at least every 2 seconds, plus the time that each try takes. It logs an outage once when it begins, and once when it ends.
- Nothing is written to a new connection for half a second. If the pipeline, or a proxy in front of it, closes even its own side in that time, it counts as unreachable.
- Whatever the pipeline sends is ignored.

### Stopping
- On SIGTERM or SIGINT, the datagrams that have already arrived are handled, and later ones are lost. If the pipeline hasn't closed the connection when its 4 seconds are up, there's a warning.
- The number of reports left unsent is logged. It includes those that the pipeline's machine hasn't acknowledged, though they may yet arrive. With `--state`, each report that hasn't been written in full is kept instead, and their number is logged too.
- If the UDP socket fails, the collector logs "the socket failed", and stops as on SIGTERM. It counts as a failure even while the last datagrams are read at shutdown.
- SIGHUP is logged as `ignored SIGHUP`, and changes nothing, even during a shutdown. Several at once may share a line. One that comes after the pipeline's part of a shutdown isn't logged, so that the log ends with the totals.

### The log
- It shows the first 1,000 bytes of a report, and the first 80 of a malformed datagram. If its reader falls far behind, lines are dropped, but the totals stay exact.
- Datagrams that are lost at the socket get the warning `datagrams were lost at the socket count=N`, where N is all from the start until the collector stops receiving. It comes within 5 seconds of a loss or of resuming, and at most once a second. If any were lost, it always comes once more before the totals. They aren't in the log's totals, and aren't a failure. On a system that gives no count, nothing is said.
- At shutdown, the log's reader gets 5 seconds to catch up. If it doesn't, or has gone, the totals are printed on standard output, followed by `unsent=N`, and by `kept=N` and `lost=N` where those aren't 0. A stuck reader delays the exit by about 10 seconds, and doesn't change its code.

### With `--state`
- A missing folder is created. One that has none of the collector's files starts a new collector, with a new random key, and other files in it are ignored. One whose log has been removed or emptied since a stop is damaged.
- Only the collector's user can read its files, which are state.0, state.1, state.end and state.torn. Before it saves anything, it gives mode 600 to each one that a group or others have any right to, and warns once that `the saved state was open to other users`. Their owner isn't changed, nor is the mode of the folder or of another file. If that fails, or the disk ignores modes, as exFAT does, the folder counts as one that can't be written, even if it's new. A damaged folder keeps its modes.
- Before it handles a datagram, the collector logs `restored ring=R backlog=B`. The first restored report is the one being sent, and the rest are waiting. They don't fit if they're more than twice `--backlog`, or more than `--backlog` of them are originals. The totals start at 0, and don't count them.
- A saved ring that exceeds `--capacity` is evicted in the usual order until it fits, and a later start doesn't bring those entries back. Waiting reports stay.
- A start that's refused, or that can't listen, loses nothing that was saved.
- After a crash, the next start warns that the last run didn't stop cleanly. That includes one during the 4 seconds of a shutdown, but not a failed socket.
- If the folder's log can't be rewritten while the collector runs, that's logged and tried again later. It isn't a failure to save, since the old log still has everything.
- If saving fails, or the disk takes over 30 seconds, the collector logs "the state could not be saved", stops receiving and gives its totals. No report is called kept, and only lines in transit are called unsent. The pipeline still gets up to 4 seconds to read what was already cleared for it.
