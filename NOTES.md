# Notes

## Rules that must always hold
1. A report identical to one still in the ring is never forwarded twice.
2. A correction is always forwarded, and replaces the original in the ring. The exception is a copy of the correction in the ring, which is absorbed.
3. An original never undoes a correction that's still in the ring. It's absorbed, even if no copy of it was ever forwarded.
4. Any other report is forwarded. None is taken for a copy of another station's or another time's.
5. The ring never holds more entries than its capacity, and eviction always removes the entry with the oldest observation time.
6. A malformed datagram is counted and logged, and never forwarded.
7. Originals alone can never fill the backlog so far that a correction is dropped.
8. No more than twice `--backlog` reports ever wait, and those that are taken reach the pipeline in the order in which they arrived.

Rules 2 and 4 give way only when the backlog has no room for the report, as below.

## Other rules
- Two reports are identical if they have the same kind, station, instant (to the microsecond) and content. Case matters, and the sender's address, the time's spelling and the line ending don't. So a correction with its original's content is still forwarded.
- A report that's over 24 hours ahead of the collector's clock is malformed, so that clock has to be about right. Reports that are less far ahead can fill the ring for up to a day, if there are as many as its capacity, and copies then get through.
- A leap second is accepted at the end of June 30 or December 31 in UTC, and counts as the next second. A time that falls before the year 0 in UTC is malformed.
- Different originals for one station and time are all forwarded and held, and a correction replaces them all.
- Of different corrections for one station and time, the last to arrive stands. So a late copy of an earlier one is forwarded again, since it can't be told from a station that corrects back.
- A correction for a station and time that the ring doesn't hold is forwarded and held.
- A full ring evicts before it adds, so even a report that's older than all the others is held until the next eviction. Among equally old entries, the station whose name sorts first, byte by byte, goes first. Among one station's different originals for that time, any one may go.
- The ring, the key and the backlog are only in memory. After a restart or an eviction, a copy is forwarded again.
- The backlog takes an original only while fewer than `--backlog` reports are waiting. It takes a correction while fewer than twice that are, whether or not the ring holds its station and time. Reports of both kinds count toward both limits, but the one that's being sent doesn't.
- A correction that's taken keeps its place in the order of arrival, and nothing that's waiting is removed for it.
- A report of either kind that finds no room is counted as dropped and logged. It leaves the ring as it was, so a later copy gets another chance.
- The collector retries an unreachable pipeline at least every 2 seconds, plus the time that each try takes, and waits for a slow one as long as it needs.
- Nothing is written to a new connection for half a second. If the pipeline, or a proxy in front of it, closes even its own side in that time, it counts as unreachable.
- The pipeline acknowledges nothing, and whatever it sends is ignored. Lines that were in transit when a connection broke are lost rather than sent twice, and the stations' copies of them are still absorbed. The log then has an error, with the number that the pipeline's machine hadn't acknowledged. Those that it had, but the pipeline hadn't read, can't be counted.
- On SIGTERM or SIGINT, the datagrams that have already arrived are handled, and later ones are lost. Then the pipeline gets 4 seconds to read the backlog and close the connection. If it hasn't closed by then, there's a warning. If reports are left, their number is logged and the exit code is 1. That includes those that the pipeline's machine hasn't acknowledged, though they may yet arrive. A bad option exits with 2.
- If the UDP socket fails, the collector logs "the socket failed", delivers its backlog as on SIGTERM, gives its totals and exits with 1, so that a supervisor restarts it. That holds even if it fails while the last datagrams are read at shutdown.
- The log shows the first 1,000 bytes of a report, and the first 80 of a malformed datagram. If its reader falls far behind, lines are dropped, but the totals stay exact.
- At shutdown, the log's reader gets 5 seconds to catch up, so that the log can end with the totals. If it doesn't, or has gone, the totals and the number left unsent are printed on standard output. A stuck reader delays the exit by about 10 seconds, and doesn't change its code.
