# Notes

## Rules that must always hold
1. A report identical to one still in the ring is never forwarded twice, however slow the disk or the network, and whatever the pipeline sends.
2. A correction is always forwarded, and replaces the original in the ring. The exception is a copy of the correction in the ring, which is absorbed.
3. An original never undoes a correction that's still in the ring. It's absorbed, even if no copy of it was ever forwarded.
4. Any other report is forwarded, unless it's stale. None is taken for a copy of another station's or another time's.
5. The ring never holds more entries than its capacity, and eviction always removes the entry with the oldest observation time.
6. A malformed datagram is counted and logged, and never forwarded.
7. Originals alone can never fill the backlog so far that a correction is dropped.
8. No more than twice `--backlog` reports ever wait, and those that are taken reach the pipeline in the order in which they arrived.
9. With `--state`, no stop or crash makes the pipeline get a report again while it's in the ring, or get an original after a correction of it that's still in the ring.
10. With `--state`, after a stop by SIGTERM or SIGINT, a collector with the same options judges each datagram as if it had never stopped, and sends each kept report once, in order.
11. A report that's turned away as stale is counted and logged, never reaches the pipeline, and leaves the ring as it was.
12. A report whose time is within `--max-age` is judged just as it is without the option.
13. While both keep running, a pipeline that's only slow or stalled gets every report that the backlog took, once and in order.

Rules 2 and 4 give way only when the backlog has no room for the report, as below. Rule 8's reports can be lost to a broken connection, as below, or to a crash, as README.md says.

## Other rules
- Two reports are identical if they have the same kind, station, instant (to the microsecond) and content. Case matters, and the sender's address, the time's spelling and the line ending don't. So a correction with its original's content is still forwarded.
- A report that's over 24 hours ahead of the collector's clock is malformed, so that clock has to be about right. Reports that are less far ahead can fill the ring for up to a day, if there are as many as its capacity, and copies then get through.
- A leap second is accepted at the end of June 30 or December 31 in UTC, and counts as the next second. A time that falls before the year 0 in UTC is malformed.
- Different originals for one station and time are all forwarded and held, and a correction replaces them all.
- Of different corrections for one station and time, the last to arrive stands. So a late copy of an earlier one is forwarded again, since it can't be told from a station that corrects back.
- A correction for a station and time that the ring doesn't hold is forwarded and held.
- A full ring evicts before it adds, so even a report that's older than all the others is held until the next eviction. Among equally old entries, the station whose name sorts first, byte by byte, goes first. Among one station's different originals for that time, any one may go.
- After an eviction, a copy is forwarded again, unless it's stale. So it is after a restart without `--state`, which saves nothing.
- An original is stale if its time is more than `--max-age` hours before the collector's clock when its datagram is handled. Exactly that many isn't stale. A correction never is, and without the option nothing is.
- What's malformed, a duplicate or superseded is counted as that, however old it is. Each copy that's turned away counts as stale and not as dropped, even if the backlog is full.
- Age is judged only on arrival. Nothing leaves the ring or the backlog for growing old.
- The backlog takes an original only while fewer than `--backlog` reports are waiting. It takes a correction while fewer than twice that are, whether or not the ring holds its station and time. Reports of both kinds count toward both limits, but the one that's being sent doesn't.
- A correction that's taken keeps its place in the order of arrival, and nothing that's waiting is removed for it.
- A report of either kind that finds no room is counted as dropped and logged. It leaves the ring as it was, so a later copy gets another chance.
- The collector retries an unreachable pipeline at least every 2 seconds, plus the time that each try takes, and waits for a slow one as long as it needs.
- Nothing is written to a new connection for half a second. If the pipeline, or a proxy in front of it, closes even its own side in that time, it counts as unreachable.
- The pipeline acknowledges nothing, and whatever it sends is ignored. Lines that were in transit when a connection broke are lost rather than sent twice, and the stations' copies of them are still absorbed. The log then has an error, with the number that the pipeline's machine hadn't acknowledged. Those that it had, but the pipeline hadn't read, can't be counted.
- Once the pipeline's machine has acknowledged nothing for 2 seconds while a line is in transit, no further line is begun on that connection until it acknowledges more, be it one byte. A line that was begun is finished. Each such silence gets one warning, even during a shutdown, so a pipeline that stalls again is warned of again.
- On SIGTERM or SIGINT, the datagrams that have already arrived are handled, and later ones are lost. Then the pipeline gets 4 seconds to read the backlog and close the connection. If it hasn't closed by then, there's a warning. If reports are left and aren't kept by `--state`, their number is logged and the exit code is 1. That includes those that the pipeline's machine hasn't acknowledged, though they may yet arrive. A bad option exits with 2.
- SIGHUP is logged as `ignored SIGHUP`, and changes nothing, even during a shutdown. Several at once may share a line. One that comes after the pipeline's part of a shutdown isn't logged, so that the log ends with the totals.
- If the UDP socket fails, the collector logs "the socket failed", delivers its backlog as on SIGTERM, gives its totals and exits with 1, so that a supervisor restarts it. That holds even if it fails while the last datagrams are read at shutdown.
- Datagrams that are lost at the socket aren't in the log's totals, and don't change the exit code. Their count ends when the collector stops receiving. The warning before the totals is given even if the count hasn't grown, or the one before it is under a second old.
- The log shows the first 1,000 bytes of a report, and the first 80 of a malformed datagram. If its reader falls far behind, lines are dropped, but the totals stay exact.
- At shutdown, the log's reader gets 5 seconds to catch up, so that the log can end with the totals. If it doesn't, or has gone, the totals and the number left unsent are printed on standard output. A stuck reader delays the exit by about 10 seconds, and doesn't change its code.

## Other rules, with `--state`
- A missing folder is created. One that has none of the collector's files starts a new collector, with a new random key, and other files in it are ignored. One whose log has been removed or emptied since a stop is damaged. Only the collector's user can read what's saved.
- The collector's files are state.0, state.1, state.end and state.torn. Before it saves anything, it gives mode 600 to each one that a group or others have any right to, and warns once. Their owner isn't changed, nor is the mode of the folder or of another file. If that fails, or the disk ignores modes, as exFAT does, the folder counts as one that can't be written, even if it's new. A damaged folder keeps its modes.
- Before it handles a datagram, the collector logs `restored ring=R backlog=B`. Restored reports go to the pipeline ahead of new ones. The first is the one being sent, and the rest count toward both of the backlog's limits. The totals start at 0, and don't count them.
- `--max-age` isn't saved, and doesn't apply to the entries and reports that a start restores.
- A saved ring that exceeds `--capacity` is evicted in the usual order until it fits, and a later start doesn't bring those entries back. Waiting reports stay.
- If the saved reports after the first are more than twice `--backlog`, or more than `--backlog` of them are originals, the collector names the smallest `--backlog` that fits, and exits with 2.
- If the folder is damaged, can't be read or written, or is in use, the collector says which and exits with 1. After a crash, though, a log that has lost its end isn't always seen to be damaged. A start that's refused, or that can't listen, loses nothing that was saved.
- At shutdown, each report that hasn't been written to the pipeline in full is kept, and their number is logged, or printed with the totals if the log is stuck. They don't make the exit code 1. Lines in transit still count as unsent, and aren't sent again.
- After a crash that came while it was receiving datagrams, the next start warns that the last run didn't stop cleanly. It also warns after one during the 4 seconds of a shutdown, but not after a failed socket.
- A report is only written to the pipeline once it's on the disk, so a slow disk holds reports up in the backlog.
- If the folder's log can't be rewritten while the collector runs, that's logged and tried again later. It isn't a failure to save, since the old log still has everything.
- If saving fails, or the disk takes over 30 seconds, the collector logs "the state could not be saved", stops receiving, gives its totals and exits with 1. That counts as a crash, so no report is called kept, and only lines in transit are called unsent. The pipeline still gets up to 4 seconds to read what was already cleared for it.
