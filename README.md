# Weather Report Deduplicator

A UDP collector for weather stations that send each report several times. It forwards each distinct report once to an ingest pipeline over TCP, lets a correction replace its original, and logs what it absorbed. NOTES.md has its rules.

## Running it
Build it with `stet build`, which writes tmp/main. Then, in bash:

```bash
# A stand-in for the pipeline, which prints what it gets.
python3 -c 'import socket; print(socket.create_server(("127.0.0.1", 9001)).accept()[0].makefile().read())' &
tmp/main --listen 127.0.0.1:9000 --forward 127.0.0.1:9001 &
sleep 1

send() { echo "$1" > /dev/udp/127.0.0.1/9000; }
send 'OBS EGLL 2027-01-07T07:50:00Z temp=7.5'  # forwarded
send 'OBS EGLL 2027-01-07T07:50:00Z temp=7.5'  # absorbed as a duplicate
send 'COR EGLL 2027-01-07T07:50:00Z temp=5.7'  # forwarded, and replaces the original
send 'OBS EGLL 2027-01-07T07:50:00Z temp=7.5'  # absorbed, since it has been corrected
send 'static'                                  # counted as malformed
sleep 1; kill $!; wait
```

`--capacity` is how many reports the ring remembers, at about 100 bytes each. `--backlog` limits how many wait while the pipeline is slow or down: an original is taken while fewer than `--backlog` reports are waiting, and a correction while fewer than twice that are. Both options are 100,000 by default, so up to 200,000 reports can wait, which takes about 900 MB if all are of the largest size.

The log goes to standard error, and ends with the totals. If its reader is stuck or gone by then, they're printed on standard output. There `forwarded` counts the reports that the backlog took, whether or not the pipeline went on to read them.

Log to a pipe or a file. A terminal that has stopped holds up the collector, and datagrams can then be lost at the socket. A flood or a pause can lose them there too, wherever the log goes. On Linux, the log then warns `datagrams were lost at the socket count=N`, where N is all since the collector started. It does so within 5 seconds of a loss or of resuming, at most once a second, and once more before the totals. Totals that are printed on standard output then end with `lost=N`. Other systems give no count, and nothing is said.

## When the pipeline goes silent
A machine that has vanished looks much like a pipeline that has stopped reading. So for either, once the machine has acknowledged nothing for 2 seconds while a line is in transit, the collector warns `the pipeline isn't acknowledging reports`. Further reports wait in the backlog, until the machine acknowledges more or the connection ends.

**What can still be lost.** If the machine never answers on that connection again, the lines in transit are lost, even with `--state`, and their copies are absorbed. They're the ones written up to 2 seconds into the silence, which is at most the system's send buffer, or 4 MB by Linux's defaults. The log counts them when the connection ends or the collector stops. Lines that the machine had acknowledged and the pipeline hadn't read are lost too, uncounted. And a backlog that fills up meanwhile drops reports, as usual.

**How long the rest can be held up.** The collector never gives a connection up, even if the address would take a new one. It leaves that to the system, which by Linux's defaults takes about 15 minutes (`net.ipv4.tcp_retries2`), or up to 30 if the pipeline had stalled first. The system's tries come up to 2 minutes apart, so a machine that's back may go unnoticed for that long. A pipeline that has only stalled holds reports up for as long as it stalls. With `--state`, you can restart the collector to get a new connection sooner.

## Turning away stale observations
A station that regains its link may resend observations that have long left the ring. With `--max-age HOURS`, a whole number from 1 to 8,760, an `OBS` is stale if its time is more than that many hours before the collector's clock. It isn't forwarded or remembered. Each copy is logged as a warning, `turned away a stale observation`, and counted under `stale` in the totals, unless the ring absorbs it as a duplicate or as superseded. Without the option nothing is stale, and `--state` doesn't save it.

A `COR` is never stale, since the pipeline may have the value that it corrects. So an old correction that has left the ring is forwarded again if it's resent.

**Choosing it.** The ring has to reach back at least as far as the limit, or a report can be too old for the ring and still not stale, and its copies get through. So keep HOURS × the distinct reports in an hour, from all stations at their busiest, below `--capacity`. If a station's clock is ahead, add those hours for its reports, up to 24.

For example, 300 stations that report every 10 minutes make 1,800 reports an hour. The default ring then reaches back 55 hours, and `--max-age 48` leaves some room. For 72 hours, `--capacity` has to be over 129,600. Lean toward a larger ring rather than a lower limit, since even the first copy of a stale observation is turned away.

## Carrying on after a restart
With `--state FOLDER`, the collector keeps its ring, its secret key and its backlog there, in files that only its user can read. If a copy has left them open to others, a start warns `the saved state was open to other users` and makes them private again, or refuses if it can't. The key stays the same, so begin a new folder if someone may have read it. Without `--state`, nothing is saved. Reports that are still waiting at shutdown are kept, and the next start sends them first. The ring then takes twice the memory, and the backlog little more.

Each line waits for the disk before it goes to the pipeline, up to 100 at a time. So 5,000 reports a second need a disk that syncs within about 15 ms. A start reads the whole folder before it listens, which takes 0.1 s for the default ring, and up to 6 s after a crash with the default backlog full of the largest reports.

**What a crash can lose.** After a kill, a power cut or a failure to save, the next start warns that the last run didn't stop cleanly. The pipeline gets nothing again that's in the ring, but these may be missing:
- The reports taken in the last second that the pipeline never got, or for longer if the disk had stalled or failed. They're forgotten altogether, so their next copies are forwarded.
- The lines in transit, and at most 100 that were next for an open connection. They stay in the ring, so their copies are absorbed. No other waiting report is lost.

**The folder's size.** The state takes at most S = 100 × `--capacity` + 4,110 × (2 × `--backlog` + 1) bytes. The folder has a log of changes, which is rewritten once it has grown by 4 MiB, or has doubled if that's more. So the folder stays under 4 × S + 10 MB, plus twice what arrives during one rewrite, which takes some 7 s for each GB. With the defaults that's 3.4 GB at worst. With short reports and the pipeline up, it's about 11 MB. If you lower an option, the bound falls at the next rewrite. Leave that much room, since a start after a crash may have to rewrite the log.

## Reports
Each datagram is one line of UTF-8, of at most 4,096 bytes, including an optional LF or CR LF. It has no other control characters, line separators or marks that change the text's direction. It has four fields, with one space between them:

| Field | What it is |
|-|-|
| kind | `OBS`, or `COR` for a correction |
| station | 1 to 64 ASCII letters, digits, `-`, `_` or `.` |
| time | the observation time in RFC 3339, with a `T`, and with `Z` or an offset such as `+01:00`. It's at most 24 hours ahead |
| content | the rest of the line, which isn't interpreted but can't be blank |

The pipeline gets each forwarded report as the station wrote it, in order, followed by LF. It has to keep its side of the connection open until the collector's side ends, and should then close it. It has to discard a last line that has no LF.

Stations get no replies and aren't authenticated. The secret key stops a forger from getting a real report taken for a duplicate, but anyone who can reach the port can send a correction, so keep it on the stations' own network.

## Limits
- The pipeline's program acknowledges nothing, so lines in transit can be lost for good, even with `--state`. If a proxy reads lines for over half a second and then throws them away, nothing even warns of it.
- The pipeline can be left with a value that was corrected, with no warning: by a late copy of an earlier correction, or by a copy of the original once the correction has been evicted.
- `--max-age` doesn't turn away old corrections.
- A correction is dropped, and counted, if twice `--backlog` reports are waiting.
- Reports from up to 24 hours ahead can crowd the others out of the ring, even with `--max-age`.
- A second Ctrl-C ends the collector at once, like a kill. So does a Ctrl-C after SIGTERM.
- Standard output that can't be written turns exit code 0 into 101.
- After a crash, a saved log that has lost its end, as in an unfinished copy, isn't always refused as damaged. Reports may then be lost or sent twice.

## What's proved
Of a datagram's bytes (src/protocol.stet has the definition, and takes RFC 3339's from Stet's library):
- A datagram is accepted exactly when it's a report as described above. Its kind, station, time and content are then the ones that it spells. No datagram makes the parser panic.
- A fingerprint is the SipHash of the time, the station and the content. Two reports give it the same input exactly when those three are the same. A new key is 16 random bytes, and no datagram changes it.

For every datagram, and every state of the ring:
- A report is offered to the pipeline's backlog, except in just three cases: the ring holds that report, it's an original whose correction the ring holds, or it's stale.
- It's offered once, as the station wrote it, as a single line, and as a correction exactly when it's marked as one.
- If the backlog takes it, the ring then holds it. Otherwise the ring is unchanged.
- A report is turned away as stale exactly when it's an original that's older than the limit on age, and the ring holds neither it nor its correction. It's then passed to the log as a warning, isn't offered to the backlog, and leaves the ring as it was.
- A correction that the backlog takes replaces all that the ring held for its station and time.
- The ring never exceeds its capacity. Apart from that replacement, an entry leaves only when the ring is full, and only if it has the oldest observation time. Among equally old entries, the station whose name sorts first goes first.
- A malformed datagram is never forwarded.
- Each datagram is counted once, as forwarded, duplicate, superseded, malformed, dropped or stale, and the count of forwarded corrections is exact. Here, forwarded means that the backlog took it. Each datagram but a forwarded original has a line passed to the log.

For every state of the backlog (src/backlog.stet):
- It takes an original exactly when fewer reports than its limit are waiting, and a correction exactly when fewer than twice that are. No more than twice its limit ever wait.
- Originals alone never crowd out a correction. One is only refused when at least as many corrections as the limit are waiting.
- Reports leave it one at a time, in the order in which they were taken. Offering one never removes or moves another.

With `--state`, a line is *cleared* for sending once the disk has a note that a restart mustn't send it (src/journal.stet):
- A report is queued for saving, both for the ring and for the backlog, exactly when the backlog takes it.
- Only cleared lines are written to the pipeline, and at most 100 are cleared at a time. No more are cleared until the disk has confirmed a save. A save that directly follows the end of a connection clears none.
- Once the journal has let a line be written, no save takes that line back. That the delivery doesn't give it back during the write is only tested.
- When the saved changes are read back, waiting lines keep their order. The only ones left out are at the front: those that were sent, and those that were still cleared when a run ended.
- The backlog takes back all the saved reports that it's given, in order, unless they exceed one of its two limits. The `--backlog` that's then worked out for them is the smallest that fits.
- A ring that's made smaller keeps just its latest entries, as many as fit.

Whatever the limit on age (src/harms.stet):
- A correction of any age is offered to the backlog, unless it's counted as a duplicate.
- No report from the last hour by the collector's clock, or from ahead of it, is turned away as stale.

Of two datagrams in a row (src/harms.stet):
- If the backlog takes a report, a copy that comes next isn't forwarded. If it takes a correction, nor is an original for that station and time.
- A new collector's second report is never absorbed if its station or time differs from the first's, even if their fingerprints are the same.

The compiler also checks that a new report can only enter the backlog through those rules, that only the backlog's delivery writes lines to the pipeline, and that nothing is sent to a station.

No line is begun unless the latest check for a silent pipeline found none. That the check is right is only tested.

If a read of the UDP socket reports that it has failed, an error is passed to the log, and the stop doesn't count as clean. The exit code that follows is only tested.

### Where the proofs stop
- "That report" means one with the same kind, station, time and fingerprint. Two different reports for one station and time have a 1 in 2^64 chance of the same fingerprint, if SipHash is as good as it's thought to be.
- Those about reports begin when the collector is handed a datagram and the time, and end when a line leaves the backlog or is handed to the log. That the pipeline then gets it, once and in order, is only tested. A line that's in transit when the connection breaks or the collector exits can be lost, even with `--state`, and its copies are still absorbed.
- Those about `--state` each cover one step. That a restart brings back the same ring, key and backlog, repeats nothing that's in the ring, and loses no more than "What a crash can lose" says, is only tested. That the saved key is the random one was only checked by hand.
- The disk has to keep what it has synced, and a copy of the folder has to be whole.

## What's only tested
- That main hands over each datagram, including those still in the socket at SIGTERM, and uses its options, such as `--backlog` for the backlog's limit and `--max-age` for the limit on age.
- That no original is forwarded twice if `--max-age` is chosen as above. The built program is run that way with three days of 300 stations, one of which resends them.
- Which reason is given for a malformed datagram, and what the log says. The collector's decisions, totals and log lines are compared with a plain model. That has no key, so those lines show neither the key nor a fingerprint.
- Delivery from the backlog: to a pipeline that's down, is behind a proxy that hangs up, stalls, closes, resets or waits for its replies to be read, and at shutdown.
- When a silent pipeline is warned of, and that lines are held back just then, against a model. On real sockets, with Python to drop their packets: a machine that goes silent and then resets, answers again or outlasts a stop.
- That lines lost to a reset, a close with lines unread or a shutdown are counted or warned of. The count at shutdown is also checked on real sockets.
- The exit codes, that SIGHUP changes nothing, what follows a failure of the UDP socket, and that a restart without `--state` forgets the ring.
- With `--state`: that stops change nothing that's decided or sent, and that simulated kills, power cuts and disk faults repeat no line and lose no saved report, even during a start or a rewrite of the log. So are the refusals, the warnings, the count of kept reports, and that the files are made private whatever their modes.
- The built program with `--state`, killed or stopped amid 20,000 reports, and its folder's size and permissions. That it keeps up with 5,000 reports a second was measured by hand.
- The built program on real sockets, with 120,000 reports sent three times each, and the largest datagrams.
- The warnings of datagrams lost at the socket, and their timing. Their count is also checked on the built program, paused while 20,000 reports arrive.
- The built program with the default backlog filled to both of its limits.
- The built program with a log whose reader resumes late, stays stuck or hangs up: it goes on forwarding, exits, and gives exact totals.
- The built program with `--state` on a slow machine, whose pipeline keeps hanging up: it goes on, and repeats no line after a kill. That's slow/slow_machine.stet, which needs strace, and is run by hand as its first lines say.
