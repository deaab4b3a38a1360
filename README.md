# Weather Report Deduplicator

Weather stations on flaky radio links send each report several times, so that one copy arrives. This collector receives those reports over UDP, and forwards each distinct one once to an ingest pipeline over TCP. It remembers recent reports in a *ring*, so that it can absorb their copies, and it lets a correction replace its original. While the pipeline is slow or down, reports wait in a *backlog*.

## Running it
Build it with `stet build`, which writes tmp/main. Then run this in bash:

```bash
# A stand-in for the pipeline, which prints what it got once the collector has stopped.
python3 -c 'import socket; print(socket.create_server(("127.0.0.1", 9001)).accept()[0].makefile().read(), end="")' &
tmp/main --listen 127.0.0.1:9000 --forward 127.0.0.1:9001 &
sleep 1

send() { echo "$1" > /dev/udp/127.0.0.1/9000; }
send 'OBS EGLL 2027-01-07T07:50:00Z temp=7.5'  # forwarded
send 'OBS EGLL 2027-01-07T07:50:00Z temp=7.5'  # absorbed as a duplicate
send 'COR EGLL 2027-01-07T07:50:00Z temp=5.7'  # forwarded, and replaces the original
send 'OBS EGLL 2027-01-07T07:50:00Z temp=7.5'  # absorbed, since it has been corrected
send 'static'                                  # counted as malformed
sleep 1; kill $!; wait
```

The pipeline gets these two lines:

```text
OBS EGLL 2027-01-07T07:50:00Z temp=7.5
COR EGLL 2027-01-07T07:50:00Z temp=5.7
```

The log goes to standard error, and ends with the totals. In them, `forwarded` counts the reports that the backlog took, whether or not the pipeline went on to read them.

```text
info: totals forwarded=2 corrections=1 duplicates=1 superseded=1 malformed=1 dropped=0 stale=0
```

## Reports
Each datagram is one line of UTF-8, of at most 4,096 bytes, including an optional LF or CR LF. It has no other control characters, line separators or marks that change the text's direction. It has four fields, with one space between them:

| Field | What it is |
|-|-|
| kind | `OBS` for an original, or `COR` for a correction |
| station | 1 to 64 ASCII letters, digits, `-`, `_` or `.` |
| time | the observation time in RFC 3339, with a `T`, and with `Z` or an offset such as `+01:00`. It's at most 24 hours ahead of the collector's clock, so keep that clock about right |
| content | the rest of the line, which isn't interpreted but can't be blank |

The pipeline gets each forwarded report as the station wrote it, in order, followed by LF. It has to keep its side of the connection open until the collector's side ends, and should then close it. It has to discard a last line that has no LF. Stations get no replies.

## Options and exit codes
| Option | What it does |
|-|-|
| `--listen HOST:PORT` | Stations send their reports here. It's required. Standard output's first line names the address, with the port that the system chose if you gave 0. |
| `--forward HOST:PORT` | The pipeline listens here. It's required. |
| `--capacity N` | The ring remembers this many reports. The default is 100,000. |
| `--backlog N` | An original is taken while fewer than N reports of either kind are waiting, and a correction while fewer than twice N are. The one that's being sent doesn't count. A report that finds no room is logged and counted as dropped. It isn't remembered, so a later copy gets another chance. The default is 100,000. |
| `--max-age HOURS` | An original is turned away as *stale* if it's more than this many hours old when it arrives, unless the ring absorbs it. Each copy gets the warning `turned away a stale observation` and is counted as stale, even if the backlog is full. A correction is never stale. HOURS is a whole number from 1 to 8,760, and by default there's no limit. |
| `--state FOLDER` | The ring, its secret key and the backlog are kept here, and the next start carries on with them. No option is saved. By default nothing is, so a restart forgets the ring. |

SIGTERM or Ctrl-C stops the collector, which gives the pipeline 4 seconds to read the backlog. A Ctrl-C during that time ends it at once, like a kill. With `--state`, the reports that are still waiting after the 4 seconds are kept, and the next start sends them first.

| Exit code | What happened |
|-|-|
| 0 | It was told to stop, and left no report unsent. |
| 1 | Reports were left unsent, or it couldn't listen, or its UDP socket failed, or saving failed. Or the state folder is damaged, is in use, or can't be read or written. The log says which. |
| 2 | An option is bad, or the saved reports don't fit `--backlog`. The log then names the smallest that fits. |
| 101 | It would have been 0, but standard output couldn't be written. |

## Choosing sizes
**Memory.** The ring takes about 100 bytes for each report, or twice that with `--state`. A default backlog that's full of the largest reports takes about 900 MB, and little more with `--state`.

**`--max-age`.** It's for a station that regains its link, and resends observations that have long left the ring. The ring has to reach back at least as far as the limit, or their copies still get through. So keep HOURS × the distinct reports in an hour, from all stations at their busiest, below `--capacity`. If a station's clock is ahead, add those hours for its reports, up to 24.

For example, 300 stations that report every 10 minutes make 1,800 reports an hour. The default ring then reaches back 55 hours, and `--max-age 48` leaves some room. For 72 hours, `--capacity` has to be over 129,600. Lean toward a larger ring rather than a lower limit, since even the first copy of a stale observation is turned away.

**The disk's speed.** With `--state`, each line waits for the disk before it goes to the pipeline, up to 100 at a time. So 5,000 reports a second need a disk that syncs within about 15 ms. A start reads the whole folder before it listens, which takes 0.1 s for the default ring, and up to 6 s after a crash with the default backlog full of the largest reports.

**The folder's size.** The state takes at most S = 100 × `--capacity` + 4,110 × (2 × `--backlog` + 1) bytes. The folder has a log of changes, which is rewritten once it has grown by 4 MiB, or has doubled if that's more. So the folder stays under 4 × S + 10 MB, plus twice what arrives during one rewrite, which takes some 7 s for each GB. With the defaults that's 3.4 GB at worst. With short reports and the pipeline up, it's about 11 MB. If you lower an option, the bound falls at the next rewrite. Leave that much room, since a start after a crash may have to rewrite the log.

## Limits
**Stations aren't authenticated.** The secret key stops a forger from getting a real report taken for a duplicate, but anyone who can reach the port can send a correction, so keep it on the stations' own network. A folder's key never changes, so begin a new folder if someone may have read it.

**The ring only knows what it holds.**
- The pipeline can be left with a value that was corrected, with no warning: by a late copy of an earlier correction, or by a copy of the original once the correction has been evicted.
- Once a report has been evicted, a copy is forwarded again unless it's stale. So an old correction that's resent gets through, even with `--max-age`.
- Reports from up to 24 hours ahead can crowd the others out of the ring for up to a day, even with `--max-age`.

**Reports can be lost on the way in.** A flood or a pause can overflow the socket, and on Linux the log then warns of it. So can a log on a terminal that has stopped, so log to a pipe or a file. Even a correction is dropped if the backlog has no room for it.

**Lines in transit can be lost for good,** even with `--state`, since the pipeline's program acknowledges nothing. They're never sent again, and their copies are still absorbed. When a connection breaks or the collector stops, the log counts those that the pipeline's machine hadn't acknowledged. It can't count those that the machine had and the pipeline hadn't read. If a proxy reads lines for over half a second and then throws them away, nothing even warns of it.

**A silent pipeline holds reports up.** A machine that has vanished looks much like a pipeline that has stopped reading. So for either, once it has acknowledged nothing for 2 seconds while a line is in transit, the collector warns `the pipeline isn't acknowledging reports`. It does that once for each silence, even during a shutdown. It finishes the line that it's writing, and the rest wait until the machine acknowledges another byte or the connection ends.
- If the machine has gone, the lines in transit are lost. They're at most the system's send buffer, or 4 MB by Linux's defaults.
- The collector never gives a connection up. By its defaults Linux does after about 15 minutes (`net.ipv4.tcp_retries2`), or up to 30 if the pipeline had stalled first. Its tries come up to 2 minutes apart, so a machine that's back may go unnoticed for that long. With `--state`, you can restart the collector to get a new connection sooner.

**A crash can lose reports.** That's a kill, a power cut or a failure to save. With `--state`, only these may be missing afterward:
- The reports taken in the last second that the pipeline never got, or for longer if the disk had stalled or failed. They're forgotten altogether, so their next copies are forwarded.
- The lines in transit, and at most 100 that were next for an open connection. They stay in the ring, so their copies are absorbed.

That assumes a disk that keeps what it has synced. After a crash, a saved log that has lost its end, as in an unfinished copy, isn't always refused as damaged. Reports may then be lost or sent twice.

## What's proved
Of each datagram:
- It's accepted exactly when it's a report as described above, with the fields that it spells, and it can't make the parser panic. src/protocol.stet has the definition, and takes RFC 3339's from Stet's library.
- A malformed one is never forwarded. A report is offered to the backlog unless the ring holds it, or it's an original whose correction the ring holds, or it's stale. It's offered once, as the station wrote it, as one line and as the kind that it's marked as.
- It's turned away as stale exactly when it's an original that's older than the limit, and that the ring wouldn't absorb. No report from the last hour, or from ahead of the clock, ever is.
- It's counted once, under what became of it. Each but a forwarded original has a line passed to the log, which is a warning for a stale one.

Of the ring:
- It holds a report once the backlog has taken it, and is otherwise unchanged. A correction replaces all that it held for that station and time.
- It never exceeds its capacity. Apart from that replacement, an entry leaves only when the ring is full, and only if it has the oldest observation time. One that's made smaller keeps its latest entries.
- If the backlog takes a report, a copy that comes next isn't forwarded. If it takes a correction, nor is its original. A new collector's second report is never absorbed if its station or time differs from the first's.
- A fingerprint is the SipHash of the time, the station and the content, whose input differs whenever they do. A new key is 16 random bytes, and no datagram changes it.

Of the backlog:
- It takes just what `--backlog` describes, given its limit, and originals alone never crowd out a correction. Reports leave it in the order in which they were taken.
- No line is begun on a connection that its latest check found silent. That the check is right is only tested.
- The compiler also checks that a new report can only enter it through those rules, that only its delivery writes to the pipeline, and that nothing is sent to a station.

With `--state`, a line is *cleared* once the disk has a note that a restart mustn't send it:
- A report is queued for saving exactly when the backlog takes it.
- Only cleared lines are written, at most 100 are cleared at a time, and only a confirmed save clears more. A save that directly follows the end of a connection clears none. Once a line may be written, no save takes it back unless the delivery gives it up.
- When saved changes are read back, waiting lines keep their order, and only those that were sent or still cleared are left out. The backlog takes them all back unless they exceed its limits, and the `--backlog` that's then worked out is the smallest that fits.

If a read of the UDP socket fails, an error is passed to the log, and the stop doesn't count as clean.

These proofs begin when the collector is handed a datagram and the time, and end when a line leaves the backlog or is handed to the log. Those about `--state` each cover one step. The ring knows a report by its kind, station, time and fingerprint, so two different reports for one station and time have a 1 in 2^64 chance of being confused, if SipHash is as good as it's thought to be.

## What's only tested
The tests in src/ use a simulated network, disk and clock. They cover these:
- Every datagram is handed over, even one that's still in the socket at SIGTERM, and the options are used.
- The pipeline gets each line once and in order, or the loss is counted or warned of, though it's down, stalls, closes, resets or is behind a proxy that hangs up.
- A silent pipeline is noticed at the right time, and the delivery gives no line up while it's writing it.
- No original is forwarded twice if `--max-age` is chosen as above.
- The log's lines, the reasons for a malformed datagram and the exit codes are right. The lines about datagrams match a plain model that has no key, so they show neither the key nor a fingerprint.
- SIGHUP, a failed socket and datagrams lost at the socket are handled as NOTES.md says.
- With `--state`, a stop changes nothing that's decided or sent, and each folder keeps a key of its own. Kills, power cuts and disk faults repeat no line and lose no more than is said above. Bad folders are refused, and the files are made private.

The scripts in test/ run the built program on real sockets and a real disk. They send it 120,000 reports three times each, the largest datagrams, a full default backlog and three days of 300 stations. They also pause it, kill it, measure its folder, block or close its log, and stall or silence its pipeline.

slow/slow_machine.stet runs it on a slow machine whose pipeline keeps hanging up. That needs strace, and is run by hand as its first lines say. The rate of 5,000 reports a second was measured by hand.

NOTES.md has the rules that must always hold, and the finer ones that this page leaves out.
