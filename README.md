# Weather Report Deduplicator

A UDP collector for weather stations that send each report several times. It forwards each distinct report once to an ingest pipeline over TCP, lets a correction replace its original, and logs what it absorbed. NOTES.md has its rules, and the open questions about them.

## Running it
Build it with `stet build`, which writes tmp/main. Then, in bash:

```bash
# A stand-in for the pipeline, which prints what it gets.
python3 -c 'import socket; print(socket.create_server(("127.0.0.1", 9001)).accept()[0].makefile().read())' &
tmp/main --listen 127.0.0.1:9000 --forward 127.0.0.1:9001 &
sleep 1

send() { echo "$1" > /dev/udp/127.0.0.1/9000; }
send 'OBS EGLL 2027-01-07T07:50:00Z temp=7.5'  # forwarded
send 'OBS EGLL 2027-01-07T07:50:00Z temp=7.5'  # absorbed as a duplicate
send 'COR EGLL 2027-01-07T07:50:00Z temp=5.7'  # forwarded, and replaces the original
send 'OBS EGLL 2027-01-07T07:50:00Z temp=7.5'  # absorbed, since it has been corrected
send 'static'                                  # counted as malformed
sleep 1; kill $!; wait
```

`--capacity` is how many reports the ring remembers, at about 100 bytes each. `--backlog` is how many may wait while the pipeline is slow or down. Both are 100,000 by default. The log goes to standard error, and ends with the totals.

## Reports
Each datagram is one line of UTF-8, of at most 4,096 bytes, with no control characters but an optional line ending. It has four fields, with one space between them:

| Field | What it is |
|-|-|
| kind | `OBS`, or `COR` for a correction |
| station | 1 to 64 ASCII letters, digits, `-`, `_` or `.` |
| time | the observation time in RFC 3339, at most 24 hours ahead |
| content | the rest of the line, which isn't interpreted but can't be blank |

The pipeline gets each forwarded report as the station wrote it, in order, followed by LF. It has to keep its side of the connection open, and discard a last line that has no LF.

Stations get no replies and aren't authenticated. The secret key stops a forger from getting a real report taken for a duplicate, but anyone who can reach the port can send a correction, so keep it on the stations' own network.

## What's proved
For every datagram, and every state of the ring:
- A report is offered to the pipeline's backlog exactly when the ring holds neither that report nor, if it's an original, a correction for its station and time. It's offered once, as the station wrote it, and as a single line.
- If the backlog takes it, the ring then holds it. Otherwise the ring is unchanged.
- A correction replaces all that the ring held for its station and time.
- The ring never exceeds its capacity. Apart from that replacement, an entry leaves only when the ring is full and no entry has an older observation time.
- A datagram that the parser refuses is counted, passed to the log, and never forwarded.
- No datagram makes the parser panic.

In those, "that report" means one with the same kind, station, time and fingerprint. Two different reports for one station and time have a 1 in 2^64 chance of the same fingerprint.

## What's only tested
- Which datagrams are malformed, how the fields are read, and what goes into a fingerprint.
- The other totals, and the log's wording. The collector's decisions and totals are compared with a plain model.
- Delivery from the backlog: to a pipeline that's down, stalls, closes or resets, and at shutdown.
- The built program on real sockets, with 120,000 reports sent three times each, and the largest datagrams.
