# Reviews

## 2027-01-07, at 239c47d
**No bug found.** The gaps below are all named in README.md or NOTES.md, but each can hurt a user.

### What was tried
All of it was on the built program, with real sockets. No power was cut, and the clock wasn't moved.
- 45 odd datagrams, before and after a restart: empty, 4,096, 4,097 and 65,507 bytes, the year 0, leap seconds, offsets, either side of 24 hours ahead, and a report inside a report. Also bad and extreme options.
- 36,000 reports with many tied times, over 60 runs that changed `--capacity` and `--max-age` on a saved folder. The pipeline's lines and the totals matched a separate model.
- Three days of 300 stations with `--max-age 48`, all resent after a restart. Nothing was repeated.
- 40 kills, SIGTERMs and SIGINTs while busy. No line was repeated, and no original followed its correction. Also a SIGTERM with the socket full.
- A folder that's behind a link, in use, or moved or removed while in use. Its log removed, cut short, zeroed or with a bit flipped, after a stop and after a kill. Syncs that fail, or take 6 to 35 seconds.
- A pipeline that's down, stalled, slow, restarted or always replying, and a second collector on the same port.
- 200,001 waiting reports of the largest size, and then a kill. They took 900 MB, and were all delivered within 9 seconds of the next start.

### Gaps for the owner to decide
Worst first. Times are left out of the reports, and are the same for each station.

1. **Reports can be lost for good between the collector and the pipeline, even with `--state`.** They stay in the ring, so the stations' copies are absorbed. Each case sent 5,000 reports of 230 bytes, and later all of them again. Is that better than a repeat, or can the pipeline acknowledge lines?
   - A proxy read for 3 seconds and hung up, as if the pipeline behind it were down. None arrived. Nothing warned of the loss, and the exit code was 0.
   - The pipeline stalled, and then closed. 1,653 never arrived. The log's error counted 1,163 of them.
   - The pipeline stalled, and the collector was restarted by SIGTERM. 1,163 never arrived. They were logged as unsent, and the exit code was 1. With a kill in place of SIGTERM, 85 were lost.
2. **The pipeline can be left with a value that the station has corrected.** Nothing warns of it.
   - Send `COR A 1`, `COR A 2` and a late copy of `COR A 1`. All three are forwarded, so the pipeline ends with 1. Can stations number their corrections?
   - Fill the default ring with recent reports. Send `OBS A 7.5` and `COR A 5.7`, both 2 hours old, then any new report, and then a copy of `OBS A 7.5`. The pipeline ends with 7.5, since the correction was the oldest entry. `--max-age 1` prevents that.
3. **`--max-age` doesn't stop old corrections**, which is NOTES.md's open question. With `--max-age 1 --capacity 2`, three corrections that were 2 hours old, sent three times over, gave the pipeline 7 lines. A logger that resends an evicted `COR A 1` and loses its link before `COR A 2` also puts the wrong value back. Turning them away would stop both, but would also turn away the first copy of a late correction.
4. **After a crash, a log that has been cut short isn't refused as damaged.** 2,000 reports were delivered, the collector was killed, and state.0 was cut to half of its data, as by an unfinished copy. The next start logged that it had removed 6,367 bytes and that the last run didn't stop cleanly. It then sent 927 reports again, though they were in its ring. With the pipeline down, the same cut lost 1,046 of 2,001 waiting reports. After a clean stop, such a log is refused. README.md assumes a disk that keeps what it has synced, but NOTES.md says only that a damaged folder is refused.
5. **A correction can be dropped**, though SPEC.md says "always". With `--backlog 1` and the pipeline down, send `OBS A`, `COR B`, `COR C` and `COR A`. The last is dropped and counted, and the pipeline keeps A's original unless a later copy finds room.
6. **Reports from ahead of the clock can crowd out the rest**, even with `--max-age`. With `--capacity 100`, after 100 reports from 22 hours ahead, two stations' alternating copies were all forwarded. Anyone who can reach the port can do that.
7. **Datagrams can be lost at the socket, uncounted.** A flood of 300,000 in 2 seconds lost 2,206 there. A log on a terminal that had stopped lost all three copies of 51 reports in 5,000.

## 2027-01-07, at 83cecfb
**One bug found.** This review looked where the one above didn't.

### Bug: with `--state`, a reconnection on a slow machine can panic, and a report is then sent twice
**Input.** Run the collector with a new folder, and with its syncs and socket reads delayed. No call fails.

```bash
strace -f --seccomp-bpf -o /dev/null -e trace=fdatasync,recvfrom \
  -e inject=fdatasync:delay_exit=700ms -e inject=recvfrom:delay_exit=25ms \
  tmp/main --listen 127.0.0.1:9000 --forward 127.0.0.1:9001 --state FOLDER
```

Send 200 different short originals at once, and then about 10 more a second, at random intervals. On each connection, the pipeline writes `hello` and an LF, waits for data, reads for a random time of up to 0.2 seconds, and closes. Once the collector has exited, start it on that folder without the delays, and with a pipeline that only reads.

**The right answer.** The collector reconnects and goes on, since NOTES.md says that a slow disk only holds reports up, and that whatever the pipeline sends is ignored. Even after a crash, the pipeline gets nothing again that's in the ring (SPEC.md, and rules 1 and 9).

**What it did.** Just after writing the first line on a new connection, it stopped with `Panic at src/journal.stet:105 "only a cleared line is sent"`, exit code 101 and no totals. The next start sent that line again, though it was in the ring. In one run, the pipeline's last line before the panic and its first after were both station S9's.

**How often.** 8 runs of 8 did both within 17 seconds, with 24 collectors running at once. With syncs of 750 or 800 ms, 3 of 16 did within 90 seconds. It depends on timing, so expect it to be rare in use. I didn't see it without the `hello`, nor in about 1,200 reconnections with only the disk held up.

### What else was tried
All of it was on the built program, with real sockets. No power was cut.
- The collector's clock moved while it ran: 2 hours ahead, days back, and to 1970. Reports were judged by the moved clock, and retries and the shutdown weren't upset.
- A pipeline that was down, stalled or idle for 18 minutes, which lost nothing. One that vanished silently, as below.
- 24 SIGTERMs with a pipeline that read in fits. No line was repeated or garbled, and no more were lost than were logged as unsent.
- A disk that filled up, by a limit on file size, and rewrites of the log that failed for lack of space or at the sync. After a restart and a resend, each report had arrived once.
- Folders saved by the build from before `--max-age`, after a stop and a kill. A folder inside another, one copied while in use, odd paths, and other people's files with the log's names, which were left intact.
- A ring of 2,000,000, signals during its restore, and a 40-second SIGSTOP. A correction of 100,000 originals, and a backlog of 80,000 that drained while 5,000 reports a second arrived.
- IPv6, host names, few file descriptors, closed or full outputs, and reports that imitate the log's own lines.

### More gaps for the owner to decide
Worst first.

1. **If the pipeline's machine vanishes silently, the reports of the next 15 minutes are lost**, even with `--state` and an empty backlog. README.md calls these lines in transit, but they include reports that arrive long after the pipeline has gone. I dropped its packets with a socket filter, and sent a report every 2 seconds, three times each. Later copies were all absorbed. Should the collector give up sooner on a connection that acknowledges nothing?
   - The old connection never answered again. Nothing was logged for 938 seconds, and 469 reports were lost, which the error then counted. That was so even when the address took new connections throughout, as after a failover.
   - The machine came back after 60 seconds, as from a reboot. 54 reports were lost, and 24 of those had arrived after it was back.
2. **SIGHUP, or a Ctrl-C during the shutdown, ends the collector at once.** Without `--state`, the waiting reports are lost, with no totals and no count of them. With it, that counts as a crash. Closing the terminal sends SIGHUP, and so do many scripts that rotate logs. Neither README.md nor NOTES.md mentions it.
3. **A folder that's restored with looser permissions keeps them.** I copied one so that its files had mode 644. The collector went on saving reports there, beside its key, with no warning, though NOTES.md says that only its user can read what's saved.
4. **If standard output is closed or is a full device, a clean stop exits with 101.** The reports and the totals are right. That looks like the runtime's own rule, but a supervisor would take it for a crash.
