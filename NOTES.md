# Notes

## Open questions
1. **Is a resent correction forwarded again?** The spec says both that a correction is always forwarded, and that a report identical to one in the ring never is. Stations send everything several times, so here an exact copy of the correction in the ring is absorbed. Every other correction is forwarded.
2. **What about a late copy of an earlier correction?** Once correction B has replaced correction A, another A can't be told from a station that corrects back to A. The spec says "always", so it's forwarded, and the pipeline ends up with A. Numbering the corrections would settle it.
3. **What about an original that arrives after its correction?** Forwarding it would undo the correction, so it's absorbed while the correction is in the ring, even if no copy of it was ever forwarded. The log has its text.
4. **What about a report from the far future?** It would never be the oldest, so a station with a broken clock would slowly fill the ring for good, and copies would get through. So a report that's over 24 hours ahead of the collector's clock counts as malformed. That clock has to be about right.

## Rules that must always hold
1. A report identical to one still in the ring is never forwarded twice.
2. A correction is always forwarded, unless it's a copy of the one in the ring, and it replaces the original there.
3. An original never undoes a correction that's still in the ring.
4. Any other report is forwarded. None is taken for a copy of another station's or another time's.
5. The ring never holds more entries than its capacity, and eviction always removes the entry with the oldest observation time.
6. A malformed datagram is counted and logged, and never forwarded.
