# Reviews

## 2027-01-08, at fb1fd18

**No bug was found.** All of this was tried on the built server:

- 16,000 random steps on 40 stations, against a model written for this review, with its own geometry: bookings, searches, hand-overs, zones, corrections and cancellations. Many trees were near north, opposite each other or at the mast. Every answer agreed.
- Odd names, numbers, times, fields and cursors, and a visit's first minute by the real clock.
- Strangers, other researchers, a shut-out account, old tokens, and repeats under the same `idempotency-key`.
- Callers racing for one time, for a tree's last cuttings, and to hand a visit over while a zone is confirmed.
- A kill during bookings, which lost none that was acknowledged. Also a second server on the same data, data behind a link, data files cut short, and data saved by the build at 20643e6.
- 1,000 daily, year-long zones; 10,000 visits of 30 trees; and 7,000 such visits with the longest names, all in one zone's way. Each search or zone request that was timed took under 0.4 s.

### Gaps for the owner to decide

README.md or NOTES.md names each of these but the last. Each was tried, and could hurt a user.

1. **A name that only looks the same gets around a tree's protection.** With `nest` set aside, the manager PUTs that name with a zero-width space in it, at the same position and not set aside. That adds a tree, and a cutting from it gets 201. A doubled or no-break space inside a name also adds a record. The only warning is `added`. A `Nest` that the old build saved beside `nest` can still be cut too. Should such names, or a second tree at one position, be refused?
2. **Back-to-back visits can't be handed over.** `birds` (120 minutes of quiet before, and 15 after) watches `nest` for two hours running, as two visits. Handing either to a colleague's study gets 409 `conflict`, because of the other. So when its researcher falls ill, one still has to be canceled and booked again, which the ticket meant to avoid. This is the open question in NOTES.md.
3. **A correction can reveal a disturbance that's still to come, and nobody is told.** One study has visited `palm`, and needs 5,000 minutes of quiet afterward. Another has just begun ten hours in `oak`. Correcting `oak` to under a meter from `palm` gets a plain 200, since both visits have begun. Should the reply name the clash?
4. **On a very full calendar, records can't be corrected.** One study keeps 990 trees quiet, with 90 days on each side of its visits, and others book 4,000 visits of 30 other trees in that time. A harmless correction of the crane, of their activity or of one tree's position then gets 422. README.md's example is the crane at 5,000 visits, but the activity failed from 3,500. Setting a tree aside without moving it still works.
5. **Setting the clock back reopens the past.** In a simulation, a tree was set aside once its sampling visit was over, and the clock went back three hours. The researcher could then cancel that visit, which erases the record of the sampling.
6. **After a crash, a data file that's cut short is accepted.** With 100 visits booked, the server was killed and data/state.1 was cut in half, as by a bad copy. It started with 33 visits, and logged only that it had removed an incomplete line. After a clean stop, the same cut keeps it from starting. That's the store's way of starting, but README.md says nothing of backups.
