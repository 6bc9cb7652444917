# Reviews

## 2027-01-08, at fb1fd18

**No bug was found.** All of this was tried on the built server:

- 16,000 random steps on 40 stations, against a model written for this review, with its own geometry: bookings, searches, hand-overs, zones, corrections and cancellations. Many trees were near north, opposite each other or at the mast. Every answer agreed.
- Odd names, numbers, times, fields and cursors, and a visit's first minute by the real clock.
- Strangers, other researchers, a shut-out account, old tokens, and repeats under the same `idempotency-key`.
- Callers racing for one time, for a tree's last cuttings, and to hand a visit over while a zone is confirmed.
- A kill during bookings, which lost none that was acknowledged. Also a second server on the same data, data behind a link, data files cut short, and data saved by the build at 20643e6.
- 1,000 daily, year-long zones; 10,000 visits of 30 trees; and 7,000 such visits with the longest names, all in one zone's way. Each search or zone request that was timed took under 0.4 s.

### Gaps for the owner to decide

README.md or NOTES.md names each of these but the last. Each was tried, and could hurt a user.

1. **A name that only looks the same gets around a tree's protection.** With `nest` set aside, the manager PUTs that name with a zero-width space in it, at the same position and not set aside. That adds a tree, and a cutting from it gets 201. A doubled or no-break space inside a name also adds a record. The only warning is `added`. A `Nest` that the old build saved beside `nest` can still be cut too. Should such names, or a second tree at one position, be refused?
2. **Back-to-back visits can't be handed over.** `birds` (120 minutes of quiet before, and 15 after) watches `nest` for two hours running, as two visits. Handing either to a colleague's study gets 409 `conflict`, because of the other. So when its researcher falls ill, one still has to be canceled and booked again, which the ticket meant to avoid. This is the open question in NOTES.md.
3. **A correction can reveal a disturbance that's still to come, and nobody is told.** One study has visited `palm`, and needs 5,000 minutes of quiet afterward. Another has just begun ten hours in `oak`. Correcting `oak` to under a meter from `palm` gets a plain 200, since both visits have begun. Should the reply name the clash?
4. **On a very full calendar, records can't be corrected.** One study keeps 990 trees quiet, with 90 days on each side of its visits, and others book 4,000 visits of 30 other trees in that time. A harmless correction of the crane, of their activity or of one tree's position then gets 422. README.md's example is the crane at 5,000 visits, but the activity failed from 3,500. Setting a tree aside without moving it still works.
5. **Setting the clock back reopens the past.** In a simulation, a tree was set aside once its sampling visit was over, and the clock went back three hours. The researcher could then cancel that visit, which erases the record of the sampling.
6. **After a crash, a data file that's cut short is accepted.** With 100 visits booked, the server was killed and data/state.1 was cut in half, as by a bad copy. It started with 33 visits, and logged only that it had removed an incomplete line. After a clean stop, the same cut keeps it from starting. That's the store's way of starting, but README.md says nothing of backups.

## 2027-01-08, at ff35d45

**Two bugs were found.** This review looked where the last one didn't, on the built server unless it says otherwise:

- Calendars on which 20 or 40 studies share the trees, and 3,000 cutting visits in one season, each of 30 trees with the longest names.
- Odd account names and passwords, a second manager, and restarts with other `MANAGER_` settings.
- Names with a URL's punctuation, and paging during cancellations, hand-overs and a restart.
- A data file that can't grow, and a data file or folder that's replaced or removed while in use. Writes were refused, with 507 or 503.
- Data carried from the build at 24b8940 through ce55148 to this one, and back. The oldest refused to start, since it would drop a zone.
- The years 1970 and 9000, README.md's example, and retries a day later (in a simulation).

### Bugs

1. **On a busy calendar, no new tree or activity can be recorded.**
   - **Input:** The crane and `watch` are as in TICKET.md. There are 600 trees, `t0` to `t599`, with tree n at bearing 137.5 × n mod 360, and 10 + (n mod 40) meters out. Each of 40 confirmed studies needs 15 minutes of quiet on each side. From 2040-01-01, each day has eight 60-minute visits to `watch`, 90 minutes apart from 00:00. Visit i, counting from 0, belongs to study i mod 40, and has the ten trees from 10 × floor(i / 40) mod 600 on. Book 5,840, which is two years, and only 146 for each study. Then send `PUT /trees/kapok` with `{"bearing":5,"distance":5,"set_aside":true,"cuttings_per_season":0}`, or `PUT /activities/listen` with `{"takes":"nothing","reach":3,"linger_minutes":0}`.
   - **Right answer:** 200 with `added` true. No visit or zone names a new record, so it can't make any of them break a rule. README.md warns of 422 only for a correction (gap 4 above), and its cure for a wrong activity depends on adding one.
   - **What it did:** 422 `over_cpu` after a second, saying "nothing was saved, so ask for less at once". So did five tries out of five after a restart. The limit depends on the machine: here it began at about 4,000 visits, or 4,500 with trees drawn at random. With 990 trees and 30 in a visit, it came and went from 2,500. The same 5,840 visits with no `quiet` gave 200 in 0.08 s.
   - Real corrections fail sooner on these calendars than README.md suggests. It gives under 0.1 s for 2,000 visits of 30 trees, and 0.2 s for 20,000 of one tree. A harmless correction of the crane got 422 with 2,000 visits of 30 trees (40 studies, 990 trees), and with 8,000 of one tree (20 studies, 990 trees).
2. **A write that's repeated a day later under the same `idempotency-key` is done again, and can lift a tree's protection.** This was seen in a simulation of the unchanged server.
   - **Input:** The manager corrects the position of `fig`, with `set_aside` false and the key `k1`, and then sets `fig` aside. The first request is sent again 25 hours later, with the same key, as by a client that lost the reply and was then offline.
   - **Right answer:** The first reply, with `fig` still set aside. README.md says that a saved write "isn't done again if it's repeated with the same `idempotency-key` header", and neither it nor NOTES.md gives a time limit.
   - **What it did:** `fig` was no longer set aside, and a visit that samples it got 201. In the same way, a repeated `POST /studies` added a second study, and a repeated booking got 409 in place of its 201. After 23 hours, all three were still right.

### Gaps for the owner to decide

Each was tried, and could hurt a user. They're numbered on from the last review's.

7. **A manager can never be shut out.** Restarting with a new `MANAGER_NAME` adds a second manager, who gets 403 `outranked` for shutting the first out or setting their password. A new `MANAGER_PASSWORD` changes nothing. So one who has left, or whoever has taken over their account, can still lift a tree's protection and cancel anyone's visit.
8. **Moving the crane's parking place forgets a swing that really happened.** With swings lingering 600 minutes, a visit went from 340 to `palm`, over `nest`, and ended. `birds` got 409 for watching `nest` three hours later. Once the parking bearing was changed to 50, it got 201. NOTES.md says that corrections apply to booked visits, but a real move can't be told from a correction.
9. **A visit that has begun can't be ended early.** A researcher booked seven days from the next minute. Once that had begun, the manager got 409 `has_begun` for canceling it, even after shutting them out, and another study was offered no time that week.
10. **A name can't have a slash.** A season `2039/40` or a tree `12/3` gets 400 `odd_path`, though the slash is encoded. README.md doesn't say so.
