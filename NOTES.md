# Notes

## Open questions about the spec
None.

## Rules that must always hold
1. Nobody's visit disturbs my confirmed study's quiet period, by its work or by the crane's swing, whichever of us is first on the calendar and whichever booked first.
2. A swing across north is checked like any other.
3. A tree that's set aside for comparison is never sampled.
4. The cuttings booked on a tree never exceed its count for the season.
5. The crane is never promised to two visits at once.
6. A time that I'm offered can be booked, until someone else books, a zone is confirmed or my quota is full, and no time that could be booked is kept from me. A zone rules out no start that wouldn't disturb it.
7. Only I or the manager can cancel my visit, and only the manager can change the station's records.
8. No visit is ever booked with a retired activity, and a retired activity never comes back.
9. A tree or a study that a visit or a zone names is never removed.
10. `studies_in_the_way` names exactly the studies in conflict with my visit, each with exactly the trees concerned.
11. No other study's visit disturbs the quiet that's to come in my confirmed zone, whichever was asked for first, and whatever is corrected later.
12. Only the manager confirms a zone, and only I or the manager can propose or remove mine.
13. A hand-over never moves or loses a visit, and never changes the cuttings booked on a tree.
14. Only the manager, or a researcher who has both studies, can hand a visit over.
15. A visit that has begun stays with its study.
16. No tree, activity or season is added under a name that matches one on record, once invisible characters are left out, each run of white space is one space, and case, spaces at the ends and the encoding of accents are ignored.
17. Nobody shuts out a manager or sets their password for them, except a manager who was added later.
18. A visit's minutes change only when its researcher or the manager ends it. That never lengthens it, takes away time that has passed, or gives cuttings back.

## Other rules
- A study's quiet period lies around each of its visits, from as long before it until as long after it as the study asked. Quiet on fixed dates, without a visit, takes a quiet zone.
- The manager confirms studies. Until then a study can't book or propose a zone, so it has no quiet periods.
- The manager records the seasons, and nothing can be cut outside one.
- The crane leaves its parking bearing, goes to the trees in the order asked for, and parks again, each time by the shorter way.
- A confirmed study can't be closed, though one with no visits or zones can be withdrawn. The manager cancels its visits, or shuts its researcher out.
- Every tree of a visit, and every swing, counts as disturbed from the visit's start until its end plus the lingering time. A visit's minutes include the swings.
- The quiet around a visit covers only that visit's trees. A study's own visits never count as disturbing it or its zones, but those of the same researcher's other studies do.
- A tree exactly at the edge of a reach is disturbed. A disturbance may end at the minute that a quiet period begins, and a visit may begin at the minute that another ends.
- A swing between opposite bearings counts as going both ways. The jib is taken to be long enough to pass over every tree, and to disturb nothing while it's parked.
- The crane can be booked at any hour, from the next minute on. Nothing can be booked until the manager has recorded the crane.
- A visit names each tree once, and takes the same number of cuttings from each.
- A visit that cuts lies wholly inside one season, and seasons don't overlap. All studies share a tree's count, and canceling a visit gives its cuttings back.
- A tree that's set aside can still be watched, or disturbed. The manager can set aside a tree that was sampled in the past, but not while a visit that samples it is booked or under way, and can lift the protection.
- A tree's count can't go below what's booked in a season that isn't over. A season's dates can change as long as it still holds its cuttings, and one that's over can't be reopened if they're above a tree's present count.
- Corrections apply to visits that are already booked. A clash between two visits that have both begun doesn't hold one up. A visit that would disturb a confirmed zone does, even if it has begun or ended.
- What an activity takes can't change while any visit has it. Activities are never removed, and no record is renamed. A request has to spell a name exactly as it was recorded, even to retire an activity or remove a tree.
- A retired activity's visits stay as they are: they disturb, keep their quiet, count their cuttings and can be ended. It can be corrected like any other, and its name stays taken.
- A booking or a search with a retired activity gets 400 if it's malformed, names something unknown or has the wrong `cuttings_per_tree`. Otherwise it gets 409 `retired`, before any other refusal.
- Retiring again lists the visits that haven't begun afresh, unless it's a retry under the same `idempotency-key`, which gets the first reply like any other write.
- A PUT of a tree, an activity or a season says `added` just when the name was new. Typos aren't guessed at.
- If a new name matches several twins that an earlier version saved, `recorded_as` is the first with the same spacing and invisible characters, or else the first in its list.
- A past visit keeps its trees on record for good, but a canceled one doesn't. A removed tree's name is free again, in any spelling.
- `studies_in_the_way` is drawn from all the conflicts, is never cut short, and includes my own study. Where another study would disturb mine, its entry has my trees, as the conflict does.
- A study's name and quiet can't be edited: propose another. A visit can be handed to another study before it begins, or ended once it has. To change anything else about it, cancel it and book again.
- A hand-over is refused in this order: 400 if it's malformed, 404, 400 `unknown`, 403, and then 409 for `has_begun`, `retired`, `not_confirmed`, the quota and lastly `conflict`. Naming the visit's own study goes through all but the last, and then gets 200 and changes nothing.
- Two visits of one study that would disturb each other if they were in different studies can't be handed over one at a time: one has to be canceled and booked again.
- Managers that an earlier version added all rank the same, so none of them can shut out another. Any that's added now can.
- A researcher who is shut out keeps their studies, visits and zones until the manager cancels or removes them.
- A zone's trees need quiet for its `minutes` from its `start`, and again every 24 hours, `days` times in all. Only what's still to come, from the next minute on, ever counts, even in the starts that a conflict gives.
- A zone protects nothing until the manager confirms it, which is refused while any visit disturbs it. It doesn't hold the crane or disturb anything, and its study needn't have `quiet`.
- A proposal is refused in a booking's order: 400, 409 `not_confirmed`, 403, and then 409 `is_over` and the quota. It doesn't need the crane to be recorded.
- A zone can't be edited, and stays until it's removed. Confirmed or not, and even once it's over, it counts toward its study's 100 and keeps its trees and its study on record.
- Confirming a zone that has ended since it was proposed gets 200, and protects nothing.
- `stranded` has one conflict for each visit, zone and cause, however many repeats are disturbed, since those would all read the same.
