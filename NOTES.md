# Notes

## Open questions about the spec
None.

## Rules that must always hold
1. No other study's visit disturbs my confirmed study's quiet period, or the quiet that's to come in my confirmed zone, by its work or by the crane's swing, whichever of us is first on the calendar and whichever asked first. For a zone, that holds whatever is corrected later, even of a visit that has begun or ended.
2. A swing across north is checked like any other.
3. A tree that's set aside for comparison is never sampled.
4. The cuttings booked on a tree never exceed its count for the season.
5. The crane is never promised to two visits at once.
6. A time that I'm offered can be booked, until someone else books, a zone is confirmed or my quota is full, and no time that could be booked is kept from me. A zone rules out no start that wouldn't disturb it.
7. `studies_in_the_way` names exactly the studies in conflict with my visit, each with exactly the trees concerned.
8. Only I or the manager can cancel or end my visit, or propose or remove my zone. Only the manager, or a researcher who has both studies, can hand a visit over.
9. Only the manager changes the station's records or confirms a zone.
10. Nobody shuts out a manager or sets their password for them, except a manager who was added later.
11. A hand-over never moves or loses a visit, or changes the cuttings booked on a tree. A visit that has begun stays with its study.
12. A visit's minutes change only when it's ended. That never lengthens it, takes away time that has passed, or gives cuttings back.
13. No visit is ever booked with a retired activity, and a retired activity never comes back.
14. A tree or a study that a visit or a zone names is never removed.
15. No tree, activity or season is added under a name that matches one on record, once invisible characters (Unicode's default ignorable ones) are left out, each run of white space is one space, and case, spaces at the ends and the encoding of accents are ignored.

## Other rules

### What's disturbed
- The crane leaves its parking bearing, goes to the trees in the order asked for, and parks again, each time by the shorter way, or by both ways between opposite bearings. The jib is taken to be long enough to pass over every tree, and to disturb nothing while it's parked.
- Every tree of a visit, and every swing, counts as disturbed from the visit's start until its end plus the lingering time. A visit's minutes include the swings.
- A tree exactly at the edge of a reach is disturbed. A disturbance may end at the minute that a quiet period begins, and a visit may begin at the minute that another ends.
- A study's own visits never disturb it or its zones, but those of the same researcher's other studies do.

### Studies, visits and zones
- The crane can be booked at any hour, from the next minute on, once the manager has recorded it.
- A visit names each tree once, and takes the same number of cuttings from each. All studies share a tree's count, and canceling a visit gives its cuttings back.
- A study can't be renamed or closed. A researcher who is shut out keeps their studies, visits and zones until the manager cancels or removes them.
- A zone needs neither a study with `quiet` nor a recorded crane. Only its quiet from the next minute on counts, even in the starts that a conflict gives.
- A zone stays until it's removed, and counts toward its study's quota even if it's unconfirmed or over. Confirming one that's over gets 200.

### Records
- A tree that's set aside can still be watched or disturbed. The manager can set aside one that was sampled in the past, and can lift the protection.
- A tree's count can go below what was cut in a season that's over, but that season then can't be reopened.
- Activities are never removed, and no record is renamed. A request has to spell a name exactly as it was recorded. A removed tree's name is free again, in any spelling.
- A retired activity shows `retired`, and can still be corrected. Its visits still disturb, keep their quiet, count their cuttings and can be ended. Retiring it again lists its visits to come afresh.

### The order of refusals
A malformed request gets 400 before any of these.
- A booking or a search gets 400 if it names something unknown or has the wrong `cuttings_per_tree`, and then 409 `retired` before any other refusal.
- A zone's proposal gets 400 `unknown`, 409 `not_confirmed` and 403, as a booking does, and then 409 for `is_over` (none of its quiet is to come) and the quota.
- A hand-over gets 404, 400 `unknown`, 403, and then 409 for `has_begun`, `retired`, `not_confirmed`, the quota and lastly `conflict`. Naming the visit's own study goes through all but the last, and then gets 200 and changes nothing.
- An ending gets 404, 403 and 409 `not_begun`. A visit that's over gets 200, unchanged.
- Removing a tree or a study gets 409 `has_visits` before 409 `has_zones`.

### Lists in replies
- Trees are in the order of `GET /trees` in `studies_in_the_way` and `visits_in_the_way`. That's by code point, so `Z` is before `a`. The studies are sorted by name in that way and then by id. The visits are earliest first, and none is left out.
- A search or a booking has a conflict for each cause and each repeat of a zone. These come after the others, in the order that the repeats end. `stranded` has just one for each visit, zone and cause.
- A cursor that can't be read gives the first page, and no error.

### Accounts and retries
- Each new manager's `role` is one higher than any before. Shutting out oneself or a later manager gets 403, and so does setting either's password as a manager.
- A caller who has used 3,000,000 idempotency keys in 30 days gets 429. Logging in and `PUT /me/password` ignore the key, but a repeat of the second is refused unless its `old_password` is right again.

### Data that an earlier version saved
- Records whose names match each other stay, and each is corrected by its exact name. If a new name matches several, `recorded_as` is the first with the same spacing and invisible characters, or else the first in its list.
- Managers who were added before they were ranked all rank the same, so none of them can shut out another.
- An idempotency key from before they were kept for 30 days lasts only a day.
