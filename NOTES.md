# Notes

## Open questions about the spec
- **What is a study's quiet period?** Here a study says how long its trees must be left alone before and after each of its visits, and the period runs from the one to the other. There are no quiet periods on fixed dates without a visit.
- **Who confirms a study?** Here the manager does, having seen how much quiet it asks for. Until then it can't book, so it has no quiet periods.
- **Which way does the crane swing?** Here it leaves its parking bearing, goes to the trees in the order asked for, and parks again, each time by the shorter way. If the driver does otherwise, the check doesn't cover it.
- **When are the seasons?** Here the manager records their dates. Nothing can be cut outside one.
- **How is a wrongly recorded activity put right?** Here what it takes is fixed for good once one of its visits has begun, and it can't be removed. So pruning that was recorded as taking `nothing` can still be booked, uncounted and on trees that are set aside, and the manager can only cancel each visit. The alternative is to let the manager retire an activity.
- **Should adding a tree be a different request from correcting one?** Here both are a PUT that gets 200. Another spelling of a name is refused, but a typo or an invisible character adds a second tree, which can't be removed, and leaves the first as it was.
- **Can the manager stop a confirmed study?** Here, once it has made a visit, only by shutting its researcher out of everything. Until then it can book up to 1,000 visits ahead, each with its quiet. The alternative is to let the manager close a study.
- **Should a reply name every study that's in the way?** Here it lists the first 200 conflicts and counts the rest, so one busy study can hide another. The alternative is to add a list with one entry for each study.

## Rules that must always hold
1. Nobody's visit disturbs my confirmed study's quiet period, by its work or by the crane's swing, whichever of us is first on the calendar and whichever booked first.
2. A swing across north is checked like any other.
3. A tree that's set aside for comparison is never sampled.
4. The cuttings booked on a tree never exceed its count for the season.
5. The crane is never promised to two visits at once.
6. A time that I'm offered can be booked, until someone else books or my quota is full, and no time that could be booked is kept from me.
7. Only I or the manager can cancel my visit, and only the manager can change the station's records.

## Other rules
- Every tree of a visit, and every swing, counts as disturbed from the visit's start until its end plus the lingering time. A visit's minutes include the swings.
- A study's quiet covers only the trees that it visits. Its own visits never count as disturbing it, but those of the same researcher's other studies do.
- A tree exactly at the edge of a reach is disturbed. A disturbance may end at the minute that a quiet period begins, and a visit may begin at the minute that another ends.
- A swing between opposite bearings counts as going both ways. The jib is taken to be long enough to pass over every tree, and to disturb nothing while it's parked.
- The crane can be booked at any hour, from the next minute on. Nothing can be booked until the manager has recorded the crane.
- A visit names each tree once, and takes the same number of cuttings from each.
- A visit that cuts lies wholly inside one season, and seasons don't overlap. All studies share a tree's count, and canceling a visit gives its cuttings back.
- A tree that's set aside can still be watched, or disturbed. The manager can set aside a tree that was sampled in the past, but not while a visit that samples it is booked or under way, and can lift the protection.
- A tree's count can't go below what's booked in a season that isn't over. A season's dates can change as long as it still holds its cuttings, and one that's over can't be reopened if they're above a tree's present count.
- Corrections apply to visits that are already booked. A clash between two visits that have both begun doesn't hold one up.
- What an activity takes can't change while any visit has it. Trees and activities are never removed or renamed, and a request has to spell their names exactly as they were recorded.
- A study's name and quiet can't be edited: propose another. A visit can't be edited either: cancel it and book again.
- A researcher who is shut out keeps their studies and visits until the manager cancels them.
