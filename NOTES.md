# Notes

## Open questions about the spec
- **What is a study's quiet period?** Here a study says how long its trees must be left alone before and after each of its visits, and the period runs from the one to the other. There are no quiet periods on fixed dates without a visit.
- **Who confirms a study?** Here the manager does, having seen how much quiet it asks for. Until then it can't book, so it has no quiet periods.
- **Which way does the crane swing?** Here it leaves its parking bearing, goes to the trees in the order asked for, and parks again, each time by the shorter way. If the driver does otherwise, the check doesn't cover it.
- **When are the seasons?** Here the manager records their dates. Nothing can be cut outside one.

## Rules that must always hold
1. Nobody's visit disturbs my confirmed study's quiet period, by its work or by the crane's swing, whichever of us is first on the calendar and whichever booked first.
2. A swing across north is checked like any other.
3. A tree that's set aside for comparison is never sampled.
4. The cuttings booked on a tree never exceed its count for the season.
5. The crane is never promised to two visits at once.
6. A time that I'm offered can be booked, and no time that could be booked is kept from me.
7. Only I or the manager can cancel my visit, and only the manager can change the station's records.
