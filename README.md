# Canopy Crane Quiet Time

An HTTP service that books a rainforest research crane. It checks each visit, and the crane's swing on the way, against other studies' quiet periods and quiet zones. It answers with the times that would work, or with the trees and studies that are in the way. NOTES.md has the rules.

## Running it

    stet build
    MANAGER_NAME=manager MANAGER_PASSWORD='a long password' tmp/main

It listens on 127.0.0.1:8080 and keeps its data in data/. `HOST`, `PORT` and `DATA` change those, and `HOSTS` lists the names that it answers to. The two `MANAGER_` settings add the manager's account, once for each name.

To replace a manager, restart with a new `MANAGER_NAME` and `MANAGER_PASSWORD`. The new manager can shut out any earlier one, or set their password, just as for a researcher. Doing either to a later manager, or to oneself, gets 403. Each new manager's `role` is one higher, but otherwise all have the same powers, and "the manager" below means any of them.

**Copy the data only after a clean stop,** as by SIGTERM. Otherwise a file that's truncated can go unnoticed, and the server starts without the changes that were cut off.

## An example

In another shell, the manager records the station, and adds a researcher:

```sh
api() { curl -s -X "$1" "127.0.0.1:8080$2" -H "Authorization: Bearer $token" ${3:+--json "$3"}; echo; }
field() { sed "s/.*\"$1\":\"\([^\"]*\)\".*/\1/"; }
log_in() { curl -s 127.0.0.1:8080/login --json "{\"name\":\"$1\",\"password\":\"$2\"}" | field token; }

token=$(log_in manager 'a long password')
api PUT /crane '{"parking_bearing":340,"swing_reach":2,"swing_linger_minutes":10}'
api PUT /trees/nest '{"bearing":0,"distance":40,"set_aside":true,"cuttings_per_season":0}'
api PUT /trees/palm '{"bearing":60,"distance":35,"set_aside":false,"cuttings_per_season":20}'
api PUT /activities/watch '{"takes":"nothing","reach":3,"linger_minutes":0}'
api PUT /activities/cut '{"takes":"cuttings","reach":10,"linger_minutes":240}'
api PUT /seasons/wet '{"from":"2039-12-01T00:00:00-04:00","until":"2040-06-01T00:00:00-04:00"}'
api POST /researchers '{"name":"bo","password":"another long password"}'

# The manager has a study too, which needs two hours of quiet before each visit.
birds=$(api POST /studies '{"name":"birds","quiet":{"before_minutes":120,"after_minutes":15}}' | field id)
api POST /studies/$birds/confirm
api POST /visits '{"study":"'$birds'","activity":"watch","trees":["nest"],"minutes":60,"start":"2040-03-02T12:00:00Z"}'

# Bo proposes a study, and once it's confirmed, asks when he could cut leaves from the palm.
leaves=$(token=$(log_in bo 'another long password'); api POST /studies '{"name":"leaves"}' | field id)
api POST /studies/$leaves/confirm
token=$(log_in bo 'another long password')
trip='"study":"'$leaves'","activity":"cut","trees":["palm"],"minutes":60,"cuttings_per_tree":3'
api POST /workable-times '{'$trip',"from":"2040-03-02T08:00:00Z","until":"2040-03-02T18:00:00Z"}'
api POST /visits '{'$trip',"start":"2040-03-02T10:00:00Z"}'
api POST /visits '{'$trip',"start":"2040-03-02T13:15:00Z"}'
```

He's offered the starts from 08:00 to 08:50, and from 13:15 to 17:00. The one at 10:00 gets 409, because the crane would swing across north and over the nest:

```json
{"error":"conflict","message":"the visit can't be booked","conflicts":[
  {"reason":"would_disturb","cause":"swing","trees":["nest"],
   "study":{"id":"…","name":"birds","researcher":"manager"},"visit":"…",
   "first_start":"2040-03-02T08:51:00.000Z","last_start":"2040-03-02T13:14:00.000Z"}
],"conflict_count":1,"studies_in_the_way":[
  {"id":"…","name":"birds","researcher":"manager","conflict_count":1,"trees":["nest"]}
]}
```

## Routes

Everything but logging in and `GET /healthz` needs a token, and anyone who has one may read everything.

| Route | Who | What it does |
|-|-|-|
| `POST /login`, `POST /logout` | anyone | Gives a token for a `name` and `password`, or ends it |
| `PUT /me/password` | anyone | Takes `old_password` and `new_password` |
| `POST /researchers`, `DELETE /researchers/:name` | manager | Adds a researcher, or shuts out a researcher or an earlier manager |
| `PUT /researchers/:name/password` | manager | Sets their `password`, and lets them back in |
| `PUT /crane`, `/trees/:name`, `/activities/:name`, `/seasons/:name` | manager | Adds or corrects a record |
| `POST /activities/:name/retire` | manager | Stops an activity from being booked, for good |
| `DELETE /trees/:name` | manager | Removes a tree that no visit or zone names |
| `DELETE /seasons/:name` | manager | Removes a season that has no cuttings |
| `POST /studies` | anyone | Proposes a study. Without `quiet`, it doesn't mind being disturbed |
| `POST /studies/:id/confirm` | manager | Lets it book visits and propose zones |
| `DELETE /studies/:id` | its researcher or the manager | Withdraws a study that has no visits or zones |
| `POST /workable-times` | anyone | Finds the starts at which a visit would fit between `from` and `until` |
| `POST /visits`, `DELETE /visits/:id` | its researcher or the manager | Books a visit, or cancels one that hasn't begun |
| `POST /visits/:id/hand-over` | the researcher of both studies, or the manager | Gives a visit that hasn't begun to another `study` |
| `POST /visits/:id/end` | its researcher or the manager | Ends a visit that has begun, which frees the crane |
| `POST /quiet-zones`, `DELETE /quiet-zones/:id` | its researcher or the manager | Proposes a quiet zone, or removes one at any time |
| `POST /quiet-zones/:id/confirm` | manager | Puts it in force, unless a visit is in its way |
| `GET /crane`, `/studies/:id`, `/visits/:id`, `/quiet-zones/:id` | anyone | Shows one |
| `GET /trees`, `/activities`, `/seasons`, `/studies`, `/visits`, `/quiet-zones` | anyone | Lists `items`. Pass `next` back as `?cursor=`. A garbled cursor that can't be read gives the first page, and no error. `/visits` is in order of time, and takes `?from=`. Zones are in order of start |

- Bearings are degrees clockwise from north, and distances (from the mast) and reaches are meters, each to one decimal place. Times are RFC 3339, in whole minutes, and come back in UTC.
- An activity `takes` `nothing`, `samples` or `cuttings`. Only the last has `cuttings_per_tree`.
- A conflict's `reason` is `would_disturb` or `would_be_disturbed` (with a `cause` of `work` or `swing`), `crane_in_use`, `set_aside`, `too_many_cuttings`, `out_of_season` or `in_the_past`. It rules out the starts from `first_start` to `last_start`. A reply lists the first 200, and `conflict_count` counts them all.
- `studies_in_the_way` has an entry for every study that a conflict names, listed or not, even your own. It counts that study's conflicts, and has each tree that they name once, in the order of `GET /trees`: by code point, so `Z` is before `a`. Entries are sorted by name in that way, and then by id.
- A correction that would make booked visits break a rule gets 409, and lists up to 200 of their conflicts as `stranded`.
- **A new parking bearing applies to past swings too.** So if the crane has really moved, a swing that still lingers may be forgotten.
- **A name can't have a slash,** even an encoded one, if it's a tree's, an activity's or a season's. That gets 400 `odd_path`, so write `2039-40` and not `2039/40`.
- A new tree, activity or season gets 409 `other_spelling` if its name matches one on record, and `recorded_as` has the spelling to use. Names are compared without their invisible characters (Unicode's default ignorable ones), with any run of white space as one space, and ignoring case, spaces at their ends and how an accent is encoded. Twins that are already saved stay, and each is corrected by its exact name.
- The reply to a PUT of a tree, an activity or a season has `added`, which is true just when the name was new.
- **A typo in a name adds a record,** and leaves the one that you meant as it was. So does any other look-alike, such as a Cyrillic letter. If you meant a correction and `added` is true, send it again under the right name, and remove the stray tree or season, or retire the stray activity. Removing a tree gets 409 `has_visits` while any visit names it, so cancel those first. Once one has begun, the tree stays for good. Otherwise it gets 409 `has_zones` while any zone names it, and so does withdrawing a study.
- What an activity takes can't change while a visit has it. If it's wrong, retire the activity, and record the right one under a new name. The reply's `visits_to_come` has the ids of all its visits that haven't begun, earliest first. They stay booked until they're canceled. From then on its record has `retired` true, and a booking or a search with it gets 409 `retired`.
- For **30 days**, even across restarts and logins, a write that was saved isn't done again if it's repeated with the same `idempotency-key` header. It gets the first reply, or 409 `already_done` if it set a password or that reply was too large to keep, as with 50,000 `visits_to_come`. After that it's done again, and one that was refused is always tried afresh. A caller who has used 3,000,000 keys in 30 days gets 429.
- A key that an earlier version saved lasts only a day. Logging in and `PUT /me/password` ignore the key, but a repeat of the second is refused unless its `old_password` is right again.

### Handing a visit over

Send `{"study":"…"}`, and get 200 with the visit. Only its study changes, and with that its `quiet_period` and who can cancel it. Nobody can take its time or its cuttings meanwhile.

- After 400 for a malformed request, the refusals are, in order: 404, 400 `unknown`, 403, and 409 for `has_begun`, `retired`, `not_confirmed` and the new study's quota. Naming the study that it already has goes through those too, and then changes nothing.
- **A hand-over that would break someone's quiet gets 409 `conflict`,** after all of those, with `conflicts` and `studies_in_the_way` as for a booking. A study's own visits never disturb it, so a visit that leaves may disturb its old study's other visits or confirmed zones. And another study's visit may disturb the quiet that it gains.
- A refusal leaves the visit booked as it was.

### Ending a visit

Send no body, and get 200 with the visit. Its `minutes` are shortened so that it ends when the present minute does, and its lingering and its quiet afterward count from then. Nothing else changes, and **its cuttings stay counted.** A visit that's over gets 200, unchanged. The refusals are, in order: 404, 403, and 409 `not_begun`. A retired activity doesn't prevent it.

### Quiet zones

A zone keeps trees quiet with nobody in the basket. It doesn't hold the crane or disturb anything, so several studies can share a dawn. This asks for two hours on each of three days:

```json
{"study":"…","trees":["nest"],"start":"2040-03-01T09:00:00Z","minutes":120,"days":3}
```

- `days` is 1 to 366, and 1 if it's left out. `minutes` is 1 to 527,040, and under 1,440 if the zone repeats. Only the quiet from the next minute on counts, and a proposal with none gets 409 `is_over`.
- **A zone protects nothing until the manager confirms it.** That gets 409 `disturbed` while another study's visit disturbs it, even one that's over and still lingers.
- That refusal, and every reply that shows one zone, has `visits_in_the_way`: all such visits, earliest first, each with its `visit`, its `study` and the zone's `trees` that it disturbs, in the order of `GET /trees`.
- In a search or a booking, a confirmed zone is a `would_disturb` conflict for each cause and each repeat, with `zone` in place of `visit`. These come after the other conflicts, in the order that the repeats end.
- A correction that would make a visit disturb a confirmed zone gets 409, with such a conflict in `stranded`. If the visit has begun, the manager has to remove the zone, or wait until the two no longer meet.

### Limits

A visit has up to 30 trees and lasts up to 7 days. A disturbance lingers up to 90 days, and so may the quiet on each side of a visit. Distances go up to 1,000 m, and a search covers up to 366 days. A researcher has up to 1,000 studies, and a study up to 1,000 visits to come and 100 zones, each of up to 30 trees.

With 5,000 visits of 30 trees each in its way, a booking or a year's search took about 0.1 s. With 50,000 such visits on the calendar, retiring an activity or removing a tree took under 0.3 s.

Adding a record doesn't read the calendar, and took under 0.01 s with 200,000 visits. A correction reads every visit from 187 days ago on, and other writes wait for it. One that takes over 10 seconds gets 422 `over_cpu`, and one that needs over 256 MiB gets 413 `over_memory`, with nothing saved. This was the slowest of about 20 corrections, harmless or not, on each calendar:

| Calendar | Visits | Slowest correction |
|-|-:|-|
| 40 studies that need quiet share 600 trees, with eight visits of ten trees a day (slow/busy.stet) | 5,840 | 0.3 s |
| | 120,000 | 2.1 s |
| | 200,000 | 413 |
| One study keeps 990 trees quiet for 90 days, and visits of 30 other trees follow with no gap (slow/long_quiet.stet) | 4,033 | 0.1 s |
| | 40,033 | 1.1 s |
| | 80,033 | 413 |

Long names take more memory. With the longest, the second calendar could be corrected at 8,033 visits, and got 413 at 16,033. Setting a tree aside without moving it worked at every size in the table.

With 50 daily, year-long zones of 30 trees, and 2,000 visits of 30 trees, a year's search, a proposal, a confirmation and a correction each took under 0.3 s, even with the longest names.

A hand-over took under 0.5 s with 5,000 visits or 100 daily zones in its way, each of 30 trees with the longest names.

## What's proved

**Of every route,** including any that's added later (src/promises.stet and `State.rules`). A new station starts out with each of these true, and no change makes one false:

- No visit disturbs another study's quiet period, by its work or by the crane's swing, whichever is first. The exception is two visits that had both begun when a record was corrected, even if some of the quiet was still to come.
- No other study's visit disturbs the quiet that's to come in a confirmed zone, whichever was asked for first, and whatever is corrected later. That includes visits that have begun.
- No two visits have the crane at once.
- No visit that's to come or under way samples a tree that's set aside.
- A visit that cuts is wholly inside a season, and seasons don't overlap. In a season that isn't over, the cuttings booked on a tree add up to no more than its count.
- Every visit belongs to a confirmed study, and a study's quiet never changes.
- Only its researcher or the manager books or cancels a visit, or changes a study. Only the manager changes the records of the crane, trees, activities and seasons, or confirms a study.
- Only its researcher or the manager proposes or removes a zone. Only the manager confirms one, and nothing else about it ever changes.
- Every zone belongs to a confirmed study, and its study and trees stay on record while it does.
- Only the manager, or a researcher who has both studies, hands a visit over.
- A visit's minutes change only when its researcher or the manager ends it. That shortens it, to end when the present minute does. Nothing else about a visit but its study ever changes.
- A visit is only booked, handed over or canceled before it begins.
- No tree, activity or season is added under a name that matches one on record. Which names match is only tested.
- No visit is booked or handed over with a retired activity, and a retired activity never comes back.
- A tree that a visit names is never removed.

**Of the code that decides and explains:**

- A valid booking is made exactly when:
  - it's in the future, and the crane is free;
  - it disturbs no other study's quiet period or confirmed zone, and no other study's visit disturbs its own quiet;
  - it samples no tree that's set aside;
  - and any cuttings are inside a season, and fit in what's left of each tree's count.
- A valid search offers exactly the starts in its window that pass those same checks.
- Each conflict of a search or a booking is real at every start that it gives, and names exactly the trees concerned. A clash names the visit or the zone in the way, and its study. Every reason that rules out a start is found, and the first 200 conflicts are listed.
- The studies in the way are exactly those with a visit or a confirmed zone that clashes at a start that was asked about, each with exactly the trees concerned. Each counts all the conflicts that name it. Studies and trees come once each, in order.
- A valid hand-over to another study is made exactly when the visit, once it's that study's, would clash with no other visit and disturb no confirmed zone. Otherwise nothing changes, and just those clashes are found, with their trees. It never moves or loses a visit, or changes the cuttings booked on a tree.
- Ending a visit that has begun makes it end when the present minute does, unless it's over by then. It never changes the cuttings booked on a tree.
- An activity's visits to come are exactly those that haven't begun, earliest first.
- The visits found in a zone's way are exactly those that disturb it, each with exactly the trees that it disturbs. A zone is found to be over exactly when none of its quiet is to come.
- The checks before removing a tree or a study find a visit or a zone only if one really names it.
- A correction is refused with `stranded` only if it would make booked visits break a rule above. Each visit that's found really would break one, but there may be others.
- A season's dates are refused only if they'd break a rule above, and its removal only if it has cuttings.
- Turning the whole site by any angle doesn't change which trees a swing or work reaches, so north isn't special. A swing always reaches the trees under it, and work the tree that it's in.

**Where the proofs stop:**

- Deciding that a request is valid is only tested. That means checking its form, its caller, its names, its activity, its study and the quota, that the crane is recorded, and whether a visit has begun. So it isn't proved that a fair request gets through.
- Whether a tree is near enough to be disturbed is only tested, against plain coordinates, apart from the last point in the list above.
- They know a tree only by its name. If a typo, a look-alike letter or an earlier version's twin gives one tree two records, it can be set aside in one and sampled through the other, and each has its own count.
- They trust the store to keep its tables and indexes right, and sign-in to say who is calling.
- They go by the machine's clock. If that's set back past a correction, a visit or a season that had begun or ended counts again, and may break the corrected record.
- They don't look at rows that are already saved. An earlier version's were only checked as they were saved.

## What's checked or tested

The quotas on studies, visits and zones are checked at run time, before each change is saved (src/rules.stet). So are the rules above, apart from the one on spelling, as a second defense. It's only tested that those checks never refuse a fair change.

These are also only tested:

- **Requests:** reading and writing JSON; that a route passes on the study, trees, times and amounts that it was sent; and that it saves a correction, a retirement, a zone, a confirmation or a removal that isn't refused.
- **Refusals:** that a zone that's over is refused, and so is a search with a retired activity; and the order of a hand-over's or an ending's refusals.
- **Replies:** that they show what was saved or found. That covers the lists and their pages, a visit and its `quiet_period`, workable times, conflicts, studies, visits to come, visits in the way, stranded visits, and a reply's own `conflict_count` and `added`.
- **Order:** that of zones, of their conflicts, and of the visits and trees in their way; that a zone has just one conflict for each cause and repeat; and that `GET /trees` has the same order as `studies_in_the_way`.
- **The running service:** accounts, including who may shut out a manager; retries; requests that race; crashes and disk faults; and that new records, corrections, zones and hand-overs are quick enough on a full calendar.

Searches, bookings, hand-overs, zones, corrections and changes to seasons are also compared with a plain model.
