# Canopy Crane Quiet Time

Researchers at a rainforest station reach the treetops in a basket that hangs from one crane. Their work, and the crane's swing on the way, can spoil what someone else is observing nearby. This HTTP service books the crane so that this doesn't happen. It offers the times that would work, or names the trees and the research that are in the way. It also keeps trees from being sampled too much.

- The **manager** adds the researchers, and keeps the station's **records**. Those give where the crane parks, where each tree is and how many cuttings it allows in a season, the seasons' dates, and how far and how long each activity disturbs things. A tree that's **set aside** for comparison is never sampled.
- A **study** is one researcher's project. It can use the crane once the manager has confirmed it.
- A **visit** is a study's booking of the crane, for one activity in one or more trees.
- A **quiet period** is the time before, during and after a visit in which no other study may disturb that visit's trees. A study says how much it needs when it's proposed.
- A **zone** keeps some trees quiet for a study at fixed times, with nobody in the basket.

## Finding a time and booking a visit

Build the server and start it. It listens on 127.0.0.1:8080, and keeps its data in data/.

    stet build
    MANAGER_NAME=manager MANAGER_PASSWORD='a long password' tmp/main

Run the rest in another shell. First the manager records the station and adds a researcher, Bo. The manager also has a study of birds, and books an hour at the nest from noon.

```sh
api() { curl -s -X "$1" "127.0.0.1:8080$2" -H "Authorization: Bearer $token" ${3:+--json "$3"}; echo; }
field() { sed "s/.*\"$1\":\"\([^\"]*\)\".*/\1/"; }
log_in() { curl -s 127.0.0.1:8080/login --json "{\"name\":\"$1\",\"password\":\"$2\"}" | field token; }

token=$(log_in manager 'a long password')
api PUT /crane '{"parking_bearing":340,"swing_reach":2,"swing_linger_minutes":10}'
api PUT /trees/nest '{"bearing":0,"distance":40,"set_aside":true,"cuttings_per_season":0}'
api PUT /trees/palm '{"bearing":60,"distance":35,"set_aside":false,"cuttings_per_season":20}'
api PUT /activities/watch '{"takes":"nothing","reach":3,"linger_minutes":0}'
api PUT /activities/cut '{"takes":"cuttings","reach":10,"linger_minutes":240}'
api PUT /seasons/wet '{"from":"2039-12-01T00:00:00-04:00","until":"2040-06-01T00:00:00-04:00"}'
api POST /researchers '{"name":"bo","password":"another long password"}'

birds=$(api POST /studies '{"name":"birds","quiet":{"before_minutes":120,"after_minutes":15}}' | field id)
api POST /studies/$birds/confirm
api POST /visits '{"study":"'$birds'","activity":"watch","trees":["nest"],"minutes":60,"start":"2040-03-02T12:00:00Z"}'
```

Bo proposes a study of leaves, and the manager confirms it. He then asks when he could spend an hour cutting in the palm that day.

```sh
leaves=$(token=$(log_in bo 'another long password'); api POST /studies '{"name":"leaves"}' | field id)
api POST /studies/$leaves/confirm

token=$(log_in bo 'another long password')
trip='"study":"'$leaves'","activity":"cut","trees":["palm"],"minutes":60,"cuttings_per_tree":3'
api POST /workable-times '{'$trip',"from":"2040-03-02T08:00:00Z","until":"2040-03-02T18:00:00Z"}'
```

The reply's `workable` offers the starts from 08:00 to 08:50, and from 13:15 to 17:00. He tries 10:00 anyway, and then 13:15.

```sh
api POST /visits '{'$trip',"start":"2040-03-02T10:00:00Z"}'
api POST /visits '{'$trip',"start":"2040-03-02T13:15:00Z"}'
```

The second is booked. The first gets 409, because the crane would swing across north and over the nest during the birds' quiet period:

```json
{"error":"conflict","message":"the visit can't be booked","conflicts":[
  {"reason":"would_disturb","cause":"swing","trees":["nest"],
   "study":{"id":"…","name":"birds","researcher":"manager"},"visit":"…",
   "first_start":"2040-03-02T08:51:00.000Z","last_start":"2040-03-02T13:14:00.000Z"}
],"conflict_count":1,"studies_in_the_way":[
  {"id":"…","name":"birds","researcher":"manager","conflict_count":1,"trees":["nest"]}
]}
```

## Routes

Everything but logging in and `GET /healthz` needs a token, and anyone who has one may read everything. `GET` lists `/trees`, `/activities`, `/seasons`, `/studies`, `/visits` and `/quiet-zones`, and shows `/crane`, `/studies/:id`, `/visits/:id` and `/quiet-zones/:id`. A list has `items`, and a `next` to pass back as `?cursor=`. Visits and zones are listed by start, and `/visits` takes `?from=`.

Bearings are degrees clockwise from north, and reaches and distances from the mast are meters, each to one decimal place. Times are RFC 3339, in whole minutes, and come back in UTC. NOTES.md has the finer rules.

### Studies and visits

| Route | Who | What it does |
|-|-|-|
| `POST /studies` | anyone | Proposes a study. Without `quiet`, it doesn't mind being disturbed |
| `POST /studies/:id/confirm` | manager | Lets it book visits and propose zones |
| `DELETE /studies/:id` | its researcher or the manager | Withdraws a study that has no visits or zones |
| `POST /workable-times` | anyone | Finds the starts at which a visit would fit between `from` and `until` |
| `POST /visits`, `DELETE /visits/:id` | its researcher or the manager | Books a visit, or cancels one that hasn't begun |
| `POST /visits/:id/hand-over` | the researcher of both studies, or the manager | Gives a visit that hasn't begun to another `study` |
| `POST /visits/:id/end` | its researcher or the manager | Ends a visit that has begun, which frees the crane |

A conflict's `reason` is `would_disturb` or `would_be_disturbed` (with a `cause` of `work` or `swing`), `crane_in_use`, `set_aside`, `too_many_cuttings`, `out_of_season` or `in_the_past`. It rules out the starts from `first_start` to `last_start`. A reply lists the first 200 conflicts, but `conflict_count` and `studies_in_the_way` cover them all, even those with your own study.

A hand-over changes only the visit's study, and with that its quiet period. It gets 409 `conflict`, as a booking does, if that would break anyone's quiet. **So back-to-back visits can't be handed over if they would disturb each other in different studies.** One of them has to be canceled and booked again.

Ending a visit shortens it to end when the present minute does, and its lingering and its quiet afterward count from then. Its cuttings stay counted.

### Zones

| Route | Who | What it does |
|-|-|-|
| `POST /quiet-zones`, `DELETE /quiet-zones/:id` | its researcher or the manager | Proposes a zone, or removes one at any time |
| `POST /quiet-zones/:id/confirm` | manager | Puts it in force |

A zone doesn't hold the crane or disturb anything, so several studies can share a dawn. This one asks for two hours, every 24 hours for three days. Without `days`, it wouldn't repeat.

```json
{"study":"…","trees":["nest"],"start":"2040-03-01T09:00:00Z","minutes":120,"days":3}
```

**A zone protects nothing until the manager confirms it.** That gets 409 `disturbed` while another study's visit disturbs it, even one that's over and still lingers. The refusal, and every reply that shows one zone, lists those visits in `visits_in_the_way`. In a search or a booking, a confirmed zone is a `would_disturb` conflict, with `zone` in place of `visit`.

### The station's records

Only the manager may use these routes.

| Route | What it does |
|-|-|
| `PUT /crane`, `/trees/:name`, `/activities/:name`, `/seasons/:name` | Adds or corrects a record |
| `POST /activities/:name/retire` | Stops an activity from being booked, for good |
| `DELETE /trees/:name` | Removes a tree that no visit or zone names |
| `DELETE /seasons/:name` | Removes a season that has no cuttings |

An activity `takes` `nothing`, `samples` or `cuttings`, and only a visit that takes cuttings has `cuttings_per_tree`. What it takes can't change while a visit has it. If that's wrong, retire the activity and record the right one under a new name. The reply lists its `visits_to_come`, which stay booked until they're canceled.

A correction applies to visits that are already booked. If it would make them break a rule, it gets 409 with up to 200 of their conflicts in `stranded`. Two things escape that check:

- **A clash between two visits that have both begun isn't reported,** even if some of the quiet is still to come. The correction gets a plain 200.
- **A new parking bearing applies to past swings too.** So if the crane has really moved, a swing that still lingers may be forgotten.

### The names of records

A new tree, activity or season gets 409 `other_spelling` if its name differs from one on record only in case, invisible characters, extra or unusual white space, or how an accent is encoded. The reply's `recorded_as` has the spelling to use.

- **A typo or a look-alike letter, such as a Cyrillic one, adds a record,** and leaves the one that you meant as it was. The reply's `added` is true just when the name was new. If you meant a correction, send it again under the right name, and remove or retire the stray record.
- **A name can't have a slash,** even an encoded one. That gets 400 `odd_path`, so write `2039-40` and not `2039/40`.

### Accounts

| Route | Who | What it does |
|-|-|-|
| `POST /login`, `POST /logout` | anyone | Gives a token for a `name` and `password`, or ends it |
| `PUT /me/password` | anyone | Takes `old_password` and `new_password` |
| `POST /researchers`, `DELETE /researchers/:name` | manager | Adds a researcher, or shuts one out |
| `PUT /researchers/:name/password` | manager | Sets their `password`, and lets them back in |

To replace a manager, restart with a new `MANAGER_NAME` and `MANAGER_PASSWORD`, which add an account once for each name. The new manager can shut out any earlier one, or set their password. Otherwise all managers have the same powers.

### Retrying a write

For 30 days, even across restarts and logins, a write that was saved isn't done again if it's repeated with the same `idempotency-key` header. It gets the first reply, or 409 `already_done` if it set a password or that reply was too large to keep. After 30 days it's done again, and a write that was refused is always tried afresh.

## Running it at a station

`HOST`, `PORT` and `DATA` change where the server listens and keeps its data, and `HOSTS` lists the names that it answers to.

- **Copy the data only after a clean stop,** as by SIGTERM. Otherwise a file that's cut short can go unnoticed, and the server starts without the changes that were lost.
- **Don't set the clock back.** That reopens the past, so a visit that was made can be canceled, which erases the record of what it took.

### Limits

A visit has up to 30 trees and lasts up to 7 days. A zone has up to 30 trees, and either lasts up to 366 days, or lasts under a day on each of up to 366 days. A disturbance lingers up to 90 days, and so may the quiet on each side of a visit. Distances go up to 1,000 m, and a search covers up to 366 days. A researcher has up to 1,000 studies, and a study up to 1,000 visits to come and 100 zones.

A correction reads every visit from 187 days ago on, and other writes wait for it. It gets 422 `over_cpu` after 10 seconds, or 413 `over_memory` past 256 MiB, and then nothing is saved. Memory ran out first on the calendars that were measured:

| Visits | Corrected at | Refused at |
|-|-:|-:|
| Of ten trees each | 120,000, in 2.1 s | 200,000 |
| Of 30 trees each | 40,000, in 1.1 s | 80,000 |
| Of 30 trees with the longest names | 8,000 | 16,000 |

Adding a record, or setting a tree aside without moving it, still worked with 200,000 visits.

## What's proved

The compiler proves these of every route, including any that's added later (src/rules.stet and src/promises.stet). A new station starts out with each of them true, and no change makes one false.

- No visit disturbs another study's quiet period, by its work or by the crane's swing, whichever is first. The exception is two visits that had both begun when a record was corrected.
- No other study's visit disturbs the quiet that's to come in a confirmed zone.
- No two visits have the crane at once.
- No visit that's to come or under way samples a tree that's set aside.
- A visit that cuts is wholly inside a season, and seasons don't overlap. In a season that isn't over, the cuttings booked on a tree add up to no more than its count.
- Every visit and zone belongs to a confirmed study, and its study and trees stay on record. A study's quiet never changes, and a zone changes only by being confirmed.
- Only its researcher or the manager changes a study, its visits or its zones. Only the manager changes the records, or confirms a study or a zone.
- A visit is booked, handed over or canceled only before it begins. After that it can only be shortened, to end when the present minute does. Nothing else about it ever changes.
- No visit is booked or handed over with a retired activity, and a retired activity never comes back.
- No tree, activity or season is added under a name that matches one on record. Which names match is only tested.

It proves these of the code that decides on a valid request and explains the answer.

- A booking is made exactly when it's in the future and keeps the rules above on quiet, the crane, sampling and cuttings (src/booking_spec.stet). A search offers exactly the starts in its window that do so.
- Every reason that rules out a start is found, and the first 200 conflicts are listed. Each is real at every start that it gives, and names exactly the trees concerned, and any visit or zone in the way with its study.
- The studies in the way are exactly those that clash at a start that was asked about, each with exactly its trees and its count of conflicts, once each and in order.
- A hand-over to another study is made exactly when the visit would then clash with no other visit or confirmed zone. Otherwise nothing changes, and just those clashes are found. It never moves or loses a visit.
- An ending makes a visit end when the present minute does, unless it's over by then. Neither that nor a hand-over changes the cuttings booked on a tree.
- The visits found in a zone's way are exactly those that disturb it, each with exactly the trees that it disturbs. A zone is found to be over exactly when none of its quiet is to come.
- An activity's visits to come are exactly those that haven't begun, earliest first.
- Each visit that a correction finds stranded really would break a rule above, though there may be others. A season's dates are refused only if they'd break one too, and the checks before a removal find only visits, zones or cuttings that are really there.
- Turning the whole site by any angle doesn't change which trees a swing or work reaches, so north isn't special. A swing always reaches the trees under it, and work reaches the tree that it's in.

The proofs trust the store, the sign-in and the machine's clock, and don't look at rows that an earlier version saved. They know a tree only by its name, so a tree with two records can be set aside in one and sampled through the other.

## What's only tested

The quotas on studies, visits and zones are checked before each change is saved. So are the rules of every route, apart from the one on names, as a second defense. It's only tested that those checks never refuse a fair change. The following are only tested too:

- **Whether a request is valid.** That covers its form, its caller, what it names, whether its visit has begun or its zone is over, and the order of the refusals. So it isn't proved that a fair request gets through.
- **Whether a tree is near enough to be disturbed,** apart from the last point above. That's compared with plain coordinates.
- **That a route passes on what it was sent,** saves it unless it's refused, and shows what was saved or found. That includes the JSON, the pages and any order that isn't named above.
- **How the running service behaves.** That covers accounts, who may shut out a manager, retries, requests that race, crashes, disk faults and speed on a full calendar.

The tests in src/scenes/ run the whole server, with a file for each subject, and src/model.tests compares its decisions with a plain model. The scripts in test/ and slow/ give the built server full calendars. Run `stet prove --thorough` and then `stet test --thorough --scripts` to check everything but slow/.
