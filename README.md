# Sushi Belt Freshness

An HTTP service that ages every plate on a sushi conveyor, and tells staff which to pull before another lap would take it past its limit. It also lists the plates that diners seem to have taken, and the dishes that need making. NOTES.md has the rules that the spec left open.

## Running it

    stet build
    export MANAGER_TOKENS=mori:[REDACTED]
    export STAFF_TOKENS=kitchen:staff-secret-0123456789
    export READER_TOKENS=gate:reader-secret-0123456789
    tmp/main

Each of those settings is a comma-separated list of `name:token`, and the tokens should be random. It listens on `HOST` and `PORT` (127.0.0.1:8080), and keeps its data in `DATA` (data/).

In another terminal, set up a dish and a belt, and send a plate round:

    call() { curl -s -H "authorization: Bearer [REDACTED]" "127.0.0.1:8080$@"; echo; }
    call /dishes/tuna -X PUT --json '{"limit_seconds": 120, "notice_seconds": 100}'
    call /belts/main -X PUT --json '{"length_mm": 10000, "speed_mm_per_second": 100,
      "stations": [{"name": "door", "position_mm": 4000}, {"name": "sink", "position_mm": 9000}],
      "readers": [{"name": "gate", "position_mm": 1000}]}'
    call /belts/main/start -X POST
    call /servings --json '{"tag": "04A2", "dish": "tuna", "belt": "main"}'
    call /belts/main/readers/gate/reports --json '{"tags": ["04A2"]}'
    call /belts/main/pulls
    call /to-make

The plate is listed at the sink, 80 s away, since it would be too old by its next visit to the door. Tuna is listed to make, since that's its last plate.

## Routes
A manager may do all that staff may, and staff all that readers may. Positions are millimeters from the kitchen, in the direction that the belt runs.

| Route | Who | What it does |
|-|-|-|
| `PUT /dishes/:dish` | manager | Sets `limit_seconds`, `notice_seconds` (300 if left out) and `on_menu` (true) |
| `PUT /belts/:belt` | manager | Sets a belt's layout, as above, with `slack_seconds` from 0 to 600 (0). A new belt is stopped |
| `GET /dishes`, `GET /belts` | staff | Lists them |
| `POST /belts/:belt/start`, `/stop` | staff | Says that the belt has started or stopped. A stop may have `at`, the time when it really did (now) |
| `POST /belts/:belt/shorten`, `/restore` | staff | Closes the section from `from_mm` up to `to_mm`, or opens it again |
| `POST /servings` | staff | Registers a `tag` with a `dish` on a `belt`, at `position_mm` (0). Returns the serving's `id` |
| `GET /servings/:id` | staff | Shows a serving, and how it ended: `pulled`, `taken`, `presumed_taken` or `replaced` |
| `POST /servings/:id/pulled`, `/taken` | staff | Ends a serving. A second ending gets 409 |
| `DELETE /strays/:tag` | staff | Says that a plate with no serving has been pulled |
| `POST /belts/:belt/readers/:reader/reports` | reader | Reports the `tags` that passed at the time `at` (now). It may have a `number`, a whole number from 0 |
| `GET /belts/:belt/pulls` | staff | Each station's list in order of arrival, with `late` and `overdue` marks, and the plates to pull `by_hand`. `?station=` picks one |
| `GET /belts/:belt/plates` | staff | Each plate's age and estimated position |
| `GET /belts/:belt/presumed-taken` | staff | The plates that have gone missing, and whose servings haven't ended yet |
| `GET /to-make` | staff | The dishes to make, most urgent first. `?belt=` counts one belt's plates alone |
| `GET /healthz` | anyone | Says that the server is up |

A reader should report every 30 s or sooner, with `"tags": []` if nothing has passed, since after a gap of over a minute it's taken to have been down. It should give each report an `at`, and send any that fail again, in order. A report with no `at` looks new each time that it's sent.

A reader should also number its reports, adding one for each new report and keeping the number when it sends one again. A lost report then leaves a gap, and counts as no miss. **Without numbers, reports that are lost for up to a minute look like a quiet belt,** so a short network fault can take a plate off the lists until its next read.

Keep the readers' clocks right. **A report that's dated more than 60 s before it arrives counts no miss, and doesn't move a plate along its belt,** whether it was held up or its reader's clock is behind. It's still accepted, and clears misses, makes strays and brings a plate over from another belt. **A clock that's less far behind still shifts estimates,** by as much as it's out.

A dated report that's sent again moves no plate. A repeated or older read doesn't put a pulled plate back on the lists. **A stray is remembered for an hour after it's pulled or forgotten,** and after that such a read may list it again.

If the server's clock is set back, the food that's out has an unknown age: it's listed to be pulled, with a null `age_seconds` and `expires_at`. The service looks at its start, at each change and list, and once a second. **It notices only when the clock is more than a minute behind the last change that it stored.** Any other step back goes unnoticed, and makes food look younger by that much. That can be a long step, if nothing has been registered or reported for a while.

A chef's device should send an `idempotency-key` header, so that a retry doesn't start a second serving. Each caller's name may use 100,000 keys in a day, which is too few for a busy reader.

## Reporting a stop late
Staff can see to a jam first, and then say when the belt really stopped. With the belt from above, once it has run for a few minutes:

    call /belts/main/stop --json "{\"at\": \"$(date -u -d '2 minutes ago' +%FT%TZ)\"}"

The belt's `since` is then that time, and each plate goes back to where its estimate was. One that has been registered or read since stays where that put it. Misses that readers have counted since are taken back, so plates that only looked taken because of the jam are on the lists again. So are strays that were forgotten meanwhile, as far as their quota of 1,000 allows. The food has aged all along.

An `at` that's over 30 minutes ago, over 5 s ahead or not a time gets 400. On a running belt, one that's before its `since` gets 409, so report a stop before you shorten the belt or change its layout. **A stop that's refused leaves the belt running,** so send it again with the earliest time that's allowed, or with no `at`. Plates that were presumed taken before that time then stay off the pull lists, so check the presumed-taken list by hand. A stop on a stopped belt changes nothing, so its time can't be corrected afterwards.

## Choosing the slack
No belt runs exactly at its setting. With no slack, a plate that's a little behind its estimate is listed as it comes by a lap too early, and has left the list when it's really due. With `slack_seconds`, it joins and leaves a station's list that much later. It's marked `overdue` while its estimate is past the station, and staff should still look out for it.

Set the slack to the most that a plate gets behind or ahead of its estimate between two reads, and add a few seconds for the readers' clocks and for chefs to put plates down. On a belt that may be 1% off, a plate that goes 10 minutes without a read drifts by 6 s, so 10 s would do. With no readers, go by the longest limit. Don't set much more than that: each plate is pulled at least the slack before its limit if it can be, and readers take longer to notice one that's been eaten, by up to a lap more after a stop or any other change to the belt. It counts as at most half a lap of the belt's open length.

Slack has two limits:
- **A jam that's longer than the slack must still be reported as a stop.**
- **Where stations are closer together than the slack, a plate that's missed at one may pass the next unlisted,** since it's still overdue at the first.

## What's proved
The numbers point to rules in NOTES.md. Only as much of each rule is proved as is said here. NOTES.md also says when an arrival is *ahead* and *safe*. A plate is *due* when it should be on a pull list.

**A plate that's presumed taken is never due, and it isn't proved that it has really gone.** So rules 5 and 13 are proved only as far as the points below on reads, misses and stops say. A plate that's still going round can be presumed taken, and expire on no pull list, if it's further from its estimate than the slack, or its readers fail to read it or lose reports that have no number. REVIEWS.md's gaps show how.

- **Where a plate is pulled (1).** It's pulled at its last safe arrival ahead, and isn't due while it may still pass that station a lap earlier. With no safe arrival, it's due at its first arrival ahead, or by hand if the belt is stopped. A plate with two laps and the slack left in it is always left on, unless it's stranded in a closed section.
- **A plate that's behind (10).** A plate stays due at its station until its estimate is the slack past it. A lap earlier, it doesn't become due until its estimate is more than the slack past. Both hold while the belt runs, and nothing corrects the estimate or changes the limit.
- **The pull lists (1, 2).** In the reply for a whole belt, each plate that's due is on exactly one list, its station's or `by_hand`, with its own serving's id. No other plate is on any. A plate that's stranded, wouldn't last another lap, has no serving or is of unknown age is always due, whatever the slack. With `?station=`, that station's list and `by_hand` have those same plates.
- **How a plate moves.** It goes round in order and skips the closed section, at the belt's speed, and not at all while the belt is stopped. How far it may be behind grows by as much as the belt moves, up to the slack or half a lap, and starts from nothing where a registration or a read puts it.
- **Changes to a belt.** Whichever route or job stops, starts or shortens a belt, or gives it a new speed or layout, each of its plates goes on from where its estimate was. After a stop or a start it may be as far behind as before, and after any other change it's taken not to be behind at all. No change adds a miss. Only a stop that's reported late takes plates or misses back, by at most 30 minutes, and not past the belt's last change.
- **A stop with `at` (3, 5, 12, 15).** The belt is stopped from `at`, or from now if that's earlier. Each of its plates goes back to where its estimate was then, and may be as far behind as it could be then. One that has been registered or read since stays where that put it. Their misses that were counted since are taken back, and earlier ones stand. The only plate that it can add is a stray that was forgotten on that belt since, and whose tag has no plate. That those do come back is only tested. No serving, limit or age is changed.
- **When that stop is refused.** It's refused exactly when the belt is unknown, `at` is over 30 minutes ago or over 5 s ahead, or the belt is running and has changed since `at`. A refusal changes nothing, and nor does a stop on a stopped belt.
- **Aging (3).** A serving of known age expires at its registration plus its dish's limit, whatever the belt does. No route or job changes when a serving was made.
- **A clock that's set back (9).** Any change that's stored over a minute behind the last one leaves every serving that was out with an unknown age. No route or job gives one an age again, and a new serving always begins with one. A plate of unknown age counts toward no dish.
- **Servings (4).** A registration with a known dish and belt and an open position puts the new serving on its tag, and ends the tag's last one. No route or job drops a serving without ending it, changes an ending, or brings an ended serving back.
- **Reads (5).** A read is new if it's dated after the plate's registration and all of its other reads, and isn't a known repeat. A new read leaves the plate on the reader's belt with its serving, even if it was presumed taken. It also puts the plate at the reader at the read's date, with no misses, unless the belt has changed since then or the read is over 60 s late. No other read clears a miss, unless the server's clock has been set back.
- **Repeats (14).** A known repeat of a read moves no plate, and counts as if the report hadn't named the tag. That every repeat which could move a plate is known is only tested.
- **Late reports.** A report that's over 60 s late counts no miss, moves no plate along its belt, and neither begins nor adds to its reader's run.
- **Pulled plates (8).** While a pulled stray is remembered, no read that's dated before the pull lists it again, unless the server's clock has been set back. The same rule for a pulled serving is only tested. So is finding the repeats of a read from before a pull, an ending or a registration.
- **Misses (5).** At its second miss a stray is forgotten, and any other plate is presumed taken. The presumed-taken list has just those plates. No plate is missed by a report on a stopped belt, by the first after a silence of over a minute, by one whose number doesn't follow the last, or in the service's first 10 s.
- **When a miss counts (13).** Each read but a known repeat is noted as its reader's last of that tag, unless there's a later one, whether or not the tag has a plate. Unless the clock has been set back, a report that's in time counts a miss of a plate that it doesn't name exactly when all of these hold:
  - The plate's estimate has passed the reader since the plate was last placed or seen, and since the service started.
  - That was more than the slack after the belt last changed, and after the reader's unbroken run of reports began. With no numbers, it was more than the slack after the service started too.
  - It was more than both 10 s and the slack after the reader last named the tag, if it has. A read from before the belt's last change counts from that change.
  - It was after any lap that the plate was given at a change to the belt. Which changes give one is only tested.
  - This is the run's first report to be dated both 10 s and the slack after that.
- **Making (6).** A dish is listed exactly when it's on the menu, and none of its plates on the counted belts has a last safe arrival that's later than its notice from now. So it's listed once all of its plates expire within its notice, if not before.
- **The stored data.** No route or job removes a dish or a belt, serves a dish or puts a plate on a belt that doesn't exist, or leaves a belt with two stations in one place.

### Where the proofs stop
- They take the store's code on trust, and cover the calls that don't panic. Times count to the millisecond.
- They're about the service's estimates, which are only as good as what staff and readers report.
- A sentence about every route or job covers any that's added later. The others are about the function that a route calls, and stop short of reading the request, taking the time and writing the JSON. The store may still refuse a change, as at a quota.

## What's checked at run time
The store checks at each change that only a manager changes a dish (7), and that the quotas of dishes, belts and servings hold.

## What's only tested
- The order of the lists, the dishes, ages, positions, times, and `late` and `overdue` marks in them, the ids on the presumed-taken list, and `plates_left` and `runs_out_at`.
- That a belt with no slack goes by the estimate alone (11), and that plates are pulled in time on a belt that really runs 2% slow or fast.
- That a real plate which its readers name is never missed (13), with drawn clocks, late registrations, lost or held-up reports and changes to the belt, and that a reader's last read is kept for long enough.
- That a late stop leaves the same plates as a prompt one, strays included, within their quota (15).
- That a tag with no serving becomes a stray when it's read, and that moving a reader begins a new run of its reports.
- That `at` is read from a stop's body, and that a stop without one counts from now.
- That a layout is refused if it has no open station, or something off the belt.
- That a serving ends an hour after it's presumed taken, and that none ends without a cause.
- That a garbled tag doesn't spoil its report, as long as it's valid Unicode, and that a report's own date, its number and the service's start reach the proved code.
- That an older read doesn't bring back a serving that has ended or a stray that was forgotten, and that a stray is remembered for an hour.
- That a set-back is found and saved between changes, and how old data's last change is dated.
- What each route passes on from its request, roles, retried and racing requests, crashes, disk faults, and the built server at every quota.

src/agrees_with_model.tests also compares each plate's misses, the pull lists and the dishes to make, second by second, with a model that walks plates round. It has two belts, two dishes, four layouts, three speeds and four slacks, with stops, jams that are reported late, and shortenings. Diners take and move plates, ages are lost, and readers' reports are numbered or not, and sparse, late, out of order, repeated or lost.
