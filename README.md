# Sushi Belt Freshness

This HTTP service keeps old food off a restaurant's sushi conveyors. It ages every plate, and tells staff which to pull before another lap would take it past its limit. It also lists the plates that diners seem to have taken, and the dishes that chefs need to make.

## How it works
The manager gives each dish a freshness *limit*, and says where each belt has its *stations*, at which staff take plates off, and its *readers*, which report the tags of passing plates. A chef registers a plate's tag and dish, which starts a *serving*. Staff say when a belt starts or stops, and when they shorten it by closing a section. Food keeps aging while a belt is stopped.

From all that, the service keeps an *estimate* of where each plate is, and corrects it when a reader names the tag. No belt runs exactly at its speed, so each has a *slack*, which is how many seconds early or late its plates may come. A plate's arrival at a station is *safe* if it would be within its limit even if it came the whole slack late.

**A plate is pulled at its last safe arrival.** It joins that station's pull list once it has passed there for the last time before that. If it has no safe arrival left, it's listed at the next station, or to be pulled *by hand* if the belt is stopped. A plate in a closed section stands still, and is to be pulled by hand too.

A reader *misses* a plate if it keeps reporting, but doesn't name the plate when it should have passed. After two misses the plate is *presumed taken*, and is on no pull list until it's read again.

A tag that's read but has no serving is a *stray*. Nobody knows how old its food is, so it's listed like an expired plate. It's *forgotten* at its second miss.

## Running it

    stet build
    export MANAGER_TOKENS=mori:[REDACTED]
    export STAFF_TOKENS=kitchen:staff-secret-0123456789
    export READER_TOKENS=gate:reader-secret-0123456789
    tmp/main

Each of those settings is a comma-separated list of `name:token`, and the tokens should be random. The service listens on `HOST` and `PORT` (127.0.0.1:8080), and keeps its data in `DATA` (data/).

In another terminal, set up a dish and a belt, send a plate round, and ask for the pull lists:

    call() { curl -s -H "authorization: Bearer [REDACTED]" "127.0.0.1:8080$@"; echo; }
    call /dishes/tuna -X PUT --json '{"limit_seconds": 120, "notice_seconds": 100}'
    call /belts/main -X PUT --json '{"length_mm": 10000, "speed_mm_per_second": 100,
      "stations": [{"name": "door", "position_mm": 4000}, {"name": "sink", "position_mm": 9000}],
      "readers": [{"name": "gate", "position_mm": 1000}]}'
    call /belts/main/start -X POST
    call /servings --json '{"tag": "04A2", "dish": "tuna", "belt": "main"}'
    call /belts/main/readers/gate/reports --json '{"tags": ["04A2"]}'
    call /belts/main/pulls

The last call returns this on one line, with your own times and id:

    {
      "at": "2027-01-07T20:54:18.603Z",
      "stations": [
        {
          "station": "door",
          "pulls": []
        },
        {
          "station": "sink",
          "pulls": [
            {
              "plate": {
                "tag": "04A2",
                "position_mm": 1000,
                "serving": {
                  "id": "0664810b034b600c205b41c392eebb32",
                  "dish": "tuna",
                  "age_seconds": 0,
                  "expires_at": "2027-01-07T20:56:18.588Z"
                }
              },
              "arrives_at": "2027-01-07T20:55:38.595Z",
              "late": false,
              "overdue": false
            }
          ]
        }
      ],
      "by_hand": []
    }

The plate is listed at the sink, 80 s away, since it would be too old by its second visit to the door. `call /to-make` now lists tuna, since its last plate will be pulled within its *notice* of 100 s. When staff have taken the plate off, they say so with its serving's id, as in `call /servings/ID/pulled -X POST`.

## Routes
A manager may do all that staff may, and staff, who include chefs, all that readers may. Positions are millimeters from the kitchen, in the direction that the belt runs. A value in parentheses is used if the field is left out.

| Route | Who | What it does |
|-|-|-|
| `PUT /dishes/:dish` | manager | Sets `limit_seconds`, `notice_seconds` (300) and `on_menu` (true) |
| `PUT /belts/:belt` | manager | Sets a belt's layout, as above, with `slack_seconds` from 0 to 600 (0). A new belt is stopped |
| `GET /dishes`, `GET /belts` | staff | Lists them. A belt's `since` is when it last changed |
| `POST /belts/:belt/start`, `/stop` | staff | Says that the belt has started or stopped. A stop may have `at`, the time when it really did (now) |
| `POST /belts/:belt/shorten`, `/restore` | staff | Closes the section from `from_mm` up to `to_mm`, or opens it again |
| `POST /servings` | staff | Registers a `tag` with a `dish` on a `belt`, at `position_mm` (0). Returns the serving's `id` |
| `GET /servings/:id` | staff | Shows a serving, and how it ended: `pulled`, `taken`, `presumed_taken` or `replaced` |
| `POST /servings/:id/pulled`, `/taken` | staff | Ends a serving. A second ending gets 409 |
| `DELETE /strays/:tag` | staff | Says that a stray has been pulled |
| `POST /belts/:belt/readers/:reader/reports` | reader | Reports the `tags` that passed at the time `at` (now). It may have a `number`, a whole number from 0. Returns any tags that it left `untracked` |
| `GET /belts/:belt/pulls` | staff | Gives each station's list in order of arrival, and the plates to pull `by_hand`. `?station=` picks one station |
| `GET /belts/:belt/plates` | staff | Gives each plate's age and estimate |
| `GET /belts/:belt/presumed-taken` | staff | Lists the plates that are presumed taken. Their servings end after an hour without a read |
| `GET /to-make` | staff | Lists the dishes to make, most urgent first. `?belt=` counts one belt's plates alone |
| `GET /healthz` | anyone | Says that the server is up |

A pull is marked `late` if the plate has no known age, is past its limit, or will be when its estimate arrives. It's marked `overdue` if its estimate is past the station by no more than the slack, so that staff should still look out for it.

Registering a tag again always starts a new serving at age 0, so a chef mustn't rescan old food. A chef's device should send an `idempotency-key` header, so that a retry doesn't start a second serving. Each caller's name may use 100,000 keys in a day, which is too few for a busy reader.

## Setting up readers
**A reader must report each tag as it passes, and not save tags up,** since all of a report's tags count as passing at its time. When nothing passes, it should send `"tags": []` every 30 s or sooner. It should give each report an `at`, and send any that fail again, in order. A report with no `at` looks new each time that it's sent.

A reader's *run* is an unbroken series of its reports, and misses count only within one. A gap of over a minute breaks the run, and so does a gap in the reports' numbers. So a reader should add one to `number` for each new report, and keep it when it sends one again. **Without numbers, reports that are lost for up to a minute look like a quiet belt,** so a short network fault can take a plate off the lists until its next read.

Keep the readers' clocks right, since one that's behind shifts estimates by as much as it's out. A report that's dated up to 5 s ahead counts as made now, and a later one is refused. One that's dated more than 60 s before it arrives is *stale*, whether it was held up or its clock is behind. **A stale report counts no miss, and doesn't move a plate along its belt.** It's still accepted, with no warning, and it clears misses, makes strays and brings a plate over from another belt.

## Reporting a stop late
A stop that nobody reports makes the belt's plates look taken, and meanwhile they expire on no list. But staff can see to a jam first, and then say when the belt really stopped. With the belt from above, once it has run for a few minutes:

    call /belts/main/stop --json "{\"at\": \"$(date -u -d '2 minutes ago' +%FT%TZ)\"}"

The belt's `since` is then that time, and each plate goes back to where its estimate was. One that has been registered or read since stays where that put it. Misses that were counted since are taken back, and earlier ones stand, so plates that only looked taken because of the jam are on the lists again. So are strays that were forgotten meanwhile, as far as their quota allows.

An `at` that's over 30 minutes ago, over 5 s ahead or not a time gets 400. On a running belt, one that's before its `since` gets 409, so report a stop before you shorten the belt or change its layout. **A stop that's refused leaves the belt running,** so send it again with the earliest time that's allowed, or with no `at`. Plates that were presumed taken before that time then stay off the pull lists, so check the presumed-taken list by hand. A stop on a stopped belt changes nothing, so its time can't be corrected afterwards.

## Choosing the slack
With no slack, a plate that's a little behind its estimate is listed as it comes by a lap too early, and has left the list when it's really due. With `slack_seconds`, it joins and leaves a station's list that much later.

Set the slack to the most that a plate gets behind or ahead of its estimate between two reads, and add a few seconds for the readers' clocks and for chefs to put plates down. On a belt that may be 1% off, a plate that goes 10 minutes without a read drifts by 6 s, so 10 s would do. With no readers, go by the longest limit. Don't set much more than that: each plate is pulled at least the slack before its limit if it can be, and readers take longer to notice one that's been eaten, by up to a lap more after any change to the belt. The slack counts as at most half a lap of the belt's open length.

## Limits to know about
- **A reader that reports but has gone blind counts misses,** and nobody is warned.
- **A shortening can strand a plate that's behind its estimate.** Its estimate runs on, so it's on no list to pull by hand. Look over a section when you close it.
- A jam that's longer than the slack must be reported as a stop.
- Where stations are closer together than the slack, a plate that staff let by at one may pass the next unlisted, since it's still overdue at the first.
- Neither a start nor a registration can be dated. Each counts from when it arrives. A start's `at` is ignored, and a registration with one gets 400.
- All belts share the quota of 1,000 strays, so false tags on one belt can keep a real stray on another off the lists.
- A stray is remembered for an hour after it's pulled or forgotten. After that, an old read may list it again.
- A tag that isn't valid Unicode has its whole report refused, and a stray whose tag is only U+FFFD can't be marked as pulled.
- If the server's clock is set back, the food that's out has an unknown age: it's listed like an expired plate, with a null `age_seconds` and `expires_at`. **The service notices only when the clock is more than a minute behind the last change that it stored.** Any other step back makes food look younger by that much, and that can be a long step if nothing has been registered or reported for a while.

## What's proved
`stet prove --thorough` proves the statements below. They're about the service's estimates, which are only as good as what staff and readers report. **It isn't proved that a plate which is presumed taken has really gone.** One that's still going round can be presumed taken, and expire on no pull list, if it's further from its estimate than the slack, or its readers fail to read it or lose reports that have no number. So can one that's registered before two readers, but put down past them.

**The lists**
- Each plate that isn't presumed taken is listed as "How it works" says. A plate that's listed is on exactly one pull list, with its own serving's id. The presumed-taken list has just the plates that are presumed taken, and no pull list has them.
- A plate that isn't presumed taken is always listed if it wouldn't last another lap, has no known age or is in a closed section. Outside a closed section, one with two laps and the slack left in it never is.
- A plate stays on its station's list until its estimate is the slack past the station, and a lap earlier it doesn't join until then. This holds while the belt runs, and nothing corrects the estimate or changes the limit.
- A dish is listed to make exactly when it's on the menu, and none of its plates on the counted belts has a last safe arrival that's later than its notice from now. So it's listed once all of its plates expire within its notice, if not before.

**Servings and their ages**
- A serving of known age expires at its registration plus its dish's limit, whatever the belt does. Nothing changes the time of its registration.
- A registration with a known dish and belt and an open position starts a serving of known age, and ends the tag's last one. Nothing drops a serving without ending it, changes an ending, or brings an ended serving back.
- When a change is stored over a minute behind the last one, every serving that was out loses its age for good, and counts toward no dish.

**Belts and estimates**
- An estimate goes round at the belt's speed, skips the closed section, and stands still while the belt is stopped. When a belt changes in any way, each estimate goes on from where it was, and no plate gains a miss.
- On a running belt, a stop with `at` takes estimates and misses back as described above, and changes no serving or limit. It's refused only for an unknown belt or the reasons above, and then changes nothing. The only plates that it can add are strays that were forgotten on that belt since. That they do come back is only tested.
- Nothing removes a dish or a belt, serves a dish or puts a plate on a belt that doesn't exist, or leaves two stations in one place.

**Reads and misses,** as long as the server's clock hasn't been set back
- A read that the service knows to be a repeat counts as if the report hadn't named the tag.
- Any other read that's dated after the plate's registration and all of its reads leaves it on the reader's belt with its serving, and not presumed taken. It also puts the plate at the reader, with no misses, unless it's stale or the belt has changed since its date. No older read clears a miss.
- While a pulled stray is remembered, no read that's dated before the pull lists it again.
- A report that doesn't name a plate misses it only if its estimate passed the reader during that reader's run, at least the slack and at least 10 s before the report's date. It doesn't if that reader last named the tag within that long of when it was due. At its second miss a stray is forgotten, and any other plate is presumed taken.
- No miss is counted on a stopped belt, in the service's first 10 s, or by a report that follows a gap of over a minute or a gap in the numbers. A stale report counts none, moves no plate along its belt, and neither begins nor adds to a run.

The proofs take the store's code on trust, cover the calls that don't panic, and count time to the millisecond. A sentence that begins with "Nothing" covers every route and background job, even one that's added later. Most of the others are about the function that a route calls, and stop short of reading the request, taking the time and writing the JSON.

The store may still refuse a change. At each one it checks that only a manager changes a dish, and that the quotas of dishes, belts and servings hold.

## What's only tested
`stet test --thorough --scripts` tests the rest, which includes these:
- Plates are pulled in time on a belt that really runs 2% slow or fast, and a belt with no slack goes by the estimate alone.
- A real plate that its readers name isn't missed, despite wrong clocks, late registrations, lost or held-up reports and changes to the belt. A reader's last read of a tag is remembered for long enough, and a stray that has gone for an hour.
- A late stop leaves the same plates as a prompt one, and brings back forgotten strays.
- The service knows every repeat that could move a plate or undo a pull, and an older read doesn't list a plate whose serving has ended, or a stray that was forgotten.
- A tag with no serving becomes a stray, and a serving ends an hour after it's presumed taken, but never without a cause.
- The lists are in order, and show the right dishes, ages, positions, times, counts and marks. The presumed-taken list shows the right ids.
- A clock that's set back between two changes is noticed.
- Each route reads its request rightly, refuses bad ones and the wrong roles, and copes with retries, races, crashes and disk faults. The built server works at every quota.

The tests also compare the misses, the pull lists and the dishes to make, second by second, with a separate model that walks plates round two belts. Its belts stop, jam and change, its diners take and move plates, and its reports are late, out of order, repeated or lost.

To change the program, start with AGENTS.md, which maps the code and the tests. NOTES.md has the rules that must always hold, and the finer ones that aren't given here.
