# Sushi Belt Freshness

An HTTP service that ages every plate on a sushi conveyor, and tells staff which to pull before another lap would take it past its limit. It also lists the plates that diners seem to have taken, and the dishes that need making. NOTES.md has the decisions that the spec left open.

## Running it

    stet build
    export MANAGER_TOKENS=mori:[REDACTED]
    export STAFF_TOKENS=kitchen:staff-secret-0123456789
    export READER_TOKENS=gate:reader-secret-0123456789
    tmp/main

Each of those settings is a comma-separated list of `name:token`, and the tokens should be random. It listens on `HOST` and `PORT` (127.0.0.1:8080), and keeps its data in `DATA` (data/).

In another terminal, set up a dish and a belt, and send a plate round:

    call() { curl -s -H "authorization: Bearer [REDACTED]" "127.0.0.1:8080$@"; echo; }
    call /dishes/tuna -X PUT --json '{"limit_seconds": 120, "notice_seconds": 100}'
    call /belts/main -X PUT --json '{"length_mm": 10000, "speed_mm_per_second": 100,
      "stations": [{"name": "door", "position_mm": 4000}, {"name": "sink", "position_mm": 9000}],
      "readers": [{"name": "gate", "position_mm": 1000}]}'
    call /belts/main/start -X POST
    call /servings --json '{"tag": "04A2", "dish": "tuna", "belt": "main"}'
    call /belts/main/readers/gate/reports --json '{"tags": ["04A2"]}'
    call /belts/main/pulls
    call /to-make

The plate is listed at the sink, 80 s away, since it would be too old by its next visit to the door. Tuna is listed to make, since that's its last plate.

## Routes
A manager may do all that staff may, and staff all that readers may. Positions are millimeters from the kitchen, in the direction that the belt runs.

| Route | Who | What it does |
|-|-|-|
| `PUT /dishes/:dish` | manager | Sets `limit_seconds`, `notice_seconds` (300 if left out) and `on_menu` (true) |
| `PUT /belts/:belt` | manager | Sets a belt's layout, as above. A new belt is stopped |
| `GET /dishes`, `GET /belts` | staff | Lists them |
| `POST /belts/:belt/start`, `/stop` | staff | Says that the belt has started or stopped |
| `POST /belts/:belt/shorten`, `/restore` | staff | Closes the section from `from_mm` up to `to_mm`, or opens it again |
| `POST /servings` | staff | Registers a `tag` with a `dish` on a `belt`, at `position_mm` (0). Returns the serving's `id` |
| `GET /servings/:id` | staff | Shows a serving, and how it ended: `pulled`, `taken`, `presumed_taken` or `replaced` |
| `POST /servings/:id/pulled`, `/taken` | staff | Ends a serving. A second ending gets 409 |
| `DELETE /strays/:tag` | staff | Says that a plate with no serving has been pulled |
| `POST /belts/:belt/readers/:reader/reports` | reader | Reports the `tags` that passed at the time `at` (now) |
| `GET /belts/:belt/pulls` | staff | Each station's list in order of arrival, and the plates to pull `by_hand`. `?station=` picks one |
| `GET /belts/:belt/plates` | staff | Each plate's age and estimated position |
| `GET /belts/:belt/presumed-taken` | staff | The plates that have gone missing, and whose servings haven't ended yet |
| `GET /to-make` | staff | The dishes to make, most urgent first. `?belt=` counts one belt's plates alone |
| `GET /healthz` | anyone | Says that the server is up |

A reader should report at least once a minute, with `"tags": []` if nothing has passed, or it's taken to be down. A chef's device should send an `idempotency-key` header, so that a retry doesn't start a second serving.

## What's proved
- **Where a plate is pulled.** Given a belt, a plate's position and its expiry, the station chosen is the last that it reaches in time, and it's due there only on its last lap. A plate is never left on if another lap would take it past its limit, nor if it's stranded. One that isn't stranded and has two laps left in it is always left on.
- **How a plate moves.** It goes round in order and skips the closed section, at the belt's speed, and not at all while the belt is stopped.
- **Aging.** A serving expires at its registration plus its dish's limit, whatever the belt does. No route or job changes when a serving was made.
- **Endings.** No route or job drops a serving without ending it, changes an ending, or brings an ended serving back.
- **Misses.** A plate isn't due at a reader on a stopped belt or a closed section, and a report vouches for nothing after a silence of over a minute.
- **Making.** Given its plates' pull times, a dish on the menu is asked for exactly when none outlasts its notice. A pull time is never after the plate's expiry, to the millisecond.

The proofs take the store's code on trust, and cover the calls that don't panic.

## What's only tested
- Turning a layout into a course, carrying positions through reads and belt changes, and gathering the lists. These are compared, second by second, with a model that walks plates round a belt.
- That a reused tag starts a new serving, that a missing plate is presumed taken and its serving then ends, and that a read brings it back until then.
- Late, repeated and racing requests, crashes, disk faults, roles, and the built server at every quota.

The store also checks at each change that only a manager changes a dish, and that every belt has an open station.
