# Notes
README.md explains the terms that are used here.

## Rules that must always hold
1. A plate is listed for pulling at the last station that it's expected to reach in time, even if it comes its belt's whole slack late.
2. A plate that's thought to be on a belt is never left off the lists when another lap would take it past its limit, and is never on two, whatever the slack.
3. Food keeps aging while the belt is stopped, and no request makes a serving younger. A stop changes no serving's age or expiry.
4. A reused tag starts a new serving, and each serving ends exactly once.
5. A plate isn't presumed taken because of a reported stop, a restart of the service, or a reader that has gone quiet for over a minute, and one that's read again is back on the lists. A numbered report that's lost never counts as a miss of any plate.
6. Chefs are told to make a dish before its last plate expires.
7. Only a manager changes a freshness limit.
8. A repeated read, or one that's dated before the pull, never puts a pulled plate back on a list, within an hour of the pull.
9. Food that was out when the clock was found set back is never treated as fresh again.
10. Unless something corrects or changes its estimate or limit, a plate that's steadily up to the slack behind is on its station's list when it really arrives, and wasn't a lap earlier.
11. With no slack, no pull is overdue, and every answer goes by the estimate alone.
12. After a stop with `at`, no plate's estimate includes any of the belt's travel since that time, until the belt is started again.
13. A plate that's within the slack of its estimate is never presumed taken while its readers number their reports and name it as it passes. Errors in their clocks count toward the slack. This covers only the readers that the plate really passes: one that's registered before two readers, but put down past them, looks as if it was eaten at once, and is presumed taken until it's read.
14. A read that has counted once moves no plate when it's repeated, unless the server's clock has been set back.
15. After a stop with `at`, no miss that was counted since then keeps a plate off the lists, but for strays past the quota.

## Other rules
### Pulling and making
- A plate may be up to the slack behind its estimate, in the belt's running time. So an arrival is *ahead*, and can still be the one where it's listed, until the estimate is more than the slack past it.
- A plate is never behind where it was last registered or put by a read, or where its estimate was when the belt's layout, speed, slack or closed section last changed. It may be exactly there. After a stop with `at`, it may be as far behind as it could be then.
- An arrival that's exactly the slack before the limit is safe. A stopped belt is judged as if it restarted now, and its pulls have a null `arrives_at`.
- Overdue plates come first, furthest past first. On a running belt, their `arrives_at` is the list's own time.
- A new limit applies at once to plates that are already out, whether it's shorter or longer.
- A plate counts toward its dish only if it has a safe arrival ahead, and is neither overdue nor presumed taken. A dish that's off the menu can still be served.

### Belts and stops
- A belt has at most one closed section, which can't span position 0, and needs one open station. The shortcut itself has no length. A read from a reader in that section, even at its very start, means that the plate is stranded.
- A belt's length can't change while it has plates, even ones presumed taken.
- A stop's `at` that's up to 5 s ahead counts as now. A bad one gets 400 even on a stopped belt, and one that's before a running belt's `since` gets 409 even if the clock was set back.
- A null `at` is the same as none, in a stop or a report. The rest of a stop's body is ignored, and so is a body that isn't JSON, unless it has `"at"` in it, which gets 400.
- A late stop goes by a read's date, and not by when it came.
- A late stop doesn't bring back a forgotten stray whose tag has been read or registered since. If the quota hasn't room for the rest, those that were forgotten first come back. A stray can't be marked as pulled while it's forgotten, so one that staff took off then comes back too.

### Reads
- A read on another belt moves the plate there, with its serving. One that's older than the belt's last change shows that the plate is there, but doesn't move it along. A tag that's read just after its serving ended is a stray.
- A read is ignored if it's older than the tag's last read, registration or ending, or than its pull as a stray. If the plate has been missed or forgotten since it was last read or registered, so is one of that same date. Any other read clears the plate's misses, however late it comes.
- A repeat is a read with the same belt, reader, date and tag. It doesn't undo a pull, an ending or a registration that came after its first sending, even if the reader's clock is ahead. A read that was handed back in `untracked` didn't count, so it's new when it's sent again.

### Misses
- A reader misses a plate when its run goes on past the time that the plate was due for the slack or 10 s, whichever is longer. A slack of half a lap is rounded up to a millisecond here. One report counts at most one miss of a plate, and there's none in these cases:
  - The reader has named the tag within that long of that time, even in a read that was ignored or `untracked`. A read from before the belt's last change counts as made at that change. Its latest is remembered for an hour, and then for as long as the tag has a plate on that belt.
  - The plate was due no later than the slack after the run began, since it may have come early, in a lost report. One that came earlier still can be missed once, despite rule 5.
  - It was due before the service last started or, if the reader doesn't number its reports, no later than the slack after that.
  - It was due no later than the slack after the belt's last change. So on a belt that keeps changing, an eaten plate may go on counting toward its dish.
  - Its belt had slack and was given a new layout, speed, slack or closed section, and the plate has neither run a lap nor been placed by a read since. Another such change within that lap begins it again.
- A run goes on through reports that are numbered one after another, even if they're dated alike, or that all have no number. One that's dated before the run began doesn't follow, whatever its number. A report that doesn't follow begins a new run, and a stale one ends the run, but only if it's dated after the run's latest. A report's tags count, whatever its number.

### A clock that's set back
- The service looks for a set-back at its start, at each change and list, and once a second. Any write that's accepted counts as a change. If a set-back can't be saved, the service doesn't start, and the lists that go by age get 503 until it can.
- After a set-back, a plate's estimate stands still, and so it isn't missed, until it's read again or the clock catches up.
- A read whose date has come round again is taken as new, unless it's the plate's last read, or it's stale and dated before the pull. So an earlier read that's sent again then can list a pulled plate, despite rule 8, or move the tag's next serving.

### What's stored, and who may store it
- A serving whose tag is reused ends as `presumed_taken` if it was so, and otherwise as `replaced`. Ended servings are kept for good.
- Any reader's token can report for any reader on any belt.
- Names and tags are compared exactly. They have 1 to 64 characters, with no slash, backslash or ASCII control character, and no dot at the start. Any other tag in a report is named in the reply's `untracked`, as is a stray that's past the quota, and the rest of that report counts.
- A limit or a notice is at most a day. A belt is at most 1 km long, runs at 1 to 2,000 mm/s, and has at most 64 stations and 64 readers. Its slack is in whole seconds, and is 0 in old data.
- The quotas are 2,000 dishes, 100 belts, 10,000 servings out, and 500 tags in a report.
