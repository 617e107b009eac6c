# Notes

## Rules that must always hold
1. A plate is listed for pulling at the last station that it's expected to reach in time, even if it comes its belt's whole slack late.
2. A plate that's thought to be on a belt is never left off the lists when another lap would take it past its limit, and is never on two, whatever the slack.
3. Food keeps aging while the belt is stopped, and no request makes a serving younger. A stop changes no serving's age or expiry.
4. A reused tag starts a new serving, and each serving ends exactly once.
5. A plate isn't presumed taken because of a reported stop, a restart of the service, or a reader that has gone quiet for over a minute, and one that's read again is back on the lists. A numbered report that's lost never counts as a miss of any plate.
6. Chefs are told to make a dish before its last plate expires.
7. Only a manager changes a freshness limit.
8. A repeated read, or one that's dated before the pull, never puts a pulled plate back on a list, within an hour of the pull.
9. Food that was out when the clock was found set back is never treated as fresh again.
10. Unless something corrects or changes its estimate or limit, a plate that's steadily up to the slack behind is on its station's list when it really arrives, and wasn't a lap earlier.
11. With no slack, no pull is overdue, and every answer goes by the estimate alone.
12. After a stop with `at`, no plate's estimate includes any of the belt's travel since that time, until the belt is started again.
13. A plate that's within the slack of its estimate is never presumed taken while its readers number their reports and name it as it passes. Errors in their clocks count toward the slack. This covers only the readers that the plate really passes: one that's registered before two readers, but put down past them, looks as if it was eaten at once, and is presumed taken until it's read.
14. A read that has counted once moves no plate when it's repeated, unless the server's clock has been set back.
15. After a stop with `at`, no miss that was counted since then keeps a plate off the lists, but for strays past the quota.

## Other rules
- A new limit applies at once to plates that are already out, whether it's shorter or longer.
- Plates in a closed section are taken to stand still, and are listed to be pulled by hand. The shortcut itself has no length. A read from a reader in that section, even at its very start, means that the plate is stranded.
- A belt's slack is 0 to 600 whole seconds, and 0 if it's left out of a layout or old data. It counts as at most half a lap of the belt's open length.
- A plate may be up to the slack behind its estimate, in the belt's running time. So an arrival at a station is *ahead* until the estimate is more than the slack past it.
- A plate is never behind where it was last registered or put by a read, or where its estimate was when the belt's layout, speed, slack or closed section last changed. It may be exactly there. A stop, a start, a restart of the service, a request that changes nothing and a read that doesn't move the plate all leave its arrivals ahead. A stop with `at` leaves those that were ahead then.
- An arrival is *safe* if the plate would be within its limit even if it came the whole slack after its estimate. Exactly at the limit is safe. A stopped belt is judged as if it restarted now.
- A plate is pulled at its last safe arrival ahead, and is listed there once no earlier arrival at that station is still ahead. With no safe arrival ahead, it's listed at its first arrival ahead, or by hand if the belt is stopped.
- A pull is `late` if the plate has no known age, is past its limit now, or will be when its estimate arrives.
- A pull is `overdue` when the estimate is past the station. Overdue plates come first, furthest past first. Their `arrives_at` is the list's own time, or null while the belt is stopped.
- Staff or a belt's controller say when it stops. A stop that nobody reports makes the belt's plates look taken until they're read again, and meanwhile they expire on no list.
- A stop's `at` is when the belt really stopped, and becomes its `since`. Each plate goes back to where its estimate was then, and may be as far behind as it could be then. One that a registration or a read has placed since stays there, and isn't behind at all. A read goes by its date here, and not by when it came.
- A stop with `at` takes back the misses that were counted since then, and earlier ones stand. So a plate that was eaten just before a jam is back on the lists until the belt runs and it's missed again.
- That also brings back each stray that was forgotten since then, unless its tag has been read or registered since. If the quota hasn't room for them all, those that were forgotten first come back. A stray can't be marked as pulled while it's forgotten, so one that staff took off then comes back too.
- A stop's `at` that's up to 5 s ahead counts as now. One that's further ahead, over 30 minutes ago or not a time gets 400. Otherwise a stopped belt is left as it is, and a running one gives 409 if `at` is before its `since`, even if that's because the clock was set back. A stop that's refused changes nothing.
- A null `at` is the same as none, as in a report. The rest of a stop's body is ignored, and so is a body that isn't JSON, unless it has `"at"` in it, which gets 400.
- A plate is presumed taken when working readers have missed it twice since it was last seen. Its serving ends after an hour without a read.
- A dish needs making when its last plate is due to be pulled within the dish's notice, or there's none.
- Managers, staff and readers each have bearer tokens, and chefs count as staff. Any reader's token can report for any reader on any belt.
- A report that's dated more than 60 s before it arrives counts no miss, and doesn't move a plate along its belt. It ends its reader's run, unless that has gone on to its date or later. Otherwise it's like any other: it clears misses, makes strays and brings a plate over from another belt. Nobody is told that it was late.
- A serving's age counts from its registration, by the server's clock, so that and the readers' clocks have to be kept right. Registering a tag again always starts a new serving at age 0, so a chef mustn't rescan old food.
- When the server's clock is more than a minute behind the last change that was stored, every serving that's then out has an unknown age until it ends. It's listed like an expired plate, doesn't count toward its dish, and keeps its id. Servings that are registered afterwards age as usual. Any write that's accepted counts as a change.
- If a set-back can't be saved, the service doesn't start, and the lists that go by age get 503 until it can.
- After a set-back, a plate's estimate stands still, and so it isn't missed, until it's read again or the clock catches up.
- After a set-back, a read whose date has come round again is taken as new, unless it's the plate's last read, or it's over a minute old and dated before the pull. So an earlier read that's sent again then can list a pulled plate, despite rule 8, or move the tag's next serving.
- A tag that's read and has no serving is a stray, even if its serving has just ended. Its age is unknown, so it's listed like an expired plate. It's forgotten once it's missed twice.
- A reader misses a plate when its reports go on past the time that the plate was due for the slack or 10 s, whichever is longer, and it hasn't named the tag within that long before or after that time. Any read will do, even one that's ignored or `untracked`, if it comes before the miss is counted. Half a lap is rounded up to a millisecond here. One report counts at most one miss of a plate, and a change to the belt or a restart of the service forgives the misses that haven't been counted yet. So on a belt that keeps changing, an eaten plate may go on counting toward its dish.
- Time when the belt stood still doesn't count toward that, so a read from before the belt's last change counts as made at that change, however old it is. A reader's last read of a tag is remembered for an hour, and then for as long as the tag has a plate on that belt.
- A reader doesn't miss a plate that was due no more than the slack after its run began, since the plate may have come early, in a lost report. One that came earlier still can be missed once, despite rule 5. The slack after a restart of the service counts in the same way for a reader that doesn't number its reports, but not for a numbered run that goes on unbroken.
- Nor does a reader miss a plate that was due no more than the slack after the belt's last change, such as a start.
- After a new layout, speed, slack or closed section on a belt that had slack, each plate that was on it can't be missed for one lap of running, or until a read places it. Another such change within that lap begins it again.
- Misses count only within a reader's run. A run goes on through reports that are numbered one after another, even if they're dated alike, or that all have no number. Any other report begins a new run if it's dated after the reader's latest, and otherwise leaves the run alone. A gap of over a minute always begins a new one. A report's tags count, whatever its number.
- A report that has the next number but is dated before its run began leaves the run alone, since it may be from before the reader started counting again.
- A plate that's presumed taken is on no pull list, and doesn't count toward its dish. Any other counts only if it has a safe arrival ahead and isn't overdue, until its estimate reaches the station where it's pulled.
- A serving whose tag is reused ends as `presumed_taken` if it was so, and otherwise as `replaced`.
- A read on another belt moves the plate there, with its serving.
- A read is ignored if it's older than the tag's last read, registration or ending, or than its pull as a stray. So is one that's dated no later than the last read of a stray that was forgotten. One that's older than the belt's last change shows that the plate is there, but doesn't move it.
- Any other read clears a plate's misses, however late it comes, unless it's dated no later than a read or registration that the plate has had, as a repeat is.
- A report that's dated up to 5 s ahead counts as made now, and a later one is refused.
- A repeat of a dated read moves no plate, and doesn't undo a pull, an ending or a registration that came after its first sending, even if the reader's clock is ahead. A repeat is a read with the same belt, reader, date and tag. A read that was handed back in `untracked` didn't count, so it's new when it's sent again.
- A belt has at most one closed section, which can't span position 0, and needs one open station. Its length can't change while it has plates, even ones presumed taken.
- Dishes and belts aren't deleted. A dish that's off the menu is never asked for, but can still be served. Ended servings are kept for good.
- Names and tags are compared exactly. They have 1 to 64 characters, with no slash, backslash or ASCII control character, and no dot at the start. Any other tag in a report is named in the reply's `untracked`, and the rest of that report counts.
- A limit or a notice is at most a day. A belt is at most 1 km long, runs at 1 to 2,000 mm/s, and has at most 64 stations and 64 readers.
- The quotas are 2,000 dishes, 100 belts, 10,000 servings out, 1,000 strays, and 500 tags in a report. Strays past the quota are named in the reply's `untracked`, and the rest of that report counts.
