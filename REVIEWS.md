# Reviews

## 2027-01-07, at 7259f84
I tried the built server with odd names, dates and bodies, each role, retries, 16 callers at once, kills, a second server on the same data, linked and cut-short data, and every quota. Longer scenes ran the real server on the tests' simulated clock: jams, late stops, slack, delayed and lost reports, and wrong clocks. Nothing panicked, no serving ended twice, and the slowest timed request took 0.2 s. A journal that I cut in half opened with what was left, and the store logged the cut.

Unless a case says otherwise, the belt is 10,000 mm long, has no slack, and is started at 0 s, at 100 mm/s. Its stations are door (4,000 mm) and sink (9,000 mm), and its reader is gate (1,000 mm). Plate A is registered at 0 mm at 0 s.

### Bugs
1. **A reported stop has a plate presumed taken, though its readers read it, and it expires on no list.**
   - *Input.* The slack is 20 s, A's limit is 150 s, and the readers are gate (5,000 mm) and bar (5,500 mm). Each sends a dated, numbered report every second. A is 8 s ahead of its estimate, so gate names it at 42 s and bar at 47 s. The network holds up the reports from 41 s on, and they all arrive, in order, at 50 s. The belt is stopped at 48 s and started at 60 s, and each is reported at once.
   - *Right answer.* A stays on the sink's list. Rule 5 says that a plate isn't presumed taken because of a reported stop. No report was lost, A was well within the slack, and each reader named it when it passed. It does stay listed if the stop is left out, or the delay is.
   - *What it did.* At 87 s A is presumed taken. It passes the sink at 94 s and the door at 144 s on no list, expires at 150 s, and is listed again only at 154 s. A stop that's sent at 49 s with an `at` of 48 s does the same. So did a shorter scene on the built server.
2. **A reader whose clock is far behind does move registered plates, and two such readers have them presumed taken.**
   - *Input.* A's limit is 900 s. Gate reports every 5 s, and names A each time that it passes, but its clock is 630 s behind.
   - *Right answer.* NOTES.md says that such reports "do nothing for registered plates", and the owner accepted them on those terms. So A's estimate should stay right, and it should be pulled at the sink at 890 s.
   - *What it did.* From 710 s A's estimate is 3,000 mm ahead of it. It's listed at the sink for 860 s, and has left that list by 865 s. When it really passes the sink, it's listed at the door, which it reaches 40 s past its limit. With a second reader at 2,000 mm on the same clock, A is also presumed taken from 660 s to 710 s. Every report gets 200.
3. **A stray whose tag is the one character U+FFFD can't be marked as pulled.** This is minor. A reader can get that tag by decoding one bad byte.
   - *Input.* On a stopped belt, gate reports `{"tags": ["\ufffd"]}`. Staff send `DELETE /strays/%EF%BF%BD`.
   - *Right answer.* 204, and it's off the list, since NOTES.md allows that tag and the report took it. Longer tags with that character get 204.
   - *What it did.* It gives 404. The stray stays in `by_hand`, and a new length for the belt gets 409. Registering the tag and ending that serving clears it.

### Gaps for the owner to decide
README.md or NOTES.md names each of these, apart from the last. I saw each one happen. The worst come first.

1. **Should a jam's misses be taken back when its stop can't be dated?** The belt jams at 5 s, and gate's reports have A presumed taken. A stop with the right `at` brings A back. It doesn't if the jam was over 30 minutes ago, if staff shortened the belt first, or if a stop with no `at` came first. The belt can still be stopped, but A then sits past its limit on no pull list, and the time can't be corrected.
2. **Should a stop be refused if its time is sent in the wrong way?** `?at=…`, a form's `at=…`, `{at: …}`, `{'at': …}`, `{"At": …}` and a UTF-16 or gzipped body each get 200, and stop the belt from now. That leads to gap 1. A report refuses a field that it doesn't know.
3. **Should the clock be compared with more than the last stored change?** On a belt with no readers, A has a limit of 20 minutes, and is listed as late at 25. The clock is then set back 20 minutes. A is shown as 5 minutes old, and leaves the list.
4. **Should a lost report be able to cost a plate a miss?** With readers at 1,000 and 2,000 mm that don't number their reports, losing those between 0 s and 35 s has A presumed taken. Numbers don't wholly prevent it, despite rule 5. With readers at 5,000 and 5,500 mm and A 3 s early, losing just the two reports that name it does the same.
5. **Should expired food be able to become fresh?** Registering its tag again gives it an age of 0, and raising its dish's limit takes it off the list.
6. **Should an overdue plate stay listed through a shortening elsewhere?** With a slack of 20 s and a limit of 70 s, A is overdue at the door at 45 s, and may not have got there yet. Closing 9,500 to 9,900 mm moves it to the sink's list, 20 s past its limit.
7. **Should a plate be listed at both of two close stations?** With a slack of 20 s and the sink at 5,000 mm, an expired A passes the sink at 50 s, and is only on the door's list until 60 s.
8. **Should a late stop bring back a stray that was forgotten during the jam?** It stays on no list (question 2 in NOTES.md).
9. **Should a belt that keeps stopping still count misses?** With a stop and a start 5 s after each time that it's due at gate, an eaten A still counts toward its dish five laps later, and chefs aren't told to make any.
10. **Should a reader at the very start of a closed section strand plates?** With 1,000 to 3,000 mm closed, gate's read has a fresh A listed to be pulled by hand.
11. **Should a reader's token be tied to its reader?** Gate's token moved A to another belt, by reporting as that belt's reader.
12. **Should an old read be able to list a pulled stray?** It does if it's sent again over an hour after the pull, or after the clock has been set back.
13. **Should a tag that isn't valid text spoil its report?** One with invalid UTF-8, or half of a surrogate pair (`"\udc80"`), gets the whole report a 400, so the good tags beside it aren't read. Other garbled tags are handed back in `untracked`.

## 2027-01-07, a second review, at 90cbe5e
I looked where the review above didn't: readers that are close together and whose clocks differ by seconds, repeats, lost reports that meet a stop, and shortenings that meet the slack. I also tried an upgrade from the data of 1ce6ec2, a full disk, each character up to U+FFFF as a tag, and 64,000 servings from start to end, half of them on eight tags and half read with a date that never changed. Those found nothing new, and nothing panicked.

The belt and plate A are as above, unless a case says otherwise. In the bugs, each reader sends a dated, numbered report every second from 0 s, and names A whenever it passes. I ran each on the tests' simulated clock, and on the built server until A was presumed taken.

### Bugs
1. **A plate is missed by readers that named it, if their clocks are a few seconds behind, though the slack is far longer.**
   - *Input.* The slack is 20 s, and the readers are gate (1,000 mm), bar (1,100 mm) and hatch (1,200 mm). Bar's and hatch's clocks are 3 s behind. A is registered at 30 s with a limit of 260 s, and runs exactly on time.
   - *Right answer.* A is on the door's list when it arrives at 270 s, as it is if the clocks agree. NOTES.md says that a reader misses a plate by not naming it, and README.md says that the slack allows for a few seconds on the readers' clocks.
   - *What it did.* A is presumed taken at 65 s, and again in every lap, 25 s after gate reads it. It passes the door at 270 s on no list, expires at 290 s, and passes the sink at 320 s on no list. Every report gets 200.
   - *With right clocks too.* The readers are at 100 and 200 mm, and A is put down at 30 s and registered at 33 s, after both have named it. It's presumed taken at 55 s.
2. **A lost numbered report counts as a miss if a reported stop follows, though the plate is well within the slack.** The first bug above is like this one, but no report is lost there.
   - *Input.* The slack is 20 s, A's limit is 200 s, and the readers are gate (5,000 mm) and bar (5,500 mm). A is 8 s ahead of its estimate, and the two reports that name it, at 42 s and 47 s, are lost, which leaves a gap in each reader's numbers. The belt is stopped at 48 s and started at 88 s, and each is reported at once.
   - *Right answer.* A is on the door's list when it arrives at 172 s. Rule 5 says that a lost numbered report never counts as a miss, and that a reported stop doesn't have a plate presumed taken. NOTES.md excepts a plate that's early by more than the slack, which A isn't. Without the stop, it stays listed.
   - *What it did.* A is presumed taken at 115 s, and passes the door on no list. At 182 s it's listed at the sink, for 22 s past its limit.
   - *The rest of rule 5 fails in the same way.* On the simulated clock, with no numbers, A is also presumed taken if the service is down from 41 s to 47 s, or if the readers are quiet from 10 s to 75 s and the belt stands until 128 s.
3. **Sending a report again moves a plate back, and can take it off the lists, if the reader's clock is ahead.**
   - *Input.* A's limit is 100 s, and the readers are gate (1,000 mm), bar (1,200 mm) and hatch (1,300 mm). Gate's clock is 4 s ahead, which is allowed. Its report at 10 s names A and is stored, and at 15.5 s it's sent again unchanged, as README.md says to do if no reply came.
   - *Right answer.* The repeat changes nothing, and A is pulled at the sink at 90 s, as it is with no repeat. That read counted as made at 10 s, and bar and hatch have read A since.
   - *What it did.* A's estimate goes back 400 mm, and at 27 s it's presumed taken. It passes the sink on no list, expires at 100 s, and is listed again at 110 s.
   - *With gate alone.* If A's limit is 92 s, the repeat moves it from the sink's list to the door's. If 500 to 1,100 mm is closed at 13 s, when A is past it, the repeat has A listed as stranded there.

### More gaps for the owner to decide
I saw each one happen on the simulated clock. The worst come first.

1. **Should a plate that may be behind in a section that's closed be listed by hand?** The slack is 20 s, and bar is at 8,500 mm. Closing 5,000 to 8,000 mm at 82 s strands A if it's 5 s behind. Its estimate runs on, it's presumed taken at 130 s, and it expires in the closed section on no pull list.
2. **Should a registration be able to say when the plate was made?** It can't, and one with `at` gets 400. If the service is down for three minutes while a chef's device retries, A starts at age 0 when it's back. With a limit of 200 s, it's then listed for 170 s past its real limit.
3. **Should a reader that reads nothing at all count misses?** If gate's antenna fails and it goes on sending `"tags": []`, A is presumed taken at 120 s, and expires on no pull list. So would every plate on the belt, and nobody is warned.
4. **May a reader save up its tags between reports?** README.md's "every 30 s or sooner" can be read that way, but each tag counts as passing at the report's time. With readers at 1,000, 1,500 and 2,000 mm that report at 29, 28 and 27 s and every 30 s after, A is presumed taken from 58 s until after its limit of 100 s.
5. **Should a start take an `at`, or refuse one?** Staff who clear a jam may report the start late too. Its `at` gets 200 and is ignored, so one that's a minute late leaves A's estimate 6,000 mm behind until it's read.
6. **Should each belt have its own quota of strays?** A burst of 1,000 false tags on a stopped belt is never forgotten. Two hours later, a real plate with no serving on another belt is on no list, and only its reader is told.
7. **Should a plate whose estimate stands still after a set-back be listed by hand?** With no readers and the clock set back 10 minutes, A stays 40 s from the door for that long, while it really goes round.
