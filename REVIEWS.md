# Reviews

## 2027-01-07, at 7259f84
I tried the built server with odd names, dates and bodies, each role, retries, 16 callers at once, kills, a second server on the same data, linked and cut-short data, and every quota. Longer scenes ran the real server on the tests' simulated clock: jams, late stops, slack, delayed and lost reports, and wrong clocks. Nothing panicked, no serving ended twice, and the slowest timed request took 0.2 s. A journal that I cut in half opened with what was left, and the store logged the cut.

Unless a case says otherwise, the belt is 10,000 mm long, has no slack, and is started at 0 s, at 100 mm/s. Its stations are door (4,000 mm) and sink (9,000 mm), and its reader is gate (1,000 mm). Plate A is registered at 0 mm at 0 s.

### Bugs
1. **A reported stop has a plate presumed taken, though its readers read it, and it expires on no list.**
   - *Input.* The slack is 20 s, A's limit is 150 s, and the readers are gate (5,000 mm) and bar (5,500 mm). Each sends a dated, numbered report every second. A is 8 s ahead of its estimate, so gate names it at 42 s and bar at 47 s. The network holds up the reports from 41 s on, and they all arrive, in order, at 50 s. The belt is stopped at 48 s and started at 60 s, and each is reported at once.
   - *Right answer.* A stays on the sink's list. Rule 5 says that a plate isn't presumed taken because of a reported stop. No report was lost, A was well within the slack, and each reader named it when it passed. It does stay listed if the stop is left out, or the delay is.
   - *What it did.* At 87 s A is presumed taken. It passes the sink at 94 s and the door at 144 s on no list, expires at 150 s, and is listed again only at 154 s. A stop that's sent at 49 s with an `at` of 48 s does the same. So did a shorter scene on the built server.
2. **A reader whose clock is far behind does move registered plates, and two such readers have them presumed taken.**
   - *Input.* A's limit is 900 s. Gate reports every 5 s, and names A each time that it passes, but its clock is 630 s behind.
   - *Right answer.* NOTES.md says that such reports "do nothing for registered plates", and the owner accepted them on those terms. So A's estimate should stay right, and it should be pulled at the sink at 890 s.
   - *What it did.* From 710 s A's estimate is 3,000 mm ahead of it. It's listed at the sink for 860 s, and has left that list by 865 s. When it really passes the sink, it's listed at the door, which it reaches 40 s past its limit. With a second reader at 2,000 mm on the same clock, A is also presumed taken from 660 s to 710 s. Every report gets 200.
3. **A stray whose tag is the one character U+FFFD can't be marked as pulled.** This is minor. A reader can get that tag by decoding one bad byte.
   - *Input.* On a stopped belt, gate reports `{"tags": ["\ufffd"]}`. Staff send `DELETE /strays/%EF%BF%BD`.
   - *Right answer.* 204, and it's off the list, since NOTES.md allows that tag and the report took it. Longer tags with that character get 204.
   - *What it did.* It gives 404. The stray stays in `by_hand`, and a new length for the belt gets 409. Registering the tag and ending that serving clears it.

### Gaps for the owner to decide
README.md or NOTES.md names each of these, apart from the last. I saw each one happen. The worst come first.

1. **Should a jam's misses be taken back when its stop can't be dated?** The belt jams at 5 s, and gate's reports have A presumed taken. A stop with the right `at` brings A back. It doesn't if the jam was over 30 minutes ago, if staff shortened the belt first, or if a stop with no `at` came first. The belt can still be stopped, but A then sits past its limit on no pull list, and the time can't be corrected.
2. **Should a stop be refused if its time is sent in the wrong way?** `?at=…`, a form's `at=…`, `{at: …}`, `{'at': …}`, `{"At": …}` and a UTF-16 or gzipped body each get 200, and stop the belt from now. That leads to gap 1. A report refuses a field that it doesn't know.
3. **Should the clock be compared with more than the last stored change?** On a belt with no readers, A has a limit of 20 minutes, and is listed as late at 25. The clock is then set back 20 minutes. A is shown as 5 minutes old, and leaves the list.
4. **Should a lost report be able to cost a plate a miss?** With readers at 1,000 and 2,000 mm that don't number their reports, losing those between 0 s and 35 s has A presumed taken. Numbers don't wholly prevent it, despite rule 5. With readers at 5,000 and 5,500 mm and A 3 s early, losing just the two reports that name it does the same.
5. **Should expired food be able to become fresh?** Registering its tag again gives it an age of 0, and raising its dish's limit takes it off the list.
6. **Should an overdue plate stay listed through a shortening elsewhere?** With a slack of 20 s and a limit of 70 s, A is overdue at the door at 45 s, and may not have got there yet. Closing 9,500 to 9,900 mm moves it to the sink's list, 20 s past its limit.
7. **Should a plate be listed at both of two close stations?** With a slack of 20 s and the sink at 5,000 mm, an expired A passes the sink at 50 s, and is only on the door's list until 60 s.
8. **Should a late stop bring back a stray that was forgotten during the jam?** It stays on no list (question 2 in NOTES.md).
9. **Should a belt that keeps stopping still count misses?** With a stop and a start 5 s after each time that it's due at gate, an eaten A still counts toward its dish five laps later, and chefs aren't told to make any.
10. **Should a reader at the very start of a closed section strand plates?** With 1,000 to 3,000 mm closed, gate's read has a fresh A listed to be pulled by hand.
11. **Should a reader's token be tied to its reader?** Gate's token moved A to another belt, by reporting as that belt's reader.
12. **Should an old read be able to list a pulled stray?** It does if it's sent again over an hour after the pull, or after the clock has been set back.
13. **Should a tag that isn't valid text spoil its report?** One with invalid UTF-8, or half of a surrogate pair (`"\udc80"`), gets the whole report a 400, so the good tags beside it aren't read. Other garbled tags are handed back in `untracked`.
