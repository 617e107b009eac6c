# Notes

## Open questions about the spec
The spec is a short brief. Each of these is decided as stated, until the owner says otherwise.

1. **Does a new limit apply to plates that are already out?** Yes, at once, whether it's shorter or longer.
2. **What does shortening do to plates in the closed section?** They're taken to stand still, and are listed to be pulled by hand. The shortcut itself is taken to have no length.
3. **Where is a plate expected to get to on a stopped belt?** As far as it would if the belt restarted now. Once even that reaches no station in time, it's listed to be pulled by hand.
4. **What if a plate can't reach any station in time?** On a running belt it's listed at the next one, marked late.
5. **When is a plate presumed taken?** When working readers have missed it twice since it was last seen. That doesn't end its serving, since a read may yet bring it back. An hour without one does.
6. **When does a dish need making?** When its last plate is due to be pulled within the dish's notice time, or there's none. A plate is pulled before it expires, so waiting for the expiry would leave a gap.
7. **Who may do what?** The spec names managers, chefs, staff and readers, but no sign-in. Each kind has bearer tokens, and chefs count as staff.

## Rules that must always hold
1. A plate is listed for pulling at the last station that it's expected to reach in time.
2. A plate that's thought to be on a belt is never left off the lists when another lap would take it past its limit.
3. Food keeps aging while the belt is stopped. Nothing makes a serving younger.
4. A reused tag starts a new serving, and each serving ends exactly once.
5. A plate isn't presumed taken because the belt stopped or a reader went quiet, and one that's read again is back on the lists.
6. Chefs are told to make a dish before its last plate expires.
7. Only a manager changes a freshness limit.
