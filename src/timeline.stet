// A new era begins each time that the server's clock is found to have been set back. A time from an
// earlier era can't be compared with the clock.

// `stored_at` is when the service last stored a change. Old data doesn't have it.
pub data Timeline { era: Int = 0, stored_at: Moment? = none }

// A smaller step back goes unnoticed.
const max_step_back = 60s

pub fn Timeline.era_at(self, now: Moment) -> Int {
  if @stored_at is some(last) and last - now > max_step_back { @era + 1 } else { @era }
}

// A saved time, or none if it's later than `now`. Such a time was saved before the clock was set
// back, and mustn't make what happens now look old.
pub fn unless_set_back(saved: Moment?, now: Moment) -> Moment? {
  if saved is some(time) and time <= now { time } else { none }
}

// A reader's or a tablet's clock may be this far ahead of the server's.
pub const max_clock_lead = 5s
