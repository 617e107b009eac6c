// A reader's report, and the time that it counts from.
import ./timeline { unless_set_back }

// A reader that numbers its reports adds one for each, so that a lost one leaves a gap.
pub type Number = Int where it >= 0

// The tags that passed a reader at one time. It may come late, twice or out of order.
pub data Report {
  belt: Text,
  reader: Text,
  tags: List<Text>,
  dated: Moment?,  // by the reader's clock, if it gave a date
  number: Number? = none,
}

// A report with no date is dated when it comes, so its repeat looks new.
pub fn Report.date(self, now: Moment) -> Moment { @dated else now }

// When the tags are taken to have passed, if the report comes at `now`.
pub fn Report.at(self, now: Moment) -> Moment {
  claim result == if @dated is some(date) and date <= now { date } else { now }

  min(@date(now), now)
}

// Its date, if the reader's clock is ahead of the server's.
pub fn Report.date_if_ahead(self, now: Moment) -> Moment? {
  if @date(now) > now { @dated } else { none }
}

// A report that's this old can't be told from one whose reader's clock is far behind, so its date
// says nothing of where a plate was, or wasn't.
pub fn Report.is_stale(self, now: Moment) -> Bool { now - @at(now) > 60s }

// Whether the tags passed before something that was saved.
pub fn Report.is_before(self, saved: Moment?, now: Moment) -> Bool {
  unless_set_back(saved, now) is some(time) and @at(now) < time
}
