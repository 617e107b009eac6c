// Follows each reader's run of reports, and finds the time that they vouch for. Silence alone shows
// nothing, since the reader may be down, so a miss only counts while the reader keeps reporting.
import ./reports { Number, Report }
import ./timeline { unless_set_back }

// A reader that's quiet for longer than this is taken to have been down.
const max_silence = 60s

// How long before or after a plate is due a reader may name it, and not have missed it.
pub fn grace_for(slack: Duration) -> Duration { max(slack, 10s) }

// A reader's unbroken run of reports. `number` is the last one's, and `dated` is the latest of
// their dates, which is after `heard_at` if the reader's clock is ahead. Old data has neither.
pub data Watch { since: Moment, heard_at: Moment, number: Number? = none, dated: Moment? = none }

// It includes its end, and not its start.
pub data Period { after: Moment, until: Moment }

// Adds a report. Returns the reader's run, if it now has one, and the period that it newly vouches
// for: a plate that was due at the reader then should have been reported by now. That leaves out
// the time before `up_since`, when the service started, since reports may have been lost then. A
// plate may pass as much as `slack` before or after it's due.
pub fn hear(
  watch: Watch?,
  report: Report,
  slack: Duration,
  up_since: Moment,
  now: Moment,
) -> (Watch?, Period?) {
  require slack >= 0s
  claim if result.1 is some(period) {
    watch is some(was)
      and now - report.at(now) <= 60s
      and report.at(now) - was.heard_at <= 60s
      and was.since + slack <= period.after
      and (up_since <= period.after or now < up_since)
      and period.until <= report.at(now) - 10s
      and period.until <= report.at(now) - slack
  }

  claim result.0 == watch_after(watch, report, now)
  claim result.1 == vouched_for(watch, report, slack, up_since, now)

  // A stale report ends the run, as a lost one would, unless the run has gone on since its date.
  if report.is_stale(now) {
    is_passed = watch is some(run) and report.date(now) <= run.latest_date()
    return (if is_passed { watch } else { none }, none)
  }

  (at, number) = (report.at(now), report.number)
  fresh = Watch { since: at, heard_at: at, number, dated: report.date(now) }
  was = watch else return (fresh, none)
  heard_at = unless_set_back(was.heard_at, now) else return (fresh, none)
  if at - heard_at > max_silence { return (fresh, none) }

  latest_date = was.latest_date()
  if not was.is_followed_by(report, now) {
    return (if report.date(now) > latest_date { fresh } else { was }, none)
  }

  dated = max(latest_date, report.date(now))
  heard = Watch { ..was, heard_at: max(heard_at, at), number, dated }
  if at <= heard_at { return (heard, none) }

  // A plate that was due soon after a lost report may have come early, and been in it. Only numbers
  // can show that none was lost while the service was down.
  grace = grace_for(slack)
  var after = max(was.since + slack, heard_at - grace)
  if unless_set_back(up_since, now) is some(started) {
    after = max(after, if number is none { started + slack } else { started })
  }

  (heard, Period { after, until: at - grace })
}

pub spec fn watch_after(watch: Watch?, report: Report, now: Moment) -> Watch? {
  (at, number) = (report.at(now), report.number)
  date = report.dated else now
  if now - at > 60s {
    return if watch is some(was) and date <= (was.dated else was.heard_at) { was } else { none }
  }

  if watch is some(was) {
    latest = was.dated else was.heard_at
    if goes_on(was, report, now) {
      return Watch {
        since: was.since,
        heard_at: max(was.heard_at, at),
        number,
        dated: max(latest, date),
      }
    }

    if is_recent(was, report, now) and date <= latest { return was }
  }

  Watch { since: at, heard_at: at, number, dated: date }
}

// The part of the reader's run, since the service started, that this report is the first to leave
// the slack and 10 s behind. It leaves out the slack after any time when a report may have been
// lost.
pub spec fn vouched_for(
  watch: Watch?,
  report: Report,
  slack: Duration,
  up_since: Moment,
  now: Moment,
) -> Period? {
  was = try watch
  if now - report.at(now) > 60s or not goes_on(was, report, now) or report.at(now) <= was.heard_at {
    return none
  }

  wait = if slack > 10s { slack } else { 10s }
  after = max(was.since + slack, was.heard_at - wait)
  back_at = if report.number is not none { up_since } else { up_since + slack }
  Period {
    after: if after < back_at and up_since <= now { back_at } else { after },
    until: report.at(now) - wait,
  }
}

spec fn goes_on(was: Watch, report: Report, now: Moment) -> Bool {
  is_recent(was, report, now) and match (was.number, report.number) {
    (none, none) => true
    (some(last), some(number)) => number == last + 1 and report.at(now) >= was.since
    else => false
  }
}

// The reader's reports have no gap of over a minute up to this one, and the clock wasn't set back.
spec fn is_recent(was: Watch, report: Report, now: Moment) -> Bool {
  was.heard_at <= now and report.at(now) - was.heard_at <= 60s
}

fn Watch.latest_date(self) -> Moment { @dated else @heard_at }

// A report from before the run began may be of an earlier numbering, and mustn't fill a gap.
fn Watch.is_followed_by(self, report: Report, now: Moment) -> Bool {
  number = report.number else return @number is none
  @number is some(last) and number - 1 == last and @since <= report.at(now)
}
