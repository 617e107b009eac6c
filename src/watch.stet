// Decides when a reader has missed a plate. Silence alone shows nothing, since the reader may be
// down, so a miss only counts while the reader keeps reporting.
import ./belt { Belt }
import ./course { Position }
import ./plate { Track }

// A reader that's quiet for longer than this is taken to have been down.
const max_silence = 60s

// How long after its expected time a plate may pass a reader without being missed.
const grace = 10s

// A reader's unbroken run of reports.
pub data Watch { since: Moment, heard_at: Moment }

// It includes its end, and not its start.
pub data Period { after: Moment, until: Moment }

// Adds a report that was made at `at`. Returns the new Watch, and the period that it newly vouches
// for: a plate that was due at the reader then should have been reported by now.
pub fn hear(watch: Watch?, at: Moment, now: Moment) -> (Watch, Period?) {
  claim if result.1 is some(period) {
    watch is some(was)
      and at - was.heard_at <= 60s
      and was.since <= period.after
      and period.until <= at - 10s
  }

  fresh = Watch { since: at, heard_at: at }
  was = watch else return (fresh, none)
  is_clock_set_back = was.heard_at > now
  if is_clock_set_back or at - was.heard_at > max_silence { return (fresh, none) }
  if at <= was.heard_at { return (was, none) }

  period = Period { after: max(was.since, was.heard_at - grace), until: at - grace }
  (Watch { ..was, heard_at: at }, period)
}

// Whether the plate should have reached the reader during the period, and since it was last placed.
pub fn was_due(track: Track, belt: Belt, reader: Position, period: Period) -> Bool {
  claim if result { belt.motion.is_running and track.as_of < period.until }
  claim if result {
    belt.course().is_open(track.position) and belt.course().is_open(reader)
  }

  course = belt.course()
  from = max(track.as_of, period.after)
  start = track.position_at(belt, from)
  if not course.is_open(start) or not course.is_open(reader) { return false }

  distance = if start == reader { course.lap() } else { course.distance(start, reader) }
  distance <= belt.travel(from, period.until)
}
