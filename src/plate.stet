// A tagged plate, the serving that's on it, and where it's thought to be.
import ./belt { Belt }
import ./course { Position }

// One portion of a dish, from its registration to its ending. Its age is known only while the
// clock is in the era that it was made in (src/timeline.stet).
pub data Serving { id: Text, dish: Text, made_at: Moment, era: Int = 0 }

// `replaced` means that the tag was registered again before anyone said what became of the serving.
pub type Outcome = pulled | taken | presumed_taken | replaced

pub data Ending { serving: Serving, tag: Text, outcome: Outcome, ended_at: Moment }

pub type Presence = seen | missed_once | presumed_taken(Moment)

pub fn Presence.after_miss(self, now: Moment) -> Presence {
  match self {
    :seen => :missed_once
    :missed_once => :presumed_taken(now)
    :presumed_taken(_) => self
  }
}

// At `as_of`, which is never before its belt's last change, the plate was at `position` or up to
// `max_lag` behind it.
// `seen_at` is when it was last read or registered. `dated_ahead` is the latest date that a reader
// has put on a read of it while its clock was ahead of the server's.
pub data Track {
  belt: Text,
  position: Position,
  as_of: Moment,
  seen_at: Moment,
  presence: Presence = :seen,
  dated_ahead: Moment? = none,
  max_lag: Position = 0,
}

pub fn Track.position_at(self, belt: Belt, now: Moment) -> Position {
  claim if belt.motion.is_running and @as_of < now {
    result == belt.course()
      .advance(@position, belt.layout.speed_mm_per_second * (now.ms() - @as_of.ms()))
  } else {
    result == @position
  }

  belt.course().advance(@position, belt.travel(@as_of, now))
}

// How far the plate may be behind its estimate. It only falls behind as the belt runs, so it's
// never behind where it was last placed.
pub fn Track.max_lag_at(self, belt: Belt, now: Moment) -> Position {
  claim result == min(belt.slack(), @max_lag + belt.travel(@as_of, now))

  min(belt.slack(), @max_lag + belt.travel(@as_of, now))
}

// A plate with no serving is a stray: a reader saw it, and nobody knows what it carries.
pub data Plate { serving: Serving?, track: Track }

// How long a plate that's presumed taken has to turn up again, before its serving ends.
const time_to_reappear = 1h

pub fn Plate.given_up_at(self) -> Moment? {
  if @track.presence is :presumed_taken(since) { since + time_to_reappear } else { none }
}

// A stray that was pulled or forgotten at `went_at`. A read from before `counts_from` doesn't bring
// it back.
pub data GoneStray { went_at: Moment, counts_from: Moment }

const time_to_remember = 1h

pub fn GoneStray.dropped_at(self) -> Moment { @went_at + time_to_remember }
