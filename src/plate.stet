// A tagged plate, the serving that's on it, and where it's thought to be.
import ./belt { Belt }
import ./course { Position, Span }

// One portion of a dish, from its registration to its ending. Its age is known only while the
// clock is in the era that it was made in (src/timeline.stet).
pub data Serving { id: Text, dish: Text, made_at: Moment, era: Int = 0 }

// `replaced` means that the tag was registered again before anyone said what became of the serving.
pub type Outcome = pulled | taken | presumed_taken | replaced

pub data Ending { serving: Serving, tag: Text, outcome: Outcome, ended_at: Moment }

pub type Presence = seen | missed_once | presumed_taken(Moment)

pub data Track {
  // The plate's estimate at `as_of`, which is never before its belt's last change.
  belt: Text,
  position: Position,
  as_of: Moment,

  // When it was last read or registered, and whether readers have missed it since.
  seen_at: Moment,
  presence: Presence = :seen,

  // The latest date that a reader has put on a read of it while its clock was ahead.
  dated_ahead: Moment? = none,

  // How far behind `position` it may really have been.
  max_lag: Span = 0,

  // When the first of its misses was counted. Old data doesn't have this.
  missed_at: Moment? = none,

  // No reader misses it until it has moved this far from `position`.
  excused: Span = 0,
}

pub fn Track.position_at(self, belt: Belt, now: Moment) -> Position {
  claim if belt.motion.is_running and @as_of < now {
    result == belt.course()
      .advance(@position, belt.layout.speed_mm_per_second * (now.ms() - @as_of.ms()))
  } else {
    result == @position
  }

  belt.course().advance(@position, belt.travel(@as_of, now))
}

// How far the plate may be behind its estimate. It only falls behind as the belt runs, so it's
// never behind where it was last placed.
pub fn Track.max_lag_at(self, belt: Belt, now: Moment) -> Span {
  claim result == min(belt.slack(), @max_lag + belt.travel(@as_of, now))

  min(belt.slack(), @max_lag + belt.travel(@as_of, now))
}

// What `excused` is once its belt has changed. On a belt with slack the plate may have been early,
// and have passed readers whose reports are lost or come too late to move it. A new speed or course
// can make any lead of that, so it's given a lap to be read again.
pub fn Track.excused_after(self, was: Belt, belt: Belt) -> Span {
  left = max(@excused - was.travel(@as_of, belt.changed_at), 0)
  may_be_early = was.slack() > 0 or left > 0
  if may_be_early and not belt.has_shape_of(was) { belt.course().lap() } else { left }
}

pub fn Track.after_miss(self, now: Moment) -> Track {
  match @presence {
    :seen => Track { ..self, presence: :missed_once, missed_at: now }
    :missed_once => Track { ..self, presence: :presumed_taken(now) }
    :presumed_taken(_) => self
  }
}

pub fn Track.without_misses_after(self, time: Moment) -> Track {
  claim result == Track { ..self, presence: result.presence, missed_at: result.missed_at }

  // A miss stands unless it, or the one before it, is known to have been counted after that time.
  spec first_stands = not (@missed_at is some(first) and first > time)
  claim result.presence == match @presence {
    :missed_once if first_stands => Presence.missed_once
    :presumed_taken(second) if first_stands => if second <= time { @presence } else { :missed_once }
    else => :seen
  }

  claim result.missed_at == if first_stands { @missed_at } else { none }

  if @missed_at is some(first) and first > time {
    Track { ..self, presence: :seen, missed_at: none }
  } else if @presence is :presumed_taken(second) and second > time {
    Track { ..self, presence: :missed_once }
  } else {
    self
  }
}

// A plate with no serving is a stray: a reader saw it, and nobody knows what it carries.
pub data Plate { serving: Serving?, track: Track }

// How long a plate that's presumed taken has to turn up again, before its serving ends.
const time_to_reappear = 1h

pub fn Plate.given_up_at(self) -> Moment? {
  if @track.presence is :presumed_taken(since) { since + time_to_reappear } else { none }
}

// A stray that was pulled or forgotten at `went_at`. A read from before `counts_from` doesn't bring
// it back. `track` is where a forgotten one was, in case a late stop takes back its last miss. It's
// dropped if the tag is registered, and old data doesn't have it.
pub data GoneStray { went_at: Moment, counts_from: Moment, track: Track? = none }

const time_to_remember = 1h

pub fn GoneStray.dropped_at(self) -> Moment { @went_at + time_to_remember }
