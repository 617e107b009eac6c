// Puts the plates that a report names at its reader.
import ./belt { Belt }
import ./course { Position }
import ./plate { Plate, Track }
import ./reads
import ./reports { Report }
import ./state { State }
import ./strays

// Returns the tags that would be strays, if the quota had room.
pub fn place_tags(
  edit state: State,
  report: Report,
  belt: Belt,
  reader: Position,
  now: Moment,
) -> List<Text> {
  claim every tag: Text {
    if not report.tags.has(tag) { state.plates.row(tag) == (old state).plates.row(tag) }
  }

  claim every tag in report.tags {
    if (old state).plates.row(tag) is some(plate) {
      state.plates.row(tag) == once_read(plate, report, belt, reader, now)
    }
  }

  claim every tag: Text {
    if (old state).plates.row(tag) is none and went_since(old state, tag, report, now) {
      state.plates.row(tag) is none
    }
  }

  has_belt_changed = report.is_before(belt.changed_at, now)
  at_reader = Track {
    belt: report.belt,
    position: reader,
    as_of: if has_belt_changed { belt.changed_at } else { report.at(now) },
    seen_at: report.at(now),
    dated_ahead: report.date_if_ahead(now),
  }

  var untracked = List<Text>()
  for done, tag in report.tags {
    invariant every other: Text {
      if not report.tags[..done].has(other) {
        state.plates.row(other) == (old state).plates.row(other)
      }
    }

    invariant every other in report.tags[..done] {
      if (old state).plates.row(other) is some(plate) {
        state.plates.row(other) == once_read(plate, report, belt, reader, now)
      }
    }

    if not reads.counts(state, tag, report, now) { continue }
    if state.plates.get(tag) is some(plate) {
      // A read from before the belt last changed shows that the plate was there, but the belt's
      // earlier motion isn't kept, so the estimate that followed it is the better one. So is the
      // estimate that a stale read finds.
      var track = if (has_belt_changed or report.is_stale(now))
          and plate.track.belt == report.belt {
        Track { ..plate.track, seen_at: report.at(now), presence: :seen, missed_at: none }
      } else {
        at_reader
      }

      track.dated_ahead = later_of(plate.track.dated_ahead, report.date_if_ahead(now))
      state.plates.put(tag, Plate { ..plate, track })
    } else if strays.has_room(state) {
      state.plates.insert(tag, Plate { serving: none, track: at_reader })
    } else {
      untracked.push(tag)
    }
  }

  untracked
}

// What a read does to a plate that's already known, however late it comes.
spec fn once_read(
  plate: Plate,
  report: Report,
  belt: Belt,
  reader: Position,
  now: Moment,
) -> Plate {
  was = plate.track
  if report.at(now) < was.seen_at <= now { return plate }
  if was.presence != :seen and was.seen_at == report.at(now) { return plate }
  if was.presence != :seen and was.dated_ahead is some(dated) and report.at(now) <= dated <= now {
    return plate
  }

  has_changed = report.at(now) < belt.changed_at <= now
  (position, as_of, max_lag, excused) = if was.belt == report.belt
      and (has_changed or now - report.at(now) > 60s) {
    (was.position, was.as_of, was.max_lag, was.excused)
  } else {
    (reader, if has_changed { belt.changed_at } else { report.at(now) }, 0, 0)
  }

  dated_ahead = if report.dated is some(dated) and dated > now {
    some(max(dated, was.dated_ahead else dated))
  } else {
    was.dated_ahead
  }

  Plate {
    ..plate,
    track: Track {
      belt: report.belt,
      position,
      as_of,
      seen_at: report.at(now),
      presence: :seen,
      dated_ahead,
      max_lag,
      excused,
    },
  }
}

// Whether the tag's stray was pulled or forgotten, and the report is too old to bring it back.
pub spec fn went_since(state: State, tag: Text, report: Report, now: Moment) -> Bool {
  state.gone_strays.row(tag) is some(stray) and report.at(now) < stray.counts_from <= now
}

fn later_of(first: Moment?, second: Moment?) -> Moment? {
  if first is some(one) and second is some(other) { max(one, other) } else { first else second }
}
