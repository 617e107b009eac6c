// Takes a reader's report through each of its steps. The claims here are about all that it does.
import error
import ./belt { Belt }
import ./course { Position }
import ./misses
import ./namings
import ./placing
import ./plate { Track }
import ./reads
import ./reports { Number, Report }
import ./state { State }
import ./watch

// Returns the tags that aren't tracked because there are too many strays. The rest still count.
// The service has been running since `up_since`.
pub fn record(edit state: State, report: Report, up_since: Moment, now: Moment) -> List<Text> {
  spec key = (report.belt, report.reader)
  spec old_watch = (old state).watches.row(key)

  claim succeeds == (reader_of(old state, report) is not none)
  claim if succeeds {
    state.watches.row(key) == watch.watch_after(old_watch, report, now)
  }

  // Whatever comes of a read, it's remembered that this reader named the tag then or later.
  claim if succeeds {
    every tag in report.tags {
      reads.is_known_repeat(old state, report, tag)
        or (namings.named_at(state, tag, report) is some(at) and at >= report.at(now))
    }
  }

  // A new read puts a plate back on the lists, with its serving, and at the reader unless the belt
  // has changed since or the read is over 60 s late.
  claim if succeeds and reader_of(old state, report) is some((belt, reader)) {
    every tag in report.tags {
      if (old state).plates.row(tag) is some(was)
          and is_newer(report, was.track, now)
          and not reads.is_known_repeat(old state, report, tag) {
        state.plates.row(tag) is some(plate)
          and plate.serving == was.serving
          and plate.track.belt == report.belt
          and plate.track.presence is not :presumed_taken(_)
          and if belt.changed_at <= report.at(now) and now - report.at(now) <= 60s {
            is_at_reader(plate.track, report, reader, now)
          }
      }
    }
  }

  // Any other read clears no miss, so a repeat doesn't bring back a plate that has gone.
  claim every tag: Text {
    if (old state).plates.row(tag)?.track is some(was)
        and was.presence != :seen
        and was.seen_at <= now
        and not is_newer(report, was, now) {
      state.plates.row(tag)?.track.presence != :seen
    }
  }

  // A stray that has gone isn't brought back by a read from before then.
  claim every tag: Text {
    if (old state).plates.row(tag) is none and placing.went_since(old state, tag, report, now) {
      state.plates.row(tag) is none
    }
  }

  // A plate that the report doesn't name, or whose read is a repeat, stays where it is. It's
  // missed exactly if it was due at the reader in the time that the report vouches for, and
  // nothing excuses that.
  claim if succeeds and reader_of(old state, report) is some((belt, reader)) {
    every tag: Text {
      if not report.tags.has(tag) or reads.is_known_repeat(old state, report, tag) {
        state.plates.row(tag) == misses.if_missed(
          (old state).plates.row(tag),
          report.belt,
          belt,
          reader,
          watch.vouched_for(old_watch, report, belt.slack_time(), up_since, now),
          namings.named_at(old state, tag, report),
          now,
        )
      }
    }
  }

  // This doesn't go by the rule for misses. No plate is lost or missed, whatever the report names,
  // while the belt is stopped, if the reader or the service has only just come back, or if the
  // numbers leave room for a lost report.
  claim if (old state).belts.row(report.belt)?.motion.is_running == false
      or not (old_watch is some(run) and report.at(now) - run.heard_at <= 60s)
      or report.at(now) - 10s <= up_since <= now
      or may_follow_a_loss(old_watch?.number, report.number) {
    every tag: Text {
      if (old state).plates.row(tag) is some(was) {
        state.plates.row(tag) is some(plate)
          and (plate.track.presence == was.track.presence or plate.track.presence == :seen)
      }
    }
  }

  // A report that's over 60 s late costs no plate a miss, and moves none along its belt. It adds
  // nothing to its reader's run, so no later report can count a miss on its word.
  claim if now - report.at(now) > 60s {
    every tag: Text {
      if (old state).plates.row(tag)?.track is some(was) {
        state.plates.row(tag)?.track is some(track)
          and (track.presence == was.presence or track.presence == :seen)
          and if track.belt == was.belt {
            (track.position, track.as_of, track.max_lag) == (was.position, was.as_of, was.max_lag)
          }
      }
    }
  }

  claim if now - report.at(now) > 60s and state.watches.row(key) is some(run) { old_watch == run }

  belt = error.found(state.belts.get(report.belt))
  reader = error.found(belt.layout.readers.first_where(fixture => fixture.name == report.reader))
  without_repeats = Report { ..report, tags: reads.new_tags(state, report) }
  untracked = placing.place_tags(edit state, without_repeats, belt, reader.position(), now)
  namings.note(edit state, without_repeats, now)
  reads.note_stamps(edit state, without_repeats)
  misses.count_misses(edit state, report, belt, reader.position(), up_since, now)
  untracked
}

spec fn may_follow_a_loss(last: Number?, next: Number?) -> Bool {
  if last is some(one) and next is some(other) { other != one + 1 } else { last != next }
}

// The report's belt, and where its reader is.
spec fn reader_of(state: State, report: Report) -> (Belt, Position)? {
  belt = try state.belts.row(report.belt)
  reader = try belt.layout.readers.first_where(fixture => fixture.name == report.reader)
  (belt, reader.position_mm * 1_000)
}

// Whether the report is later than the plate's last read or registration, by any clock.
spec fn is_newer(report: Report, track: Track, now: Moment) -> Bool {
  track.seen_at < report.at(now)
    and not (track.dated_ahead is some(dated) and report.at(now) <= dated <= now)
}

spec fn is_at_reader(track: Track, report: Report, reader: Position, now: Moment) -> Bool {
  track == Track {
    ..track,
    belt: report.belt,
    position: reader,
    as_of: report.at(now),
    seen_at: report.at(now),
    presence: :seen,
    max_lag: 0,
  }
}
