// Remembers when each reader last named each tag, whatever came of the read. This is kept apart
// from the plates, since a tag may be named just before it's registered.
import server/saved_state { Tx }
import ./reports { Report }
import ./state { State }

pub data Naming { at: Moment, kept_until: Moment }

const time_to_keep = 1h

pub fn note(edit state: State, report: Report, now: Moment) {
  // Each read is remembered, unless that reader's later one is.
  claim every tag: Text {
    if report.tags.has(tag)
        and not (named_at(old state, tag, report) is some(at) and report.at(now) < at <= now) {
      named_at(state, tag, report) == report.at(now)
    } else {
      named_at(state, tag, report) == named_at(old state, tag, report)
    }
  }

  for tag in report.tags {
    if report.is_before(last_named_at(state, tag, report), now) { continue }
    naming = Naming { at: report.at(now), kept_until: now + time_to_keep }
    state.namings.put((tag, report.belt, report.reader), naming)
  }
}

pub spec fn named_at(state: State, tag: Str, report: Report) -> Moment? {
  state.namings.row((tag, report.belt, report.reader))?.at
}

// When the report's reader last named the tag.
pub fn last_named_at(state: State, tag: Str, report: Report) -> Moment? {
  state.namings.get((tag, report.belt, report.reader))?.at
}

// The step for a naming whose time is up. A belt may stand still for any time, so it's kept for as
// long as the tag has a plate there.
pub fn keep_or_drop(edit state: State, edit tx: Tx, key: (Text, Text, Text)) {
  (tag, belt, _) = key
  if state.plates.get(tag)?.track.belt == belt {
    _ = state.namings.update(key, naming => naming.kept_until = tx.now + time_to_keep)
  } else {
    state.namings.remove(key)
  }
}
