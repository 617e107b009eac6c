// Decides whether a read counts. A read is one tag in one report, and it has two tests to pass.
//
// First, `new_tags` drops a known repeat, as if the report hadn't named the tag. Dates alone can't
// find them all, since a read that's dated ahead counts from when it came, and its repeat then
// looks newer. So these two keep the reports' stamps:
// - `State.recent_stamps` has those of a plate's reads that its `seen_at` wouldn't turn away.
// - `State.overtaken` takes them over for good when the plate is taken off, so that a repeat can't
//   undo a pull or move the tag's next serving.
//
// Second, `counts` turns away a read that's older than what's known of its tag. Stamps can't do
// that, since they say nothing of a read that comes late for the first time. It goes by these:
// - `Track.seen_at`, while the tag has a plate.
// - `Track.dated_ahead` too, once the plate has been missed. `seen_at` is by the server's clock, so
//   an earlier read from a reader whose clock is ahead could pass it, and clear the misses.
// - `GoneStray.counts_from` and `Ending.ended_at`, once the plate has gone, and its track with it.
//
// `State.namings` also remembers reads, but turns none away. It has those that passed the first
// test, whether or not they passed the second, so that their readers aren't taken to have missed
// the plate (src/namings.stet).
import ./plate { Track }
import ./reports { Report }
import ./state { State }
import ./timeline { unless_set_back }

// Who sent a report, and the date that they gave it. A repeat has the same.
pub data Stamp { dated: Moment, belt: Text, reader: Text }
pub Stamp is Ordered

fn stamp_of(report: Report) -> Stamp? {
  Stamp { dated: try report.dated, belt: report.belt, reader: report.reader }
}

// The report's tags, apart from the known repeats.
pub fn new_tags(state: State, report: Report) -> List<Text> {
  claim every tag: Text {
    result.has(tag) == (report.tags.has(tag) and not is_known_repeat(state, report, tag))
  }

  stamp = stamp_of(report) else return report.tags
  overtaken = overtaken_tags(state, stamp)
  report.tags.filter(tag => not overtaken.has(tag) and not recent_stamps(state, tag).has(stamp))
}

pub spec fn is_known_repeat(state: State, report: Report, tag: Text) -> Bool {
  stamp = stamp_of(report) else return false
  (state.overtaken.row(stamp) is some(tags) and tags.has(tag))
    or (state.recent_stamps.row(tag) is some(stamps) and stamps.has(stamp))
}

// Whether a read that isn't a known repeat is new enough to count.
pub fn counts(state: State, tag: Str, report: Report, now: Moment) -> Bool {
  track = state.plates.get(tag)?.track else return not has_gone_since(state, tag, report, now)
  if report.is_before(track.seen_at, now) { return false }

  // A read that may have been sent before says nothing about the misses since.
  track.presence == :seen or not is_dated_like_a_past_read(report, track, now)
}

fn is_dated_like_a_past_read(report: Report, track: Track, now: Moment) -> Bool {
  at = report.at(now)
  at == track.seen_at or (unless_set_back(track.dated_ahead, now) is some(dated) and at <= dated)
}

// Whether the tag's serving ended, or its stray went, after the report's time. Even a time from
// before a set-back counts against a stale report, since that's too old to pass for a new one.
fn has_gone_since(state: State, tag: Str, report: Report, now: Moment) -> Bool {
  is_stale = report.is_stale(now)
  if state.gone_strays.get(tag)?.counts_from is some(from)
      and (report.is_before(from, now) or (is_stale and report.at(now) < from)) {
    return true
  }

  later = state.endings.all_by(it => it.tag_and_time).under(tag).after((tag, report.at(now)))
  later.limit(1).values().any(ending => report.is_before(ending.ended_at, now) or is_stale)
}

// The first date that's later than all of a plate's reads, even by a clock that was ahead.
pub fn first_new_date(track: Track, now: Moment) -> Moment {
  max(track.seen_at, unless_set_back(track.dated_ahead, now) else track.seen_at) + 1ms
}

// Keeps each plate's reads that aren't dated before it was last seen. It keeps the latest too,
// since dates can't tell its repeat from a new read if the server's clock is set back.
pub fn note_stamps(edit state: State, report: Report) {
  stamp = stamp_of(report) else return
  for tag in report.tags {
    seen_at = state.plates.get(tag)?.track.seen_at else continue
    var stamps = recent_stamps(state, tag)
    _ = stamps.push_unique(stamp)
    latest = stamps.map(other => other.dated).max() else stamp.dated
    stamps.retain(other => other.dated >= min(latest, seen_at))
    state.recent_stamps.put(tag, stamps)
  }
}

// Call this when a tag's plate is taken off. Its reads so far then count for nothing if repeated.
pub fn overtake(edit state: State, tag: Str) {
  stamps = state.recent_stamps.get(tag) else return
  state.recent_stamps.remove(tag)
  for stamp in stamps {
    state.overtaken.put(stamp, overtaken_tags(state, stamp) + [Text(tag)])
  }
}

fn recent_stamps(state: State, tag: Str) -> List<Stamp> { state.recent_stamps.get(tag) else [] }

fn overtaken_tags(state: State, stamp: Stamp) -> List<Text> { state.overtaken.get(stamp) else [] }
