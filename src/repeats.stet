// Knows a read again when it's repeated. Most repeats are dated before the last thing that happened
// to their plate, and need no record. This is for the rest, as when the reader's clock is ahead.
import ./reports { Report }
import ./state { State }

// Who sent a report, and the date that they gave it. A repeat has the same.
pub data Stamp { dated: Moment, belt: Text, reader: Text }
pub Stamp is Ordered

pub fn stamp_of(report: Report) -> Stamp? {
  Stamp { dated: try report.dated, belt: report.belt, reader: report.reader }
}

// Those of the report's tags that aren't known to have been sent with this stamp before.
pub fn new_tags(state: State, stamp: Stamp, tags: [Text]) -> List<Text> {
  claim every tag: Text {
    result.has(tag) == (tags.has(tag) and not is_known(state, stamp, tag))
  }

  overtaken = overtaken_tags(state, stamp)
  tags.filter(tag => not overtaken.has(tag) and not last_stamps(state, tag).has(stamp))
}

pub spec fn is_known(state: State, stamp: Stamp, tag: Text) -> Bool {
  (state.overtaken.row(stamp) is some(tags) and tags.has(tag))
    or (state.last_reads.row(tag) is some(stamps) and stamps.has(stamp))
}

// Keeps each plate's reads that aren't dated before it was last seen. It keeps the latest too,
// since dates can't tell its repeat from a new read if the server's clock is set back.
pub fn note_reads(edit state: State, stamp: Stamp, tags: [Text]) {
  for tag in tags {
    seen_at = state.plates.get(tag)?.track.seen_at else continue
    var stamps = last_stamps(state, tag)
    _ = stamps.push_unique(stamp)
    latest = stamps.map(other => other.dated).max() else stamp.dated
    stamps.retain(other => other.dated >= min(latest, seen_at))
    state.last_reads.put(tag, stamps)
  }
}

// Call this when a tag's plate is taken off. Its reads so far then count for nothing if repeated.
pub fn overtake_reads(edit state: State, tag: Str) {
  stamps = state.last_reads.get(tag) else return
  state.last_reads.remove(tag)
  for stamp in stamps {
    state.overtaken.put(stamp, overtaken_tags(state, stamp) + [Text(tag)])
  }
}

fn last_stamps(state: State, tag: Str) -> List<Stamp> { state.last_reads.get(tag) else [] }

fn overtaken_tags(state: State, stamp: Stamp) -> List<Text> { state.overtaken.get(stamp) else [] }
