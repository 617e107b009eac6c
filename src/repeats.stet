// Knows a read again when it's repeated after its plate was taken off. Most such reads are dated
// before that, and need no record. This is for the rest, as when the reader's clock is ahead.
import ./state { State }

// Who sent a report, and the date that they gave it. A repeat has the same.
pub data Stamp { dated: Moment, belt: Text, reader: Text }
pub Stamp is Ordered

// Keeps each plate's reads whose dates aren't past. It keeps the latest too, since dates can't tell
// its repeat from a new read if the server's clock is set back.
pub fn note_reads(edit state: State, stamp: Stamp, tags: [Text], now: Moment) {
  for tag in tags {
    if not state.plates.has(tag) { continue }
    var stamps: List<Stamp> = state.last_reads.get(tag) else []
    _ = stamps.push_unique(stamp)
    latest = stamps.map(other => other.dated).max() else stamp.dated
    stamps.retain(other => other.dated >= min(latest, now))
    state.last_reads.put(tag, stamps)
  }
}

// Call this when a tag's plate is taken off. Its reads so far then count for nothing if repeated.
pub fn overtake_reads(edit state: State, tag: Str) {
  stamps = state.last_reads.get(tag) else return
  state.last_reads.remove(tag)
  for stamp in stamps {
    state.overtaken.put(stamp, overtaken_tags(state, stamp) + [Text(tag)])
  }
}

pub fn overtaken_tags(state: State, stamp: Stamp) -> List<Text> {
  state.overtaken.get(stamp) else []
}
