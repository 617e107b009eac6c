// Counts a miss of each plate that was due at a reader, in the time that its reports vouch for.
import ./belt { Belt }
import ./course { Distance, Position }
import ./namings
import ./plate { Plate, Track }
import ./reports { Report }
import ./state { State }
import ./strays
import ./timeline { unless_set_back }
import ./watch { Period }

pub fn count_misses(
  edit state: State,
  report: Report,
  belt: Belt,
  reader: Position,
  up_since: Moment,
  now: Moment,
) {
  spec old_watch = (old state).watches.row((report.belt, report.reader))
  spec period_heard = watch.vouched_for(old_watch, report, belt.slack_time(), up_since, now)
  claim state.watches.row((report.belt, report.reader)) == watch.watch_after(old_watch, report, now)
  claim every tag: Text {
    state.plates.row(tag) == if_missed(
      (old state).plates.row(tag),
      report.belt,
      belt,
      reader,
      period_heard,
      namings.named_at(old state, tag, report),
      now,
    )
  }

  key = (report.belt, report.reader)
  (heard, vouched) = watch.hear(state.watches.get(key), report, belt.slack_time(), up_since, now)
  if heard is some(run) { state.watches.put(key, run) } else { state.watches.remove(key) }
  period = vouched else return

  rows = state.plates.all_with_key(it => it.belt, report.belt).to_list()
  spec tags = rows.map(row => row.0)
  prove every tag: Text {
    tags.has(tag) == ((old state).plates.row(tag)?.track.belt == report.belt)
  }

  prove every i in 0..tags.size {
    every j in 0..i { tags[i] != tags[j] }
  }

  prove every (tag, plate) in rows { (old state).plates.row(tag) == plate }
  for done, (tag, plate) in rows {
    invariant every other: Text {
      if not tags[..done].has(other) { state.plates.row(other) == (old state).plates.row(other) }
    }

    invariant every other in tags[..done] {
      state.plates.row(other) == if_missed(
        (old state).plates.row(other),
        report.belt,
        belt,
        reader,
        period,
        namings.named_at(old state, other, report),
        now,
      )
    }

    prove tags[done] == tag and not tags[..done].has(tag)
    if plate.track.presence is :presumed_taken(_) { continue }

    // Few plates are due, and only those are looked up on the disk.
    if not was_due(plate.track, belt, reader, period) { continue }
    unexcused =
      unexcused_part(period, plate.track, belt, namings.last_named_at(state, tag, report), now)
    if not was_due(plate.track, belt, reader, unexcused) { continue }

    track = plate.track.after_miss(now)
    if plate.serving is none and track.presence is :presumed_taken(_) {
      strays.forget(edit state, tag, plate.track, now)
    } else {
      state.plates.put(tag, Plate { ..plate, track })
    }
  }
}

// A second miss has a serving presumed taken, and a stray forgotten.
pub spec fn if_missed(
  row: Plate?,
  name: Str,
  belt: Belt,
  reader: Position,
  vouched: Period?,
  named_at: Moment?,
  now: Moment,
) -> Plate? {
  plate = try row
  period = vouched else return plate
  if plate.track.belt != name or not passes(plate.track, belt, reader, period) { return plate }

  unexcused = unexcused_part(period, plate.track, belt, named_at, now)
  if not passes(plate.track, belt, reader, unexcused) { return plate }

  match plate.track.presence {
    :seen => Plate {
      ..plate,
      track: Track { ..plate.track, presence: :missed_once, missed_at: now },
    }
    :missed_once if plate.serving is none => none
    :missed_once => Plate {
      ..plate,
      track: Track { ..plate.track, presence: :presumed_taken(now) },
    }
    :presumed_taken(_) => plate
  }
}

// The part of the period in which it's a miss for a plate to have been due, if the reader last
// named it at `named_at`.
fn unexcused_part(
  period: Period,
  track: Track,
  belt: Belt,
  named_at: Moment?,
  now: Moment,
) -> Period {
  spec slack = belt.slack_time()
  spec wait = if slack > 10s { slack } else { 10s }
  spec last_change = if belt.changed_at <= now { some(belt.changed_at) } else { none }
  claim result.until == period.until
  claim every due: Moment {
    (due > result.after)
      == (due > period.after
        and due > track.as_of + belt.time_to_move(track.excused)
        and (due > track.seen_at or track.seen_at > now)
        and not (last_change is some(changed) and due <= changed + slack)
        and not (named_at is some(named)
          and named <= now
          and due <= max(named, last_change else named) + wait))
  }

  var after = max(period.after, track.as_of + belt.time_to_move(track.excused))

  // A stale read shows that the plate was still there, though it doesn't move it.
  if unless_set_back(track.seen_at, now) is some(seen) { after = max(after, seen) }

  // An early plate may have passed before the belt changed, which can be long ago if it was
  // stopped.
  changed_at = unless_set_back(belt.changed_at, now)
  if changed_at is some(changed) { after = max(after, changed + belt.slack_time()) }

  // The belt's earlier motion isn't kept, so it may have stood still from the read until it
  // changed.
  if unless_set_back(named_at, now) is some(named) {
    runs_from = max(named, changed_at else named)
    after = max(after, runs_from + watch.grace_for(belt.slack_time()))
  }

  Period { ..period, after }
}

// Whether the plate should have reached the reader during the period, and since it was last placed.
pub fn was_due(track: Track, belt: Belt, reader: Position, period: Period) -> Bool {
  claim if result { belt.motion.is_running and track.as_of < period.until }
  claim if result {
    belt.course().is_open(track.position) and belt.course().is_open(reader)
  }

  claim result == passes(track, belt, reader, period)

  course = belt.course()
  from = max(track.as_of, period.after)
  start = track.position_at(belt, from)
  if not course.is_open(start) or not course.is_open(reader) { return false }

  distance = if start == reader { course.lap() } else { course.distance(start, reader) }
  spec gone = belt.travel(track.as_of, from)
  proof course.moves_add_up(track.position, gone, distance)

  prove every far: Distance {
    if is_pass(track, belt, reader, period, far) { distance <= far - gone }
  } by {
    course.moves_add_up(track.position, gone, far - gone)
  }

  distance <= belt.travel(from, period.until)
}

// Whether some move of the belt that ends during the period brings the plate to the reader.
spec fn passes(track: Track, belt: Belt, reader: Position, period: Period) -> Bool {
  any distance: Distance { is_pass(track, belt, reader, period, distance) }
}

spec fn is_pass(
  track: Track,
  belt: Belt,
  reader: Position,
  period: Period,
  distance: Distance,
) -> Bool {
  belt.travel(track.as_of, period.after) < distance <= belt.travel(track.as_of, period.until)
    and belt.course().is_open(track.position)
    and belt.course().advance(track.position, distance) == reader
}

// So misses do happen: a plate is due at each open reader in every lap.
pub proof fn is_due_every_lap(track: Track, belt: Belt, reader: Position, period: Period) {
  require belt.course().is_open(track.position), belt.course().is_open(reader)
  require track.as_of <= period.after,
    belt.travel(period.after, period.until) >= belt.course().lap()
  claim was_due(track, belt, reader, period)
}
