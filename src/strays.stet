// Strays, which are plates with no serving: how many there may be, how they go, and how a late stop
// brings them back.
import error
import server/saved_state { Tx }
import ./plate { GoneStray, Plate, Track }
import ./reads
import ./state { State }

// Strays have their own quota, so that a faulty reader can't keep chefs from registering plates.
pub const quota = 1_000

pub fn has_room(state: State) -> Bool { state.plates.count_by(it => it.is_stray, true) < quota }

pub fn pull(edit state: State, tag: Str, now: Moment) {
  claim if succeeds {
    state.plates.row(tag) is none
      and state.gone_strays.row(tag) == GoneStray { went_at: now, counts_from: now }
  }

  if error.found(state.plates.get(tag)).serving is not none {
    fail error.conflict("That tag has a serving.", code: "not_a_stray")
  }

  take_off(edit state, tag, GoneStray { went_at: now, counts_from: now })
}

// Takes off a stray at its second miss. `track` is from before that miss, for `recall`.
pub fn forget(edit state: State, tag: Str, track: Track, now: Moment) {
  counts_from = reads.first_new_date(track, now)
  take_off(edit state, tag, GoneStray { went_at: now, counts_from, track })
}

fn take_off(edit state: State, tag: Str, gone: GoneStray) {
  state.plates.remove(tag)
  reads.overtake(edit state, tag)
  state.gone_strays.put(tag, gone)
}

// The step for a stray that went too long ago to be remembered.
pub fn drop_gone(edit state: State, edit _tx: Tx, tag: Str) { state.gone_strays.remove(tag) }

// Puts back the belt's strays that were forgotten after that time, as they were before their last
// miss, while the quota has room.
pub fn recall(edit state: State, name: Str, time: Moment) {
  claim every tag: Text {
    state.plates.row(tag) == (old state).plates.row(tag)
      or state.plates.row(tag) == recalled(old state, tag, name, time)
  }

  // Any of these that's skipped is a stray again, so there are enough to fill the quota.
  forgotten = state.gone_strays.all_by(it => it.belt_and_time).under(name).after((name, time))
  for tag in forgotten.limit(quota).keys() {
    if not has_room(state) { return }

    // The time and the belt are tested again, since a proof can't rely on an index on the disk.
    if not state.plates.has(tag)
        and state.gone_strays.get(tag) is some(gone)
        and gone.went_at > time
        and gone.track is some(track)
        and track.belt == name {
      state.plates.insert(tag, Plate { serving: none, track })
    }
  }
}

// The tag's plate, or if it has none, the stray that was forgotten on that belt after that time.
pub spec fn recalled(state: State, tag: Text, name: Str, time: Moment) -> Plate? {
  if state.plates.row(tag) is some(plate) { return plate }
  gone = try state.gone_strays.row(tag)
  track = try gone.track
  if track.belt == name and gone.went_at > time { Plate { serving: none, track } } else { none }
}
