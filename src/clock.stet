// Finds that the server's clock has been set back, and saves that before the clock catches up.
// Every change does so by itself, in src/state.stet. This is for the times between changes.
import error
import tasks
import server/rules
import ./state { State, database }
import ./timeline { Timeline }

// The latest era that has been found. It's kept here so that a save that fails doesn't lose it.
pub locked port Finding = Found { raise_to, era }

pub type Found { latest: Int = 0 }

pub fn Found.new() -> Found { Found {} }
fn Found.raise_to(edit self, era: Int) { @latest = max(@latest, era) }
fn Found.era(self) -> Int { @latest }

const found = tasks.Notify.new()
const saved = tasks.Notify.new()

// The time for a list. A route that reads can't save, so this waits for `keep_watch` to.
pub fn checked_now() -> Moment {
  now = look()
  if not is_saved() {
    found.wake_all()
    if not saved.wait_until(5s, is_saved) {
      fail error.unavailable("The clock has been set back, and that can't be saved.")
    }
  }

  now
}

pub fn keep_watch() {
  while not tasks.is_canceled() {
    _ = found.wait_until(1s, () => not is_saved())
    _ = look()
    if is_saved() { continue }
    save() catch e {
      Log.line("couldn't save that the clock has been set back: {e}")
      _ = tasks.sleep(1s)
    }
  }
}

// Call this before any other change, which would hide when old data was last stored.
pub fn look_at_start() {
  state = database.state()
  if state.timeline.stored_at is none and latest_time_in(state) is some(stored_at) {
    Finding.raise_to(Timeline { stored_at }.era_at(Clock.now()))
    save()
  }

  _ = look()
  if not is_saved() { save() }
}

// Stands in for the time of the last change, where an earlier release didn't keep that.
fn latest_time_in(state: State) -> Moment? {
  plates = state.plates.all().values()
  times = plates.filter_map(plate => plate.serving?.made_at)
    + plates.map(plate => plate.track.as_of)
    + state.watches.all().values().map(watch => watch.heard_at)
  times.max()
}

fn look() -> Moment {
  // The clock is read second, so that no change is later than it unless it has been set back.
  timeline = database.state().timeline
  now = Clock.now().round_down(1ms)  // Stored times are in whole milliseconds.
  Finding.raise_to(timeline.era_at(now))
  now
}

fn is_saved() -> Bool { Finding.era() <= database.state().timeline.era }

fn save() {
  era = Finding.era()
  database.change(rules.no_caller(), (state, tx) => {
    tx.allow_when_full()
    state.timeline.era = max(state.timeline.era, era)
  })

  saved.wake_all()
}
