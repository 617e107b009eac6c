// The stored data, and the rules that every change to it has to follow.
import server/saved_state { Tx }
import server/store
import ./access
import ./belt { Belt }
import ./dish { Dish }
import ./namings { Naming }
import ./plate { Ending, GoneStray, Plate, Serving, Track }
import ./reads { Stamp }
import ./timeline { Timeline }
import ./watch { Watch }

pub type State {
  pub dishes: store.Table<Text, Dish> = store.Table(),
  pub belts: store.Table<Text, Belt> = store.Table(),
  pub plates: store.Table<Text, Plate, store.InMemory, PlateIndexes> = store.Table(),  // by tag
  pub watches: store.Table<(Text, Text), Watch> = store.Table(),  // by belt and reader
  pub endings: store.Table<Text, Ending, store.OnDisk, EndingIndexes> = store.Table(),  // by id

  // src/reads.stet says what each of the next four is for. The first two are by tag.
  pub gone_strays: store.Table<Text, GoneStray, store.OnDisk, GoneIndexes> = store.Table(),
  pub recent_stamps: store.Table<Text, List<Stamp>> = store.Table(),
  pub overtaken: store.Table<Stamp, List<Text>, store.OnDisk> = store.Table(),  // tags, by report

  // by tag, belt and reader
  pub namings: store.Table<(Text, Text, Text), Naming, store.OnDisk, NamingIndexes> = store.Table(),

  pub timeline: Timeline = Timeline {},
}

pub State is store.Tables { recent_stamps as "last_reads" }

pub const database = saved_state.Database<State>.new()

pub data PlateIndexes {
  belt: store.Index<Text>,
  serving: store.Index<Text>,
  is_stray: store.Index<Bool>,
  pub given_up: store.Due,
}

PlateIndexes is store.Indexes<Text, Plate> {
  fn add_keys(edit self, _tag: Text, plate: Plate) {
    @belt.add(plate.track.belt)
    @given_up.add(plate.given_up_at())
    @is_stray.add(plate.serving is none)
    if plate.serving is some(serving) { @serving.add_unique(serving.id) }
  }
}

pub data EndingIndexes { tag_and_time: store.Index<(Text, Moment)> }

EndingIndexes is store.Indexes<Text, Ending> {
  fn add_keys(edit self, _id: Text, ending: Ending) {
    @tag_and_time.add((ending.tag, ending.ended_at))
  }
}

pub data GoneIndexes { pub dropped: store.Due, belt_and_time: store.Index<(Text, Moment)> }

GoneIndexes is store.Indexes<Text, GoneStray> {
  fn add_keys(edit self, _tag: Text, stray: GoneStray) {
    @dropped.add(stray.dropped_at())
    if stray.track is some(track) { @belt_and_time.add((track.belt, stray.went_at)) }
  }
}

pub data NamingIndexes { pub kept_until: store.Due }

NamingIndexes is store.Indexes<(Text, Text, Text), Naming> {
  fn add_keys(edit self, _key: (Text, Text, Text), naming: Naming) {
    @kept_until.add(naming.kept_until)
  }
}

const max_dishes = 2_000
const max_belts = 100
const max_servings = 10_000

pub State is saved_state.Stored {
  fn add_to_change(before: State, edit after: State, edit tx: Tx) {
    era = max(after.timeline.era, before.timeline.era_at(tx.now))
    after.timeline = Timeline { era, stored_at: tx.now }
  }

  fn rules(before: State, after: State, edit tx: Tx) {
    // A new table won't compile until it's listed here.
    State {
      dishes,
      belts,
      plates,
      watches: _,
      endings,
      gone_strays: _,
      recent_stamps: _,
      overtaken: _,
      namings: _,
      timeline,
    } = after

    is_final = endings.all_old_rows(before.endings, _ => false)
    kept_final = tx.keeps_rule("an ending is never changed or removed", is_final)
    proved require kept_final

    none_lost = plates.all_changes(before.plates, (_, old_plate, new_plate) => {
      serving = serving_on(old_plate) else return true
      serving_on(new_plate) == serving or endings.get(serving.id)?.serving == serving
    })

    kept_none_lost = tx.keeps_rule("a serving stays as it was made until it ends", none_lost)
    proved require kept_none_lost

    ends_what_was_out = endings.all_changes(before.endings, (id, _, row) => {
      ending = row else return true
      id == ending.serving.id
        and serving_on(before.plates.get(ending.tag)) == ending.serving
        and serving_on(plates.get(ending.tag))?.id != id
    })

    kept_ends = tx.keeps_rule("an ending takes its serving off its plate", ends_what_was_out)
    proved require kept_ends

    begins_new = plates.all_changes(before.plates, (_, old_plate, new_plate) => {
      serving = serving_on(new_plate) else return true
      serving_on(old_plate) == serving
        or (serving.made_at == tx.now and not endings.has(serving.id))
    })

    kept_begins_new = tx.keeps_rule("a serving begins now, and not after it has ended", begins_new)
    proved require kept_begins_new

    keeps_time = timeline.stored_at == tx.now and timeline.era >= before.timeline.era_at(tx.now)
    kept_time = tx.keeps_rule("a change notes its time, and any set-back of the clock", keeps_time)
    proved require kept_time

    has_an_age = plates.all_changes(before.plates, (_, old_plate, new_plate) => {
      serving = serving_on(new_plate) else return true
      serving_on(old_plate) == serving or serving.era == timeline.era
    })

    kept_has_an_age = tx.keeps_rule("a serving begins with a known age", has_an_age)
    proved require kept_has_an_age

    by_manager = dishes.all_changes(before.dishes, (_, _, _) => tx.role >= access.manager_role)
    tx.guard_rule("only a manager changes a dish", by_manager)

    dishes_stay = dishes.all_changes(before.dishes, (_, _, dish) => dish is not none)
    kept_dishes = tx.keeps_rule("a dish is never removed, since servings age by it", dishes_stay)
    proved require kept_dishes

    has_a_limit = plates.all_changes(before.plates, (_, old_plate, new_plate) => {
      serving = serving_on(new_plate) else return true
      serving_on(old_plate) == serving or dishes.has(serving.dish)
    })

    kept_has_a_limit = tx.keeps_rule("a serving is of a dish that exists", has_a_limit)
    proved require kept_has_a_limit

    is_sound = belts.all_changes(before.belts, (_, _, row) => {
      belt = row else return true
      belt.layout.flaw(belt.motion.closed) is none
    })

    kept_sound = tx.keeps_rule("a belt's layout is sound, and has an open station", is_sound)
    proved require kept_sound

    belts_stay = belts.all_changes(before.belts, (_, _, belt) => belt is not none)
    kept_belts = tx.keeps_rule("a belt is never removed, since plates are listed by it", belts_stay)
    proved require kept_belts

    is_on_a_belt =
      plates.all_new_values(before.plates, it => it.track.belt, name => belts.has(name))
    kept_on_a_belt = tx.keeps_rule("a plate is on a belt that exists", is_on_a_belt)
    proved require kept_on_a_belt

    // These read every plate, so they're proved and never run.
    if not tx.skips_proof {
      proved require keeps_plates_in_place(before, after, tx.now)
      proved require if has_no_later_era(before) {
        has_no_later_era(after) and keeps_ages_unknown(before, after, tx.now)
      }
    }

    has_room = plates.count_by(it => it.is_stray, false) <= max_servings
    tx.guard_rule("the quota of servings", has_room, message: "Too many servings are out.")
    tx.guard_rule("the quota of belts", belts.size() <= max_belts, message: "Too many belts.")
    tx.guard_rule("the quota of dishes", dishes.size() <= max_dishes, message: "Too many dishes.")
  }
}

fn serving_on(row: Plate?) -> Serving? { (try row).serving }

// If a belt stops, starts, or gets a new speed, section or layout, each of its plates goes on from
// where it was at that moment. A stop or a start leaves it as far behind that as it may have been,
// and after any other change it isn't behind at all. That moment is now, except for a stop that's
// reported late, which alone takes back any misses.
spec fn keeps_plates_in_place(before: State, after: State, now: Moment) -> Bool {
  every tag: Text {
    if before.plates.row(tag)?.track is some(track)
        and before.belts.row(track.belt) is some(was)
        and after.belts.row(track.belt) != was {
      after.belts.row(track.belt) is some(belt)
        and (belt.changed_at == now or is_late_stop(was, belt, now))
        and if track.position_at(was, belt.changed_at) returns position
            and track.max_lag_at(was, belt.changed_at) returns lag
            and track.excused_after(was, belt) returns excused {
              as_of = belt.changed_at
              kept = if as_of < now { track.without_misses_after(as_of) } else { track }
              keeps_lag = belt.layout == was.layout and belt.motion.closed == was.motion.closed
              max_lag = if keeps_lag { lag } else { 0 }
              after.plates.row(tag)?.track == Track { ..kept, position, as_of, max_lag, excused }
            }
    }
  }
}

spec fn is_late_stop(was: Belt, belt: Belt, now: Moment) -> Bool {
  was.motion.is_running
    and not belt.motion.is_running
    and belt.layout == was.layout
    and belt.motion.closed == was.motion.closed
    and max(was.changed_at, now - 30m) <= belt.changed_at < now
}

spec fn has_no_later_era(state: State) -> Bool {
  every tag: Text {
    if state.plates.row(tag)?.serving is some(serving) { serving.era <= state.timeline.era }
  }
}

pub proof fn starts_with_no_later_era() { claim has_no_later_era(State {}) }

// A serving has no age after a change if it had none before, or if the clock is over a minute
// behind the last change.
spec fn keeps_ages_unknown(before: State, after: State, now: Moment) -> Bool {
  is_set_back = before.timeline.stored_at is some(last) and now < last - 60s
  every tag: Text {
    if before.plates.row(tag)?.serving is some(serving)
        and (is_set_back or serving.era != before.timeline.era) {
      serving.era != after.timeline.era
    }
  }
}
