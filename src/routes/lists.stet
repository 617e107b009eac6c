// The lists that staff work from. They're worked out afresh for each request.
import error
import json { Json }
import server/http { Request, Staff }
import server/verbs { Verbs }
import ../belt { Belt, Fixture, are_apart }
import ../clock
import ../name { Name }
import ../restock { Need }
import ../state { State, database }
import ../survey { Estimate, Pull }

pub fn add_routes(edit router: http.Router<Text>) {
  router.read("GET /belts/:belt/plates", list_plates)
  router.read("GET /belts/:belt/pulls", list_pulls)
  router.read("GET /belts/:belt/presumed-taken", list_presumed_taken)
  router.read("GET /to-make", list_to_make)
}

data PlateView { tag: Text, position_mm: Int, serving: ServingView? }
PlateView is Json { writes_null = true }

data ServingView { id: Text, dish: Text, age_seconds: Int?, expires_at: Moment? }
ServingView is Json { writes_null = true }

fn plate_view(estimate: Estimate, now: Moment) -> PlateView {
  PlateView {
    tag: estimate.tag,
    position_mm: estimate.position / 1_000,
    serving: estimate.plate.serving.map(serving => ServingView {
      id: serving.id,
      dish: serving.dish,
      // A list may include a plate that was registered just after the list's time was taken.
      age_seconds: estimate.expires_at.map(_ => max(now - serving.made_at, 0s).seconds()),
      expires_at: estimate.expires_at,
    }),
  }
}

spec fn PlateView.is_of(self, estimate: Estimate) -> Bool {
  @tag == estimate.tag and @serving?.id == estimate.plate.serving?.id
}

spec fn PlateView.has_id_in(self, state: State) -> Bool {
  state.plates.row(@tag)?.serving?.id == @serving?.id
}

data Plates is Json { at: Moment, plates: List<PlateView> }

fn list_plates(_: Staff<Text>, request: Request, belt: Name) -> Plates {
  now = clock.checked_now()
  database.read(request, state => {
    estimates = survey.estimates(state, belt, error.found(state.belts.get(belt)), now)
    Plates { at: now, plates: estimates.map(estimate => plate_view(estimate, now)) }
  })
}

data PullsWanted is http.Query { station: Text? }

data Pulls is Json { at: Moment, stations: List<StationView>, by_hand: List<PlateView> }
data StationView is Json { station: Text, pulls: List<PullView> }

data PullView { plate: PlateView, arrives_at: Moment?, late: Bool, overdue: Bool }
PullView is Json { writes_null = true }

fn list_pulls(_: Staff<Text>, request: Request, belt: Name, wanted: PullsWanted) -> Pulls {
  now = clock.checked_now()
  database.read(request, state => pull_lists(state, belt, wanted, now))
}

// A screen at one station is shown `by_hand` too, since no station will ever be sent those plates.
fn pull_lists(state: State, name: Str, wanted: PullsWanted, now: Moment) -> Pulls {
  claim succeeds == (state.belts.row(name) is some(belt) and wanted.among(belt).size > 0)

  // Each station's list has the plates that are due there, once each, and no others.
  claim if succeeds and state.belts.row(name) is some(belt) {
    result.stations.size == wanted.among(belt).size and every i, station in wanted.among(belt) {
      result.stations[i].station == station.name and every tag: Text {
        result.stations[i].times_listed(tag) == Int(
          survey.verdict_on(state.plates.row(tag), state, name, belt, now) is some(verdict)
            and survey.is_due_at(verdict, station)
        )
      }
    }
  }

  claim if succeeds and state.belts.row(name) is some(belt) {
    every tag: Text {
      result.by_hand.count(plate => plate.tag == tag)
        == Int(survey.verdict_on(state.plates.row(tag), state, name, belt, now) == :pull_by_hand)
    }
  }

  // Staff end a serving by the id that they're shown.
  claim if succeeds {
    result.by_hand.all(plate => plate.has_id_in(state))
      and every view in result.stations { view.pulls.all(pull => pull.plate.has_id_in(state)) }
  }

  // So a plate that's due is on exactly one list, and any other is on none.
  claim if succeeds
      and wanted.station is none
      and state.belts.row(name) is some(belt)
      and are_apart(belt.layout.stations) {
    every tag: Text {
      result.times_listed(tag) == Int(
        survey.verdict_on(state.plates.row(tag), state, name, belt, now) is some(verdict)
          and verdict is not :leave_on(_)
      )
    }
  }

  // This doesn't go by the verdict. No plate is left to go round again if it wouldn't last the lap.
  claim if succeeds
      and wanted.station is none
      and state.belts.row(name) is some(belt)
      and are_apart(belt.layout.stations) {
    every tag: Text {
      if state.plates.row(tag) is some(plate)
          and survey.is_circling(plate, name)
          and not survey.lasts_a_lap(plate, state, belt, now) {
        result.times_listed(tag) == 1
      }
    }
  }

  belt = error.found(state.belts.get(name))
  stations = wanted.among(belt)
  if stations.is_empty() { fail error.not_found("The belt has no such station.") }

  plates = survey.estimates(state, name, belt, now)
  prove every station in stations {
    every tag: Text {
      plates.count(estimate => estimate.tag == tag and survey.is_due_at(estimate.verdict, station))
        == Int(
          survey.verdict_on(state.plates.row(tag), state, name, belt, now) is some(verdict)
            and survey.is_due_at(verdict, station)
        )
    }
  }

  prove every tag: Text {
    plates.count(estimate => estimate.tag == tag and estimate.verdict is :pull_by_hand)
      == Int(survey.verdict_on(state.plates.row(tag), state, name, belt, now) == :pull_by_hand)
  }

  prove every tag: Text {
    plates.count(estimate => estimate.tag == tag and estimate.verdict is not :leave_on(_)) == Int(
      survey.verdict_on(state.plates.row(tag), state, name, belt, now) is some(verdict)
        and verdict is not :leave_on(_)
    )
  }

  prove every tag: Text {
    if state.plates.row(tag) is some(plate)
        and survey.is_circling(plate, name)
        and not survey.lasts_a_lap(plate, state, belt, now) {
      plates.count(estimate => estimate.tag == tag and estimate.verdict is not :leave_on(_)) == 1
    }
  }

  prove if wanted.station is none { stations == belt.layout.stations }
  prove if wanted.station is none { can_all_be_listed(plates, stations) }
  sort_into_lists(plates, stations, belt, now)
}

fn sort_into_lists(plates: [Estimate], stations: [Fixture], belt: Belt, now: Moment) -> Pulls {
  claim result.stations.size == stations.size and every i, station in stations {
    result.stations[i].station == station.name and every tag: Text {
      result.stations[i].times_listed(tag) == plates.count(
        estimate => estimate.tag == tag and survey.is_due_at(estimate.verdict, station)
      )
    }
  }

  claim every tag: Text {
    result.by_hand.count(plate => plate.tag == tag)
      == plates.count(estimate => estimate.tag == tag and estimate.verdict is :pull_by_hand)
  }

  claim every plate in result.by_hand {
    any estimate in plates { plate.is_of(estimate) }
  }

  claim every view in result.stations {
    every pull in view.pulls {
      any estimate in plates { pull.plate.is_of(estimate) }
    }
  }

  claim every tag: Text {
    if are_apart(stations) and can_all_be_listed(plates, stations) {
      result.times_listed(tag)
        == plates.count(estimate => estimate.tag == tag and estimate.verdict is not :leave_on(_))
    }
  }

  lists = Pulls {
    at: now,
    stations: stations.map(station => station_view(station, plates, belt, now)),
    by_hand: by_hand_view(plates, now),
  }

  spec views = lists.stations
  prove every tag: Text {
    if are_apart(stations) and can_all_be_listed(plates, stations) {
      lists.times_listed(tag)
        == plates.count(estimate => estimate.tag == tag and estimate.verdict is not :leave_on(_))
    }
  } by {
    if plates.first_where(estimate => estimate.tag == tag) is some(found) {
      prove plates.count(estimate => estimate.tag == tag) == 1
      prove every estimate in plates {
        if estimate.tag == tag { estimate.verdict == found.verdict }
      }

      survey.is_due_at_most_once(found.verdict, stations)
      prove every i in 0..views.size {
        views[i].times_listed(tag) == Int(survey.is_due_at(found.verdict, stations[i]))
      }

      prove views.sum(view => view.times_listed(tag))
        == stations.count(station => survey.is_due_at(found.verdict, station))
      prove lists.by_hand.count(plate => plate.tag == tag) == Int(found.verdict is :pull_by_hand)
    } else {
      prove lists.times_listed(tag) == 0
    }
  }

  lists
}

// No tag comes twice, and a plate that's due at a station is due at one of these.
spec fn can_all_be_listed(plates: [Estimate], stations: [Fixture]) -> Bool {
  every tag: Text { plates.count(estimate => estimate.tag == tag) <= 1 }
    and every estimate in plates {
      if estimate.verdict is :pull_at(_) | :pull_next(_) {
        any station in stations { survey.is_due_at(estimate.verdict, station) }
      }
    }
}

spec fn Pulls.times_listed(self, tag: Str) -> Int {
  @stations.sum(view => view.times_listed(tag)) + @by_hand.count(plate => plate.tag == tag)
}

fn PullsWanted.among(self, belt: Belt) -> List<Fixture> {
  claim every station in belt.layout.stations {
    result.has(station) == (@station is none or @station == station.name)
  }

  belt.layout.stations.filter(station => @station is none or @station == station.name)
}

spec fn StationView.times_listed(self, tag: Str) -> Int {
  @pulls.count(pull => pull.plate.tag == tag)
}

fn station_view(station: Fixture, plates: [Estimate], belt: Belt, now: Moment) -> StationView {
  claim result.station == station.name
  claim every pull in result.pulls {
    any estimate in plates { pull.plate.is_of(estimate) }
  }

  claim every tag: Text {
    result.times_listed(tag) == plates.count(
      estimate => estimate.tag == tag and survey.is_due_at(estimate.verdict, station)
    )
  }

  pulls = survey.pulls_at(station, plates, belt, now).map(pull => pull_view(pull, now))
  StationView { station: station.name, pulls }
}

fn by_hand_view(plates: [Estimate], now: Moment) -> List<PlateView> {
  claim every plate in result {
    any estimate in plates { plate.is_of(estimate) }
  }

  claim every tag: Text {
    result.count(plate => plate.tag == tag)
      == plates.count(estimate => estimate.tag == tag and estimate.verdict is :pull_by_hand)
  }

  survey.pulls_by_hand(plates).map(estimate => plate_view(estimate, now))
}

fn pull_view(pull: Pull, now: Moment) -> PullView {
  PullView {
    plate: plate_view(pull.estimate, now),
    arrives_at: pull.arrives_at,
    late: pull.is_late,
    overdue: pull.is_overdue,
  }
}

data PresumedTaken is Json { plates: List<MissingView> }

data MissingView is Json {
  tag: Text,
  serving_id: Text,
  dish: Text,
  last_seen_at: Moment,
  since: Moment,
}

fn list_presumed_taken(_: Staff<Text>, request: Request, belt: Name) -> PresumedTaken {
  database.read(request, state => {
    if not state.belts.has(belt) { fail error.not_found() }
    PresumedTaken { plates: missing_from(state, belt) }
  })
}

fn missing_from(state: State, belt: Str) -> List<MissingView> {
  // It has just those of the belt's plates that the other lists leave out.
  claim every tag: Text {
    result.any(view => view.tag == tag)
      == (state.plates.row(tag)?.track.belt == belt
        and not survey.is_circling(state.plates.row(tag), belt))
  }

  var plates = List<MissingView>()
  rows = state.plates.all_with_key(it => it.belt, belt).to_list()
  spec tags = rows.map(row => row.0)
  prove every tag: Text { tags.has(tag) == (state.plates.row(tag)?.track.belt == belt) }
  for done, (tag, plate) in rows {
    invariant every other: Text {
      plates.any(view => view.tag == other)
        == (tags[..done].has(other) and not survey.is_circling(state.plates.row(other), belt))
    }

    :presumed_taken(since) = plate.track.presence else continue
    serving = plate.serving else panic("a stray that goes missing is forgotten")
    plates.push(MissingView {
      tag,
      serving_id: serving.id,
      dish: serving.dish,
      last_seen_at: plate.track.seen_at,
      since,
    })
  }

  plates
}

data ToMakeWanted is http.Query { belt: Name? }
data ToMake is Json { at: Moment, dishes: List<Need> }

fn list_to_make(_: Staff<Text>, request: Request, wanted: ToMakeWanted) -> ToMake {
  now = clock.checked_now()
  database.read(request, state => ToMake {
    at: now,
    dishes: restock.needs(state, wanted.belt, now),
  })
}
