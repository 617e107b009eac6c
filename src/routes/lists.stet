// The lists that staff work from. They're worked out afresh for each request.
import error
import json { Json }
import server/http { Request, Staff }
import server/verbs { Verbs }
import ../belt { Belt }
import ../name { Name }
import ../restock { Need }
import ../state { database }
import ../survey { Estimate, Pull }

pub fn add_routes(edit router: http.Router<Text>) {
  router.read("GET /belts/:belt/plates", list_plates)
  router.read("GET /belts/:belt/pulls", list_pulls)
  router.read("GET /belts/:belt/presumed-taken", list_presumed_taken)
  router.read("GET /to-make", list_to_make)
}

// Stored times are in whole milliseconds.
fn current_time() -> Moment { Clock.now().round_down(1ms) }

data PlateView { tag: Text, position_mm: Int, serving: ServingView? }
PlateView is Json { writes_null = true }

data ServingView is Json { id: Text, dish: Text, age_seconds: Int, expires_at: Moment }

fn plate_view(estimate: Estimate, now: Moment) -> PlateView {
  PlateView {
    tag: estimate.tag,
    position_mm: estimate.position / 1_000,
    serving: estimate.plate.serving.map(serving => ServingView {
      id: serving.id,
      dish: serving.dish,
      // A list may include a plate that was registered just after the list's time was taken.
      age_seconds: max(now - serving.made_at, 0s).seconds(),
      expires_at: estimate.expires_at else panic("every serving expires"),
    }),
  }
}

data Plates is Json { at: Moment, plates: List<PlateView> }

fn list_plates(_: Staff<Text>, request: Request, belt: Name) -> Plates {
  now = current_time()
  database.read(request, state => {
    estimates = survey.estimates(state, belt, error.found(state.belts.get(belt)), now)
    Plates { at: now, plates: estimates.map(estimate => plate_view(estimate, now)) }
  })
}

data PullsWanted is http.Query { station: Text? }

data Pulls is Json { at: Moment, stations: List<StationView>, by_hand: List<PlateView> }
data StationView is Json { station: Text, pulls: List<PullView> }

data PullView { plate: PlateView, arrives_at: Moment?, late: Bool }
PullView is Json { writes_null = true }

// A screen at one station is shown `by_hand` too, since no station will ever be sent those plates.
fn list_pulls(_: Staff<Text>, request: Request, belt: Name, wanted: PullsWanted) -> Pulls {
  now = current_time()
  database.read(request, state => {
    found = error.found(state.belts.get(belt))
    stations = found.layout.stations.filter(
      station => wanted.station is none or wanted.station == station.name
    )
    if stations.is_empty() { fail error.not_found("The belt has no such station.") }

    plates = survey.estimates(state, belt, found, now)
    Pulls {
      at: now,
      stations: stations.map(station => StationView {
        station: station.name,
        pulls: survey.pulls_at(station, plates, found, now).map(pull => pull_view(pull, now)),
      }),
      by_hand: survey.pulls_by_hand(plates).map(estimate => plate_view(estimate, now)),
    }
  })
}

fn pull_view(pull: Pull, now: Moment) -> PullView {
  PullView {
    plate: plate_view(pull.estimate, now),
    arrives_at: pull.arrives_at,
    late: pull.is_late,
  }
}

data PresumedTaken is Json { plates: List<MissingView> }

data MissingView is Json {
  tag: Text,
  serving_id: Text,
  dish: Text,
  last_seen_at: Moment,
  since: Moment,
}

fn list_presumed_taken(_: Staff<Text>, request: Request, belt: Name) -> PresumedTaken {
  database.read(request, state => {
    if not state.belts.has(belt) { fail error.not_found() }

    var plates = List<MissingView>()
    for (tag, plate) in state.plates.all_with_key(it => it.belt, belt).to_list() {
      :presumed_taken(since) = plate.track.presence else continue
      serving = plate.serving else panic("a stray that goes missing is forgotten")
      plates.push(MissingView {
        tag,
        serving_id: serving.id,
        dish: serving.dish,
        last_seen_at: plate.track.seen_at,
        since,
      })
    }

    PresumedTaken { plates }
  })
}

data ToMakeWanted is http.Query { belt: Name? }
data ToMake is Json { at: Moment, dishes: List<Need> }

fn list_to_make(_: Staff<Text>, request: Request, wanted: ToMakeWanted) -> ToMake {
  now = current_time()
  database.read(request, state => {
    belts: List<(Text, Belt)> = match wanted.belt {
      some(name) => [(name, error.found(state.belts.get(name)))]
      none => state.belts.all().to_list()
    }

    ToMake { at: now, dishes: restock.needs(state, belts, now) }
  })
}
