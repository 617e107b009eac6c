// The lists that staff work from. They're worked out afresh for each request.
import error
import json { Json }
import server/http { Request, Staff }
import server/verbs { Verbs }
import ../name { Name }
import ../state { database }
import ../survey { Estimate }

pub fn add_routes(edit router: http.Router<Text>) {
  router.read("GET /belts/:belt/plates", list_plates)
}

data PlateView { tag: Text, position_mm: Int, serving: ServingView? }
PlateView is Json { writes_null = true }

data ServingView is Json { id: Text, dish: Text, age_seconds: Int, expires_at: Moment }

fn plate_view(estimate: Estimate, now: Moment) -> PlateView {
  PlateView {
    tag: estimate.tag,
    position_mm: estimate.position / 1_000,
    serving: estimate.plate.serving.map(serving => ServingView {
      id: serving.id,
      dish: serving.dish,
      age_seconds: (now - serving.made_at).seconds(),
      expires_at: estimate.expires_at else panic("every serving expires"),
    }),
  }
}

data Plates is Json { at: Moment, plates: List<PlateView> }

fn list_plates(_: Staff<Text>, request: Request, belt: Name) -> Plates {
  now = Clock.now()
  database.read(request, state => {
    estimates = survey.estimates(state, belt, error.found(state.belts.get(belt)), now)
    Plates { at: now, plates: estimates.map(estimate => plate_view(estimate, now)) }
  })
}
