// Chefs register servings, and staff say what became of them.
import error
import json { Json }
import server/http { Request, Response, Staff }
import server/verbs { Verbs }
import ../belt { Millimeters, micrometers }
import ../lifecycle
import ../name { Name }
import ../plate { Outcome, Serving }
import ../state { State, database }
import ../strays

pub fn add_routes(edit router: http.Router<Text>) {
  router.write("POST /servings", register)
  router.read("GET /servings/:id", show)
  router.write("POST /servings/:id/pulled", mark_pulled)
  router.write("POST /servings/:id/taken", mark_taken)
  router.write("DELETE /strays/:tag", remove_stray)
}

data ServingView { id: Text, tag: Text, dish: Text, made_at: Moment, ended: EndingView? }
ServingView is Json { writes_null = true }

data EndingView is Json { outcome: Text, at: Moment }

fn view(state: State, id: Str) -> ServingView {
  if state.endings.get(id) is some(ending) {
    Serving { dish, made_at, .. } = ending.serving
    ended = EndingView { outcome: ending.outcome.name, at: ending.ended_at }
    return ServingView { id, tag: ending.tag, dish, made_at, ended }
  }

  (tag, plate) = error.found(state.plates.find(it => it.serving, id))
  Serving { dish, made_at, .. } = plate.serving else panic("the plate was found by its serving")
  ServingView { id, tag, dish, made_at, ended: none }
}

data Registration is Json { tag: Name, dish: Name, belt: Name, position_mm: Millimeters = 0 }

fn register(caller: Staff<Text>, request: Request, new: Registration) -> Response {
  database.write(request, caller, (state, tx) => {
    era = state.timeline.era_at(tx.now)
    serving = Serving { id: tx.new_id(), dish: new.dish, made_at: tx.now, era }
    lifecycle.begin(edit state, new.tag, serving, new.belt, micrometers(new.position_mm))
    http.json_of(201, view(state, serving.id))
  })
}

fn show(_: Staff<Text>, request: Request, id: Name) -> ServingView {
  database.read(request, state => view(state, id))
}

fn mark_pulled(caller: Staff<Text>, request: Request, id: Name) -> Response {
  end(caller, request, id, :pulled)
}

fn mark_taken(caller: Staff<Text>, request: Request, id: Name) -> Response {
  end(caller, request, id, :taken)
}

fn end(caller: Staff<Text>, request: Request, id: Str, outcome: Outcome) -> Response {
  database.write(request, caller, (state, tx) => {
    lifecycle.end(edit state, id, outcome, tx.now)
    http.json_of(200, view(state, id))
  })
}

fn remove_stray(caller: Staff<Text>, request: Request, tag: Name) -> Response {
  database.write(request, caller, (state, tx) => {
    strays.pull(edit state, tag, tx.now)
    http.empty(204)
  })
}
