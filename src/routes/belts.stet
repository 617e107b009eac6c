// The manager lays belts out, and staff say when one stops, starts or is shortened.
import error
import json { Json }
import server/http { Request, Response, Staff }
import server/verbs { Verbs }
import ../access { Manager }
import ../belt { Belt, Flaw, Layout, Motion, Section }
import ../belt_changes
import ../late_stops
import ../name { Name }
import ../state { State, database }

pub fn add_routes(edit router: http.Router<Text>) {
  router.read("GET /belts", list)
  router.write("PUT /belts/:belt", lay_out)
  router.write("POST /belts/:belt/start", start)
  router.write("POST /belts/:belt/stop", stop)
  router.write("POST /belts/:belt/shorten", shorten)
  router.write("POST /belts/:belt/restore", restore)
}

data BeltView { belt: Text, running: Bool, closed: Section?, since: Moment, layout: Layout }
BeltView is Json { writes_null = true }

fn view(name: Str, belt: Belt) -> BeltView {
  BeltView {
    belt: name,
    running: belt.motion.is_running,
    closed: belt.motion.closed,
    since: belt.changed_at,
    layout: belt.layout,
  }
}

data Belts is Json { belts: List<BeltView> }

fn list(_: Staff<Text>, request: Request) -> Belts {
  database.read(request, state => Belts {
    belts: state.belts.all().to_list().map(((name, belt)) => view(name, belt)),
  })
}

fn lay_out(manager: Manager, request: Request, belt: Name, layout: Layout) -> Response {
  database.write(request, manager.caller, (state, tx) => {
    motion = state.belts.get(belt)?.motion else Motion { is_running: false, closed: none }
    save(edit state, belt, Belt { layout, motion, changed_at: tx.now })
  })
}

fn start(caller: Staff<Text>, request: Request, belt: Name) -> Response {
  change_motion(caller, request, belt, motion => Motion { ..motion, is_running: true })
}

fn stop(caller: Staff<Text>, request: Request, belt: Name, body: http.Body) -> Response {
  at = stop_time(body.bytes) else return change_motion(caller, request, belt, motion => Motion {
    ..motion,
    is_running: false,
  })

  database.write(request, caller, (state, tx) => {
    late_stops.stop_belt_at(edit state, belt, at, tx.now)
    http.json_of(200, view(belt, error.found(state.belts.get(belt))))
  })
}

// A stop needs no body, and a controller may send any. So it's only refused for a bad `at`.
fn stop_time(body: [u8]) -> Moment? {
  sent = json.parse(body) catch _ {
    error.check(not body.contains(`"at"`), "The body isn't valid JSON.", code: "bad_time")
    return none
  }

  (try sent.root().get("at")).decode<Moment?>() catch _ {
    fail error.bad_request("`at` has to be a time, in RFC 3339 form.", code: "bad_time")
  }
}

fn shorten(caller: Staff<Text>, request: Request, belt: Name, section: Section) -> Response {
  change_motion(caller, request, belt, motion => Motion { ..motion, closed: section })
}

fn restore(caller: Staff<Text>, request: Request, belt: Name) -> Response {
  change_motion(caller, request, belt, motion => Motion { ..motion, closed: none })
}

fn change_motion(
  caller: Staff<Text>,
  request: Request,
  name: Str,
  change: pure fn(Motion) -> Motion,
) -> Response {
  database.write(request, caller, (state, tx) => {
    belt = error.found(state.belts.get(name))
    save(edit state, name, Belt { ..belt, motion: change(belt.motion), changed_at: tx.now })
  })
}

fn save(edit state: State, name: Str, belt: Belt) -> Response {
  if belt.layout.flaw(belt.motion.closed) is some(flaw) { fail refusal(flaw) }

  // A controller may repeat the belt's state as often as it likes.
  if state.belts.get(name) is some(was)
      and was.layout == belt.layout
      and was.motion == belt.motion {
    return http.json_of(200, view(name, was))
  }

  belt_changes.change_belt(edit state, name, belt)
  http.json_of(200, view(name, belt))
}

fn refusal(flaw: Flaw) -> error.Error {
  reason: error.Sentence = match flaw {
    :off_the_belt => "Every position has to be less than the belt's length."
    :stations_coincide => "Two stations can't be at the same position."
    :bad_section => "The closed section has to end after it starts, and within the belt."
    :no_open_station => "At least one station has to be open."
  }

  error.bad_request(reason, code: "{flaw}")
}
