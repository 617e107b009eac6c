import tasks
import server/scenarios { anonymous, kill, move_clock, start, wait }
import ../test_helpers/api {
  is_out, moment_at, now, outcome_of, plates, positions, presumed_taken, pulls, pulls_for, reader,
  report, reports_path, serve, staff, when_open,
}

with scenarios

test "a report needs a token, a known reader and a time that has come" {
  when_open(() => {
    body = `{"tags":["x"]}`
    expect anonymous().post(reports_path("window"), body).status() == 401
    expect reader().post(reports_path("roof"), body).status() == 404
    expect reader().post(reports_path("window", "side"), body).status() == 404
    expect reader()
        .post(reports_path("window"), `{"tags":["x"],"at":"2027-03-01T09:00:10Z"}`)
        .text_at("error")
      == "clock_ahead"
    expect plates().int_at("plates.size") == 0

    expect reader()
        .post(reports_path("window"), `{"tags":["x"],"at":"2027-03-01T18:00:03+09:00"}`)
        .status()
      == 200
    expect plates().int_at("plates.0.position_mm") / 100 == 60
  })
}

test "a read counts from its own time, or from now if it's a little ahead" {
  when_open(() => {
    _ = serve("a")
    wait(30s)
    lead = each(-20s, 4s)
    report("window", ["a"], now() + lead)
    wait(5s)
    expect positions()[0] / 100 == if lead < 0s { 85 } else { 65 }
  })
}

test "when a read races a stop and a shortening, the plate ends up at the reader" {
  when_open(() => {
    _ = serve("a")
    wait(5s)
    statuses = simulate(only: [], () => tasks.map_index(3, turn => match turn {
      0 => reader().post(reports_path("window"), `{"tags":["a"]}`).status()
      1 => staff().post("/belts/main/stop", "").status()
      else => staff().post("/belts/main/shorten", `{"from_mm":2000,"to_mm":5000}`).status()
    }))

    expect statuses == [200, 200, 200]
    belts = staff().get("/belts")
    expect belts.json_at("belts.0.running") == "false"
      and belts.int_at("belts.0.closed.to_mm") == 5_000
    wait(30s)
    expect positions()[0] / 100 == 60
  })
}

// Serves tag "a", which both readers then miss. Returns the serving's id, 90 s later.
fn serve_and_lose() -> Text {
  id = serve("a")
  for turn in 0..4 {
    if turn > 0 { wait(30s) }
    for name in ["gate", "window"] { report(name, []) }
  }

  id
}

test "a plate that's presumed taken leaves the pull lists until it's read again" {
  when_open(() => {
    id = serve_and_lose()
    missing = staff().get("/belts/main/presumed-taken")
    expect missing.text_at("plates.0.serving_id") == id
    expect missing.text_at("plates.0.dish") == "tuna"
    made_at = moment_at(staff().get("/servings/{id}"), "made_at")
    expect moment_at(missing, "plates.0.last_seen_at") == made_at
    expect (moment_at(missing, "plates.0.since") - made_at).seconds() == 90

    wait(200s)
    expect not pulls().contains(id)

    report("window", ["a"])
    expect presumed_taken().is_empty()
    expect pulls_for("sink").text_at("stations.0.pulls.0.plate.serving.id") == id
  })
}

test "a serving ends an hour after it's presumed taken, even across a crash" {
  when_open(() => {
    id = serve_and_lose()
    move_clock(59m)
    wait(5s)
    expect is_out(id)

    kill()
    move_clock(1m)
    start([])
    wait(5s)
    expect outcome_of(id) == "presumed_taken"
    expect presumed_taken().is_empty()

    report("window", ["a"])
    expect pulls_for("sink").json_at("stations.0.pulls.0.plate.serving") == "null"
    expect outcome_of(id) == "presumed_taken"
  })
}

test "a serving that's read again isn't given up" {
  when_open(() => {
    id = serve_and_lose()
    report("window", ["a"])
    move_clock(2h)
    wait(5s)
    expect is_out(id)
  })
}

test "reusing a missing plate's tag ends its serving as presumed taken, and not the next one" {
  when_open(() => {
    first = serve_and_lose()
    second = serve("a")
    expect outcome_of(first) == "presumed_taken"
    move_clock(2h)
    wait(5s)
    expect is_out(second)
  })
}

test "a plate isn't presumed taken for going round beside a tag that can't be a name" {
  when_open(() => {
    _ = serve("a")
    for (pause, name, tags) in [
      (0s, "gate", `[]`),
      (0s, "window", `[]`),
      (10s, "gate", `["a","04/A2"]`),
      (20s, "gate", `[]`),
      (0s, "window", `[]`),
      (30s, "window", `["a","04/A2"]`),
      (15s, "window", `[]`),
    ] {
      wait(pause)
      _ = reader().post(reports_path(name), "\{\"tags\":{tags}}")
    }

    expect presumed_taken().is_empty()
  })
}

fn tags_at_window() -> List<Text> {
  listed = plates()
  List
    .filled_by(listed.int_at("plates.size"), index => index)
    .filter(index => listed.int_at("plates.{index}.position_mm") / 100 == 60)
    .map(index => listed.text_at("plates.{index}.tag"))
}

type Noise = List<Text> where it.size <= 8

test "whatever else a report names, each tag in it is either read or handed back" (
  before: Noise,
  after: Noise,
) {
  when_open(() => {
    _ = serve("a")
    tags = before + ["a"] + after
    untracked = tags.filter(tag => Name.of(tag) is none)
    report("window", tags, untracked: untracked)
    expect Set.of(tags_at_window()) == Set.of(tags.filter(tag => not untracked.has(tag)))
  })
}
