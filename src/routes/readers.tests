// What a report may say, and where its reads put a plate.
import tasks
import server/scenarios { anonymous, wait }
import ../test_helpers/api {
  now, plates, positions, presumed_taken, reader, report, reports_path, serve, staff, when_open,
}
import ../test_helpers/live_belt { Post, with_live_belt }

with scenarios

test "a report needs a token, a known reader and a time that has come" {
  when_open(() => {
    body = `{"tags":["x"]}`
    expect anonymous().post(reports_path("window"), body).status() == 401
    expect reader().post(reports_path("roof"), body).status() == 404
    expect reader().post(reports_path("window", "side"), body).status() == 404
    expect reader()
        .post(reports_path("window"), `{"tags":["x"],"at":"2027-03-01T09:00:10Z"}`)
        .text_at("error")
      == "clock_ahead"
    expect plates().int_at("plates.size") == 0

    expect reader()
        .post(reports_path("window"), `{"tags":["x"],"at":"2027-03-01T18:00:03+09:00"}`)
        .status()
      == 200
    expect plates().int_at("plates.0.position_mm") / 100 == 60
  })
}

test "a read counts from its own time, or from now if it's a little ahead" {
  when_open(() => {
    _ = serve("a")
    wait(30s)
    lead = each(-20s, 4s)
    report("window", ["a"], now() + lead)
    wait(5s)
    expect positions()[0] / 100 == if lead < 0s { 85 } else { 65 }
  })
}

test "when a read races a stop and a shortening, the plate ends up at the reader" {
  when_open(() => {
    _ = serve("a")
    wait(5s)
    statuses = simulate(only: [], () => tasks.map_index(3, turn => match turn {
      0 => reader().post(reports_path("window"), `{"tags":["a"]}`).status()
      1 => staff().post("/belts/main/stop", "").status()
      else => staff().post("/belts/main/shorten", `{"from_mm":2000,"to_mm":5000}`).status()
    }))

    expect statuses == [200, 200, 200]
    belts = staff().get("/belts")
    expect belts.json_at("belts.0.running") == "false"
      and belts.int_at("belts.0.closed.to_mm") == 5_000
    wait(30s)
    expect positions()[0] / 100 == 60
  })
}

test "a plate isn't presumed taken for going round beside a tag that can't be a name" {
  when_open(() => {
    _ = serve("a")
    for (pause, name, tags) in [
      (0s, "gate", `[]`),
      (0s, "window", `[]`),
      (10s, "gate", `["a","04/A2"]`),
      (20s, "gate", `[]`),
      (0s, "window", `[]`),
      (30s, "window", `["a","04/A2"]`),
      (15s, "window", `[]`),
    ] {
      wait(pause)
      _ = reader().post(reports_path(name), "\{\"tags\":{tags}}")
    }

    expect presumed_taken().is_empty()
  })
}

fn tags_at_window() -> List<Text> {
  listed = plates()
  List
    .filled_by(listed.int_at("plates.size"), index => index)
    .filter(index => listed.int_at("plates.{index}.position_mm") / 100 == 60)
    .map(index => listed.text_at("plates.{index}.tag"))
}

type Noise = List<Text> where it.size <= 8

test "whatever else a report names, each tag in it is either read or handed back" (
  before: Noise,
  after: Noise,
) {
  when_open(() => {
    _ = serve("a")
    tags = before + ["a"] + after
    untracked = tags.filter(tag => Name.of(tag) is none)
    report("window", tags, untracked: untracked)
    expect Set.of(tags_at_window()) == Set.of(tags.filter(tag => not untracked.has(tag)))
  })
}

test "a read moves a plate if it comes within 60 s of its date, and not if it's later" {
  gate = Post { name: "gate", position_mm: 1_000 }
  (arrives, position_mm) = each((80, 7_000), (81, 8_100))
  with_live_belt(0, 300, [gate], belt => {
    belt.network = :losing
    belt.serve()
    belt.clock.go_to(arrives)
    belt.deliver(gate, 20, ["a"])
    expect positions() == [position_mm]
  })
}

test "readers whose clocks are far behind neither move a plate nor miss it" {
  set_time_limit(120s)
  posts: List<Post> = [
    Post { name: "gate", position_mm: 1_000, lead: -130 },
    Post { name: "bar", position_mm: 2_000, lead: -130 },
  ]

  with_live_belt(0, 300, posts, belt => {
    belt.serve()
    belt.run_to(225)
    expect belt.taken_at is none and positions() == [2_500]
    expect belt.pulls_at(289) == ["a at sink by 290"] and belt.taken_at is none
  })
}
