// What happens when the server's clock is set back.
import tasks
import server/scenarios { kill, move_clock, power_loss, set_disk_fault, start, wait }
import ../test_helpers/api {
  Setup, gate_and_bar, now, plates, pull_lines, pulls, report, serve, staff, when_open,
}

with scenarios

const setup = Setup { limit_seconds: 1_800, notice_seconds: 10, readers: gate_and_bar(2_000) }

// Serves tag "a", which the gate reads 20 minutes later. Returns the serving's id.
fn serve_and_read() -> Text {
  id = serve("a")
  move_clock(20m)
  report("gate", ["a"])
  id
}

fn is_listed_with_no_age(id: Str) -> Bool {
  serving = `{"id":"` + id + `","dish":"tuna","age_seconds":null,"expires_at":null}`
  pull_lines() is [line]
    and line.ends_with(", late")
    and pulls().body.contains(serving)
    and plates().json_at("plates.0.serving") == serving
}

test "food that's out when the clock is set back has no age, and later food ages as usual" {
  when_open(setup, () => {
    id = serve_and_read()
    move_clock(-10m)
    expect is_listed_with_no_age(id)
    expect staff().get("/to-make").json_at("dishes")
      == `[{"dish":"tuna","plates_left":0,"runs_out_at":null}]`

    wait(60s)
    _ = serve("b")
    wait(60s)
    expect plates().int_at("plates.1.serving.age_seconds") == 60 and is_listed_with_no_age(id)

    kill()
    move_clock(9m)
    start([])
    expect is_listed_with_no_age(id)
    expect staff().post("/servings/{id}/pulled", "").status() == 200
    expect staff().post("/servings/{id}/pulled", "").status() == 409
  })
}

test "a step back of up to a minute goes unnoticed" {
  when_open(setup, () => {
    _ = serve_and_read()
    move_clock(-60s)
    expect plates().int_at("plates.0.serving.age_seconds") == 1_140 and pull_lines().is_empty()
  })
}

// The one thing that happens while the clock is behind.
type Occasion = pull_list | plate_list | to_make | registration | report | quiet | startup

fn Occasion.happen(self) {
  match self {
    :pull_list => expect pull_lines().size >= 2
    :plate_list => expect plates().json_at("plates.0.serving.age_seconds") == "null"
    :to_make => expect staff().get("/to-make").int_at("dishes.0.plates_left") == 0
    :registration => _ = serve("during")
    :report => report("bar", ["a"])
    :quiet => wait(2s)
    :startup => start([])
  }
}

fn tags_with_an_age() -> List<Text> {
  listed = plates()
  List
    .filled_by(listed.int_at("plates.size"), index => index)
    .filter(index => listed.json_at("plates.{index}.serving.age_seconds") != "null")
    .map(index => listed.text_at("plates.{index}.tag"))
}

test "however a set-back is met, the food that was out is never fresh again, and only that" {
  set_time_limit(120s)
  (step, occasion) = (each(63s, 10m, 48h), each(Occasion.all))
  loses_power = each(false, true)
  when_open(setup, () => {
    for round in 1..=2 {
      _ = serve("b")
      _ = serve_and_read()
      if occasion is :startup { kill() }
      move_clock(-step)
      occasion.happen()
      if loses_power { power_loss() }
      move_clock(step)
      if loses_power { start([]) }

      _ = serve("later{round}")
      fresh: List<Text> = if occasion is :registration { ["during"] } else { [] }
      expect tags_with_an_age() == fresh + ["later{round}"]
      for tag in ["a", "b"] {
        expect pull_lines().any(line => line.starts_with("{tag} at") and line.ends_with("late"))
      }
    }
  })
}

test "small steps back that add up to over a minute are noticed once" {
  when_open(setup, () => {
    _ = serve_and_read()
    move_clock(-40s)
    _ = serve("b")
    expect tags_with_an_age() == ["a", "b"]
    move_clock(-40s)
    _ = serve("c")
    wait(5s)
    expect tags_with_an_age() == ["c"] and plates().int_at("plates.2.serving.age_seconds") == 5
  })
}

test "a set-back that can't be saved stops the lists until it is, even if the clock catches up" {
  when_open(setup, () => {
    id = serve_and_read()
    set_disk_fault(:full)
    for step in [-10m, 10m] {
      move_clock(step)
      expect plates().status() == 503
    }

    set_disk_fault(:ok)
    expect is_listed_with_no_age(id)
  })
}

test "when lists and a registration race to find a set-back, only the new serving has an age" {
  when_open(setup, () => {
    id = serve_and_read()
    move_clock(-10m)
    _ = simulate(only: [], () => tasks.map_index(3, turn => {
      if turn == 0 { _ = serve("b") } else { expect is_listed_with_no_age(id) }
    }))

    expect tags_with_an_age() == ["b"]
  })
}

// The plate is read at 5 minutes and once more, and pulled at 20. The clock goes back to 10.
test "a set-back doesn't let old reads undo a pull, or keep new ones from counting" {
  (is_stray, last_read) = (each(true, false), each(9m + 50s, 19m))
  when_open(setup, () => {
    began = now()
    id: Text? = if is_stray { none } else { serve("a") }
    move_clock(20m)
    for time in [5m, last_read] { report("gate", ["a"], began + time) }
    _ = match id {
      some(serving) => staff().post("/servings/{serving}/pulled", "")
      none => staff().delete("/strays/a")
    }

    move_clock(-10m)
    report("gate", ["a"], began + 5m)
    expect pull_lines().is_empty()

    move_clock(max(last_read - 10m, 0s))
    report("gate", ["a"], began + last_read)
    expect pull_lines().is_empty()

    report("gate", ["a"], now() - 1s)
    expect pull_lines() == ["a at door, late"]
  })
}
