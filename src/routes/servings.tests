import tasks
import server/scenarios { Reply, wait }
import ../test_helpers/api {
  is_out, outcome_of, plates, reader, serve, staff, when_open, with_gate_alone,
}
import ../test_helpers/stopwatch { with_stopwatch }

with scenarios

test "a serving ends once" {
  when_open(() => {
    id = serve("a")
    expect is_out(id)
    expect staff().post("/servings/{id}/pulled", "").status() == 200
    expect staff().post("/servings/{id}/taken", "").text_at("error") == "already_ended"
    expect outcome_of(id) == "pulled"
    expect staff().post("/servings/other/taken", "").status() == 404
  })
}

test "a reused tag starts a new serving, which a late pull of the old one leaves alone" {
  when_open(() => {
    first = serve("a")
    wait(5s)
    second = serve("a")
    expect first != second and outcome_of(first) == "replaced"
    expect staff().post("/servings/{first}/pulled", "").status() == 409
    expect is_out(second)
  })
}

test "a registration that's refused leaves the tag's serving alone" {
  when_open(() => {
    id = serve("a")
    _ = staff().post("/belts/main/shorten", `{"from_mm":3000,"to_mm":7000}`)
    for (body, code) in [
      (`{"tag":"a","dish":"eel","belt":"main"}`, "unknown_dish"),
      (`{"tag":"a","dish":"tuna","belt":"side"}`, "unknown_belt"),
      (`{"tag":"a","dish":"tuna","belt":"main","position_mm":3000}`, "not_open"),
      (`{"tag":"a","dish":"tuna","belt":"main","position_mm":10000}`, "not_open"),
    ] {
      expect staff().post("/servings", body).text_at("error") == code
    }

    expect reader().post("/servings", `{"tag":"a","dish":"tuna","belt":"main"}`).status() == 403
    expect is_out(id)
  })
}

test "when a pull, a sale and a reuse race, just one of them ends the serving" {
  when_open(() => {
    id = serve("a")
    statuses = simulate(only: [], () => tasks.map_index(3, turn => match turn {
      0 => staff().post("/servings/{id}/pulled", "").status()
      1 => staff().post("/servings/{id}/taken", "").status()
      else => register_with_key().status()
    }))

    expect statuses == match outcome_of(id)[..] {
      "pulled" => [200, 409, 201]
      "taken" => [409, 200, 201]
      else => [409, 409, 201]
    }
  })
}

fn register_with_key() -> Reply {
  staff()
    .with_header("idempotency-key", "key")
    .post("/servings", `{"tag":"a","dish":"tuna","belt":"main"}`)
}

test "whatever fails, a retried registration starts one serving and ends one" {
  when_open(() => {
    earlier = serve("a")
    first_try = simulate(() => register_with_key())
    id = register_with_key().text_at("id")
    if first_try.end is :status(201) { expect first_try.text_at("id") == id }

    expect is_out(id) and outcome_of(earlier) == "replaced"
    expect staff().get("/servings/{earlier}").text_at("ended.at")
      == staff().get("/servings/{id}").text_at("made_at")
  })
}

test "a registration can't be dated" {
  with_stopwatch(with_gate_alone, clock => {
    id = serve("a")
    clock.go_to(20)
    body = json.object().put("tag", "a").put("dish", "tuna").put("belt", "main")
    expect staff().post("/servings", body.put("at", clock.zero + 10s).finish()).status() == 400
    expect plates().text_at("plates.0.serving.id") == id
    expect plates().int_at("plates.0.serving.age_seconds") == 20
  })
}
