// These tests find each route by themselves, including any that's added later.
import json
import server/access_test { Customer }
import server/request_search
import server/scenarios
import ./test_helpers/api { manager, reader, report, serve, staff, with_server }
import ./test_helpers/samples { layout }

with scenarios

// Everyone works in one restaurant and shares its data.
fn set_up(name: Str) -> Customer {
  _ = manager().put("/dishes/{name}", `{"limit_seconds":250}`)
  _ = manager().put("/belts/main", json.encode(layout))
  _ = staff().post("/belts/main/start", "")
  _ = staff().post("/belts/main/shorten", `{"from_mm":3000,"to_mm":5000}`)
  _ = staff().post("/servings/{serve("{name}-pulled", name)}/pulled", "")
  _ = staff().post("/servings/{serve("{name}-taken", name)}/taken", "")
  _ = serve("{name}-out", name)
  report("gate", ["{name}-x", "{name}-y"])
  _ = staff().delete("/strays/{name}-x")
  Customer {
    people: [manager(), staff(), reader()],
    refused: [
      (staff(), "PUT /*"),
      (reader(), "/* except /healthz /belts/:belt/readers/:reader/reports"),
    ],
  }
}

test "each route refuses guests and the roles that may not use it" {
  set_time_limit(5m)
  access_test.run(with_server, set_up, [:shared("/*")])
}

test "no sequence of requests breaks a rule or causes a panic" (seed: request_search.Seed) {
  request_search.run(with_server, seed, set_up)
}
