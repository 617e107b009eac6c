import server/scenarios { move_clock, power_loss, start, wait }
import ../test_helpers/api { manager, moment_at, plates, pulls, pulls_for, serve, staff, when_open }
import ../test_helpers/samples { layout }

with scenarios

test "a plate keeps aging while the belt is stopped, and while the server is down" {
  when_open(() => {
    made_at = moment_at(staff().get("/servings/{serve("a")}"), "made_at")
    wait(20s)
    stopped_at = moment_at(staff().post("/belts/main/stop", ""), "since")
    wait(50s)
    power_loss()
    wait(90s)
    start([])

    listed = plates()
    expect listed.int_at("plates.0.position_mm") == (stopped_at - made_at).ms() / 10
    expect listed.int_at("plates.0.serving.age_seconds") == 160
    expect moment_at(listed, "plates.0.serving.expires_at") == made_at + 250s
  })
}

fn counts() -> [Int; 3] {
  listed = pulls()
  [
    listed.int_at("stations.0.pulls.size"),
    listed.int_at("stations.1.pulls.size"),
    listed.int_at("by_hand.size"),
  ]
}

test "a plate is listed on its last lap, and late at the next station if it's missed" {
  when_open(() => {
    id = serve("a")
    made_at = moment_at(staff().get("/servings/{id}"), "made_at")
    wait(139s)
    expect counts() == [0, 0, 0]

    wait(2s)
    expect counts() == [1, 0, 0]
    expect pulls().text_at("stations.0.pulls.0.plate.serving.id") == id
    expect pulls().text_at("stations.0.pulls.0.plate.serving.dish") == "tuna"
    expect moment_at(pulls(), "stations.0.pulls.0.arrives_at") == made_at + 240s
    expect pulls().json_at("stations.0.pulls.0.late") == "false"

    wait(100s)
    expect counts() == [0, 1, 0] and pulls().json_at("stations.1.pulls.0.late") == "true"

    _ = staff().post("/servings/{id}/pulled", "")
    expect counts() == [0, 0, 0]
  })
}

test "a long stop moves a plate to an earlier station, and then to be pulled by hand" {
  when_open(() => {
    _ = serve("a")
    _ = staff().post("/belts/main/stop", "")
    wait(150s)
    expect counts() == [0, 1, 0] and pulls().json_at("stations.1.pulls.0.arrives_at") == "null"
    wait(20s)
    expect counts() == [1, 0, 0]
    wait(50s)
    expect counts() == [0, 0, 1]
  })
}

test "a new limit applies to the plates that are out, which are listed as they'll arrive" {
  when_open(() => {
    _ = serve("b")
    wait(5s)
    _ = serve("a")
    _ = manager().put("/dishes/tuna", `{"limit_seconds":100}`)

    at_sink = pulls_for("sink")
    expect at_sink.int_at("stations.size") == 1
    expect at_sink.text_at("stations.0.pulls.0.plate.tag") == "b"
    expect at_sink.text_at("stations.0.pulls.1.plate.tag") == "a"
    expect pulls_for("roof").status() == 404
    expect staff().get("/belts/side/pulls").status() == 404
  })
}

test "chefs are told what to make, for the restaurant or for one belt" {
  when_open(() => {
    _ = manager().put("/belts/side", json.encode(layout))
    _ = serve("a")
    expect staff().get("/to-make").json_at("dishes") == "[]"
    expect staff().get("/to-make?belt=side").json_at("dishes")
      == `[{"dish":"tuna","plates_left":0,"runs_out_at":null}]`
    expect staff().get("/to-make?belt=roof").status() == 404

    wait(180s)
    expect staff().get("/to-make").int_at("dishes.0.plates_left") == 1
  })
}

test "a dish that's taken off the menu isn't asked for" {
  when_open(() => {
    expect staff().get("/to-make").int_at("dishes.size") == 1
    _ = manager().put("/dishes/tuna", `{"limit_seconds":250,"on_menu":false}`)
    expect staff().get("/to-make").json_at("dishes") == "[]"
  })
}

test "a plate begins on the belt and at the position that the chef gave" {
  when_open(() => {
    _ = manager().put("/belts/side", json.encode(layout))
    _ = staff().post("/servings", `{"tag":"a","dish":"tuna","belt":"side","position_mm":1234}`)
    wait(300s)
    expect counts() == [0, 0, 0]
    expect staff().get("/belts/side/pulls").int_at("by_hand.0.position_mm") == 1_234
  })
}

test "a plate that's newer than the list doesn't have a negative age" {
  when_open(() => {
    _ = serve("a")
    move_clock(-2s)
    expect plates().int_at("plates.0.serving.age_seconds") == 0
  })
}
