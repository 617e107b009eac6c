import time
import server/scenarios { Reply, power_loss, start, wait }
import ./restaurant { serve, staff, when_open }

with scenarios

fn moment_at(reply: Reply, path: Str) -> Moment {
  time.parse(reply.text_at(path)) else panic("not a time")
}

test "a plate keeps aging while the belt is stopped, and while the server is down" {
  when_open(() => {
    made_at = moment_at(staff().get("/servings/{serve("a")}"), "made_at")
    wait(20s)
    stopped_at = moment_at(staff().post("/belts/main/stop", ""), "since")
    wait(50s)
    power_loss()
    wait(90s)
    start([])

    listed = staff().get("/belts/main/plates")
    expect listed.int_at("plates.0.position_mm") == (stopped_at - made_at).ms() / 10
    expect listed.int_at("plates.0.serving.age_seconds") == 160
    expect moment_at(listed, "plates.0.serving.expires_at") == made_at + 250s
  })
}
