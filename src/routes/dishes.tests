import server/scenarios { anonymous, kill, start }
import ../test_helpers/api { manager, plates, reader, staff, with_gate_alone, with_server }
import ../test_helpers/stopwatch { when_plate_is_out }

with scenarios

test "a dish's limit survives a crash" {
  with_server(() => {
    expect manager().put("/dishes/{"中トロ".percent_encode()}", `{"limit_seconds":900}`).status()
      == 200
    kill()
    start([])
    expect staff().get("/dishes").json_at("dishes")
      == `[{"dish":"中トロ","limit_seconds":900,"notice_seconds":300,"on_menu":true}]`
  })
}

test "only a manager sets a limit, and only one in range" {
  with_server(() => {
    body = `{"limit_seconds":900}`
    expect anonymous().put("/dishes/tuna", body).status() == 401
    expect reader().put("/dishes/tuna", body).status() == 403
    expect staff().put("/dishes/tuna", body).status() == 403
    expect manager().put("/dishes/tuna", `{"limit_seconds":0}`).status() == 400
    expect manager().put("/dishes/tuna", `{"limit_seconds":86401}`).status() == 400
    expect staff().get("/dishes").int_at("dishes.size") == 0
  })
}

test "putting a dish again resets what's left out, and a longer limit takes its plate off the list" {
  when_plate_is_out(with_gate_alone, clock => {
    _ = manager().put("/dishes/tuna", `{"limit_seconds":5,"notice_seconds":10,"on_menu":false}`)
    expect clock.pulls_at(7) == ["a at door by 40, late"]

    clock.go_to(8)
    expect manager().put("/dishes/tuna", `{"limit_seconds":900}`).status() == 200
    expect clock.pulls_at(8).is_empty() and plates().int_at("plates.0.serving.age_seconds") == 8
    expect staff().get("/dishes").json_at("dishes")
      == `[{"dish":"tuna","limit_seconds":900,"notice_seconds":300,"on_menu":true}]`
  })
}
