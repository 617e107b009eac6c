import server/scenarios { anonymous, kill, start }
import ../test_helpers/api { manager, reader, staff, with_server }

with scenarios

test "a dish's limit survives a crash" {
  with_server(() => {
    expect manager().put("/dishes/{"中トロ".percent_encode()}", `{"limit_seconds":900}`).status()
      == 200
    kill()
    start([])
    expect staff().get("/dishes").json_at("dishes")
      == `[{"dish":"中トロ","limit_seconds":900,"notice_seconds":300,"on_menu":true}]`
  })
}

test "only a manager sets a limit, and only one in range" {
  with_server(() => {
    body = `{"limit_seconds":900}`
    expect anonymous().put("/dishes/tuna", body).status() == 401
    expect reader().put("/dishes/tuna", body).status() == 403
    expect staff().put("/dishes/tuna", body).status() == 403
    expect manager().put("/dishes/tuna", `{"limit_seconds":0}`).status() == 400
    expect manager().put("/dishes/tuna", `{"limit_seconds":86401}`).status() == 400
    expect staff().get("/dishes").int_at("dishes.size") == 0
  })
}
