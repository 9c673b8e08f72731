// These tests run the real server on a simulated network, disk and clock.
import json
import server/scenarios { Reply, TestClient, anonymous, as_user, kill, start }

with scenarios

fn with_server(scene: fn()) {
  settings: List<Text> = ["TREASURER_NAME=tess", "TREASURER_PASSWORD=tess password"]
  scenarios.run(main, settings: settings, scene)
}

fn try_log_in(name: Str) -> Reply {
  body = json.object().put("name", name).put("password", "{name} password")
  anonymous().post("/login", body.finish())
}

fn log_in(name: Str) -> TestClient { as_user(name).with_login(try_log_in(name)) }

// ## Purposes

test "the treasurer adds a purpose, whose name is still taken after a crash" {
  with_server(() => {
    tess = log_in("tess")
    expect anonymous().post("/purposes", `{"name":"Roof"}`).status() == 401
    expect tess.post("/purposes", `{"name":" "}`).status() == 400
    expect tess.post("/purposes", `{"name":"Roof"}`).status() == 201

    kill()
    start([])
    expect tess.post("/purposes", `{"name":"roof "}`).status() == 409
  })
}
