// These tests run the real server on a simulated network, disk and clock.
import json
import tasks
import server/scenarios { Reply, TestClient, anonymous, as_user, day, kill, start, wait }

with scenarios

fn with_server(scene: fn()) {
  settings: List<Text> = ["TREASURER_NAME=tess", "TREASURER_PASSWORD=tess password"]
  scenarios.run(main, settings: settings, scene)
}

fn try_log_in(name: Str) -> Reply {
  body = json.object().put("name", name).put("password", "{name} password")
  anonymous().post("/login", body.finish())
}

fn log_in(name: Str) -> TestClient { as_user(name).with_login(try_log_in(name)) }

fn invite(treasurer: TestClient, name: Str) -> Reply {
  treasurer.post("/people", json.object().put("name", name).finish())
}

fn join(name: Str, invitation: Reply) -> Reply {
  body = json.object().put("code", invitation.text_at("code")).put("password", "{name} password")
  anonymous().post("/join", body.finish())
}

data Parishioner { id: Text, client: TestClient }

fn joined(treasurer: TestClient, name: Str) -> Parishioner {
  Parishioner { id: join(name, invite(treasurer, name)).text_at("id"), client: log_in(name) }
}

// ## People

test "someone joins with the treasurer's code, which works once and for a week" {
  with_server(() => {
    tess = log_in("tess")
    (for_ann, for_bo) = (invite(tess, "Ann Lee"), invite(tess, "bo"))
    expect invite(tess, "ann lee").status() == 409
    expect try_log_in("Ann Lee").status() == 401
    expect join("Ann Lee", for_ann).status() == 200
    expect join("thief", for_ann).status() == 403
    expect invite(log_in("Ann Lee"), "cy").status() == 403

    wait(day * 8)
    expect join("bo", for_bo).status() == 403
    people = tess.get("/people")
    expect people.int_at("items.size") == 3 and people.text_at("items.1.name") == "Ann Lee"
    expect people.json_at("items.1.has_joined") == "true"
    expect people.json_at("items.2.has_joined") == "false"
  })
}

test "a name that's an email address isn't given out twice either" {
  with_server(() => {
    tess = log_in("tess")
    invitation = invite(tess, "ann@example.com")
    expect invite(tess, "Ann@example.com").status() == 409
    id = join("ann@example.com", invitation).text_at("id")
    expect tess.post("/people/{id}/invitation", "").text_at("id") == id
    expect invite(tess, "ann@example.com").status() == 409
    expect invite(tess, "").status() == 400
  })
}

test "a new invitation replaces the old password, sessions and code" {
  with_server(() => {
    tess = log_in("tess")
    ann = joined(tess, "ann")
    lost = tess.post("/people/{ann.id}/invitation", "")
    latest = tess.post("/people/{ann.id}/invitation", "")
    expect ann.client.post("/logout", "").status() == 401
    expect try_log_in("ann").status() == 401
    expect join("ann", lost).status() == 403
    expect join("ann", latest).text_at("id") == ann.id
    expect tess.post("/people/nobody/invitation", "").status() == 404
  })
}

test "changing a password takes the old one" {
  with_server(() => {
    tess = log_in("tess")
    change = `{"old_password":"tess password","password":"a better password"}`
    expect tess.put("/my/password", change.replace("tess", "wrong")).status() == 403
    expect tess.put("/my/password", change).status() == 200
    expect try_log_in("tess").status() == 401
  })
}

test "the treasurer hands over to someone who has joined" {
  with_server(() => {
    tess = log_in("tess")
    tess_id = try_log_in("tess").text_at("id")
    ann = joined(tess, "ann")
    expect tess.put("/treasurers/{invite(tess, "bo").text_at("id")}", "").status() == 409
    expect tess.delete("/treasurers/{tess_id}").status() == 409
    expect tess.delete("/treasurers/nobody").status() == 404
    expect tess.put("/treasurers/{ann.id}", "").status() == 204
    expect ann.client.delete("/treasurers/{tess_id}").status() == 204
    expect tess.get("/people").status() == 403
  })
}

test "when two treasurers dismiss each other at once, one is left" {
  with_server(() => {
    tess = Parishioner { id: try_log_in("tess").text_at("id"), client: log_in("tess") }
    both = [tess, joined(tess.client, "ann")]
    expect tess.client.put("/treasurers/{both[1].id}", "").status() == 204
    _ = simulate(only: [], () => {
      tasks.map_index(2, i => both[i].client.delete("/treasurers/{both[1 - i].id}"))
    })

    expect both.count(person => person.client.get("/people").status() == 200) == 1
  })
}

// ## Purposes

test "the treasurer adds a purpose, whose name is still taken after a crash" {
  with_server(() => {
    tess = log_in("tess")
    expect anonymous().post("/purposes", `{"name":"Roof"}`).status() == 401
    expect tess.post("/purposes", `{"name":" "}`).status() == 400
    expect tess.post("/purposes", `{"name":"Roof"}`).status() == 201

    kill()
    start([])
    expect tess.post("/purposes", `{"name":"roof "}`).status() == 409
  })
}
