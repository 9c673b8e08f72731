// Names, passwords and treasurers.
import tasks
import server/scenarios
import ../main { with_server }
import ./client {
  change_password, invite, invite_again, join, joined, log_in, logged_in, try_log_in,
}

with scenarios

test "a name that's an email address isn't given out twice either" {
  with_server(() => {
    tess = log_in("tess")
    invitation = invite(tess, "ann@example.com")
    expect invite(tess, "Ann@example.com").status() == 409
    id = join("ann@example.com", invitation).text_at("id")
    expect invite_again(tess, id).text_at("id") == id
    expect invite(tess, "ann@example.com").status() == 409
    expect invite(tess, "").status() == 400
  })
}

test "a person's name has at most 64 bytes" {
  with_server(() => {
    tess = log_in("tess")
    longest = each("a".repeat(64), "я".repeat(32))
    expect invite(tess, "{longest}a").status() == 400 and invite(tess, longest).status() == 201
  })
}

test "changing a password takes the old one" {
  with_server(() => {
    tess = log_in("tess")
    expect change_password(tess, "wrong password").status() == 403
    expect change_password(tess, "tess password").status() == 200
    expect try_log_in("tess").status() == 401
  })
}

test "the treasurer hands over to someone who has joined" {
  with_server(() => {
    tess = log_in("tess")
    tess_id = try_log_in("tess").text_at("id")
    ann = joined(tess, "ann")
    expect tess.put("/treasurers/{invite(tess, "bo").text_at("id")}", "").status() == 409
    expect tess.delete("/treasurers/{tess_id}").status() == 409
    expect tess.delete("/treasurers/nobody").status() == 404
    expect tess.put("/treasurers/{ann.id}", "").status() == 204
    expect ann.client.delete("/treasurers/{tess_id}").status() == 204
    expect tess.get("/people").status() == 403
  })
}

test "when two treasurers dismiss each other at once, one is left" {
  with_server(() => {
    tess = logged_in("tess")
    both = [tess, joined(tess.client, "ann")]
    expect tess.client.put("/treasurers/{both[1].id}", "").status() == 204
    _ = simulate(only: [], () => {
      tasks.map_index(2, i => both[i].client.delete("/treasurers/{both[1 - i].id}"))
    })

    expect both.count(person => person.client.get("/people").status() == 200) == 1
  })
}
