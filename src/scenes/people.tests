// Names, passwords and treasurers.
import json
import tasks
import server/scenarios { start }
import ../main { with_server }
import ./client {
  change_password, column, invite, invite_again, join, joined, log_in, logged_in, record_gift,
  try_log_in,
}
import ./parish { Parish, set_up_parish }

with scenarios

test "a name that's an email address isn't given out twice either" {
  with_server(() => {
    tess = log_in("tess")
    invitation = invite(tess, "ann@example.com")
    expect invite(tess, "Ann@example.com").status() == 409
    id = join("ann@example.com", invitation).text_at("id")
    expect invite_again(tess, id).text_at("id") == id
    expect invite(tess, "ann@example.com").status() == 409
    expect invite(tess, "").status() == 400
  })
}

test "a person's name has at most 64 bytes" {
  with_server(() => {
    tess = log_in("tess")
    longest = each("a".repeat(64), "я".repeat(32))
    expect invite(tess, "{longest}a").status() == 400 and invite(tess, longest).status() == 201
  })
}

test "changing a password takes the old one" {
  with_server(() => {
    tess = log_in("tess")
    expect change_password(tess, "wrong password").status() == 403
    expect change_password(tess, "tess password").status() == 200
    expect try_log_in("tess").status() == 401
  })
}

test "the treasurer hands over to someone who has joined" {
  with_server(() => {
    tess = log_in("tess")
    tess_id = try_log_in("tess").text_at("id")
    ann = joined(tess, "ann")
    expect tess.put("/treasurers/{invite(tess, "bo").text_at("id")}", "").status() == 409
    expect tess.delete("/treasurers/{tess_id}").status() == 409
    expect tess.delete("/treasurers/nobody").status() == 404
    expect tess.put("/treasurers/{ann.id}", "").status() == 204
    expect ann.client.delete("/treasurers/{tess_id}").status() == 204
    expect tess.get("/people").status() == 403
  })
}

test "a start with a new TREASURER_NAME adds a treasurer, who can let the first one back in" {
  with_server(() => {
    Parish { tess, ann, .. } = set_up_parish()
    gift = record_gift(tess, ann, 100, on: "2027-01-02")
    tess_id = logged_in("tess").id

    start(["TREASURER_NAME=una", "TREASURER_PASSWORD=una password"])
    una = log_in("una")
    expect column(una.get("/gifts"), "id") == json.quote(gift)
    people = una.get("/people")
    expect column(people, "name") == `"tess" "ann" "bo" "lee" "una"`
    expect column(people, "is_treasurer") == "true false false false true"

    expect invite_again(una, tess_id).status() == 403
    expect una.delete("/treasurers/{tess_id}").status() == 204
    invitation = invite_again(una, tess_id)
    expect invitation.status() == 201 and join("tess", invitation).text_at("id") == tess_id
  })
}

test "when two treasurers dismiss each other at once, one is left" {
  with_server(() => {
    tess = logged_in("tess")
    both = [tess, joined(tess.client, "ann")]
    expect tess.client.put("/treasurers/{both[1].id}", "").status() == 204
    _ = simulate(only: [], () => {
      tasks.map_index(2, i => both[i].client.delete("/treasurers/{both[1 - i].id}"))
    })

    expect both.count(person => person.client.get("/people").status() == 200) == 1
  })
}
