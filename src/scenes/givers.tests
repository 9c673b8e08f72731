// Changing a gift's giver. parts.tests has the gifts that were moved.
import json
import tasks
import server/scenarios
import ../main { with_server }
import ./client {
  column, correct, feed_of, invite, join, logged_in, record_gift, reword, set_giver, spend, told_to,
  Upset, whole_feed_of,
}
import ./parish { Parish, set_up_parish }

with scenarios

test "a gift whose giver is changed keeps its place, and only its present giver hears of it" {
  with_server(() => {
    Parish { tess, ann, bo, lee, roof, .. } = set_up_parish()
    gift = record_gift(tess, ann, 100, roof, on: "2027-01-03")
    _ = record_gift(tess, lee, 100, roof, on: "2027-01-03")
    first = spend(lee.client, roof, 60).text_at("id")
    posted = feed_of(ann).json_at("items.0")

    changed = set_giver(tess, gift, bo.id)
    expect changed.status() == 200 and changed.text_at("id") == gift
    expect changed.text_at("giver") == bo.id
    expect changed.json_at("spent") == "60.00" and changed.json_at("remaining") == "40.00"
    expect ann.client.get("/my/gifts").json_at("items") == "[]"
    expect bo.client.get("/my/gifts").json_at("items") == "[{changed.body}]"
    expect feed_of(ann).json_at("items.1") == posted
    expect told_to(ann)[1..] == ["giver_corrected 60.00>0.00 (60.00>0.00, 0.00 left)"]
    expect told_to(bo) == ["giver_corrected 0.00>60.00 (0.00>60.00, 40.00 left)"]
    expect told_to(lee).is_empty()

    _ = spend(lee.client, roof, 50)
    expect told_to(bo)[1..] == ["posted 0.00>40.00 (0.00>40.00, 0.00 left)"]
    expect told_to(lee) == ["posted 0.00>10.00 (0.00>10.00, 90.00 left)"]

    removed = set_giver(tess, gift, none)
    expect removed.status() == 200 and removed.json_at("giver") == "null"
    expect told_to(bo)[2..] == [
      "giver_corrected 60.00>0.00 (60.00>0.00, 0.00 left)",
      "giver_corrected 40.00>0.00 (40.00>0.00, 0.00 left)",
    ]

    expect correct(lee.client, "/expenses/{first}", 25).status() == 200
    expect [ann, bo, lee].map(giver => told_to(giver).size) == [2, 4, 1]

    Upset.restart.happen()
    expect set_giver(tess, gift, ann.id).status() == 200
    expect told_to(ann)[2..] == [
      "giver_corrected 0.00>25.00 (0.00>25.00, 35.00 left)",
      "giver_corrected 0.00>40.00 (0.00>40.00, 35.00 left)",
    ]
  })
}

test "a change of giver's updates list only that gift, and their totals cover all of a giver's" {
  with_server(() => {
    Parish { tess, ann, bo, lee, roof, .. } = set_up_parish()
    _ = record_gift(tess, ann, 30, roof, on: "2027-01-02")
    gift = record_gift(tess, ann, 70, roof, on: "2027-01-03")
    _ = record_gift(tess, bo, 50, roof, on: "2027-01-04")
    first = spend(lee.client, roof, 80).text_at("id")
    second = spend(lee.client, roof, 40).text_at("id")

    expect set_giver(tess, gift, bo.id).status() == 200
    expect told_to(ann)[2..] == [
      "giver_corrected 80.00>30.00 (50.00>0.00, 0.00 left)",
      "giver_corrected 20.00>0.00 (20.00>0.00, 0.00 left)",
    ]
    expect told_to(bo)[1..] == [
      "giver_corrected 0.00>50.00 (0.00>50.00, 0.00 left)",
      "giver_corrected 20.00>40.00 (0.00>20.00, 0.00 left)",
    ]

    for giver in [ann, bo] {
      latest = giver.client.get("/my/feed?limit=2")
      expect column(latest, "expense") == "\"{second}\" \"{first}\""
      expect column(latest, "gifts.0.gift") == "\"{gift}\" \"{gift}\""
    }

    purposes = tess.get("/purposes")
    expect purposes.json_at("items.0.spent") == "120.00"
    expect purposes.json_at("items.0.reserved") == `{"given":150.00,"remaining":30.00}`
  })
}

test "only the treasurer changes a giver, and the same giver or an unspent gift sends nothing" {
  with_server(() => {
    Parish { tess, ann, bo, lee, roof, .. } = set_up_parish()
    spent = record_gift(tess, ann, 100, roof, on: "2027-01-02")
    unspent = record_gift(tess, ann, 20, roof, on: "2027-01-03")
    _ = spend(lee.client, roof, 60)

    expect set_giver(tess, spent, ann.id).status() == 200
    expect set_giver(tess, unspent, bo.id).status() == 200
    expect column(bo.client.get("/my/gifts"), "id") == json.quote(unspent)

    for giver in [some(copy bo.id), none] {
      expect set_giver(ann.client, spent, giver).status() == 403
      expect set_giver(lee.client, spent, giver).status() == 403
      expect set_giver(tess, "nothing", giver).status() == 404
    }

    expect set_giver(tess, spent, "nobody").status() == 404
    expect [ann, bo].map(giver => told_to(giver).size) == [1, 0]
  })
}

test "a gift can go to someone who hasn't joined yet, and their update waits for them" {
  with_server(() => {
    Parish { tess, ann, roof, .. } = set_up_parish()
    (gift, invitation) = (record_gift(tess, ann, 100), invite(tess, "cy"))
    _ = spend(tess, roof, 60)
    expect set_giver(tess, gift, invitation.text_at("id")).status() == 200

    expect join("cy", invitation).status() == 200
    expect told_to(logged_in("cy")) == ["giver_corrected 0.00>60.00 (0.00>60.00, 40.00 left)"]
  })
}

test "whatever fails, a gift that gets two new givers as it's spent ends with one, who is told" {
  with_server(() => {
    Parish { tess, ann, bo, lee, roof, .. } = set_up_parish()
    gift = record_gift(tess, ann, 100)
    expense = spend(lee.client, roof, 60).text_at("id")
    replies = simulate(() => tasks.map_index(3, i => match i {
      0 => set_giver(tess, gift, bo.id)
      1 => set_giver(tess, gift, lee.id)
      else => reword(lee.client, expense, "Gutters", 70)
    }))

    gifts = tess.get("/gifts")
    owner = gifts.text_at("items.0.giver")
    expect replies.all(reply => reply.end is not :status(400..=499))
    if replies[..2].any(reply => reply.end is :status(200)) { expect owner != ann.id }
    for giver in [ann, bo, lee] {
      due = if giver.id == owner { column(gifts, "spent") } else { "0.00" }
      expect "{whole_feed_of(giver).last()?.share else 0}" == due
    }
  })
}
