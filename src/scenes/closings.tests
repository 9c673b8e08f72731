// Closing and reopening a purpose, and what its givers are told.
import tasks
import server/scenarios
import ../main { with_server }
import ../money { Money }
import ./client {
  before_and_after_restart, close, column, correct, feed_of, record_gift, refusal_in, reopen,
  reword, shares_of, spend, told_to, try_add_purpose, try_record_gift, whole_feed_of,
}
import ./parish { Appeal, Parish, set_up_parish }

with scenarios

test "only the treasurer closes or reopens a purpose, and may repeat either" {
  with_server(() => {
    Parish { tess, ann, lee, roof, .. } = set_up_parish()
    expect close(lee.client, roof).status() == 403
    expect close(tess, "nothing").status() == 404 and reopen(tess, "nothing").status() == 404
    expect tess.put("/purposes/{roof}/closing", `{}`).status() == 400
    for news in ["", " ", "a".repeat(4_001)] { expect close(tess, roof, news).status() == 400 }

    for _ in 0..2 {
      closed = close(tess, roof)
      expect closed.status() == 200 and closed.body == tess.get("/purposes").json_at("items.0")
      expect column(ann.client.get("/purposes"), "closed") == "true false"
    }

    expect reopen(lee.client, roof).status() == 403
    for _ in 0..2 {
      reopened = reopen(tess, roof)
      expect reopened.status() == 200 and reopened.json_at("closed") == "false"
    }

    expect try_add_purpose(tess, "Bells").json_at("closed") == "false"
  })
}

test "a closed purpose takes no gift or expense, and only the treasurer may raise or lower one" {
  with_server(() => {
    parish = set_up_parish()
    Parish { tess, ann, lee, roof, .. } = parish
    Appeal { from_bo, slates, .. } = parish.hold_appeal()
    expect close(tess, roof).status() == 200

    expect refusal_in(try_record_gift(tess, none, 1, roof)) == "409 purpose_closed"
    expect refusal_in(spend(ann.client, roof, 1)) == "403 not_a_leader"
    for amount in [Money(55), 70, 1_000] {
      expect refusal_in(spend(tess, roof, amount)) == "409 purpose_closed"
      expect refusal_in(correct(lee.client, "/expenses/{slates}", amount)) == "409 purpose_closed"
    }

    expect reword(lee.client, slates, "Tiles").status() == 200
    expect reword(lee.client, slates, "Old tiles", 60).status() == 200
    expect correct(tess, "/expenses/{slates}", 55).status() == 200
    expect correct(tess, "/expenses/{slates}", 110).status() == 200
    expect shares_of(tess, slates) == "100.00 10.00"
    expect correct(tess, "/gifts/{from_bo}", 51).status() == 200

    expect reopen(tess, roof).status() == 200
    expect spend(lee.client, roof, 5).status() == 201
  })
}

test "a leader can't lower a closed purpose's expense, but can reword it" {
  with_server(() => {
    Parish { tess, ann, lee, roof, .. } = set_up_parish()
    _ = record_gift(tess, ann, 100, roof, on: "2027-01-02")
    slates = spend(lee.client, roof, 100, "Slates").text_at("id")
    expect close(tess, roof).status() == 200

    expect refusal_in(correct(lee.client, "/expenses/{slates}", 0)) == "409 purpose_closed"
    expect refusal_in(reword(lee.client, slates, "Tiles", 99.99)) == "409 purpose_closed"
    listed = lee.client.get("/purposes/{roof}/expenses")
    expect column(listed, "amount") == "100.00" and column(listed, "news") == `"Slates"`
    expect told_to(ann).size == 2

    expect reword(lee.client, slates, "Slates laid", 100).status() == 200
    expect correct(tess, "/expenses/{slates}", 90).status() == 200
    expect reopen(tess, roof).status() == 200
    expect correct(lee.client, "/expenses/{slates}", 80).status() == 200
    expect told_to(ann)[3..] == ["corrected 90.00>80.00 (90.00>80.00, 20.00 left)"]
  })
}

test "a closing tells those who paid or have money left, and closing again only rewords it" {
  with_server(() => {
    parish = set_up_parish()
    Parish { tess, ann, bo, lee, roof, .. } = parish
    Appeal { cy, from_ann, .. } = parish.hold_appeal()
    expect close(tess, roof).status() == 200
    feed = feed_of(ann)
    expect feed.text_at("items.0.news") == "The roof is done"
    expect feed.text_at("items.0.purpose_name") == "Roof"
    expect feed.text_at("items.0.gifts.0.gift") == from_ann
    expect feed.json_at("items.0.expense") == "null"
    expect feed.json_at("items.0.expense_amount") == "null"

    expect close(tess, roof, "Finished").status() == 200
    before_and_after_restart(() => {
      expect told_to(ann)[1..] == ["closed 60.00>60.00 (60.00>60.00, 40.00 left)"]
      expect told_to(bo) == ["closed 0.00>0.00 (0.00>0.00, 50.00 left)"]
      expect told_to(cy).is_empty() and told_to(lee).is_empty()
      expect column(feed_of(ann), "news") == `"Finished" "Slates"`
      expect column(feed_of(bo), "news") == `"Finished"`
    })
  })
}

test "reopening tells nobody, and the next closing leaves the first one's amounts" {
  with_server(() => {
    parish = set_up_parish()
    Parish { tess, ann, bo, lee, roof, .. } = parish
    Appeal { slates, .. } = parish.hold_appeal()
    expect close(tess, roof, "Done").status() == 200
    expect correct(tess, "/expenses/{slates}", 110).status() == 200

    feeds = [ann, bo].map(giver => copy feed_of(giver).body)
    expect reopen(tess, roof).status() == 200
    expect [ann, bo].map(giver => copy feed_of(giver).body) == feeds

    expect spend(lee.client, roof, 5, "Nails").status() == 201
    expect close(tess, roof, "Really done").status() == 200
    expect told_to(ann)[1..] == [
      "closed 60.00>60.00 (60.00>60.00, 40.00 left)",
      "corrected 60.00>100.00 (60.00>100.00, 0.00 left)",
      "closed 100.00>100.00 ",
    ]
    expect told_to(bo) == [
      "closed 0.00>0.00 (0.00>0.00, 50.00 left)",
      "corrected 0.00>10.00 (0.00>10.00, 40.00 left)",
      "posted 0.00>5.00 (0.00>5.00, 35.00 left)",
      "closed 15.00>15.00 (15.00>15.00, 35.00 left)",
    ]
    expect column(feed_of(bo), "news") == `"Really done" "Nails" "Slates" "Done"`
  })
}

test "each closing keeps its own news, and closing again rewords only the latest" {
  with_server(() => {
    Parish { tess, ann, lee, roof, .. } = set_up_parish()
    _ = record_gift(tess, ann, 100, roof, on: "2027-01-02")
    expect close(tess, roof, "North side done").status() == 200
    expect reopen(tess, roof).status() == 200 and spend(lee.client, roof, 30).status() == 201
    expect close(tess, roof, "South side abandoned").status() == 200
    expect close(tess, roof, "South side put off").status() == 200

    before_and_after_restart(() => {
      closings = whole_feed_of(ann).filter(update => update.reason == "closed")
      expect closings.map(update => "{update.share} {update.news}")
        == ["0.00 North side done", "30.00 South side put off"]
    })
  })
}

test "a closing's share may be more than any one gift or expense" {
  with_server(() => {
    Parish { tess, ann, roof, .. } = set_up_parish()
    for _ in 0..2 {
      _ = record_gift(tess, ann, 1_000_000_000)
      _ = spend(tess, roof, 1_000_000_000)
    }

    expect close(tess, roof).status() == 200
    expect feed_of(ann).json_at("items.0.share") == "2000000000.00"
  })
}

test "when a purpose is closed twice just as it's spent on, a giver is told once, of all of it" {
  with_server(() => {
    parish = set_up_parish()
    Parish { tess, ann, lee, roof, .. } = parish
    _ = parish.hold_appeal()
    replies = simulate(only: [], () => tasks.map_index(3, i => {
      if i == 0 { spend(lee.client, roof, 5) } else { close(tess, roof) }
    }))

    share: Money = if replies[0].status() == 201 { 65 } else { 60 }
    closings = whole_feed_of(ann).filter(update => update.reason == "closed")
    expect closings.map(update => update.share) == [share]
  })
}

test "a bill that its leader cancels just as its purpose is closed is as the closing told" {
  with_server(() => {
    parish = set_up_parish()
    Parish { tess, ann, lee, roof, .. } = parish
    Appeal { slates, .. } = parish.hold_appeal()
    replies = simulate(only: [], () => tasks.map_index(2, i => {
      if i == 0 { correct(lee.client, "/expenses/{slates}", 0) } else { close(tess, roof) }
    }))

    latest = feed_of(ann)
    expect latest.text_at("items.0.reason") == "closed"
    expect "{replies[0].status()}: {latest.json_at("items.0.share")}" is "200: 0.00" | "409: 60.00"
  })
}
