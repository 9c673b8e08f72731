// Refiling an expense under another purpose.
import tasks
import server/scenarios { wait }
import ../main { with_server }
import ./client {
  appoint_leader, before_and_after_restart, close, column, correct, feed_of, Parishioner,
  record_gift, refile, refusal_in, reopen, reword, set_giver, shares_of, spend, told_to,
  whole_feed_of,
}
import ./parish { Parish, set_up_parish }

with scenarios

// Posts a boiler under the roof, and returns its id. General money pays its 120: all of Ann's 100,
// and 20 of Bo's 50.
fn Parish.misfile_boiler(self) -> Text {
  _ = record_gift(@tess, @ann, 100, on: "2027-01-02")
  _ = record_gift(@tess, @bo, 50, on: "2027-01-03")
  spend(@lee.client, @roof, 120, "Boiler").text_at("id")
}

// All that a refiling might change.
fn Parish.snapshot(self, boiler: Str) -> List<Text> {
  paths: List<Text> = [
    "/purposes",
    "/general",
    "/gifts",
    "/purposes/{@roof}/expenses",
    "/purposes/{@heating}/expenses",
    "/expenses/{boiler}/shares",
  ]
  paths.map(path => copy @tess.get(path).body) + [@ann, @bo].map(giver => copy feed_of(giver).body)
}

test "a refiled expense is the same bill, and its updates show its new purpose" {
  with_server(() => {
    parish = set_up_parish()
    Parish { tess, ann, bo, roof, heating, .. } = parish
    boiler = parish.misfile_boiler()
    posted = tess.get("/purposes/{roof}/expenses").json_at("items.0")
    feeds = [ann, bo].map(giver => feed_of(giver).body.replace("Roof", "Heating"))

    wait(1h)
    refiled = refile(tess, boiler, heating)
    expect refiled.status() == 200 and refiled.body == posted.replace(roof, heating)
    before_and_after_restart(() => {
      expect column(tess.get("/purposes"), "spent") == "0.00 120.00"
      expect tess.get("/general").body == `{"given":150.00,"remaining":30.00}`
      expect tess.get("/purposes/{heating}/expenses").json_at("items") == "[{refiled.body}]"
      expect shares_of(tess, boiler) == "100.00 20.00"
      expect [ann, bo].map(giver => copy feed_of(giver).body) == feeds
      expect [ann, bo].all(giver => column(feed_of(giver), "purpose_name") == `"Heating"`)
    })
  })
}

test "only the treasurer refiles, and a refusal or the same purpose changes nothing" {
  with_server(() => {
    parish = set_up_parish()
    Parish { tess, ann, lee, roof, heating, .. } = parish
    max = parish.appoint_max()
    boiler = parish.misfile_boiler()
    appoint_leader(tess, heating, lee.id)
    before = parish.snapshot(boiler)

    for other in [lee, max, ann] {
      for purpose in [heating, roof, "nothing"] {
        expect refile(other.client, boiler, purpose).status() == 403
      }
    }

    expect refile(tess, "nothing", heating).status() == 404
    expect refile(tess, boiler, "nothing").status() == 404
    same = refile(tess, boiler, roof)
    expect same.status() == 200 and same.text_at("purpose") == roof
    expect column(tess.get("/purposes"), "spent") == "120.00 0.00"
    expect parish.snapshot(boiler) == before
  })
}

test "a refiled expense is listed by when it was posted, and is its new leaders' to correct" {
  with_server(() => {
    parish = set_up_parish()
    Parish { tess, bo, lee, roof, heating, .. } = parish
    max = parish.appoint_max()
    boiler = parish.misfile_boiler()
    expect spend(max.client, heating, 10, "Oil").status() == 201
    expect refile(tess, boiler, heating).status() == 200
    expect column(max.client.get("/purposes/{heating}/expenses"), "news") == `"Oil" "Boiler"`
    expect lee.client.get("/purposes/{roof}/expenses").json_at("items") == "[]"

    expect correct(lee.client, "/expenses/{boiler}", 110).status() == 403
    expect reword(lee.client, boiler, "Slates").status() == 403
    expect correct(max.client, "/expenses/{boiler}", 110).status() == 200
    expect told_to(bo)[1..] == [
      "posted 0.00>10.00 (0.00>10.00, 20.00 left)",
      "corrected 20.00>10.00 (20.00>10.00, 30.00 left)",
    ]
    expect feed_of(bo).text_at("items.0.purpose_name") == "Heating"
    expect column(tess.get("/purposes"), "spent") == "0.00 120.00"
  })
}

// A refiling spends nothing, so a gift that comes before it is still left for the raise.
test "raising a refiled expense draws on its new purpose's reserved money, and not its old one's" {
  is_given_first = each(false, true)
  with_server(() => {
    parish = set_up_parish()
    Parish { tess, ann, bo, lee, roof, heating } = parish
    max = parish.appoint_max()
    boiler = parish.misfile_boiler()
    _ = record_gift(tess, lee, 50, roof, on: "2027-01-01")
    if not is_given_first { expect refile(tess, boiler, heating).status() == 200 }
    gift = record_gift(tess, ann, 15, heating, on: "2027-01-04")
    if is_given_first { expect refile(tess, boiler, heating).status() == 200 }

    expect correct(max.client, "/expenses/{boiler}", 140).status() == 200
    expect told_to(ann)[1..] == ["corrected 100.00>115.00 (0.00>15.00, 0.00 left)"]
    expect feed_of(ann).text_at("items.0.gifts.0.gift") == gift
    expect told_to(bo)[1..] == ["corrected 20.00>25.00 (20.00>25.00, 25.00 left)"]
    expect refusal_in(refile(tess, boiler, roof)) == "409 reserved_money"
  })
}

test "an expense may leave a closed purpose but not join one, and counts in its new one's closing" {
  with_server(() => {
    parish = set_up_parish()
    Parish { tess, ann, bo, roof, heating, .. } = parish
    boiler = parish.misfile_boiler()
    expect close(tess, heating).status() == 200
    expect [ann, bo].map(giver => told_to(giver).size) == [1, 1]
    before = parish.snapshot(boiler)
    expect refusal_in(refile(tess, boiler, heating)) == "409 purpose_closed"
    expect parish.snapshot(boiler) == before

    expect reopen(tess, heating).status() == 200 and close(tess, roof).status() == 200
    closings = [ann, bo].map(giver => feed_of(giver).json_at("items.0"))
    expect refile(tess, boiler, roof).status() == 200
    expect refile(tess, boiler, heating).status() == 200
    expect [ann, bo].map(giver => feed_of(giver).json_at("items.0")) == closings
    expect refusal_in(refile(tess, boiler, roof)) == "409 purpose_closed"

    expect close(tess, heating).status() == 200
    expect told_to(ann)[1..] == ["closed 100.00>100.00 ", "closed 100.00>100.00 "]
    expect told_to(bo)[1..] == ["closed 20.00>20.00 ", "closed 20.00>20.00 "]
    for giver in [ann, bo] {
      expect column(feed_of(giver), "purpose_name") == `"Heating" "Roof" "Heating"`
    }
  })
}

test "a canceled expense can be refiled, and then raised again" {
  with_server(() => {
    parish = set_up_parish()
    Parish { tess, ann, bo, lee, heating, .. } = parish
    max = parish.appoint_max()
    boiler = parish.misfile_boiler()
    expect correct(lee.client, "/expenses/{boiler}", 0).status() == 200
    refiled = refile(tess, boiler, heating)
    expect refiled.status() == 200 and refiled.json_at("amount") == "0.00"

    expect correct(max.client, "/expenses/{boiler}", 30).status() == 200
    expect column(feed_of(ann), "share") == "30.00 0.00 100.00"
    expect column(feed_of(ann), "purpose_name") == `"Heating" "Heating" "Heating"`
    expect column(feed_of(bo), "purpose_name") == `"Heating" "Heating"`
    expect column(tess.get("/purposes"), "spent") == "0.00 30.00"
  })
}

test "an expense isn't refiled while reserved money pays a cent of it, even once that's closed" {
  (is_anonymous, is_closed) = (each(false, true), each(false, true))
  with_server(() => {
    parish = set_up_parish()
    Parish { tess, ann, roof, heating, .. } = parish
    boiler = parish.misfile_boiler()
    reserved = record_gift(tess, ann, 0.01, roof)
    if is_anonymous { expect set_giver(tess, reserved, none).status() == 200 }
    expect correct(tess, "/expenses/{boiler}", 125).status() == 200
    expect shares_of(tess, boiler) == "100.00 24.99 0.01"
    if is_closed { expect close(tess, roof).status() == 200 }

    before = parish.snapshot(boiler)
    expect refusal_in(refile(tess, boiler, heating)) == "409 reserved_money"
    expect refile(tess, boiler, roof).status() == 200
    expect parish.snapshot(boiler) == before

    expect close(tess, heating).status() == 200
    expect refusal_in(refile(tess, boiler, heating)) == "409 purpose_closed"
    expect reopen(tess, heating).status() == 200

    // Canceling it gives the reserved money back.
    expect correct(tess, "/expenses/{boiler}", 0).status() == 200
    expect refile(tess, boiler, heating).status() == 200
    expect correct(tess, "/expenses/{boiler}", 125).status() == 200
    expect shares_of(tess, boiler) == "100.00 25.00"
  })
}

// Ann's gift for the roof pays 100 of a boiler, and this person's general money the other 20. It's
// canceled, refiled under the heating and raised again. Returns the id of Ann's gift.
fn Parish.refile_boiler(self, giver: Parishioner) -> Text {
  from_ann = record_gift(@tess, @ann, 100, @roof, on: "2027-01-02")
  _ = record_gift(@tess, giver, 150, on: "2027-01-03")
  boiler = spend(@lee.client, @roof, 120, "Boiler").text_at("id")
  expect correct(@tess, "/expenses/{boiler}", 0).status() == 200
  expect refile(@tess, boiler, @heating).status() == 200
  expect correct(@tess, "/expenses/{boiler}", 120).status() == 200
  from_ann
}

// Each update's purpose and shares, oldest first.
fn purposes_told_to(giver: Parishioner) -> List<Text> {
  whole_feed_of(giver).map(update => "{update.purpose_name} {update.previous_share}>{update.share}")
}

test "a reserved gift's updates keep its purpose once their expense is refiled" {
  with_server(() => {
    parish = set_up_parish()
    _ = parish.refile_boiler(parish.bo)
    before_and_after_restart(() => {
      expect purposes_told_to(parish.ann) == ["Roof 0.00>100.00", "Roof 100.00>0.00"]
      expect purposes_told_to(parish.bo)
        == ["Heating 0.00>20.00", "Heating 20.00>0.00", "Heating 0.00>120.00"]
    })
  })
}

test "an update keeps a reserved gift's purpose beside general money, and after a change of giver" {
  with_server(() => {
    parish = set_up_parish()
    Parish { tess, ann, bo, .. } = parish
    from_ann = parish.refile_boiler(ann)
    expect whole_feed_of(ann).map(update => update.gifts.size) == [2, 2, 1]
    for giver in [ann, bo] {
      expect set_giver(tess, from_ann, giver.id).status() == 200
      expect purposes_told_to(ann)
        == ["Roof 0.00>120.00", "Roof 120.00>0.00", "Heating 0.00>120.00"]
    }
  })
}

test "whatever fails, an expense that's refiled as it's raised spends no reserved money elsewhere" {
  with_server(() => {
    parish = set_up_parish()
    Parish { tess, ann, lee, roof, heating, .. } = parish
    boiler = parish.misfile_boiler()
    _ = record_gift(tess, ann, 10, roof)
    replies = simulate(() => tasks.map_index(2, i => {
      if i == 0 {
        refile(tess, boiler, heating)
      } else {
        correct(lee.client, "/expenses/{boiler}", 125)
      }
    }))

    purposes = tess.get("/purposes")
    outcome = "{column(purposes, "spent")}, {purposes.json_at("items.0.reserved.remaining")} left"
    (refiled, raised) = ("0.00 120.00, 10.00 left", "125.00 0.00, 5.00 left")
    expect outcome == refiled or outcome == raised or outcome == "120.00 0.00, 10.00 left"
    if replies[0].end is :status(200) or replies[1].end is :status(403) {
      expect outcome == refiled
    }

    if replies[1].end is :status(200) or replies[0].end is :status(409) { expect outcome == raised }
  })
}

test "an expense that's refiled just as its new purpose is closed is counted in that, or refused" {
  with_server(() => {
    parish = set_up_parish()
    Parish { tess, ann, heating, .. } = parish
    boiler = parish.misfile_boiler()
    replies = simulate(only: [], () => tasks.map_index(2, i => {
      if i == 0 { refile(tess, boiler, heating) } else { close(tess, heating) }
    }))

    expect replies[1].status() == 200
    expect "{replies[0].status()}: {column(feed_of(ann), "purpose_name")}" is `200: "Heating" "Heating"`
      | `409: "Roof"`
  })
}
