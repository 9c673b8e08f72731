// Correcting an expense's amount or news, or a gift's amount.
import server/scenarios
import ../main { with_server }
import ../money { Money }
import ./client {
  before_and_after_restart, column, correct, feed_of, payers_of, record_gift, refusal_in, reword,
  shares_of, spend, told_to, Upset,
}
import ./parish { Parish, set_up_parish }

with scenarios

// ## An expense's amount

test "lowering an expense gives back general money first, and tells only those whose share changed" {
  with_server(() => {
    Parish { tess, ann, bo, lee, roof, .. } = set_up_parish()
    _ = record_gift(tess, bo, 50, on: "2027-01-01")
    _ = record_gift(tess, lee, 50, on: "2027-01-02")
    _ = record_gift(tess, ann, 50, roof)
    expense = spend(lee.client, roof, 120).text_at("id")

    expect correct(lee.client, "/expenses/{expense}", 90).json_at("amount") == "90.00"
    expect shares_of(tess, expense) == "40.00 50.00"
    expect column(feed_of(ann), "share") == "50.00"
    expect column(feed_of(lee), "share") == "0.00 20.00"

    feed = feed_of(bo)
    expect feed.text_at("items.0.reason") == "corrected"
    expect column(feed, "previous_share") == "50.00 0.00" and column(feed, "share") == "40.00 50.00"
    expect column(feed, "gifts.0.remaining") == "10.00 0.00"

    expect correct(lee.client, "/expenses/{expense}", 0).status() == 200
    expect column(tess.get("/gifts"), "remaining") == "50.00 50.00 50.00"
  })
}

test "raising an expense draws the difference, and the same amount again tells nobody" {
  with_server(() => {
    Parish { tess, ann, bo, lee, roof, .. } = set_up_parish()
    _ = record_gift(tess, ann, 50)
    expense = spend(lee.client, roof, 20).text_at("id")
    _ = record_gift(tess, bo, 5, roof)

    for _ in 0..2 {
      expect correct(lee.client, "/expenses/{expense}", 24).status() == 200
    }

    expect column(feed_of(ann), "share") == "20.00" and column(feed_of(bo), "share") == "4.00"

    expect correct(lee.client, "/expenses/{expense}", 55.01).status() == 409
    expect correct(lee.client, "/expenses/{expense}", -1).status() == 400
    expect correct(ann.client, "/expenses/{expense}", 1).status() == 403
    expect correct(tess, "/expenses/nothing", 1).status() == 404
    expect shares_of(tess, expense) == "20.00 4.00"
  })
}

// ## An expense's news

test "news that names a giver can be reworded everywhere, even once its expense is canceled" {
  with_server(() => {
    Parish { tess, ann, bo, lee, roof, .. } = set_up_parish()
    _ = record_gift(tess, ann, 100, roof, on: "2027-01-03")
    _ = record_gift(tess, bo, 50, roof, on: "2027-01-03")
    expense = spend(lee.client, roof, 120, "Slates, thanks to Ann's 100").text_at("id")
    expect correct(lee.client, "/expenses/{expense}", 0).status() == 200

    reworded = reword(lee.client, expense, "New slates")
    expect reworded.status() == 200 and reworded.json_at("amount") == "0.00"
    expect reworded.text_at("news") == "New slates"
    expect reword(bo.client, expense, "Bo's slates").status() == 403

    before_and_after_restart(() => {
      expect column(feed_of(ann), "share") == "0.00 100.00"
      expect column(feed_of(bo), "share") == "0.00 20.00"
      expect column(feed_of(ann), "news") == `"New slates" "New slates"`
      expect column(feed_of(bo), "news") == `"New slates" "New slates"`
      expect column(lee.client.get("/purposes/{roof}/expenses"), "news") == `"New slates"`
    })
  })
}

test "news and an amount are corrected together, or not at all" {
  with_server(() => {
    Parish { tess, ann, lee, roof, .. } = set_up_parish()
    _ = record_gift(tess, ann, 100, roof)
    expense = spend(lee.client, roof, 60, "Slates").text_at("id")

    expect refusal_in(reword(lee.client, expense, "Gutters", 100.01)) == "409 not_enough_money"
    for news in ["", " ", "a".repeat(4_001)] {
      expect reword(lee.client, expense, news, 70).status() == 400
    }

    for body in [`{}`, `{"news":null,"amount":70}`, `{"news":"Gutters","amount":-1}`] {
      expect lee.client.patch("/expenses/{expense}", body).status() == 400
    }

    expect reword(tess, "nothing", "Gutters").status() == 404
    listed = lee.client.get("/purposes/{roof}/expenses")
    expect column(listed, "amount") == "60.00" and column(listed, "news") == `"Slates"`

    expect reword(lee.client, expense, "Gutters", 70).status() == 200
    feed = feed_of(ann)
    expect column(feed, "reason") == `"corrected" "posted"`
    expect column(feed, "previous_share") == "60.00 0.00" and column(feed, "share") == "70.00 60.00"
    expect column(feed, "news") == `"Gutters" "Gutters"`
    expect correct(lee.client, "/expenses/{expense}", 65).text_at("news") == "Gutters"
  })
}

// ## A gift's amount

test "when a spent gift is lowered, the next gifts take over, and both givers are told" {
  with_server(() => {
    Parish { tess, ann, bo, lee, roof, .. } = set_up_parish()
    gift = record_gift(tess, ann, 100, roof)
    _ = record_gift(tess, bo, 50)
    first = spend(lee.client, roof, 40).text_at("id")
    second = spend(lee.client, roof, 20).text_at("id")

    expect correct(tess, "/gifts/{gift}", 60).json_at("remaining") == "0.00"
    expect column(feed_of(ann), "share") == "20.00 40.00"

    expect correct(tess, "/gifts/{gift}", 9.99).status() == 409
    expect correct(ann.client, "/gifts/{gift}", 1000).status() == 403
    expect correct(tess, "/gifts/nothing", 1).status() == 404

    expect correct(tess, "/gifts/{gift}", 30).json_at("spent") == "30.00"
    expect shares_of(tess, first) == "30.00 10.00" and shares_of(tess, second) == "20.00"
    expect column(feed_of(ann), "share") == "0.00 30.00 20.00 40.00"
    expect column(feed_of(bo), "share") == "20.00 10.00"
    expect column(feed_of(bo), "reason") == `"reassigned" "reassigned"`
  })
}

test "a lowered gift keeps the share that nothing else may pay, and gives up an earlier one" {
  with_server(() => {
    Parish { tess, ann, bo, roof, heating, .. } = set_up_parish()
    gift = record_gift(tess, ann, 20)
    (for_roof, for_heating) = (spend(tess, roof, 10), spend(tess, heating, 10))
    _ = record_gift(tess, bo, 99, roof)

    expect correct(tess, "/gifts/{gift}", 14).status() == 200
    expect shares_of(tess, for_roof.text_at("id")) == "4.00 6.00"
    expect shares_of(tess, for_heating.text_at("id")) == "10.00"
    expect column(feed_of(ann), "share") == "4.00 10.00 10.00"
  })
}

test "a gift isn't lowered by reassigning other gifts' shares, until their bill is drawn anew" {
  with_server(() => {
    parish = set_up_parish()
    Parish { tess, ann, bo, lee, roof, heating } = parish
    max = parish.appoint_max()
    from_ann = record_gift(tess, ann, 50, on: "2027-01-02")
    _ = record_gift(tess, bo, 50, on: "2027-01-03")
    oil = spend(max.client, heating, 50).text_at("id")
    slates = spend(lee.client, roof, 50).text_at("id")
    _ = record_gift(tess, lee, 50, roof, on: "2027-01-04")

    expect refusal_in(correct(tess, "/gifts/{from_ann}", 0)) == "409 not_enough_money"
    expect payers_of(tess, oil) == [(ann.id, 50)] and payers_of(tess, slates) == [(bo.id, 50)]
    expect [ann, bo].map(giver => told_to(giver).size) == [1, 1]

    for amount in [Money(0), 50] {
      expect correct(tess, "/expenses/{slates}", amount).status() == 200
    }

    expect correct(tess, "/gifts/{from_ann}", 0).status() == 200
    expect payers_of(tess, oil) == [(bo.id, 50)] and payers_of(tess, slates) == [(lee.id, 50)]
  })
}

test "undoing a gift's correction leaves its shares with others, until the bill is drawn anew" {
  with_server(() => {
    Parish { tess, ann, bo, roof, .. } = set_up_parish()
    from_ann = record_gift(tess, ann, 100, roof, on: "2027-01-02")
    _ = record_gift(tess, bo, 100)
    slates = spend(tess, roof, 100).text_at("id")
    for amount in [Money(10), 100] {
      expect correct(tess, "/gifts/{from_ann}", amount).status() == 200
    }

    expect shares_of(tess, slates) == "10.00 90.00"

    for amount in [Money(10), 100] {
      expect correct(tess, "/expenses/{slates}", amount).status() == 200
    }

    expect shares_of(tess, slates) == "100.00"
  })
}

test "the largest gift can be canceled after it has paid for the largest expense" {
  with_server(() => {
    Parish { tess, ann, bo, roof, .. } = set_up_parish()
    gift = record_gift(tess, ann, 1_000_000_000)
    _ = record_gift(tess, bo, 1_000_000_000)
    _ = spend(tess, roof, 1_000_000_000)
    expect correct(tess, "/gifts/{gift}", 0).status() == 200
    expect column(feed_of(bo), "share") == "1000000000.00"
  })
}

test "a lowered gift gives up its latest expense first, despite restarts and the clock" {
  upset = each(Upset.all)
  with_server(() => {
    Parish { tess, ann, bo, roof, .. } = set_up_parish()
    gift = record_gift(tess, ann, 30)
    _ = record_gift(tess, bo, 30)
    expenses = List.filled_by(3, _ => {
      upset.happen()
      spend(tess, roof, 10).text_at("id")
    })

    upset.happen()
    expect correct(tess, "/gifts/{gift}", 16).status() == 200
    expect expenses.map(expense => shares_of(tess, expense)) == ["10.00", "6.00 4.00", "10.00"]
    expect column(feed_of(bo), "expense") == "\"{expenses[2]}\" \"{expenses[1]}\""
    expect column(feed_of(ann), "share") == "0.00 6.00 10.00 10.00 10.00"
  })
}
