// Posting an expense: who may, which gifts pay for it, and what their givers are told.
import tasks
import server/scenarios
import ../main { with_server }
import ../money { Money }
import ./client {
  column, correct, dismiss_leader, feed_of, payers_of, record_gift, record_plate, refusal_in,
  shares_of, spend, told_to, Upset,
}
import ./parish { Parish, set_up_parish }

with scenarios

test "an expense takes reserved money first, then general money, and the oldest of each first" {
  with_server(() => {
    Parish { tess, ann, bo, lee, roof, heating } = set_up_parish()
    _ = record_gift(tess, ann, 500, heating, on: "2027-01-01")
    _ = record_gift(tess, ann, 70, on: "2027-01-03")
    _ = record_gift(tess, bo, 10, on: "2027-01-02")
    _ = record_gift(tess, bo, 30, roof, on: "2027-02-02")
    _ = record_gift(tess, ann, 20, roof, on: "2027-02-01")

    expect shares_of(tess, spend(lee.client, roof, 25.01).text_at("id")) == "5.01 20.00"
    expect shares_of(tess, spend(lee.client, roof, 40).text_at("id")) == "5.01 10.00 24.99"
    expect column(tess.get("/gifts"), "remaining") == "0.00 0.00 0.00 64.99 500.00"
    expect column(lee.client.get("/purposes/{roof}/expenses"), "amount") == "40.00 25.01"
  })
}

test "an expense that's a cent more than the suitable gifts is refused, and takes nothing" {
  with_server(() => {
    Parish { tess, ann, lee, roof, heating, .. } = set_up_parish()
    _ = record_gift(tess, ann, 500, heating)
    _ = record_gift(tess, ann, 10)
    expect refusal_in(spend(lee.client, roof, 10.01)) == "409 not_enough_money"
    expect spend(lee.client, roof, 10).status() == 201
  })
}

test "only a purpose's leaders and the treasurer post or list its expenses" {
  with_server(() => {
    Parish { tess, ann, lee, roof, heating, .. } = set_up_parish()
    _ = record_gift(tess, ann, 10)
    expect spend(ann.client, roof, 1).status() == 403
    expect ann.client.get("/purposes/{roof}/expenses").status() == 403
    expect spend(lee.client, heating, 1).status() == 403
    expect spend(tess, heating, 1).status() == 201
    expect spend(tess, "nothing", 1).status() == 404
    expect spend(tess, roof, 0).status() == 400

    expense = spend(lee.client, roof, 1).text_at("id")
    expect lee.client.get("/expenses/{expense}/shares").status() == 403
    dismiss_leader(tess, roof, lee.id)
    expect spend(lee.client, roof, 1).status() == 403
  })
}

test "when two expenses want the same money at once, only one gets it" {
  with_server(() => {
    Parish { tess, ann, lee, roof, heating, .. } = set_up_parish()
    _ = record_gift(tess, ann, 100)
    statuses = simulate(only: [], () => tasks.map_index(2, i => {
      reply = if i == 0 { spend(lee.client, roof, 60) } else { spend(tess, heating, 60) }
      reply.status()
    }))

    expect statuses.has(201) and statuses.has(409)
    expect column(ann.client.get("/my/gifts"), "remaining") == "40.00"
  })
}

test "of one day's gifts the first recorded is spent first, despite restarts and the clock" {
  upset = each(Upset.all)
  with_server(() => {
    Parish { tess, ann, roof, .. } = set_up_parish()
    for amount in [Money(10), 20, 30] {
      _ = record_gift(tess, ann, amount)
      upset.happen()
    }

    expense = spend(tess, roof, 35).text_at("id")
    expect column(tess.get("/gifts"), "amount") == "30.00 20.00 10.00"
    expect shares_of(tess, expense) == "10.00 20.00 5.00"

    upset.happen()
    expect correct(tess, "/expenses/{expense}", 12).status() == 200
    expect shares_of(tess, expense) == "10.00 2.00"
    expect column(feed_of(ann), "share") == "12.00 35.00"
  })
}

test "a gift that's recorded late takes over no share, but is first in line for the next expense" {
  with_server(() => {
    Parish { tess, ann, bo, lee, roof, .. } = set_up_parish()
    _ = record_gift(tess, ann, 100, on: "2027-01-03")
    first = spend(lee.client, roof, 60).text_at("id")
    _ = record_gift(tess, bo, 50, on: "2027-01-02")
    expect payers_of(tess, first) == [(ann.id, 60)] and told_to(bo).is_empty()

    second = spend(lee.client, roof, 70).text_at("id")
    expect payers_of(tess, second) == [(ann.id, 20), (bo.id, 50)]
    expect correct(lee.client, "/expenses/{second}", 0).status() == 200
    expect payers_of(tess, first) == [(ann.id, 60)]
    expect payers_of(tess, spend(lee.client, roof, 10).text_at("id")) == [(bo.id, 10)]
  })
}

test "each giver who paid gets one update, with their share and what's left of their gifts" {
  with_server(() => {
    Parish { tess, ann, bo, lee, roof, .. } = set_up_parish()
    _ = record_gift(tess, ann, 20, roof)
    _ = record_gift(tess, bo, 30, roof)
    _ = record_plate(tess, 3, on: "2027-01-01")
    _ = record_gift(tess, ann, 100)
    _ = record_gift(tess, lee, 100)
    _ = spend(lee.client, roof, 60.5, "The north side is dry")

    feed = feed_of(ann)
    expect feed.int_at("items.size") == 1 and feed.text_at("items.0.reason") == "posted"
    expect feed.text_at("items.0.news") == "The north side is dry"
    expect feed.text_at("items.0.purpose_name") == "Roof"
    expect column(feed, "expense_amount") == "60.50" and column(feed, "share") == "27.50"
    expect column(feed, "gifts.0.share") == "20.00" and column(feed, "gifts.0.remaining") == "0.00"
    expect column(feed, "gifts.1.share") == "7.50" and column(feed, "gifts.1.remaining") == "92.50"
    expect not feed.contains(bo.id) and not feed.contains(lee.id)
    expect column(feed_of(bo), "share") == "30.00"
    expect column(feed_of(lee), "share") == ""

    _ = spend(lee.client, roof, 1)
    expect column(feed_of(ann), "share") == "1.00 27.50"
  })
}
