// What a giver, a leader or a stranger can learn of other people's gifts, by any route.
import json
import server/access_test { Customer }
import server/request_search
import server/scenarios { TestClient, anonymous, as_user }
import server/two_worlds
import ../main { with_server }
import ../money { Money }
import ./client {
  add_purpose, appoint_leader, change_password, close, column, correct, feed_of, invite, joined,
  log_in, move, record_gift, record_plate, refile, reopen, reword, set_giver, spend,
  try_record_gift,
}
import ./parish { Parish, set_up_parish }

with scenarios

// A customer is a giver who also leads a purpose, and whose gift has paid for some of its work.
// Their gifts are all reserved, since general money would rightly bring them the other's news.
fn set_up_customer(name: Str) -> Customer {
  tess = log_in("tess")
  (giver, purpose) = (joined(tess, name), add_purpose(tess, "Purpose {name.size}{name[..2]}"))
  appoint_leader(tess, purpose, giver.id)
  gift = record_gift(tess, giver, 3, purpose)
  _ = record_gift(tess, giver, 2, purpose)
  expense = spend(giver.client, purpose, 2, "News from {name}").text_at("id")
  expect correct(giver.client, "/expenses/{expense}", 3).status() == 200
  expect correct(tess, "/gifts/{gift}", 2).status() == 200

  // A closed purpose's one expense has been refiled. One of its gifts has been moved, and another
  // still can be.
  finished = add_purpose(tess, "Finished {name.size}{name[..2]}")
  leftovers = List.filled_by(2, _ => record_gift(tess, giver, 1, finished))
  misfiled = spend(tess, finished, 1, "Misfiled by {name}").text_at("id")
  expect correct(tess, "/expenses/{misfiled}", 0).status() == 200
  expect refile(tess, misfiled, purpose).status() == 200
  expect close(tess, finished, "Thanks from {name}").status() == 200
  expect move(giver.client, leftovers[0], purpose).status() == 201

  password = "{name} password"
  owner = as_user(name).with_login(change_password(giver.client, password, password))
  deputy = joined(tess, "{name} deputy")
  seat = "/treasurers/{deputy.id}"
  expect tess.put(seat, "").status() == 204
  Customer {
    people: [owner],
    staff: [tess],
    staff_only: [
      "/people/*",
      "/treasurers/*",
      "/gifts",
      "/gifts/:id",
      "/gifts/:id/giver/*",
      "POST /purposes",
      "/purposes/:id/leaders/*",
      "/purposes/:id/closing",
      "/expenses/:id/shares",
      "/expenses/:id/purpose/*",
    ],
    leavers: [(deputy.client, tess.new_request("DELETE", seat, ""))],
  }
}

// This and the next two find each route by themselves, including any that's added later.
test "each route keeps givers apart" {
  set_time_limit(5m)
  exceptions: List<access_test.Exception> = [
    // These are the totals.
    :shared_reply("GET /purposes"),
    :shared_reply("GET /general"),

    // A sitting treasurer's code works for whoever holds it. Other scenes try a former one's.
    :shared_input("POST /join", "code"),
    :outlives_removal("POST /join"),
  ]
  access_test.run(with_server, set_up_customer, exceptions)
}

test "no sequence of requests breaks a rule" (seed: request_search.Seed) {
  request_search.run(with_server, seed, name => {
    customer = set_up_customer(name)
    _ = record_plate(customer.staff[0], 2, on: "2027-01-01")
    customer
  })
}

// `two_worlds` can't make up this request by itself.
fn guess_password(outsiders: [TestClient]) {
  for outsider in outsiders { _ = change_password(outsider, "ann password") }
}

// The totals are the same in both worlds, and nothing else may differ.
test "neither another giver nor the leader can tell who gave the rest, or in what amounts" {
  two_worlds.run(with_server, worlds => {
    Parish { tess, ann, bo, lee, roof, .. } = set_up_parish()
    cy = joined(tess, "cy")
    _ = record_gift(tess, bo, 20, roof)
    _ = worlds.secretly_either(
      owner: tess,
      outsiders: [bo.client, lee.client, anonymous()],
      () => {
        _ = record_gift(tess, ann, 70, roof)
        tess.get("/general")
      },
      () => {
        _ = record_gift(tess, cy, 10, roof)
        _ = record_gift(tess, cy, 60, roof)
        tess.get("/general")
      },
    )

    expense = spend(lee.client, roof, 50).text_at("id")
    expect correct(lee.client, "/expenses/{expense}", 15).status() == 200

    // `two_worlds` finds no arguments for a move in this scene. The gift that follows Bo's has the
    // same id in both worlds.
    gifts = tess.get("/gifts")
    hidden = gifts.text_at("items.{gifts.int_at("items.size") - 2}.id")
    for outsider in [bo.client, lee.client] { expect move(outsider, hidden, none).status() == 404 }
    expect move(anonymous(), hidden, none).status() == 401
    guess_password([bo.client, lee.client, anonymous()])
  })
}

// Who gives in the second world what Ann alone gives in the first.
type Others = one_giver | two_givers | the_plate

// Records an amount as two gifts.
fn record_as_two_gifts(
  treasurer: TestClient,
  givers: [Text],
  amount: Money,
  purpose: Text?,
  on: Str,
) {
  for (giver, size) in [(givers.first(), Money(1)), (givers.last(), amount - 1)] {
    expect try_record_gift(treasurer, giver.map(id => copy id), size, purpose, on).status() == 201
  }
}

// Bo's own shares tell him how much money was ahead of his, so that's the same in both worlds.
test "general money, a correction, a lowered gift and a refusal don't show who gave the rest" {
  set_time_limit(5m)
  others = each(Others.all)
  two_worlds.run(with_server, worlds => {
    Parish { tess, ann, bo, lee, roof, heating } = set_up_parish()
    (cy, di) = (invite(tess, "cy").text_at("id"), invite(tess, "di").text_at("id"))
    givers: List<Text> = match others {
      :one_giver => [cy]
      :two_givers => [cy, di]
      :the_plate => []
    }

    hidden: List<(Money, Text?, Text)> = [
      (30, roof, "2027-01-01"),
      (100, none, "2027-02-20"),
      (40, none, "2027-01-01"),
    ]
    _ = worlds.secretly_either(
      owner: tess,
      outsiders: [bo.client, lee.client, anonymous()],
      () => {
        for (amount, purpose, on) in hidden { _ = record_gift(tess, ann, amount, purpose, on) }
        tess.get("/general")
      },
      () => {
        for (amount, purpose, on) in hidden {
          record_as_two_gifts(tess, givers, amount, purpose, on)
        }

        tess.get("/general")
      },
    )

    // This is the general gift that's ahead of Bo's, or the larger of the two.
    ahead = tess.get("/gifts?limit=1")
    own = record_gift(tess, bo, 20)
    expect spend(tess, heating, 5).status() == 201
    expense = "/expenses/{spend(lee.client, roof, 100).text_at("id")}"
    expect spend(lee.client, roof, 85.01).status() == 409
    expect correct(lee.client, expense, 185.01).status() == 409
    expect correct(lee.client, expense, 40).status() == 200

    // It's lowered until 2.00 is ahead of Bo, who takes over some of both expenses.
    lowered = json.decode<Money>(ahead.json_at("items.0.amount")) - 38
    expect correct(tess, "/gifts/{ahead.text_at("items.0.id")}", lowered).status() == 200
    expect correct(lee.client, expense, 60).status() == 200
    expect correct(tess, "/gifts/{own}", 1).status() == 200
    expect column(feed_of(bo), "share") == "0.00 1.00 17.00 10.00 3.00 0.00 20.00"
    guess_password([bo.client, lee.client, anonymous()])
  })
}

// The other side is Ann, who has a share of her own, or else someone with no other gift, or nobody.
test "a giver can't tell whom a gift went to or came from, or what else they gave" {
  set_time_limit(5m)
  is_anonymous = each(false, true)
  two_worlds.run(with_server, worlds => {
    Parish { tess, ann, bo, roof, .. } = set_up_parish()
    cy = invite(tess, "cy").text_at("id")
    _ = record_gift(tess, ann, 30)
    _ = record_gift(tess, bo, 20)
    gift = record_gift(tess, bo, 70)
    expense = spend(tess, roof, 90).text_at("id")
    changed = worlds.secretly_either(
      owner: tess,
      outsiders: [bo.client],
      () => set_giver(tess, gift, ann.id),
      () => set_giver(tess, gift, if is_anonymous { none } else { cy }),
    )

    // The treasurer has to see a difference, so she looks before the gift comes back.
    expect changed.status() == 200 and tess.get("/gifts").status() == 200
    expect set_giver(tess, gift, bo.id).status() == 200
    expect column(feed_of(bo), "share") == "60.00 20.00 60.00"
    expect reword(bo.client, expense, "Gutters").status() == 403
    guess_password([bo.client])
  })
}

// Bo's gift comes after 70 of other people's, of which 30 is spent and 40 is moved.
test "a giver can't tell from a closing or a move who gave the rest, or in what amounts" {
  set_time_limit(5m)
  two_worlds.run(with_server, worlds => {
    Parish { tess, ann, bo, lee, roof, heating } = set_up_parish()
    cy = joined(tess, "cy")
    own = record_gift(tess, bo, 20, roof, on: "2027-02-02")
    _ = worlds.secretly_either(
      owner: tess,
      outsiders: [bo.client, lee.client],
      () => {
        _ = record_gift(tess, ann, 70, roof)
        tess.get("/general")
      },
      () => {
        _ = record_gift(tess, ann, 25, roof)
        _ = record_gift(tess, cy, 45, roof)
        tess.get("/general")
      },
    )

    expense = "/expenses/{spend(lee.client, roof, 35).text_at("id")}"
    expect close(tess, roof).status() == 200
    expect correct(lee.client, expense, 36).status() == 409
    expect correct(lee.client, expense, 30).status() == 409
    expect correct(tess, expense, 30).status() == 200

    // Ids show when they were made, so both worlds have to send as many requests from here on.
    rest = tess.get("/gifts?limit=1")
    mover = if rest.text_at("items.0.giver") == ann.id { ann } else { cy }
    expect move(mover.client, rest.text_at("items.0.id"), heating).status() == 201
    expect move(bo.client, own, heating).status() == 201
    expect reopen(tess, roof).status() == 200
    expect spend(tess, heating, 45).status() == 201
    expect column(feed_of(bo), "share") == "5.00 0.00"
    guess_password([bo.client, lee.client])
  })
}
