// Moving what's left of a gift out of a closed purpose.
import tasks
import server/scenarios
import ../main { with_server }
import ./client {
  close, column, correct, correct_part, feed_of, move, record_gift, record_plate, refusal_in,
  set_giver, shares_of, spend, told_to, with_key,
}
import ./parish { Appeal, Parish, set_up_parish }

with scenarios

test "a move makes what's left a new gift of the same date, which is spent in its turn" {
  with_server(() => {
    parish = set_up_parish()
    Parish { tess, ann, roof, heating, .. } = parish
    Appeal { cy, from_ann, .. } = parish.hold_appeal()
    expect close(tess, roof).status() == 200
    moved = move(ann.client, from_ann, heating)
    expect moved.status() == 201 and moved.text_at("received_on") == "2027-01-02"

    gifts = ann.client.get("/my/gifts")
    expect gifts.json_at("items.0") == moved.body
    expect column(gifts, "amount") == "40.00 60.00" and column(gifts, "remaining") == "40.00 0.00"
    expect column(gifts, "moved_from") == "\"{from_ann}\" null"
    expect column(feed_of(ann), "reason") == `"closed" "posted"`

    purposes = cy.client.get("/purposes")
    expect column(purposes, "reserved.given") == "110.00 70.00"
    expect column(purposes, "reserved.remaining") == "50.00 70.00"

    _ = spend(tess, heating, 50)
    expect told_to(ann)[2..] == ["posted 0.00>40.00 (0.00>40.00, 0.00 left)"]
    expect told_to(cy) == ["posted 0.00>10.00 (0.00>10.00, 20.00 left)"]
  })
}

test "money that a correction frees goes back to the part that paid, and can be moved too" {
  with_server(() => {
    parish = set_up_parish()
    Parish { tess, ann, bo, .. } = parish
    appeal = parish.hold_appeal()
    (_, general) = parish.move_twice(appeal)
    expect column(ann.client.get("/my/gifts"), "amount") == "15.00 40.00 45.00"

    expect correct(tess, "/expenses/{appeal.slates}", 100).status() == 200
    expect told_to(bo)[1..] == ["corrected 0.00>50.00 (0.00>50.00, 0.00 left)"]
    expect told_to(ann)[3..] == [
      "corrected 60.00>45.00 (60.00>45.00, 15.00 left)",
      "corrected 45.00>50.00 (0.00>5.00, 10.00 left)",
    ]
    expect feed_of(ann).text_at("items.0.gifts.0.gift") == general
    expect refusal_in(correct(tess, "/expenses/{appeal.slates}", 110.01)) == "409 not_enough_money"

    expect correct_part(tess, general, 12).status() == 200
    expect column(ann.client.get("/my/gifts"), "amount") == "12.00 40.00 45.00"
  })
}

test "money that's only corrected into a closed purpose gets no closed update, but can be moved" {
  with_server(() => {
    Parish { tess, ann, bo, roof, heating, .. } = set_up_parish()
    _ = record_gift(tess, ann, 100, roof, on: "2027-01-02")
    from_bo = record_gift(tess, bo, 10, roof, on: "2027-01-03")
    expect correct(tess, "/gifts/{from_bo}", 0).status() == 200
    expect close(tess, roof).status() == 200
    expect correct(tess, "/gifts/{from_bo}", 30).status() == 200
    expect close(tess, roof).status() == 200
    expect [ann, bo].map(giver => told_to(giver).size) == [1, 0]

    moved = move(bo.client, from_bo, heating)
    expect moved.status() == 201 and moved.json_at("amount") == "30.00"
    expect tess.patch("/gifts/{from_bo}", `{"amount":5,"part_only":null}`).status() == 400
  })
}

test "a move's refusals come in order, and its retry gets the same gift" {
  with_server(() => {
    parish = set_up_parish()
    Parish { tess, ann, bo, roof, .. } = parish
    Appeal { from_ann, .. } = parish.hold_appeal()
    expect refusal_in(move(ann.client, from_ann, none)) == "409 not_closed"
    expect refusal_in(move(ann.client, from_ann, "nothing")) == "409 not_closed"
    expect move(bo.client, from_ann, none).status() == 404

    expect close(tess, roof).status() == 200
    hidden = move(bo.client, from_ann, none)
    expect hidden.status() == 404 and hidden.body == move(bo.client, "nothing", none).body
    expect move(tess, from_ann, none).status() == 403
    expect move(tess, "nothing", none).status() == 404
    expect ann.client.post("/gifts/{from_ann}/move", `{}`).status() == 400

    keyed = with_key(ann.client)
    replies = List.filled_by(2, _ => {
      for unknown in ["nothing", ""] {
        expect refusal_in(move(ann.client, from_ann, unknown)) == "400 unknown_purpose"
      }

      expect refusal_in(move(ann.client, from_ann, roof)) == "409 purpose_closed"
      move(keyed, from_ann, none)
    })

    expect replies.all(reply => reply.status() == 201 and reply.body == replies[0].body)
    expect refusal_in(move(ann.client, from_ann, none)) == "409 nothing_left"
    expect refusal_in(move(ann.client, replies[0].text_at("id"), none)) == "409 not_closed"
  })
}

test "a closing counts general money, and the treasurer moves a gift that has no giver" {
  with_server(() => {
    parish = set_up_parish()
    Parish { tess, ann, bo, lee, roof, .. } = parish
    Appeal { cy, .. } = parish.hold_appeal()
    _ = record_gift(tess, cy, 25, on: "2027-01-05")
    expect shares_of(tess, spend(lee.client, roof, 100).text_at("id")) == "40.00 50.00 10.00"
    plate = record_plate(tess, 20, roof, on: "2027-01-06")

    expect close(tess, roof).status() == 200
    expect told_to(ann)[2..] == ["closed 100.00>100.00 "]
    expect told_to(bo)[1..] == ["closed 50.00>50.00 "]
    expect told_to(cy)[1..] == ["closed 10.00>10.00 "]

    expect move(ann.client, plate, none).status() == 404
    moved = move(tess, plate, none)
    expect moved.status() == 201 and moved.json_at("giver") == "null"
    expect tess.get("/general").body == `{"given":45.00,"remaining":35.00}`

    purposes = tess.get("/purposes")
    expect purposes.json_at("items.0.spent") == "160.00"
    expect purposes.json_at("items.0.reserved") == `{"given":150.00,"remaining":0.00}`
  })
}

test "a gift is its present giver's to move, even if they're a treasurer" {
  with_server(() => {
    parish = set_up_parish()
    Parish { tess, ann, roof, .. } = parish
    Appeal { cy, from_ann, .. } = parish.hold_appeal()
    expect close(tess, roof).status() == 200
    expect tess.put("/treasurers/{cy.id}", "").status() == 204
    expect set_giver(tess, from_ann, cy.id).status() == 200
    expect move(ann.client, from_ann, none).status() == 404
    expect move(cy.client, from_ann, none).text_at("giver") == cy.id
  })
}

test "whatever fails, money that's moved twice as it's spent goes to just one place" {
  with_server(() => {
    parish = set_up_parish()
    Parish { tess, ann, bo, roof, heating, .. } = parish
    Appeal { from_ann, slates, .. } = parish.hold_appeal()
    expect close(tess, roof).status() == 200
    replies = simulate(() => tasks.map_index(3, i => match i {
      0 => move(ann.client, from_ann, heating)
      1 => move(ann.client, from_ann, none)
      else => correct(tess, "/expenses/{slates}", 100)
    }))

    expect replies.count(reply => reply.end is :status(201)) <= 1
    gifts = ann.client.get("/my/gifts")
    is_moved = gifts.int_at("items.size") > 1
    expect column(gifts, "amount") == if is_moved { "40.00 60.00" } else { "100.00" }
    for reply in replies {
      if reply.end is :status(201) { expect gifts.json_at("items.0") == reply.body }
    }

    if replies[2].end is :status(200) {
      expect column(bo.client.get("/my/gifts"), "spent") == if is_moved { "40.00" } else { "0.00" }
    }
  })
}
