// The parts that moves leave of a gift, which have one giver, and are corrected one at a time.
import tasks
import server/scenarios
import ../main { with_server }
import ./client {
  close, column, correct, correct_part, move, record_gift, refusal_in, reopen, set_giver, spend,
  told_to,
}
import ./parish { Appeal, Parish, set_up_parish }

with scenarios

// ## Changing their giver

test "a change of giver takes every part, and each side gets one update for each expense" {
  with_server(() => {
    parish = set_up_parish()
    Parish { tess, ann, lee, .. } = parish
    appeal = parish.hold_appeal()
    (for_heating, _) = parish.move_twice(appeal)
    expect correct(tess, "/expenses/{appeal.slates}", 100).status() == 200
    totals = ["/purposes", "/general"].map(path => copy tess.get(path).body)

    expect set_giver(tess, for_heating, lee.id).text_at("id") == for_heating
    expect column(lee.client.get("/my/gifts"), "amount") == "15.00 40.00 45.00"
    expect ann.client.get("/my/gifts").json_at("items") == "[]"
    expect told_to(lee) == [
      "giver_corrected 0.00>50.00 (0.00>45.00, 0.00 left) (0.00>5.00, 10.00 left)",
      "giver_corrected 0.00>40.00 (0.00>40.00, 0.00 left)",
    ]
    expect told_to(ann)[5..] == [
      "giver_corrected 50.00>0.00 (45.00>0.00, 0.00 left) (5.00>0.00, 0.00 left)",
      "giver_corrected 40.00>0.00 (40.00>0.00, 0.00 left)",
    ]
    expect ["/purposes", "/general"].map(path => copy tess.get(path).body) == totals
  })
}

test "a change of giver spreads from any part, however distant, and takes no other gift" {
  named = each(0..4)
  with_server(() => {
    parish = set_up_parish()
    Parish { tess, ann, bo, roof, heating, .. } = parish
    Appeal { from_ann, slates, .. } = parish.hold_appeal()
    other = record_gift(tess, ann, 7, roof)
    expect close(tess, roof).status() == 200
    expect move(ann.client, other, heating).status() == 201
    second = move(ann.client, from_ann, heating).text_at("id")
    expect correct(tess, "/expenses/{slates}", 45).status() == 200
    third = move(ann.client, from_ann, none).text_at("id")
    expect close(tess, heating).status() == 200 and reopen(tess, roof).status() == 200
    parts = [from_ann, second, third, move(ann.client, second, roof).text_at("id")]

    expect set_giver(tess, parts[named], none).json_at("giver") == "null"
    expect column(ann.client.get("/my/gifts"), "amount") == "7.00 0.00"
    expect set_giver(tess, parts[named], bo.id).status() == 200
    expect column(bo.client.get("/my/gifts"), "amount") == "40.00 15.00 0.00 50.00 45.00"
  })
}

test "a gift whose giver is changed just as it's moved leaves no part behind" {
  with_server(() => {
    parish = set_up_parish()
    Parish { tess, ann, lee, roof, .. } = parish
    Appeal { from_ann, .. } = parish.hold_appeal()
    expect close(tess, roof).status() == 200
    replies = simulate(only: [], () => tasks.map_index(2, i => {
      if i == 0 { move(ann.client, from_ann, none) } else { set_giver(tess, from_ann, lee.id) }
    }))

    expect ann.client.get("/my/gifts").json_at("items") == "[]"
    amounts = column(lee.client.get("/my/gifts"), "amount")
    expect "{replies[0].status()}: {amounts}" is "201: 40.00 60.00" | "404: 100.00"
  })
}

// ## Correcting their amounts

test "canceling a moved gift is refused, and the treasurer is told of its parts" {
  with_server(() => {
    Parish { tess, ann, roof, heating, .. } = set_up_parish()
    from_ann = record_gift(tess, ann, 100, roof, on: "2027-01-02")
    expect close(tess, roof).status() == 200
    moved = move(ann.client, from_ann, none).text_at("id")

    for gift in [from_ann, moved] {
      for refusal in [
        correct(tess, "/gifts/{gift}", 0),
        correct_part(tess, gift, 0, part_only: false),
      ] {
        expect refusal_in(refusal) == "409 has_parts"
        message = refusal.text_at("message")
        expect message.contains("2 parts") and message.contains("100.00")
        expect message.contains(`"part_only": true`)
      }
    }

    expect tess.get("/general").json_at("given") == "100.00"
    expect correct_part(tess, moved, 0).status() == 200
    expect tess.get("/general").json_at("given") == "0.00"
    expect refusal_in(spend(tess, heating, 100)) == "409 not_enough_money"
  })
}

test "one part is corrected only with part_only, which other gifts may have or not" {
  with_server(() => {
    Parish { tess, ann, bo, lee, roof, heating } = set_up_parish()
    from_ann = record_gift(tess, ann, 100, roof, on: "2027-01-02")
    expect spend(lee.client, roof, 40).status() == 201 and close(tess, roof).status() == 200
    moved = move(ann.client, from_ann, none).text_at("id")
    expect spend(tess, heating, 45).status() == 201

    expect refusal_in(correct(tess, "/gifts/{from_ann}", 90)) == "409 has_parts"
    expect refusal_in(correct(tess, "/gifts/{from_ann}", 40)) == "409 has_parts"
    expect correct(lee.client, "/gifts/{from_ann}", 90).status() == 403
    expect correct_part(lee.client, from_ann, 90).status() == 403
    expect correct_part(tess, "nothing", 90).status() == 404
    for body in [`{"amount":-1}`, `{"part_only":true}`, `{"amount":90,"part_only":"yes"}`] {
      expect tess.patch("/gifts/{from_ann}", body).status() == 400
    }

    expect refusal_in(correct(tess, "/gifts/{moved}", 10)) == "409 has_parts"
    expect refusal_in(correct_part(tess, moved, 10)) == "409 not_enough_money"
    expect correct_part(tess, moved, 50).status() == 200
    gifts = ann.client.get("/my/gifts")
    expect column(gifts, "amount") == "50.00 40.00" and column(gifts, "remaining") == "5.00 0.00"
    expect told_to(ann).size == 3

    from_bo = record_gift(tess, bo, 20)
    expect correct(tess, "/gifts/{from_bo}", 25).json_at("amount") == "25.00"
    expect correct_part(tess, from_bo, 30).json_at("amount") == "30.00"
  })
}

test "has_parts counts every part, and they may add up to more than any one gift" {
  with_server(() => {
    parish = set_up_parish()
    Parish { tess, .. } = parish
    appeal = parish.hold_appeal()
    (for_heating, general) = parish.move_twice(appeal)
    expect correct_part(tess, general, 1_000_000_000).status() == 200
    for part in [appeal.from_ann, for_heating, general] {
      message = correct(tess, "/gifts/{part}", 1).text_at("message")
      expect message.contains("3 parts") and message.contains("1000000085.00")
    }
  })
}

test "a gift that's canceled just as it's moved leaves no part behind, or is refused" {
  with_server(() => {
    Parish { tess, ann, roof, .. } = set_up_parish()
    from_ann = record_gift(tess, ann, 100, roof, on: "2027-01-02")
    expect close(tess, roof).status() == 200
    replies = simulate(only: [], () => tasks.map_index(2, i => {
      if i == 0 { move(ann.client, from_ann, none) } else { correct(tess, "/gifts/{from_ann}", 0) }
    }))

    amounts = column(ann.client.get("/my/gifts"), "amount")
    outcome = "{replies[0].status()} {replies[1].status()}: {amounts}"
    expect outcome is "201 409: 100.00 0.00" | "409 200: 0.00"
  })
}
