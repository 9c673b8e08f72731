// Adding purposes, choosing their leaders, and the totals that everyone sees.
import server/scenarios { anonymous, kill, start }
import ../main { with_server }
import ./client {
  add_purpose, appoint_leader, column, correct, invite, invite_again, join, joined, log_in,
  record_gift, refusal_in, spend, try_add_purpose,
}
import ./parish { Parish, set_up_parish }

with scenarios

test "the treasurer adds a purpose, whose name is still taken after a crash" {
  with_server(() => {
    tess = log_in("tess")
    expect try_add_purpose(anonymous(), "Roof").status() == 401
    expect try_add_purpose(tess, " ").status() == 400
    expect try_add_purpose(tess, "Roof").status() == 201

    kill()
    start([])
    expect try_add_purpose(tess, "roof ").status() == 409
  })
}

test "a purpose's name has at most 80 characters" {
  with_server(() => {
    tess = log_in("tess")
    expect try_add_purpose(tess, "a".repeat(80)).status() == 201
    expect try_add_purpose(tess, "a".repeat(81)).status() == 400
  })
}

test "a purpose's name is refused for the invisible characters that a person's is" {
  with_server(() => {
    tess = log_in("tess")
    _ = add_purpose(tess, "Roof")
    for name in ["Roof\u{200b}", "\u{200b}", "\u{3164}", "\u{202e}fooR", "Ro\nof", "Organ\n"] {
      expect invite(tess, name).status() == 400
      expect try_add_purpose(tess, name).status() == 400
    }

    // A person's name has other limits, which don't apply here.
    for name in ["St. Mary’s café", "Bells 🔔", " Heat/light ", "🔔".repeat(80)] {
      expect try_add_purpose(tess, name).status() == 201
    }
  })
}

test "the treasurer appoints and dismisses a purpose's leaders" {
  with_server(() => {
    tess = log_in("tess")
    (lee, roof) = (joined(tess, "lee"), add_purpose(tess, "Roof"))
    expect lee.client.get("/purposes").text_at("items.0.name") == "Roof"

    seat = "/purposes/{roof}/leaders/{lee.id}"
    expect lee.client.put(seat, "").status() == 403
    expect tess.put("/purposes/{roof}/leaders/nobody", "").status() == 404
    expect tess.put("/purposes/nothing/leaders/{lee.id}", "").status() == 404
    for _ in 0..2 { expect tess.put(seat, "").status() == 204 }
    expect tess.get("/purposes/{roof}/leaders").text_at("items.0.person") == lee.id

    expect tess.delete(seat).status() == 204
    expect tess.delete(seat).status() == 404
    expect tess.get("/purposes/{roof}/leaders").int_at("items.size") == 0
  })
}

test "a leader, unlike a treasurer, needn't have joined, and stays one if invited again" {
  with_server(() => {
    Parish { tess, ann, roof, .. } = set_up_parish()
    _ = record_gift(tess, ann, 100, on: "2027-01-02")
    invitation = invite(tess, "cy")
    cy = invitation.text_at("id")
    appoint_leader(tess, roof, cy)
    expect refusal_in(tess.put("/treasurers/{cy}", "")) == "409 not_joined"

    expect join("cy", invitation).status() == 200
    expect spend(log_in("cy"), roof, 10).status() == 201
    expect join("cy", invite_again(tess, cy)).status() == 200
    expect spend(log_in("cy"), roof, 10).status() == 201
  })
}

test "a parishioner who gave nothing sees the totals, and they follow corrections" {
  with_server(() => {
    Parish { tess, ann, lee, roof, heating, .. } = set_up_parish()
    _ = record_gift(tess, ann, 30, roof)
    _ = record_gift(tess, ann, 7, heating)
    gift = record_gift(tess, ann, 1000)
    expense = spend(lee.client, roof, 500).text_at("id")
    _ = correct(tess, "/expenses/{expense}", 50)
    _ = correct(tess, "/gifts/{gift}", 100)

    cy = joined(tess, "cy").client
    purposes = cy.get("/purposes")
    expect column(purposes, "spent") == "50.00 0.00"
    expect column(purposes, "reserved.given") == "30.00 7.00"
    expect column(purposes, "reserved.remaining") == "0.00 7.00"
    expect cy.get("/general").body == `{"given":100.00,"remaining":80.00}`
    expect anonymous().get("/general").status() == 401
  })
}
