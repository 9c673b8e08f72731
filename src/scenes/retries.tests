// Requests that are sent again under the same `idempotency-key`.
import tasks
import server/scenarios { Reply, TestClient, power_loss, start, wait }
import ../main { with_server }
import ./client {
  close, column, correct_part, dismiss_leader, feed_of, move, record_gift, refile, refusal_in,
  reword, spend, try_record_gift, with_key,
}
import ./parish { Parish, set_up_parish }

with scenarios

// Request 0 is a gift, and the others are expenses.
fn send_keyed(treasurer: TestClient, leader: TestClient, purpose: Str, i: Int) -> Reply {
  if i > 0 { return spend(with_key(leader, "key-{i}"), purpose, 10) }
  try_record_gift(with_key(treasurer), none, 5, on: "2027-03-01")
}

// This runs many times, with a crash, a power loss, a full disk or a failed sync at each write.
test "whatever fails, a retried gift or expense counts once, and its giver is told once" {
  with_server(() => {
    Parish { tess, ann, lee, roof, .. } = set_up_parish()
    _ = record_gift(tess, ann, 100)
    replies = simulate(() => tasks.map_index(3, i => send_keyed(tess, lee.client, roof, i)))

    feed = feed_of(ann)
    for reply in replies[1..] {
      if reply.end is :status(201) { expect feed.contains(reply.text_at("id")) }
    }

    // A client that got no reply can't tell what was saved, so it tries again.
    retries = tasks.map_index(3, i => send_keyed(tess, lee.client, roof, i))
    expect retries.all(reply => reply.status() == 201)
    expect column(feed_of(ann), "gifts.0.remaining") == "80.00 90.00"
    expect tess.get("/general").body == `{"given":105.00,"remaining":85.00}`
  })
}

test "a retry is recognized for a day, even after a power cut" {
  with_server(() => {
    Parish { tess, lee, roof, .. } = set_up_parish()
    first = send_keyed(tess, lee.client, roof, 0)
    wait(23h + 59m)
    power_loss()
    start([])
    expect send_keyed(tess, lee.client, roof, 0).body == first.body
    expect tess.get("/general").body == `{"given":5.00,"remaining":5.00}`
  })
}

test "a retry gets its first reply, even once its expense is reworded and refiled" {
  with_server(() => {
    Parish { tess, ann, lee, roof, heating, .. } = set_up_parish()
    _ = record_gift(tess, ann, 100, on: "2027-01-02")
    first = spend(with_key(lee.client), roof, 40, "Boiler")
    expect reword(tess, first.text_at("id"), "New boiler").status() == 200
    expect refile(tess, first.text_at("id"), heating).status() == 200

    retry = spend(with_key(lee.client), roof, 40, "Boiler")
    expect retry.status() == 201 and retry.body == first.body
    expect retry.text_at("news") == "Boiler" and retry.text_at("purpose") == roof
    feed = feed_of(ann)
    expect column(feed, "news") == `"New boiler"` and column(feed, "purpose_name") == `"Heating"`
    expect column(feed, "share") == "40.00"
  })
}

test "a leader who's dismissed after a move isn't sent its answer again, and it isn't repeated" {
  with_server(() => {
    Parish { tess, lee, roof, .. } = set_up_parish()
    gift = record_gift(tess, lee, 10, roof)
    keyed = with_key(lee.client)
    expect close(tess, roof).status() == 200 and move(keyed, gift, none).status() == 201

    expect correct_part(tess, gift, 5).status() == 200
    dismiss_leader(tess, roof, lee.id)
    expect refusal_in(move(keyed, gift, none)) == "409 already_done"
    expect column(lee.client.get("/my/gifts"), "amount") == "10.00 5.00"
  })
}
