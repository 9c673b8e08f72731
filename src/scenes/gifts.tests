// Recording and listing gifts.
import json
import time
import server/scenarios { wait }
import ../main { with_server }
import ./client {
  add_purpose, column, invite, joined, log_in, record_gift, refusal_in, try_record_gift,
}
import ./parish { Parish, set_up_parish }

with scenarios

test "a giver sees their own gifts, and the treasurer sees them all" {
  with_server(() => {
    tess = log_in("tess")
    (ann, bo, roof) = (joined(tess, "ann"), joined(tess, "bo"), add_purpose(tess, "Roof"))
    _ = record_gift(tess, ann, 100.5, roof)
    _ = record_gift(tess, bo, 20)

    // The giver and the purpose may be left out, as well as null.
    expect tess.post("/gifts", `{"amount":3,"received_on":"2027-03-01"}`).status() == 201

    own = ann.client.get("/my/gifts")
    expect own.int_at("items.size") == 1 and own.text_at("items.0.purpose_name") == "Roof"
    expect own.json_at("items.0.remaining") == "100.50"
    expect ann.client.get("/gifts").status() == 403
    expect tess.get("/gifts?giver={bo.id}").int_at("items.size") == 1

    first = tess.get("/gifts?limit=2")
    expect first.json_at("items.0.giver") == "null" and first.text_at("items.1.giver") == bo.id
    last = tess.get("/gifts?limit=2&from={first.text_at("next")}")
    expect last.text_at("items.0.giver") == ann.id and last.json_at("next") == "null"
  })
}

test "a page has 50 gifts, unless it's asked for 1 to 200" {
  with_server(() => {
    Parish { tess, ann, .. } = set_up_parish()
    for _ in 0..51 { _ = record_gift(tess, ann, 1, on: "2027-01-02") }

    first = tess.get("/gifts")
    expect first.int_at("items.size") == 50 and first.json_at("next") != "null"
    longest = tess.get("/gifts?limit=200")
    expect longest.int_at("items.size") == 51 and longest.json_at("next") == "null"
    for limit in [0, 201] { expect tess.get("/gifts?limit={limit}").status() == 400 }
  })
}

test "a slip in the treasurer's filter is refused, and only she learns who's unknown" {
  with_server(() => {
    Parish { tess, ann, bo, lee, roof, .. } = set_up_parish()
    from_ann = record_gift(tess, ann, 100, roof, on: "2027-01-02")
    _ = record_gift(tess, bo, 50, on: "2027-01-03")
    expect tess.get("/gifts?giver=").status() == 400
    expect tess.get("/gifts?givr={ann.id}").status() == 400
    expect tess.get("/gifts?giver=ann").status() == 404

    expect column(tess.get("/gifts?giver={ann.id}"), "id") == json.quote(from_ann)
    for person in [copy lee.id, invite(tess, "cy").text_at("id")] {
      expect tess.get("/gifts?giver={person}").json_at("items") == "[]"
    }

    expect tess.get("/gifts?from=&limit=1").int_at("items.size") == 1
    expect tess.get("/gifts").int_at("items.size") == 2

    hidden = ann.client.get("/gifts?giver=nobody")
    expect hidden.status() == 403 and hidden.body == ann.client.get("/gifts?giver={bo.id}").body
  })
}

// What the treasurer may type for `giver`, and after it. Any other spelling is made to end in an r,
// so that it's neither empty nor one of the paging parameters.
type Spelling = right | escaped | capital | other(Text)
type Typed = anns_id | bos_id | nothing | no_equals_sign | other(Text)

test "a query lists just one giver's gifts, or else is refused" (
  queries: [(Spelling, Typed, Bool); 12],
) {
  with_server(() => {
    Parish { tess, ann, bo, roof, .. } = set_up_parish()
    _ = record_gift(tess, ann, 100, roof, on: "2027-01-02")
    _ = record_gift(tess, bo, 50)
    for (spelling, typed, is_paged) in queries {
      name: Text = match spelling {
        :right => "giver"
        :escaped => "%67iver"
        :capital => "Giver"
        :other(text) => "{text.percent_encode()}r"
      }

      value: Text = match typed {
        :anns_id => "={ann.id}"
        :bos_id => "={bo.id}"
        :nothing => "="
        :no_equals_sign => ""
        :other(text) => "={text.percent_encode()}"
      }

      path = "/gifts?{if is_paged { "from=&limit=9&" } else { "" }}{name}{value}"
      expect ann.client.get(path).status() == 403

      reply = tess.get(path)
      if name is not "giver" | "%67iver" or value is "" | "=" {
        expect reply.status() == 400
      } else if typed is :other(_) {
        expect reply.status() == 404
      } else {
        expect column(reply, "giver") == json.quote(value[1..])
      }
    }
  })
}

test "a gift that can't be right is refused" {
  with_server(() => {
    tess = log_in("tess")
    for body in [
      `{"amount":0,"received_on":"2027-03-01"}`,
      `{"amount":-1,"received_on":"2027-03-01"}`,
      `{"amount":1.005,"received_on":"2027-03-01"}`,
      `{"amount":1000000000.01,"received_on":"2027-03-01"}`,
      `{"amount":1,"received_on":"2027-02-30"}`,
      `{"amount":1,"received_on":"2027-03-03"}`,
      `{"amount":1,"received_on":"2027-03-01","giver":"nobody"}`,
      `{"amount":1,"received_on":"2027-03-01","purpose":"nothing"}`,
      `{"amount":1,"received_on":"2027-03-01","purpose":""}`,
      `{"amount":1,"received_on":"2027-03-01","spent":1}`,
    ] {
      expect tess.post("/gifts", body).status() == 400
    }

    expect tess.get("/gifts").int_at("items.size") == 0
  })
}

test "a gift dated before 1900 is refused" {
  with_server(() => {
    tess = log_in("tess")
    for on in ["0027-01-03", "1899-12-31"] {
      expect refusal_in(try_record_gift(tess, none, 1, on: on)) == "400 early_date"
    }

    expect try_record_gift(tess, none, 1, on: "1900-01-01").status() == 201
    expect column(tess.get("/gifts"), "received_on") == `"1900-01-01"`
  })
}

// Waits until this long after midnight UTC, on the day that a scene begins.
fn wait_until(time_of_day: Duration) {
  wait(time.date(Clock.now()).start_of_day() + time_of_day - Clock.now())
}

test "a gift may be dated tomorrow once that day has begun somewhere on Earth" {
  with_server(() => {
    Parish { tess, ann, .. } = set_up_parish()
    wait_until(9h + 59m)
    expect refusal_in(try_record_gift(tess, ann.id, 1, on: "2027-03-02")) == "400 future_date"

    wait_until(10h + 1m)
    expect try_record_gift(tess, ann.id, 1, on: "2027-03-02").status() == 201
    expect refusal_in(try_record_gift(tess, ann.id, 1, on: "2027-03-03")) == "400 future_date"
  })
}
