// The server on data that earlier releases saved, whose rows had fewer fields and might be refused
// today. `StateV1` stands in for the types in saved/0001, and so on. To try another release's data,
// declare its tables in the same way, and pass `with_saved` a function that fills them.
import time
import server/members
import server/rules
import server/saved_state
import server/scenarios
import server/store
import ../main { with_server_after }
import ../money { Amount, Money }
import ../state { Expense, GiftLine, Reason, Share }
import ./client {
  before_and_after_restart, close, column, correct, feed_of, log_in, logged_in, move, Parishioner,
  record_gift, reopen, set_giver, shares_of, spend, told_to, whole_feed_of,
}
import ./parish { Parish, set_up_parish }

with scenarios

// Plays a scene on a store that has these people, and the rows that `add_rows` makes from their
// ids.
fn with_saved<S: saved_state.Stored>(
  names: [Text],
  add_rows: pure fn(edit S, [Text]),
  scene: fn(),
) {
  with_server_after(_ => {
    save<S>(names, add_rows) catch _ { panic("the earlier data couldn't be saved") }
    0
  }, scene)
}

fn save<S: saved_state.Stored>(names: [Text], add_rows: pure fn(edit S, [Text])) {
  earlier = saved_state.Database<S>.new()
  with saved_state.Store = earlier.open() {
    ids = names.map(name => {
      password = members.hash_password("{name} password", earlier)
      earlier.change(rules.no_caller(), (_, tx) => {
        members.add_account(edit tx, name, password, earlier).to_member().id
      })
    })

    earlier.change(rules.no_caller(), (saved, _) => add_rows(edit saved, ids))
  }
}

// ## Version 1, before a purpose could be closed

type StateV1 {
  purposes: store.Table<Text, PurposeV1> = store.Table(),
  gifts: store.Table<Text, GiftV1> = store.Table(),
  expenses: store.Table<Text, Expense> = store.Table(),
  shares: store.Table<(Text, Text), Share> = store.Table(),
  updates: store.Table<(Text, Text), UpdateV1> = store.Table(),
}

StateV1 is store.Tables

StateV1 is saved_state.Stored {
  keeps_members = true

  fn rules(_before: StateV1, _after: StateV1, edit _tx: saved_state.Tx) {}
}

data PurposeV1 { name: Text }

data GiftV1 {
  giver: Text?,
  purpose: Text?,
  received_on: time.Date,
  amount: Amount,
  spent: Amount = 0,
}

fn GiftV1.new(giver: Text?, purpose: Text?, amount: Amount, on: Str, spent: Amount = 0) -> GiftV1 {
  received_on = time.Date.parse(on) else panic("that's a date")
  GiftV1 { giver, purpose, received_on, amount, spent }
}

data UpdateV1 {
  at: Moment,
  reason: Reason,
  expense: Text,
  expense_amount: Amount,
  previous_share: Amount,
  share: Amount,
  gifts: List<GiftLine>,
}

fn StateV1.add_purposes(edit self, names: [Str]) {
  for name in names { @purposes.insert(name.lower_ascii(), PurposeV1 { name }) }
}

// One gift pays all of it. Its id is its news in lower case.
fn StateV1.add_expense(edit self, purpose: Str, news: Str, amount: Amount, gift: Str, by: Str) {
  id = news.lower_ascii()
  @expenses.insert(id, Expense { purpose, news, amount, posted_by: by, posted_at: Moment.epoch() })
  @shares.insert((id, gift), Share { expense: id, gift, amount })
}

fn add_typos(edit saved: StateV1, _people: [Text]) {
  saved.purposes.insert("unseen", PurposeV1 { name: "Roof\u{200b}" })
  saved.gifts.insert("early", GiftV1(none, none, 100, on: "0027-01-03"))
}

test "a gift that was saved with a mistyped year is still listed, spent and corrected" {
  with_saved<StateV1>([], add_typos, () => {
    Parish { tess, ann, heating, .. } = set_up_parish()
    expect column(tess.get("/gifts"), "received_on") == `"0027-01-03"`
    expect spend(tess, heating, 60).status() == 201
    expect correct(tess, "/gifts/early", 90).status() == 200
    expect set_giver(tess, "early", ann.id).status() == 200
    expect told_to(ann) == ["giver_corrected 0.00>60.00 (0.00>60.00, 30.00 left)"]
  })
}

test "a purpose that was saved with an invisible character still takes gifts and expenses" {
  with_saved<StateV1>([], add_typos, () => {
    Parish { tess, ann, .. } = set_up_parish()
    _ = record_gift(tess, ann, 10, "unseen")
    expect spend(tess, "unseen", 5).status() == 201
    expect feed_of(ann).text_at("items.0.purpose_name") == "Roof\u{200b}"
  })
}

// Ann's gift, which has a mistyped year, has paid 60 for the roof's slates.
fn add_appeal(edit saved: StateV1, people: [Text]) {
  (ann, bo, cy) = (people[0], people[1], people[2])
  saved.add_purposes(["Roof", "Organ"])
  saved.gifts.insert("001", GiftV1(ann, "roof", 100, on: "0027-01-02", spent: 60))
  saved.gifts.insert("002", GiftV1(bo, "roof", 50, on: "2027-01-03"))
  saved.gifts.insert("003", GiftV1(cy, "organ", 30, on: "2027-01-04"))
  saved.gifts.insert("004", GiftV1(cy, "organ", 10, on: "2027-01-03"))
  saved.add_expense("roof", "Slates", 60, gift: "001", by: cy)
  saved.updates.insert((ann, "005-slates"), UpdateV1 {
    at: Moment.epoch(),
    reason: :posted,
    expense: "slates",
    expense_amount: 60,
    previous_share: 0,
    share: 60,
    gifts: [GiftLine { gift: "001", previous_share: 0, share: 60, remaining: 40 }],
  })
}

test "an appeal that an earlier release saved reads as it did, and can be closed and moved" {
  with_saved<StateV1>(["ann", "bo", "cy"], add_appeal, () => {
    (tess, ann, bo) = (log_in("tess"), log_in("ann"), log_in("bo"))
    expect column(tess.get("/purposes"), "closed") == "false false"
    expect ann.get("/my/feed").json_at("items")
      == `[{"id":"005-slates","at":"1970-01-01T00:00:00.000Z","reason":"posted","expense":"slates",`
        + `"purpose_name":"Roof","news":"Slates","expense_amount":60.00,"previous_share":0.00,`
        + `"share":60.00,"gifts":[{"gift":"001","previous_share":0.00,"share":60.00,`
        + `"remaining":40.00}]}]`

    expect close(tess, "roof").status() == 200
    expect move(bo, "002", "organ").status() == 201
    expect column(bo.get("/my/gifts"), "amount") == "50.00 0.00"
    expect shares_of(tess, spend(tess, "organ", 15).text_at("id")) == "10.00 5.00"
    expect column(log_in("cy").get("/my/gifts"), "spent") == "10.00 0.00"
    expect move(ann, "001", none).text_at("received_on") == "0027-01-02"
  })
}

// Ann's gift for the roof paid 100 of a boiler, and Bo's general money the other 20. It has been
// canceled, refiled under the heating and raised again.
fn add_refiled_boiler(edit saved: StateV1, people: [Text]) {
  (ann, bo) = (people[0], people[1])
  saved.add_purposes(["Roof", "Heating"])
  saved.gifts.insert("001", GiftV1(ann, "roof", 100, on: "2027-01-02"))
  saved.gifts.insert("002", GiftV1(bo, none, 150, on: "2027-01-03", spent: 120))
  saved.add_expense("heating", "Boiler", 120, gift: "002", by: bo)

  told: List<(Text, Text, Amount, Amount)> = [
    (ann, "001", 0, 100),
    (bo, "002", 0, 20),
    (ann, "001", 100, 0),
    (bo, "002", 20, 0),
    (bo, "002", 0, 120),
  ]
  for i, (giver, gift, previous_share, share) in told {
    remaining = (saved.gifts.get(gift)?.amount else 0) - share
    saved.updates.insert((giver, "{i}-boiler"), UpdateV1 {
      at: Moment.epoch(),
      reason: if i < 2 { :posted } else { :corrected },
      expense: "boiler",
      expense_amount: if share == 0 { 0 } else { 120 },
      previous_share,
      share,
      gifts: [GiftLine { gift, previous_share, share, remaining }],
    })
  }
}

test "updates that an earlier release saved name their reserved gift's purpose too" {
  with_saved<StateV1>(["ann", "bo"], add_refiled_boiler, () => {
    expect column(log_in("ann").get("/my/feed"), "purpose_name") == `"Roof" "Roof"`
    expect column(log_in("bo").get("/my/feed"), "purpose_name") == `"Heating" "Heating" "Heating"`
  })
}

// ## Version 4, which kept one news for all of a purpose's closings

type StateV4 {
  purposes: store.Table<Text, PurposeV4> = store.Table(),
  closing_news: store.Table<Text, Text> = store.Table(),
  gifts: store.Table<Text, GiftV1> = store.Table(),
  updates: store.Table<(Text, Text), UpdateV4> = store.Table(),
}

StateV4 is store.Tables

StateV4 is saved_state.Stored {
  keeps_members = true

  fn rules(_before: StateV4, _after: StateV4, edit _tx: saved_state.Tx) {}
}

data PurposeV4 { name: Text, is_closed: Bool }

data UpdateV4 {
  at: Moment,
  reason: Reason,
  expense: Text? = none,
  expense_amount: Amount? = none,
  closed_purpose: Text?,
  previous_share: Money = 0,
  share: Money = 0,
  gifts: List<GiftLine>,
}

// The roof has been closed twice, and so has the organ, which was then reopened.
fn add_closings(edit saved: StateV4, people: [Text]) {
  ann = people[0]
  for name in ["Roof", "Organ"] {
    id = name.lower_ascii()
    saved.purposes.insert(id, PurposeV4 { name, is_closed: id == "roof" })
    saved.closing_news.insert(id, "Second")
    saved.gifts.insert("for {id}", GiftV1(ann, id, 100, on: "2027-01-02"))
    for change in ["001", "002"] {
      saved.updates.insert((ann, "{change}-{id}"), UpdateV4 {
        at: Moment.epoch(),
        reason: :closed,
        closed_purpose: id,
        gifts: [GiftLine { gift: "for {id}", previous_share: 0, share: 0, remaining: 100 }],
      })
    }
  }
}

fn news_about(purpose_name: Str, giver: Parishioner) -> List<Text> {
  updates = whole_feed_of(giver).filter(update => update.purpose_name == purpose_name)
  updates.map(update => copy update.news)
}

test "a purpose's closings that an earlier release saved count as one" {
  with_saved<StateV4>(["ann"], add_closings, () => {
    (tess, ann) = (log_in("tess"), logged_in("ann"))
    expect news_about("Roof", ann) == ["Second", "Second"]
    expect close(tess, "roof", "Reworded").status() == 200
    expect news_about("Roof", ann) == ["Reworded", "Reworded"]

    expect reopen(tess, "roof").status() == 200
    for purpose in ["roof", "organ"] { expect close(tess, purpose, "Third").status() == 200 }
    before_and_after_restart(() => {
      expect news_about("Roof", ann) == ["Reworded", "Reworded", "Third"]
      expect news_about("Organ", ann) == ["Second", "Second", "Third"]
    })
  })
}
