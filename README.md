# What Your Gift Did

An HTTP service that tells each giver which of the parish's work their gifts paid for.

The treasurer records gifts, some reserved for a purpose. A purpose's leaders post news with the
amount spent. The service assigns each expense to the oldest suitable gifts, reserved money first,
and puts an update in the feed of everyone who paid. Other parishioners see only totals. When the work
is done, the treasurer closes its purpose. Its givers are told, and choose where what's left goes.
NOTES.md has the finer rules.

**The totals can reveal a gift's size, though never whose it is.** They're exact and current, so
someone who watches them sees each gift arrive or move, and a purpose with only one gift shows it
outright.

## Running it

    stet build
    TREASURER_NAME=tess TREASURER_PASSWORD='a long password' tmp/main

The first start makes the treasurer's account. It listens on 127.0.0.1:8080 and keeps its data in
data/, unless you set `HOST`, `PORT` or `DATA`. In another shell:

```sh
api=127.0.0.1:8080
field() { python3 -c "import json, sys; print(json.load(sys.stdin)['$1'])"; }
log_in() { curl -s $api/login --json '{"name": "'$1'", "password": "a long password"}' | field token; }

# The treasurer invites Ann, who joins with the code that she's handed.
tess=$(log_in tess)
code=$(curl -s $api/people --oauth2-bearer $tess --json '{"name": "ann"}' | field code)
ann=$(curl -s $api/join --json '{"code": "'$code'", "password": "a long password"}' | field id)

# Ann gives 100 for the roof, and 60.50 is spent on it.
roof=$(curl -s $api/purposes --oauth2-bearer $tess --json '{"name": "Roof"}' | field id)
curl -s $api/gifts --oauth2-bearer $tess \
  --json '{"giver": "'$ann'", "purpose": "'$roof'", "amount": 100, "received_on": "2027-01-03"}'
curl -s $api/purposes/$roof/expenses --oauth2-bearer $tess \
  --json '{"news": "The north side has new slates.", "amount": 60.50}'

# Her feed has the news, her share of 60.50, and the 39.50 that remains.
curl -s $api/my/feed --oauth2-bearer $(log_in ann)
```

## Routes

| Who | Route | Body | What it does |
|-|-|-|-|
| Anyone | `POST /join` | `code`, `password` | Accepts an invitation |
| | `POST /login` | `name`, `password` | Returns a bearer `token` |
| | `GET /healthz` | | Says that the server is up |
| Parishioners | `GET /my/feed` | | The work that I paid for, and closings, newest first |
| | `GET /my/gifts` | | My gifts, and what remains of each |
| | `POST /gifts/:id/move` | `purpose`, or null for general money | Makes a new gift of what remains of mine, once its purpose is closed |
| | `GET /purposes` | | What's been spent on each purpose, its reserved totals, and whether it's `closed` |
| | `GET /general` | | The totals of general money |
| | `PUT /my/password` | `old_password`, `password` | Returns a new `token` |
| | `POST /logout` | | Ends the session |
| A purpose's leaders | `POST /purposes/:id/expenses` | `news`, `amount` | Posts an expense |
| | `GET /purposes/:id/expenses` | | Lists them |
| | `PATCH /expenses/:id` | `news`, `amount` or both | Corrects one. An amount of 0 cancels it |
| Treasurer | `POST /gifts` | `amount`, `received_on`, and optionally `giver`, `purpose` | Records a gift |
| | `PATCH /gifts/:id` | `amount` | Corrects one. 0 cancels it |
| | `PUT /gifts/:id/giver/:person` | | Changes the giver of all its parts, and keeps what they paid for |
| | `DELETE /gifts/:id/giver` | | Leaves them with no giver |
| | `GET /gifts` | | All gifts, or with `?giver=ID` one person's |
| | `PUT /expenses/:id/purpose/:purpose` | | Refiles an expense under another purpose, and keeps its shares |
| | `GET /expenses/:id/shares` | | Which gifts paid for an expense |
| | `POST /purposes` | `name` | Adds a purpose |
| | `PUT /purposes/:id/closing` | `news` | Closes one and tells its givers, or rewords that news |
| | `DELETE /purposes/:id/closing` | | Reopens it |
| | `PUT`, `DELETE /purposes/:id/leaders/:person` | | Appoints or dismisses a leader |
| | `GET /purposes/:id/leaders` | | Lists them |
| | `POST /people` | `name` | Adds a person, and returns their invitation's `code` |
| | `POST /people/:id/invitation` | | A new code, for a lost one or a forgotten password |
| | `GET /people` | | Lists everyone |
| | `PUT`, `DELETE /treasurers/:id` | | Appoints or dismisses another treasurer |

The treasurer may also do all that a leader may, and moves the gifts that have no giver.

Bodies are JSON, and an amount is a number with up to two decimal places. A list is
`{"items": […], "next": …}`, and takes `?limit=` (up to 200) and `?from=`, which is the previous
page's `next`. A page of large items may be short. Send an `idempotency-key` header with a gift, an
expense or a move, and a retry within a day won't count it twice. A later one will.

A recorded gift's `received_on` is from 1900-01-01 to today. An earlier one gets 400 `early_date`. A
moved part keeps its gift's date, and names that gift as `moved_from`.

An expense that a reserved gift pays any of can't be refiled, since that would spend the gift on
another purpose. It gets 409 `reserved_money`. Cancel it, refile it, and then raise it again.

An update whose `reason` is `closed` has null for `expense` and `expense_amount`.

## What's proved, and what isn't

The proofs trust the library's store and sign-in. They don't rule out a request that panics or runs
out of time or memory, which saves nothing.

**Proved for every route:**
- An expense's shares add up to it, to the cent.
- What's spent of a gift is the sum of its shares.
- A reserved gift pays only for its purpose, even if an expense is refiled. No gift changes its
  purpose or date, and a new one is dated 1900 or later, unless a move made it.
- A gift is moved only while its purpose is closed, and only by its giver at the time, or a treasurer
  if it has none. The new gift has just what was left, with the same giver and date. No other gift
  changes with those two, and no share.
- Gifts that are linked by moves, however distantly, have the same giver.
- A closed purpose takes no new gift, nor a new or refiled expense, and only a treasurer raises one of
  its expenses.
- A change of giver or a refiling alters no share, no gift's or expense's amount, and nothing that's
  spent of a gift.
- When a gift's share grows, every suitable gift that goes before it has been used up. Reserved
  money goes before general, then the earlier date, then the lower id.
- Apart from a move, only a treasurer sets a gift's amount or giver. Only a treasurer adds, closes or
  reopens a purpose, words its closing news, appoints a leader or refiles an expense. Only a treasurer
  or one of its purpose's leaders changes an expense, or who pays for it.

**Proved of the function behind a route:**
- A gift or an expense is saved just as it was given, and a correction leaves exactly the new amount,
  news or giver. None of those changes another gift's amount.
- Changing the giver of a gift and its parts changes nothing else in the books. Changing only the news
  touches no gift, share or amount, and no other expense.
- A treasurer can close or reopen any purpose, which touches no gift, share, expense or other purpose.
- A move goes to the chosen purpose, and changes nobody's total of what they've given or have left.
  Its refusals come in the order that NOTES.md gives, from the 404 on, and otherwise it's accepted.
- A refiling gives the expense the chosen purpose, and changes nothing else in the books. Its refusals
  come in the order that NOTES.md gives, and otherwise it's accepted. A refusal changes nothing, and
  nor does naming the purpose that it has.
- Unless a closed purpose refuses it first, a leader's or a treasurer's expense, or its correction, is
  refused for lack of money exactly when the suitable gifts have too little left. Otherwise it's
  accepted, if the purpose or expense exists.
- Posting or correcting an expense leaves other expenses' shares alone. Raising one lowers no share,
  and lowering one raises none. General money goes back before reserved, and newer before older.
- Correcting a gift changes no expense's amount, and lowers no other gift's share. It moves only what
  the gift no longer covers, from the expense with the highest id back. The treasurer is refused only
  if the gift is still overspent once no other can take any more.

**Proved about privacy,** also of those functions. Here a purpose includes its closing news.
- `/my/feed` and `/my/gifts` depend only on the purposes, leaders, expenses and totals, and on one
  page that the store makes from the caller's own rows. The store is trusted to make that page and
  its cursor from those rows alone.
- `/purposes`, `/general` and a purpose's list of expenses, with its refusals, depend only on the
  purposes, leaders, expenses and totals.
- Whoever posts or corrects an expense gets back that expense, or one of four fixed refusals. All
  that the gifts decide is whether there's enough money in total.
- A move's refusal depends only on the caller, that gift and the purposes. To anyone but a treasurer,
  someone else's gift is refused just as an unknown one is.

These don't cover timing, or what a change writes into a giver's own rows, such as an id. A giver's
own share shows how much money was ahead of theirs, though not whose.

**Checked on every change,** which saves nothing if it fails:
- No more is spent of a gift than was given.
- Each giver whose share changed gets one update for that expense, and nobody else gets one for it.
  That includes both sides when a gift changes hands.
- It lists just the gifts whose shares changed for them, and every amount in it is right. It goes on
  from their last update, so the latest gives what their gifts now pay.
- Closing an open purpose sends one `closed` update to each giver who pays toward it or has money left
  for it, and nothing else sends one. It lists just their gifts with money left for it, and every
  amount in it is right.
- An update lists only its own giver's gifts, and is never edited. A gift that they've just lost shows
  0 as its share and as what remains.

**Only tested:**
- That each route passes on its caller and inputs, and sends what its function returned, and that
  the treasurer's lists are closed to others.
- That ids grow, even across a power cut or with the clock set back. "First recorded" and "latest
  expense" rest on that.
- The totals and each update's reason. These, the feeds and what remains of each gift are compared
  with a model that hands out one cent at a time.
- That a purpose's `spent` is the sum of its list, that a refiled expense stands there by when it was
  posted, and that its updates show its new purpose. These are compared with the model too.
- That a giver, a leader and a stranger are sent the same bytes whoever gave the rest, and however
  it was split. The stories have general money, corrections, lowered gifts, refusals, a closing and
  moves.
- That a giver is sent the same bytes whoever a gift went to or came from, and whatever else they gave.
- That every feed and list has an expense's or a closing's latest wording, and that a refused
  correction saves neither its news nor its amount.
- Which changes of giver, dates and purposes' names are accepted, and that dates and names which were
  saved before those limits still work. So does data from before purposes could be closed.
- That the feed doesn't say who posted the news.
- That a code works until it's used or replaced, or the treasurer who made it is shut out.
- Appointing treasurers, races, retries and crashes.
- Size. One expense can draw on 200,000 gifts, which takes four to eight seconds, and a gift can change
  hands or be canceled after paying for 5,000 expenses with the longest news. Closing a purpose with
  that many gifts, or refiling such an expense, takes under a second. slow/largest.sh runs that size,
  and the gate a quarter of it.
