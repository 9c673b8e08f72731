# What Your Gift Did

An HTTP service that tells each giver which of the parish's work their gifts paid for.

The treasurer records gifts, some reserved for a purpose. A purpose's leaders post news with the
amount spent. The service assigns each expense to the oldest suitable gifts, reserved money first,
and puts an update in the feed of everyone who paid. Other parishioners see only totals. When the work
is done, the treasurer closes its purpose. Its givers are told, and choose where what's left goes.
NOTES.md has the finer rules.

**The totals can reveal a gift's size, though never whose it is.** They're exact and current, so
someone who watches them sees each gift arrive or move, and a purpose with only one gift shows it
outright. A treasurer can use someone's invitation code, and so sign in as them.

## Running it

    stet build
    TREASURER_NAME=tess TREASURER_PASSWORD='a long password' tmp/main

The first start makes the treasurer's account. It listens on 127.0.0.1:8080 and keeps its data in
data/, unless you set `HOST`, `PORT` or `DATA`. In another shell:

```sh
api=127.0.0.1:8080
field() { python3 -c "import json, sys; print(json.load(sys.stdin)['$1'])"; }
log_in() { curl -s $api/login --json '{"name": "'$1'", "password": "a long password"}' | field token; }

# The treasurer invites Ann, who joins with the code that she's handed.
tess=$(log_in tess)
code=$(curl -s $api/people --oauth2-bearer $tess --json '{"name": "ann"}' | field code)
ann=$(curl -s $api/join --json '{"code": "'$code'", "password": "a long password"}' | field id)

# Ann gives 100 for the roof, and 60.50 is spent on it.
roof=$(curl -s $api/purposes --oauth2-bearer $tess --json '{"name": "Roof"}' | field id)
curl -s $api/gifts --oauth2-bearer $tess \
  --json '{"giver": "'$ann'", "purpose": "'$roof'", "amount": 100, "received_on": "2027-01-03"}'
curl -s $api/purposes/$roof/expenses --oauth2-bearer $tess \
  --json '{"news": "The north side has new slates.", "amount": 60.50}'

# Her feed has the news, her share of 60.50, and the 39.50 that remains.
curl -s $api/my/feed --oauth2-bearer $(log_in ann)
```

## Routes

| Who | Route | Body | What it does |
|-|-|-|-|
| Anyone | `POST /join` | `code`, `password` | Accepts an invitation |
| | `POST /login` | `name`, `password` | Returns a bearer `token` |
| | `GET /healthz` | | Says that the server is up |
| Parishioners | `GET /my/feed` | | The work that I paid for, and closings, newest first |
| | `GET /my/gifts` | | My gifts, and what remains of each |
| | `POST /gifts/:id/move` | `purpose`, or null for general money | Makes a new gift of what remains of mine, once its purpose is closed |
| | `GET /purposes` | | What's been spent on each purpose, its reserved totals, and whether it's `closed` |
| | `GET /general` | | The totals of general money |
| | `PUT /my/password` | `old_password`, `password` | Returns a new `token` |
| | `POST /logout` | | Ends the session |
| A purpose's leaders | `POST /purposes/:id/expenses` | `news`, `amount` | Posts an expense |
| | `GET /purposes/:id/expenses` | | Lists them |
| | `PATCH /expenses/:id` | `news`, `amount` or both | Corrects one. An amount of 0 cancels it |
| Treasurer | `POST /gifts` | `amount`, `received_on`, and optionally `giver`, `purpose` | Records a gift |
| | `PATCH /gifts/:id` | `amount`, and optionally `part_only` | Corrects one. 0 cancels it |
| | `PUT /gifts/:id/giver/:person` | | Changes the giver of all its parts, and keeps what they paid for |
| | `DELETE /gifts/:id/giver` | | Leaves them with no giver |
| | `GET /gifts` | | All gifts, or with `?giver=ID` one person's. A slip in that gets 400 or 404 |
| | `PUT /expenses/:id/purpose/:purpose` | | Refiles an expense under another purpose, and keeps its shares |
| | `GET /expenses/:id/shares` | | Which gifts paid for an expense |
| | `POST /purposes` | `name` | Adds a purpose |
| | `PUT /purposes/:id/closing` | `news` | Closes one and tells its givers, or if it's closed, rewords its latest closing |
| | `DELETE /purposes/:id/closing` | | Reopens it |
| | `PUT`, `DELETE /purposes/:id/leaders/:person` | | Appoints or dismisses a leader |
| | `GET /purposes/:id/leaders` | | Lists them |
| | `POST /people` | `name` | Adds a person, and returns their invitation's `code` |
| | `POST /people/:id/invitation` | | A new code, for a lost one or a forgotten password |
| | `GET /people` | | Lists everyone |
| | `PUT`, `DELETE /treasurers/:id` | | Appoints or dismisses another treasurer |

The treasurer may also do all that a leader may, and moves the gifts that have no giver.

Bodies are JSON, and an amount is a number with up to two decimal places. A list is
`{"items": […], "next": …}`, and takes `?limit=` (up to 200) and `?from=`, which is the previous
page's `next`. A page of large items may be short. Send an `idempotency-key` header with a gift, an
expense or a move, and a retry within a day won't count it twice. A later one will.

A recorded gift's `received_on` is from 1900-01-01 to today. An earlier one gets 400 `early_date`. A
moved part keeps its gift's date, and names that gift as `moved_from`. Correcting either of them gets
409 `has_parts`, unless `"part_only": true` says that you mean that part alone. So to cancel a bounced
check that was moved, cancel each of its parts.

An expense that a reserved gift pays any of can't be refiled, since that would spend the gift on
another purpose. It gets 409 `reserved_money`. Cancel it, refile it, and then raise it again.

An update whose `reason` is `closed` has null for `expense` and `expense_amount`.

## Limits

- A person's name has at most 64 bytes, which is 32 Cyrillic letters.
- Before canceling a bill to refile it, check that the new purpose can pay it. If it can't, raising the
  bill again gets 409 `not_enough_money`, and its givers have already been told that it's canceled.
- Undoing a gift's correction doesn't give it back its shares. Lowering the bill and raising it again
  draws them anew.

## What's proved, and what isn't

A *share* is what one gift pays toward one expense. A gift is *suitable* for an expense if it's general
money, or reserved for that expense's purpose.

The proofs trust the library's store and sign-in. They don't rule out a request that panics or runs
out of time or memory, which saves nothing.

**Proved for every route:**
- An expense's shares add up to it, to the cent.
- What's spent of a gift is the sum of its shares.
- A reserved gift pays only for its purpose, even if an expense is refiled.
- A gift pays more only once every suitable gift ahead of it is used up. Reserved money goes before
  general, then the earlier date, then the lower id. This holds at the time of paying: shares stay
  as they are if an older gift is recorded late, or their expense is refiled.
- No gift changes its purpose or date. A new one is dated 1900 or later, unless a move made it.
- A gift is moved only while its purpose is closed, and only by its giver at the time, or a treasurer
  if it has none. A treasurer can remove any gift's giver, so this doesn't stop them from moving it.
- A move makes a new gift of just what was left, with the same giver and date. It changes no other
  gift, and no share.
- Gifts that are linked by moves, however distantly, have the same giver.
- A closed purpose takes no new gift, nor a new or refiled expense, and only a treasurer changes the
  amount of one of its expenses.
- Only a purpose's latest closing is reworded, and only until it's reopened.
- Changing a gift's giver or refiling an expense changes no share, and no gift's or expense's amount.
- Apart from a move, only a treasurer records a gift, or changes its amount or giver.
- Only a treasurer adds, closes or reopens a purpose, words its closing news, appoints a leader or
  refiles an expense.
- Only a treasurer or one of its purpose's leaders changes an expense, or who pays for it.

**Proved of the function behind a route:**
- A gift or an expense is saved just as it was given, and a correction leaves exactly the new amount,
  news or giver. None of those changes another gift's amount.
- Without `part_only`, correcting a gift that a move made or took from is refused, and changes nothing.
- Changing the giver of a gift and its parts changes nothing else in the books. Changing only the news
  touches no gift, share or amount, and no other expense.
- A treasurer can close or reopen any purpose, which touches no gift, share, expense or other purpose.
- A move goes to the chosen purpose, and changes nobody's total of what they've given or have left.
- A refiling gives the expense the chosen purpose, and changes nothing else in the books. A refused one
  changes nothing, and nor does naming the purpose that it has.
- An update in `/my/feed` that lists any reserved gift names the purpose of such a gift, whatever has
  become of its expense. That they're all for one purpose is only tested.
- A move or a refiling is refused just for the reasons that NOTES.md lists, and in that order.
- A leader or a treasurer can post or correct an expense exactly when the suitable gifts have enough
  left, unless its purpose is closed to that change.
- Posting or correcting an expense leaves other expenses' shares alone. Raising one lowers no share,
  and lowering one raises none. General money goes back before reserved, and newer before older.
- Correcting a gift changes no expense's amount, and lowers no other gift's share. Other gifts take
  over only what it no longer covers, starting with the expense that has the highest id. If it has no
  other parts, or with `part_only`, the treasurer is refused only if the suitable gifts have too little
  left to do that.

**Proved about privacy,** also of those functions. These proofs hide other people's gifts and updates.
They treat the totals, purposes, leaders, expenses and all news as *public*, so they don't say who may
read those.
- `/my/feed` and `/my/gifts` depend only on what's public, and on one page of the caller's own updates
  or gifts. The feed also depends on the purposes of the gifts that those updates list, which were the
  caller's at the time. The store is trusted to make that page and its cursor from those rows alone.
- `/purposes`, `/general` and a purpose's list of expenses, with its refusals, depend only on what's
  public.
- Whoever posts or corrects an expense gets back that expense, or one of four fixed refusals. All
  that the gifts decide is whether there's enough money in total.
- A move's refusal depends only on the caller, that gift and the purposes. To anyone but a treasurer,
  someone else's gift is refused just as an unknown one is.

These don't cover timing, or what a change writes into a giver's own updates and gifts, such as an id.
Nor do they stop a leader from naming a giver in the news, or the totals from showing a gift's size.
A giver's own share shows how much money was ahead of theirs, though not whose.

**Checked on every change,** which saves nothing if it fails:
- No more is spent of a gift than was given.
- Each giver whose share changed gets one update for that expense, and nobody else gets one for it.
  That includes both sides when a gift changes hands.
- It lists just the gifts whose shares changed for them, and every amount in it is right. It goes on
  from their last update, so the latest gives what their gifts now pay.
- Closing an open purpose sends one `closed` update to each giver who pays toward it or has money left
  for it, and nothing else sends one. It lists just their gifts with money left for it, and every
  amount in it is right. It points to that closing's news.
- An update lists only its own giver's gifts. One that they've just lost shows 0 as its share and as
  what remains.
- An update's amounts never change. Its news and purpose can, since it shows the latest.

**Only tested:**
- That each route reads and checks its inputs, passes them on with its caller, and sends what its
  function returned. That includes each refusal's status and code.
- That the treasurer's lists are closed to others, and a purpose's expenses to all but its leaders and
  the treasurer.
- That ids grow, even across a power cut or with the clock set back. "First recorded" and "latest
  expense" rest on that.
- The totals and each update's reason. These, the feeds and what remains of each gift are compared
  with a model that hands out one cent at a time.
- That a purpose's `spent` is the sum of its list, that a refiled expense stands there by when it was
  posted, and that its updates show its new purpose unless they list a reserved gift. These are
  compared with the model too.
- That a giver, a leader and a stranger are sent the same bytes whoever gave the rest, and however
  it was split. The stories have general money, corrections, lowered gifts, refusals, a closing and
  moves.
- That a giver is sent the same bytes whoever a gift went to or came from, and whatever else they gave.
- That every feed and list has an expense's or a closing's latest wording, and that a refused
  correction saves neither its news nor its amount.
- The count and total that `has_parts` gives, and its place among the refusals.
- That the treasurer's `?giver=` lists just that person's gifts, or else is refused.
- Which new gifts, changes of giver and purposes' names are accepted.
- That older data still works: dates and names that were saved before their limits, purposes from before
  they could be closed, closings that shared their news, and updates for a bill that was refiled.
- That the feed doesn't say who posted the news.
- That a code works until it's used or replaced, or the treasurer who made it is shut out.
- Appointing treasurers, races, retries and crashes.
- Size. One expense can draw on 200,000 gifts, which takes four to eight seconds, and a gift can change
  hands or be canceled after paying for 5,000 expenses with the longest news. Closing a purpose with
  that many gifts, or refiling such an expense, takes under a second. slow/largest.sh runs that size,
  and the gate a quarter of it.
