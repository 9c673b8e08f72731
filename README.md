# What Your Gift Did

People who give to a church roof fund rarely hear what happened next. This HTTP service tells each
giver which of the parish's work their gifts paid for.

The treasurer records gifts. Each is either reserved for a purpose, such as the roof, or is general
money. A purpose's leaders post news with the amount that they spent. The service draws that expense
from the gifts that are reserved for its purpose and then from general money, oldest first. What one
gift pays toward one expense is its *share*, and everyone who paid gets an update in their feed. Other
parishioners see only totals.

When the work is done, the treasurer closes its purpose. Its givers are told, and each can *move* what's
left of their gift to another purpose or to general money. The gift is then in two *parts*. NOTES.md has
the finer rules.

## Running it

Build the server and start it:

    stet build
    TREASURER_NAME=tess TREASURER_PASSWORD='a long password' tmp/main

The first start makes the treasurer's account. The server listens on 127.0.0.1:8080 and keeps its data
in data/, unless you set `HOST`, `PORT` or `DATA`. Then run this in another shell, which needs curl and
Python:

```sh
api=127.0.0.1:8080
field() { python3 -c "import json, sys; print(json.load(sys.stdin)['$1'])"; }
log_in() { curl -s $api/login --json '{"name": "'$1'", "password": "a long password"}' | field token; }

# The treasurer invites Ann, who joins with the code that she's handed.
tess=$(log_in tess)
code=$(curl -s $api/people --oauth2-bearer $tess --json '{"name": "ann"}' | field code)
ann=$(curl -s $api/join --json '{"code": "'$code'", "password": "a long password"}' | field id)

# Ann gives 100 for the roof, and 60.50 is spent on it.
roof=$(curl -s $api/purposes --oauth2-bearer $tess --json '{"name": "Roof"}' | field id)
curl -s $api/gifts --oauth2-bearer $tess \
  --json '{"giver": "'$ann'", "purpose": "'$roof'", "amount": 100, "received_on": "2027-01-03"}'
curl -s $api/purposes/$roof/expenses --oauth2-bearer $tess \
  --json '{"news": "The north side has new slates.", "amount": 60.50}'

# Ann reads her feed.
curl -s $api/my/feed --oauth2-bearer $(log_in ann)
```

Her feed has one update, with the news, her share of 60.50, and the 39.50 that remains. Its ids and time
are left out here.

```json
{
  "items": [{
    "id": "…", "at": "…", "reason": "posted", "expense": "…",
    "purpose_name": "Roof", "news": "The north side has new slates.",
    "expense_amount": 60.50, "previous_share": 0.00, "share": 60.50,
    "gifts": [{"gift": "…", "previous_share": 0.00, "share": 60.50, "remaining": 39.50}]
  }],
  "next": null
}
```

## Looking after it

- **To back up the data,** stop the server and copy the whole data folder to another machine. To restore
  it, put that copy in the folder's place while the server is stopped. It has every name and amount, so
  keep it private.
- **Take a backup before you upgrade.** A new release may upgrade the data as it starts, and an older
  release may then refuse to open it.
- **The server speaks plain HTTP,** so put a proxy with HTTPS in front of it before others use it. Set
  `STET_BEHIND_PROXY=https`, or else everyone counts as one client for the limits on logging in. Set
  `HOSTS` to the site's name, and have the proxy pass on `Host` and add `X-Forwarded-For`.

## Routes

| Who | Route | Body | What it does |
|-|-|-|-|
| Anyone | `POST /join` | `code`, `password` | Accepts an invitation |
| | `POST /login` | `name`, `password` | Returns a bearer `token` |
| | `GET /healthz` | | Says that the server is up |
| Parishioners | `GET /my/feed` | | The work that I paid for, and closings, newest first |
| | `GET /my/gifts` | | My gifts, and what remains of each |
| | `POST /gifts/:id/move` | `purpose`, or null for general money | Makes a new gift of what remains of mine, once its purpose is closed |
| | `GET /purposes` | | What's been spent on each purpose, its reserved totals, and whether it's `closed` |
| | `GET /general` | | The totals of general money |
| | `PUT /my/password` | `old_password`, `password` | Returns a new `token` |
| | `POST /logout` | | Ends the session |
| A purpose's leaders | `POST /purposes/:id/expenses` | `news`, `amount` | Posts an expense |
| | `GET /purposes/:id/expenses` | | Lists them |
| | `PATCH /expenses/:id` | `news`, `amount` or both | Corrects one. An amount of 0 cancels it |
| Treasurer | `POST /gifts` | `amount`, `received_on`, and optionally `giver`, `purpose` | Records a gift |
| | `PATCH /gifts/:id` | `amount`, and optionally `part_only` | Corrects one. 0 cancels it |
| | `PUT /gifts/:id/giver/:person` | | Changes the giver of all its parts, and keeps what they paid for |
| | `DELETE /gifts/:id/giver` | | Leaves them with no giver |
| | `GET /gifts` | | All gifts, or with `?giver=ID` one person's. A slip in that gets 400 or 404 |
| | `PUT /expenses/:id/purpose/:purpose` | | Refiles an expense under another purpose, and keeps its shares |
| | `GET /expenses/:id/shares` | | Which gifts paid for an expense |
| | `POST /purposes` | `name` | Adds a purpose |
| | `PUT /purposes/:id/closing` | `news` | Closes one and tells its givers, or if it's closed, rewords its latest closing |
| | `DELETE /purposes/:id/closing` | | Reopens it |
| | `PUT`, `DELETE /purposes/:id/leaders/:person` | | Appoints or dismisses a leader |
| | `GET /purposes/:id/leaders` | | Lists them |
| | `POST /people` | `name` | Adds a person, and returns their invitation's `code` |
| | `POST /people/:id/invitation` | | A new code, for a lost one or a forgotten password |
| | `GET /people` | | Lists everyone |
| | `PUT`, `DELETE /treasurers/:id` | | Appoints or dismisses another treasurer |

The treasurer may also do all that a leader may, and moves the gifts that have no giver.

Bodies are JSON, and an amount is a number with up to two decimal places. A list is
`{"items": […], "next": …}`, and takes `?limit=` (up to 200) and `?from=`, which is the previous
page's `next`. A page of large items may be short. Send an `idempotency-key` header with a gift, an
expense or a move, and a retry within a day won't count it twice. A later one will.

A recorded gift's `received_on` is from 1900-01-01 to today. An earlier one gets 400 `early_date`. A
moved part keeps its gift's date, and names that gift as `moved_from`. Correcting either of them gets
409 `has_parts`, unless `"part_only": true` says that you mean that part alone. So to cancel a bounced
check that was moved, cancel each of its parts.

An expense that a reserved gift pays any of can't be refiled, since that would spend the gift on
another purpose. It gets 409 `reserved_money`. Cancel it, refile it, and then raise it again.

An update whose `reason` is `closed` has null for `expense` and `expense_amount`.

## Limits

- A person's name has at most 64 bytes, which is 32 Cyrillic letters.
- Before canceling a bill to refile it, check that the new purpose can pay it. If it can't, raising the
  bill again gets 409 `not_enough_money`, and its givers have already been told that it's canceled.
- Undoing a gift's correction doesn't give it back its shares. Lowering the bill and raising it again
  draws them anew.
- A closing's news can't be reworded once its purpose is reopened, even if it names a giver.

## What others can learn of a gift

- **The totals can reveal a gift's size, though never whose it is.** They're exact and current, so
  someone who watches them sees each gift arrive or move, and a purpose with only one gift shows it
  outright.
- Your own share shows how much money was ahead of yours, though not whose.
- News is shown as it's written, so nothing stops a leader or a treasurer from naming a giver in it.
- A treasurer sees every gift, and could invite you again and use the code to sign in as you.

## What's proved, and what's only tested

The proofs trust the library's store and sign-in. They don't rule out a request that panics or runs out
of time or memory, which saves nothing.

**A giver relies on these, which are proved for every route:**
- An expense's shares add up to it, to the cent, and what's spent of a gift is the sum of its shares.
- A reserved gift pays only for its purpose, even if an expense is refiled.
- A gift pays more only once those that are ahead of it for that expense are used up. That holds at the
  time of paying, and not for a gift that's recorded late or an expense that's refiled.
- A move takes just what's left, out of a closed purpose, and a gift's parts all have one giver. Only
  that giver moves it, or a treasurer if it has none. A treasurer can remove any gift's giver, so this
  doesn't stop them from moving it.

**A giver's updates are checked on every change,** which saves nothing if the check fails. Each giver
whose share changed gets one update for that expense, and a closing tells each of its givers once. An
update has the true amounts, which never change, and lists only gifts that are its giver's or just were.
That no gift is overspent is checked too.

**A treasurer relies on these, which are proved for every route:**
- Apart from a move, only a treasurer records or corrects a gift. Only a treasurer adds, closes or
  reopens a purpose, appoints a leader or refiles an expense.
- An expense is changed only by a treasurer or one of its purpose's leaders.
- A closed purpose takes no new gift or expense, and only a treasurer changes its expenses' amounts.
- Changing a giver or refiling an expense changes no share, and no gift's or expense's amount.

**These are proved of the function behind each route:**
- A gift, an expense or a correction is saved just as it was given.
- Someone who may post or correct an expense is refused only for lack of money or a closed purpose.
- Correcting an expense leaves other expenses' shares alone, and correcting a gift changes no expense's
  amount. A gift that has parts isn't corrected without `part_only`.
- An update that lists reserved gifts names the purpose of one of them.

**Privacy is proved of those functions too:**
- What you read of your feed, your gifts, the purposes and the expenses depends only on what's *public*,
  on your own gifts and updates, and on the purposes of the gifts that those updates list.
- Of the gifts, posting or correcting an expense shows only whether there's enough money in all. A
  refused move shows nobody but a treasurer that someone else's gift exists.

Those proofs count the totals, purposes, leaders, expenses and all news as public, so they don't say who
may read those. They trust the store to make a page and its cursor from your rows alone. They don't cover
timing, or what a change writes into your own updates and gifts, such as an id.

**The rest is only tested:**
- Each route checks its inputs, passes them on with its caller, and sends its function's answer with the
  right status. The treasurer's lists are closed to others, and a purpose's expenses to all but its
  leaders and the treasurer.
- Feeds, totals and what remains of each gift agree with a model that hands out a cent at a time. That
  covers each update's reason and latest news, and that its reserved gifts have one purpose.
- A giver, a leader and a stranger are sent the same bytes whoever gave the rest, however it was split.
- Ids grow despite power cuts and a clock that's set back. The order of one day's gifts rests on that.
- Invitations, appointing treasurers, retries, races and crashes work as described.
- Earlier releases' data still works, even with names and dates that would now be refused.
- One expense can draw on 200,000 gifts, which takes four to eight seconds.

`stet prove --list-claims` lists the claims on each function, and src/rules.stet has the rules for every
route. To check it all, run `stet prove --thorough`, `stet test --thorough --scripts` and slow/largest.sh.
