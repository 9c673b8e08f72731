# What Your Gift Did

An HTTP service that tells each giver which of the parish's work their gifts paid for.

The treasurer records gifts, some reserved for a purpose. A purpose's leaders post news with the
amount spent. The service assigns each expense to the oldest suitable gifts, reserved money first,
and puts an update in the feed of everyone who paid. Other parishioners see only totals. NOTES.md has
the finer rules, and the open questions.

## Running it

    stet build
    TREASURER_NAME=tess TREASURER_PASSWORD='a long password' tmp/main

The first start makes the treasurer's account. It listens on 127.0.0.1:8080 and keeps its data in
data/, unless you set `HOST`, `PORT` or `DATA`. In another shell:

```sh
api=127.0.0.1:8080
field() { python3 -c "import json, sys; print(json.load(sys.stdin)['$1'])"; }
log_in() { curl -s $api/login --json '{"name": "'$1'", "password": "a long password"}' | field token; }

# The treasurer invites Ann, who joins with the code that she's handed.
tess=$(log_in tess)
code=$(curl -s $api/people --oauth2-bearer $tess --json '{"name": "ann"}' | field code)
ann=$(curl -s $api/join --json '{"code": "'$code'", "password": "a long password"}' | field id)

# Ann gives 100 for the roof, and 60.50 is spent on it.
roof=$(curl -s $api/purposes --oauth2-bearer $tess --json '{"name": "Roof"}' | field id)
curl -s $api/gifts --oauth2-bearer $tess \
  --json '{"giver": "'$ann'", "purpose": "'$roof'", "amount": 100, "received_on": "2027-01-03"}'
curl -s $api/purposes/$roof/expenses --oauth2-bearer $tess \
  --json '{"news": "The north side has new slates.", "amount": 60.50}'

# Her feed has the news, her share of 60.50, and the 39.50 that remains.
curl -s $api/my/feed --oauth2-bearer $(log_in ann)
```

## Routes

| Who | Route | Body | What it does |
|-|-|-|-|
| Anyone | `POST /join` | `code`, `password` | Accepts an invitation |
| | `POST /login` | `name`, `password` | Returns a bearer `token` |
| | `GET /healthz` | | Says that the server is up |
| Parishioners | `GET /my/feed` | | The work that I paid for, newest first |
| | `GET /my/gifts` | | My gifts, and what remains of each |
| | `GET /purposes` | | What's been spent on each purpose, and its reserved totals |
| | `GET /general` | | The totals of general money |
| | `PUT /my/password` | `old_password`, `password` | Returns a new `token` |
| | `POST /logout` | | Ends the session |
| A purpose's leaders | `POST /purposes/:id/expenses` | `news`, `amount` | Posts an expense |
| | `GET /purposes/:id/expenses` | | Lists them |
| | `PATCH /expenses/:id` | `amount` | Corrects one. 0 cancels it |
| Treasurer | `POST /gifts` | `amount`, `received_on`, and optionally `giver`, `purpose` | Records a gift |
| | `PATCH /gifts/:id` | `amount` | Corrects one. 0 cancels it |
| | `GET /gifts` | | All gifts, or with `?giver=ID` one person's |
| | `GET /expenses/:id/shares` | | Which gifts paid for an expense |
| | `POST /purposes` | `name` | Adds a purpose |
| | `PUT`, `DELETE /purposes/:id/leaders/:person` | | Appoints or dismisses a leader |
| | `GET /purposes/:id/leaders` | | Lists them |
| | `POST /people` | `name` | Adds a person, and returns their invitation's `code` |
| | `POST /people/:id/invitation` | | A new code, for a lost one or a forgotten password |
| | `GET /people` | | Lists everyone |
| | `PUT`, `DELETE /treasurers/:id` | | Appoints or dismisses another treasurer |

The treasurer may also do all that a leader may. Bodies are JSON, and an amount is a number with up
to two decimal places. A list is `{"items": […], "next": …}`, and takes `?limit=` (up to 200) and
`?from=`, which is the previous page's `next`. Send an `idempotency-key` header with a gift or an
expense, and a retry won't count it twice.

## What's proved, and what isn't

**Proved for every route,** trusting the library's store and sign-in:
- An expense's shares add up to it, to the cent.
- What's spent of a gift is the sum of its shares.
- A reserved gift pays only for its purpose. No gift changes its giver, purpose or date.
- Only a treasurer sets a gift's amount, adds a purpose or appoints a leader. Only a treasurer or one
  of its purpose's leaders changes an expense.

**Proved of one function:**
- Of the gifts that were found for an expense, reserved ones are used up before general ones, and
  older before newer. Finding the right gifts is only tested.
- Posting or correcting an expense, if it succeeds, leaves it at exactly the amount given.
- Correcting a gift changes no expense's amount.
- The lookups behind `/my/gifts` and `/my/feed` return only the caller's own rows.

**Checked on every change,** which saves nothing if it fails:
- No more is spent of a gift than was given.
- Each giver whose share changed gets an update.
- An update lists only its own giver's gifts, and is never edited.

**Only tested:**
- The amounts in updates, who gets money back in a correction, and that an expense is refused only
  when the money isn't there. These are compared with a model that hands out one cent at a time.
- That no reply shows a giver's name or amounts to another, apart from what the totals imply.
- The totals, invitations, races, retries and crashes.
- Size. One expense can draw on 200,000 gifts, which takes about four seconds.
