# Notes

## Rules that must always hold

`State.rules` in src/rules.stet has the same subjects, and the names in parentheses are its rules.

**Purposes**

1. Only a treasurer adds, closes or reopens a purpose, which keeps its name, or chooses its leaders.
   (`treasurer_changes_purposes`, `treasurer_chooses_leaders`)

**Closings**

2. Only a treasurer words a closing's news, which is final once its purpose is reopened.
   (`treasurer_words_closings`, `reopening_makes_news_final`)
3. A closed purpose takes no new gift or expense, and only a treasurer changes the amount of one of
   its expenses. (`closed_purposes_take_nothing`)

**Moves**

4. What I reserved leaves its purpose only while that's closed, and only when its giver at the time
   moves it, or a treasurer if it has none. (`givers_move_what_is_left`)
5. Closing, reopening and moving change no share, nor the total that I've given or have left.
6. The parts of a gift, however many moves apart, have the same giver (`keeps_parts_together`). One of
   them is corrected only when the treasurer says that she means that part alone.

**Gifts**

7. Apart from a move, only a treasurer records a gift, or changes its amount or giver.
   (`treasurer_records_gifts`)
8. None is recorded with a date before 1900, and each keeps its purpose, date and origin.
   (`gifts_date_from_1900`, `gifts_keep_their_terms`)
9. A change of giver changes no share, amount or total (`new_givers_change_no_amount`). Nor does
   rewording any news.

**Expenses**

10. Only a treasurer or a purpose's leaders spend on it, or change who pays for its expenses.
    (`leaders_change_expenses`, `leaders_change_shares`)
11. A purpose's `spent` is the sum of the expenses in its list.

**Shares**

12. The shares of an expense add up to it, to the cent. (`shares_add_up_to_expenses`)
13. No cent of my gift is spent twice. (`shares_add_up_to_what_is_spent`)
14. Reserved money is spent before general money, and older gifts before newer ones.
    (`spends_in_order_since`)

**Reserved money and refiling**

15. Only a treasurer refiles an expense. That changes no share or amount, nor what the parish has
    spent in all (`treasurer_refiles`). A refused refiling changes nothing.
16. What I reserved for a purpose is spent on nothing else. (`reserved_gifts_pay_for_their_purpose`,
    `honors_reservations`)

**Feeds**

17. Whenever my share of an expense changes, I'm told, with the true amounts. So my latest update for
    an expense gives what my gifts now pay toward it. (`guard_feeds`)
18. My feed never lists my reserved gift under another purpose.
19. No other giver sees my name, or anything of my gifts beyond the totals. That holds through
    closings and moves, and for both sides of a change of giver.

## Other rules

### People

- A server is for one parish and one currency. Nothing is ever deleted: not a person, a purpose, a gift
  or an expense.
- People join only by invitation. Their gifts can be recorded, and their updates are kept, before that.
- A code works once, for a week. It ends for good if the treasurer who made it is dismissed or changes
  their password, since a thief may have made it in their name.
- A new invitation ends the person's password, sessions and earlier code.
- A leader may be appointed before they've joined, unlike a treasurer, and stays one when they're
  invited again.
- A treasurer can't be dismissed by themselves, or invited again. If the only one is locked out, start
  the server with a new `TREASURER_NAME`.
- People's names are unique, ignoring case, and so are purposes'. Neither may have invisible or control
  characters, which include a no-break space, and the selector or joiner in some emoji.
- A purpose's name has up to 80 characters. Unlike a person's, it may begin or end with a plain space.

### Gifts

- A gift or an expense is from 0.01 to 1,000,000,000.
- A gift's age is its `received_on`, which gets 400 `future_date` until that day has begun somewhere
  on Earth. On one day, the first recorded is the oldest.
- A gift with no giver, such as the plate or an opening balance, is spent like any other.
- For a wrong purpose or date, record the right gift and then cancel the wrong one.
- `GET /gifts` is refused, in this order, with: 403 for anyone but a treasurer; 400 for an empty
  `giver`, or any parameter but `giver`, `from` and `limit`; and 404 for a `giver` that's no person's id.
- Ids count up by one while the machine's clock is set back, so the gaps between them can then show
  how many gifts were recorded.

### Expenses and their shares

- Every expense has a purpose. For running costs, add one such as "Heating".
- A leader's expense needs no approval, and may use up the general money. There's no quota of
  corrections. Leaders don't see who paid.
- Raising an expense draws the difference in the usual order. Lowering it gives back general money
  before reserved, and newer gifts before older.
- Lowering a gift below what's spent of it reassigns the difference to the next suitable gifts, from
  its latest expense back. Both sides get a `reassigned` update.
- The parish can't overspend. An expense that the suitable gifts don't cover gets 409
  `not_enough_money`, and so does lowering a spent gift that no other can replace, as when a check
  bounces. That's so even if reassigning other gifts' shares would free enough. The treasurer first has
  to record the money that really paid, or lower the expense.
- Shares aren't drawn again when money turns up that would have gone first, whether by a late gift, a
  correction or a refiling. That money goes to the next expense or raise.
- An expense or a correction that changes much more than 200,000 shares gets 413, and has to be made
  in steps. Other writes, logins included, wait for a large one.

### News

- News is up to 4,000 characters, and is shown as written. The feed doesn't say who posted it.
- Whoever may correct an expense may reword its news, even once it's canceled. Every feed and list
  then shows only the new wording, in earlier updates too. New wording alone sends no update.
- An expense's correction with neither `news` nor `amount`, or with a null for either, gets 400. If
  one of the two is refused, neither is saved.

### Updates

- A giver gets one update for an expense, however many of their gifts paid, and another each time
  that one of those gifts' shares changes. It lists just the gifts whose shares changed.
- An update keeps the amounts of its time, and `/my/gifts` has today's. Nothing is mailed.
- An update that lists a reserved gift has that gift's `purpose_name`, even if it lists general money
  too. An expense's other updates show its present purpose, earlier ones too.
- An update's `id` is unique within its giver's feed. Those told of the same closing, or the same
  change to an expense, get the same one, so that it doesn't show how many they are.

### Changing a giver

- The gift keeps its id and its place in the order of spending. An unknown gift or person gets 404.
- For each expense that it now pays toward, its former giver and its new one each get one
  `giver_corrected` update, which lists only that gift's parts that pay toward it. For the former,
  each share falls to 0 and 0 remains. For the new one, it rises from 0, with what really remains.
  Naming the giver that it already has, or changing an unspent gift's, sends nothing.
- The former giver keeps their earlier updates, and hears no more of the gift.
- A gift that pays for much more than 150,000 expenses gets 413. Removing its giver first halves the
  work.

### Closings

- What a closed purpose refuses gets 409 `purpose_closed`, after any 400 or 403, and before
  `not_enough_money`. A leader may still reword an expense, with or without the amount that it has. A
  treasurer's corrections all work, even raising a gift that's reserved for it.
- Closing an open purpose sends one `closed` update to each person whose gifts now pay toward its
  expenses, or who has money left that's reserved for it. Both of its shares are what all of their
  gifts pay toward all of those expenses.
- That update lists only their gifts that are reserved for it and have money left, in the order that
  they were recorded. A line's two shares are both what's spent of that gift.
- Each closing keeps its own news, but those that an earlier release saved with one news between them
  count as one closing. Reopening sends nothing and undoes no move.
- Someone who only gets money in a purpose after it's closed, by a corrected gift or giver, is sent
  no `closed` update. They see it in `/my/gifts`, and can move it.

### Moves

- A move takes all that remains of a gift, whose amount falls to what's spent. The new part is spent as
  if it were recorded just now, with its gift's date. Nobody is told.
- A move is refused, in this order, with: 400 if it leaves out `purpose`; 404 if the gift is unknown or
  isn't the caller's to move, though for the latter a treasurer gets 403; 409 `not_closed` if it's
  general or its purpose is open; 400 `unknown_purpose` or 409 `purpose_closed` for the chosen
  purpose; and 409 `nothing_left`.
- 409 `has_parts` comes after any 400, 403 or 404, and before `not_enough_money`, even for the amount
  that the part already has. Its message counts the parts, even those of 0, and gives what they add up
  to. A gift that was never moved may have `part_only` or not, and a null there gets 400.
- Money that a correction frees goes back to the part that paid, and can be moved in its turn. No
  correction undoes a move.

### Refiling

- An expense can be refiled even once it's canceled or its purpose is closed. It keeps its id, news,
  `posted_by` and `posted_at`, and nobody is told.
- From then on it counts as the new purpose's: in `spent`, in the list, where it stands by when it was
  posted, for who may correct it, and for corrections and later closings.
- A refiling is refused, in this order, with: 403 for anyone but a treasurer; 404 for an unknown
  expense or purpose; 409 `purpose_closed` if the new purpose is closed; and 409 `reserved_money` if
  a reserved gift now pays any of it. Naming the purpose that it has gets 200, and changes nothing.

### Lists and retries

- A page has 50 items, unless `limit` asks for another number from 1 to 200.
- A retry under the same `idempotency-key` gets its sender's first reply, with the news and purpose of
  that time. If they've since been dismissed as a leader, it gets 409 `already_done`, even for a move.
