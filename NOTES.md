# Notes

## Rules that must always hold

1. The shares of an expense add up to it, to the cent.
2. No cent of my gift is spent twice.
3. What I reserved for a purpose is spent on nothing else. It leaves that purpose only while that's
   closed, and only when its giver at the time moves it, or a treasurer if it has none.
4. Reserved money is spent before general money, and older gifts before newer ones.
5. Whenever my share of an expense changes, I'm told, with the true amounts.
6. No other giver sees my name or my amounts.
7. Only the treasurer records gifts, and only the treasurer or a purpose's leaders spend on it.
8. Changing a giver or the news moves no cent between gifts, expenses or totals.
9. My latest update for an expense always gives what my gifts now pay toward it.
10. When a gift changes hands, neither giver learns the other's name or anything of their other gifts.
11. Closing, reopening and moving change no share, nor the total that I've given or have left.
12. None of those shows me anything of other people's gifts beyond the totals.
13. Gifts that are linked by moves, however distantly, have the same giver.
14. Refiling changes no gift's or expense's amount, nor what the parish has spent in all.
15. A purpose's `spent` is always the sum of the expenses in its list.
16. A refused refiling changes nothing.
17. One part of a moved gift is corrected only when the treasurer says that she means that part alone.
18. While a purpose is closed, only a treasurer changes the amount of one of its expenses.
19. My feed never lists my reserved gift under another purpose.

## Other rules

- A server is for one parish and one currency. A gift or an expense is from 0.01 to 1,000,000,000.
- A gift's age is its `received_on`, which has to have begun somewhere on Earth. On one day,
  the first recorded is the oldest.
- A gift can't be recorded with a date before 1900. One that's already saved keeps its date and still
  works, and so does a part that's moved from it.
- A gift with no giver, such as the plate or an opening balance, is spent like any other.
- Every expense has a purpose. For running costs, add one such as "Heating".
- The parish can't overspend. An expense that the suitable gifts don't cover gets 409
  `not_enough_money`, and so does lowering a spent gift that no other can replace, as when a check
  bounces. The treasurer first has to record the money that really paid, or lower the expense. That's
  so even if the parish has enough, but only by moving other gifts between expenses.
- A leader's expense needs no approval, and may use up the general money. There's no quota of
  corrections.
- A leader may be appointed before they've joined, unlike a treasurer, and stays one when they're
  invited again.
- Raising an expense draws the difference in the usual order. Lowering it gives back general money
  before reserved, and newer gifts before older.
- A correction doesn't reopen other expenses. Money that it frees goes to the next expense, and those
  already posted keep their shares. The same goes for a gift that's recorded late.
- Lowering a gift below what's spent of it moves the difference to the next suitable gifts, from its
  latest expense back. Both sides get a `reassigned` update.
- A gift's amount and giver can be corrected. For a wrong purpose or date, record the right gift and
  then cancel the wrong one.
- A gift that changes hands keeps its id, amount, purpose, date, shares and place in the order of
  spending. An unknown gift or person gets 404.
- For each expense that it now pays toward, its former giver and its new one each get one
  `giver_corrected` update, which lists only that gift's parts that pay toward it. For the former,
  each share falls to 0 and 0 remains. For the new one, it rises from 0, with what really remains.
  Naming the giver that it already has, or changing an unspent gift's, sends nothing.
- Earlier updates stay with whoever got them, and the former giver hears no more of the gift.
- A closed purpose takes no new gift or expense, and only a treasurer may raise or lower one of its
  expenses. That 409 `purpose_closed` comes after any 400 or 403, and before `not_enough_money`. A
  leader may still reword one, with or without the amount that it has. Every other correction works,
  even raising a gift that's reserved for it.
- Closing an open purpose sends one `closed` update to each person whose gifts now pay toward its
  expenses, or who has money left that's reserved for it. Its `expense` and `expense_amount` are null,
  and both of its shares are what all of their gifts pay toward all of those expenses.
- That update lists only their gifts that are reserved for it and have money left, in the order that
  they were recorded. A line's two shares are both what's spent of that gift.
- Each closing keeps its own news. Closing a closed purpose only rewords its latest closing, so that
  news is final once it's reopened. Reopening sends nothing and undoes no move.
- A purpose's closings that were saved with one news between them count as one closing.
- Someone who only gets money in a purpose after it's closed, by a corrected gift or giver, is sent
  no `closed` update. They see it in `/my/gifts`, and can move it.
- A move takes all that remains of a gift, whose amount falls to what's spent. The rest becomes a new
  gift with the same giver and date, and is spent as if it were recorded just now. Nobody is told.
- A move is refused, in this order, with: 400 if it leaves out `purpose`; 404 if the gift is unknown or
  isn't the caller's to move, though for the latter a treasurer gets 403; 409 `not_closed` if it's
  general or its purpose is open; 400 `unknown_purpose` or 409 `purpose_closed` for the chosen
  purpose; and 409 `nothing_left`.
- Correcting a gift that's linked to another by moves gets 409 `has_parts`, even to the amount that it
  has, unless the body has `"part_only": true`. That comes after any 400, 403 or 404, and before
  `not_enough_money`. Its message counts the parts, even those of 0, and gives what they add up to.
- With `part_only`, just that part's amount is corrected. Other gifts may have the field or not.
- Money that a correction frees goes back to the part that paid, and can be moved in its turn. No
  correction undoes a move.
- Changing or removing the giver of any part does the same to all of them.
- Whoever may correct an expense may reword its news, even once it's canceled. Every feed and list
  then shows only the new wording, in earlier updates too. New wording alone sends no update.
- An expense's correction with neither `news` nor `amount`, or with a null for either, gets 400. If
  one part is refused, neither is saved.
- A treasurer may refile an expense under another purpose, even once it's canceled or its purpose is
  closed. It keeps its id, amount, news, `posted_by`, `posted_at` and shares, and nobody is told.
- From then on it counts as the new purpose's: in `spent`, in the list, where it stands by when it was
  posted, for who may correct it, and for corrections and closings. `closed` updates that were already
  sent stay as they are.
- An update that lists a reserved gift always has that gift's `purpose_name`, even if it lists general
  money too. An expense's other updates show its present purpose, earlier ones too.
- A refiling is refused, in this order, with: 403 for anyone but a treasurer; 404 for an unknown
  expense or purpose; 409 `purpose_closed` if the new purpose is closed; and 409 `reserved_money` if
  a reserved gift now pays any of it. Naming the purpose that it has gets 200, and changes nothing.
- After `reserved_money`, the treasurer can cancel the expense, refile it and raise it again. It keeps
  its date, and its givers are told of both corrections.
- Refiling spends nothing, so general money keeps its shares even if the new purpose has reserved money
  left. As with a gift that's recorded late, that goes to the next expense or raise.
- A retry under the same `idempotency-key` gets its sender's first reply, with the news and purpose of
  that time. If they've since been dismissed as a leader, it gets 409 `already_done`, even for a move.
- A giver gets one update for an expense, however many of their gifts paid, and another each time
  that one of those gifts' shares changes. A correction that changes none of them sends nothing.
- An update keeps the amounts of its time, and `/my/gifts` has today's. Nothing is mailed.
- An update's `id` is unique within its giver's feed. Those told of the same closing, or the same
  change to an expense, get the same one, so that it doesn't show how many they are.
- `GET /gifts` is refused, in this order, with: 403 for anyone but a treasurer; 400 for an empty
  `giver`, or any parameter but `giver`, `from` and `limit`; and 404 for a `giver` that's no person's id.
- Totals are exact and current, never rounded or delayed.
- Ids count up by one while the machine's clock is set back, so the gaps between them can then show
  how many gifts were recorded.
- News is up to 4,000 characters, and is shown as written, so a leader shouldn't name givers in it.
  The feed doesn't say who posted it, and leaders don't see who paid.
- An expense or a correction that changes much more than 200,000 shares gets 413, and has to be made
  in parts. Other writes, logins included, wait for a large one.
- Changing the giver of a gift that pays for much more than 150,000 expenses gets 413. Removing its
  giver first halves the work.
- Purposes' names are unique, ignoring case, and so are people's.
- A new purpose's name gets 400 for the invisible and control characters that a person's does. Those
  include a no-break space, and the selector or joiner in some emoji. Unlike a person's, it may begin
  or end with a plain space. Names that are already saved stay, and still work.
- People join only by invitation. A code works once, for a week. It ends for good if the treasurer
  who made it is dismissed or changes their password, since a thief may have made it in their name.
  So after a routine change, those who haven't joined yet need new codes.
- Gifts can be recorded, and updates are kept, before the giver joins.
- A treasurer could use a code themselves, and so sign in as that person. A new invitation ends the
  person's password and sessions.
- A treasurer can't be dismissed by themselves, or invited again. If the only one is locked out, start
  the server with a new `TREASURER_NAME`.
- Nothing is ever deleted: not a person, a purpose, a gift or an expense.
