# Reviews

## 2027-01-08, of e8e8581

**I found no bug.** All of this was tried on the built server:
- 15,000 random changes with restarts, against a new model of NOTES.md's rules. Every refusal, feed,
  share, list and total agreed, including for closings, moves, changes of giver and refilings.
- 25,000 keyed requests from 12 callers at once, across six kills. No gift or expense was lost or
  counted twice, the shares added up, and each giver's latest updates matched them.
- Strangers, a dismissed treasurer, someone else's cursor or key, and retries after a restart, a new
  password and 60,000 other writes. Odd amounts, dates, names and news, and misspelled fields.
- 200,000 gifts from one giver, one gift that pays for 60,000 expenses, and 12,000 people. No change
  took over 7 s. An expense of 400,000 gifts got 413 and saved nothing, and then went in two parts.
- Data from the first release, which opens and works. A file that's halved, emptied, missing or
  corrupted stops the server with an error, and so does a second server on the same data.

I couldn't move the built server's clock, so I didn't try a retry after a day, or a clock set back.

### For the owner to decide

Each of these follows the written rules, but could hurt someone. I saw each, and the worst is first.

1. **Correcting a gift that was moved can leave money in the books that was never given.** Ann gives
   100 for Roof, Roof is closed, and she moves it to general money. Her check bounces, so the treasurer
   sends `{"amount": 0}` to the gift that she recorded. That gets 200 and shows 0, but the moved 100
   stays, and then pays for an expense. Likewise, if 40 was spent and 60 moved, correcting the gift
   from 100 to 90 leaves Ann with 150 given. The treasurer isn't told of a move, and the reply doesn't
   mention the other part. Should such a correction be refused, warn, or cover all of the parts?
2. **A bill that reserved money pays for can't be refiled, and the way round can fail halfway.** This
   is NOTES.md's open question. Ann gives 100 for Roof and Bob 50 of general money, and a boiler of 120
   is posted under Roof. Refiling it under Heating gets 409 `reserved_money`, which says to cancel it
   first. Canceling and refiling work, but raising it to 120 gets 409 `not_enough_money`. So a real
   bill stands at 0, and its givers have been told that it's canceled. Should it be refused at the start?
3. **After that, a giver's feed says that their reserved gift paid for another purpose.** Ann's first
   update now reads "Heating", with 100 from her gift for Roof, and the next takes it back. The ticket
   asks for the new name in every update. Should that hold for money that never paid under it?
4. **A reserved gift can be moved without its real giver's say.** Roof is closed with Ann's 100 unspent.
   A treasurer removes its giver, moves it to Heating, and names Ann again. Ann gets no update. And if
   Bob's gift for Roof was recorded as Ann's, she can move it to general money, where it pays for oil.
   Once the giver is put right, Bob is only told that he paid for Heating. Should a giver be told of
   a move that they didn't make?
5. **Whoever is given a gift after its purpose is closed isn't told.** Ann's unspent 100 for a closed
   Roof is corrected to Bob's. His feed stays empty, so he may never learn that it's his to move.

These are older rules in NOTES.md, and they still hold:
- A purpose with one gift of 250 shows that amount to every parishioner, though not whose it is.
- A bounced general check of 100 that paid for Heating gets 409, though Roof has 100 reserved that
  could free the general money which paid its own bill.
- Roof's leader can spend all of the general money, with nobody's approval.
- A treasurer can invite a giver again, use the code, and so sign in as them.
