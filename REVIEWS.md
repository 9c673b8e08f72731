# Reviews

The owner has settled every point in the two reviews below. Points 1 and 3 of the first, and 1, 4 and 8
of the second, have been fixed. The rest stay as the program works, and README.md gives three as limits.

## 2027-01-08, of e8e8581

**I found no bug.** All of this was tried on the built server:
- 15,000 random changes with restarts, against a new model of NOTES.md's rules. Every refusal, feed,
  share, list and total agreed, including for closings, moves, changes of giver and refilings.
- 25,000 keyed requests from 12 callers at once, across six kills. No gift or expense was lost or
  counted twice, the shares added up, and each giver's latest updates matched them.
- Strangers, a dismissed treasurer, someone else's cursor or key, and retries after a restart, a new
  password and 60,000 other writes. Odd amounts, dates, names and news, and misspelled fields.
- 200,000 gifts from one giver, one gift that pays for 60,000 expenses, and 12,000 people. No change
  took over 7 s. An expense of 400,000 gifts got 413 and saved nothing, and then went in two parts.
- Data from the first release, which opens and works. A file that's halved, emptied, missing or
  corrupted stops the server with an error, and so does a second server on the same data.

I couldn't move the built server's clock, so I didn't try a retry after a day, or a clock set back.

### For the owner to decide

Each of these follows the written rules, but could hurt someone. I saw each, and the worst is first.

1. **Correcting a gift that was moved can leave money in the books that was never given.** Ann gives
   100 for Roof, Roof is closed, and she moves it to general money. Her check bounces, so the treasurer
   sends `{"amount": 0}` to the gift that she recorded. That gets 200 and shows 0, but the moved 100
   stays, and then pays for an expense. Likewise, if 40 was spent and 60 moved, correcting the gift
   from 100 to 90 leaves Ann with 150 given. The treasurer isn't told of a move, and the reply doesn't
   mention the other part. Should such a correction be refused, warn, or cover all of the parts?
2. **A bill that reserved money pays for can't be refiled, and the way round can fail halfway.** This
   is NOTES.md's open question. Ann gives 100 for Roof and Bob 50 of general money, and a boiler of 120
   is posted under Roof. Refiling it under Heating gets 409 `reserved_money`, which says to cancel it
   first. Canceling and refiling work, but raising it to 120 gets 409 `not_enough_money`. So a real
   bill stands at 0, and its givers have been told that it's canceled. Should it be refused at the start?
3. **After that, a giver's feed says that their reserved gift paid for another purpose.** Ann's first
   update now reads "Heating", with 100 from her gift for Roof, and the next takes it back. The ticket
   asks for the new name in every update. Should that hold for money that never paid under it?
4. **A reserved gift can be moved without its real giver's say.** Roof is closed with Ann's 100 unspent.
   A treasurer removes its giver, moves it to Heating, and names Ann again. Ann gets no update. And if
   Bob's gift for Roof was recorded as Ann's, she can move it to general money, where it pays for oil.
   Once the giver is put right, Bob is only told that he paid for Heating. Should a giver be told of
   a move that they didn't make?
5. **Whoever is given a gift after its purpose is closed isn't told.** Ann's unspent 100 for a closed
   Roof is corrected to Bob's. His feed stays empty, so he may never learn that it's his to move.

These are older rules in NOTES.md, and they still hold:
- A purpose with one gift of 250 shows that amount to every parishioner, though not whose it is.
- A bounced general check of 100 that paid for Heating gets 409, though Roof has 100 reserved that
  could free the general money which paid its own bill.
- Roof's leader can spend all of the general money, with nobody's approval.
- A treasurer can invite a giver again, use the code, and so sign in as them.

## 2027-01-08, of 5c04412

**I found no bug.** I looked where the review above didn't, all on the built server:
- Its clock, moved forward and back, with and without a restart. A retry counts once for a day, a code
  lasts a week, and a date is accepted from 10:00 UTC the day before. Lists and feeds keep their order.
- Data that four earlier releases wrote, carried forward one release at a time and straight to this
  one, with 800 random writes on each. Lists, feeds, sessions, codes and retries all came through.
- 12,000 random writes from 12 callers at once, with moves, closings, refilings and changes of
  giver. Shares, totals and feeds agreed. Paging while the rows changed skipped and repeated nothing.
- A hang-up, a SIGTERM or a kill as an expense of 40,000 gifts was posted or canceled, and then a
  retry, 48 times. Each counted once. The log had no name, news, amount, password or token of theirs.
- A file that can't grow, low memory, and a data folder that's replaced while in use. Writes got 507
  or 503, and no refusal left the books wrong. A linked folder works.
- 880,000 gifts, with one expense raised in parts to 780,000 of them, then lowered, reworded and its
  purpose closed. A canceled gift's 50,000 expenses went to 100,000 others. No change took over 11 s.
- Replacing a locked-out treasurer, odd ids in paths and bodies, names in several scripts, and
  README.md's example.

### For the owner to decide

I saw each of these, and the worst is first. Those above still stand.

1. **A leader can cancel a closed purpose's bill, and can't undo it.** Ann's 100 for Roof paid for
   slates, and Roof is closed. Its leader sends `{"amount": 0}` and gets 200, but putting it back gets
   409 `purpose_closed`. Ann moves the freed 100 to Heating, so the treasurer's try gets 409
   `not_enough_money`. Once Bob gives general money, he pays for the slates. A leader can do this to
   the treasurer's own expense, whose `posted_by` still names her, and only the log says who did it.
   Should lowering a closed purpose's expense be for the treasurer alone, as raising it is?
2. **Undoing a mistyped correction of a gift doesn't undo its effect.** Ann's 1,000 for Roof paid for a
   bill of 1,000, and Bob has given 1,000 of general money. The treasurer corrects Ann's gift to 100,
   and at once back to 1,000. Bob still pays 900 of the roof, Ann's 900 lies unspent, and oil for 500
   gets 409. Lowering the bill to 100 and raising it again mends that, but nothing says so.
3. **NOTES.md's cure for a wrong purpose can leave a gift counted twice.** Ann's 100 for Roof is
   recorded as general, and pays 60 for Heating. Recording the right gift works, but canceling the wrong
   one gets 409 `not_enough_money`. She has 200 given until other money comes, or the bill is lowered.
4. **Closing a purpose again erases the first closing's news.** Roof is closed with "North side done",
   reopened for more work, and closed with "South side abandoned". Both of Ann's `closed` updates now
   say the latter, and no route has the former. Should each closing keep its own news?
5. **A leader's corrections can fill the memory, since updates are never deleted.** With
   `STET_MEMORY=256M`, and an expense that 10,400 gifts pay for, canceling and restoring it 76 times took
   a minute. The treasurer's correction of it then got 503, until a restart. Small writes still worked.
6. **A person's name is limited to 64 bytes, which nothing says.** That's 32 Cyrillic letters, or 21
   Devanagari characters. "Александра Константиновна Рождественская" gets only 400 `bad_name`.
7. **"Unique, ignoring case" has edges.** "Straße" and "STRASSE" can be two people, though not two
   purposes. "Işık" and "IŞIK" can be two of either. Two Persian purposes can differ by just a joiner,
   though two people can't. I didn't count these, since the pairs can be different names.
8. **A slip in the treasurer's filter isn't refused.** `GET /gifts?giver=` and `?givr=ID` list everyone's
   gifts, which matters if she prints that for one giver. `?giver=ann`, by name, gets an empty list.
9. **A retry's day goes by the machine's clock.** An expense that was posted while that said 1970, and
   retried under its key seconds later, once the clock was put right, was counted twice.
