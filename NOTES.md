# Notes

## Open questions

- **Should a correction reopen other expenses?** It doesn't. If lowering an expense frees an old or
  a reserved gift, that money goes to the next expense, and those already posted keep their shares.
  The other reading would redo every later expense, and write to many givers about one typing slip.
- **How much may the totals give away?** They're exact and up to date. So someone who watches them
  can work out the size of a single gift, though never whose it is. To prevent that, they'd have to
  be rounded or delayed.

## Rules that must always hold

1. The shares of an expense add up to it, to the cent.
2. No cent of my gift is spent twice.
3. What I reserved for a purpose is spent on nothing else.
4. Reserved money is spent before general money, and older gifts before newer ones.
5. Whenever my share of an expense changes, I'm told.
6. No other giver sees my name or my amounts.
7. Only the treasurer records gifts, and only the treasurer or a purpose's leaders spend on it.
