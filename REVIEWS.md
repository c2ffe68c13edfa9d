# Reviews

## 2027-01-07, at 52f05b2

**No bug found.**

### What I tried
- 1,500 random families and rules through the built command, against a separate model written for
  this review. 883 had a move and 636 a debt, with dates at the ends of months and in a leap year.
  The statuses, monthly figures, changes of band, summaries, warnings of a sale and `--latest-gifts`
  tables all agreed. The list of documents and the words under `Why` were only read in examples.
- About 110 odd inputs: amounts, dates and periods in other forms, repeated and misspelled names, files
  that are cut short, doubled, swapped, linked, piped or not in UTF-8, and people's names with accents,
  wide letters or control characters. Each was read as written or refused (but see 10 below).
- Amounts and parts at the largest size allowed, a forecast through 9999-12, 10,000 assets, 4,000
  residents, 100,000 gifts on one date and 100,000 equal owners. No panic, and each took under a second.
- The library from another project, added as README.md says. A longer forecast left the earlier months
  as they were.

### For the owner to decide
None of these breaks a rule in SPEC.md, README.md or NOTES.md, but each could mislead a family. They use
examples/rules.json, and examples/family.json with the change that's given.

1. **The summary can leave out the stop that matters most.** He has no gifts, only the home and savings
   of 23,000, and earnings of 1,100 in place of the work pension. His capital hovers at the limit, so
   residential care's summary gives four short turns in 2027 and then "It starts or stops 94 more
   times." In 2028-09 the home starts to count, and help stops for over two years. That's only one of
   about a hundred rows in the table.
2. **The summary doesn't say that a date depends on borrowing.** With Cara born on 1969-06-03, it says
   that residential help starts again in 2029-07. If the home was sold in 2028-12, that would be 2030-07.
   The warning is only under that forecast's table, and gives no second date.
3. **A move early in a month leaves out nearly a month of residential fees.** With a move on 2027-03-02,
   he pays 1,400.00 for March. With one on 2027-03-01, he pays 4,800.00. The report doesn't say that the
   30 days are missing.
4. **Money that's only presumed to be his is spent as his.** Savings are 1,000, and the joint account is
   60,000 with `his_parts` 0. Until that's documented, the rules count 30,000 as his, and the report says
   so. But the forecast also pays his fees from that 30,000, which the family says is Cara's. So it shows
   home care help from 2028-04, and no debt.
5. **Small gifts never add up.** With savings of 5,000, and 200 gifts of 250 to Ben on 2026-12-01 as the
   only gifts, he gets maximum help at once. With one gift of 50,000, he gets none until 2032-01. Rules
   that limit a year's total can't be entered.
6. **An exemption has no cap.** A second funeral plan worth 500,000 is exempt, and changes nothing.
7. **A debt isn't subtracted from his capital.** His only asset is a third of a home worth 180,000, he has
   no gifts, and residential living costs are 3,000. In 2028-09 he has 60,000 and owes 57,400, and gets
   no help in that month.
8. **Rent outlasts the property.** With a flat worth 60,000 and rent of 600, he still gets the rent in
   residential care after the whole flat has been spent.
9. **The library's `estimate` ignores a planned move,** and nothing in its answer shows that there was
   one. A caller has to know to use `estimate_with_move`.
10. **A point that's meant to separate thousands isn't noticed.** Savings of `26.000` are read as 26.00, as
    JSON has it, and he gets maximum help at once. Only the ASSETS table shows the slip. `26000.004` and
    `"26,000"` are refused.

NOTES.md already asks whether `--latest-gifts N` may list more than N gifts.

## 2027-01-07, a second review, at 7cf2f4b

**No bug found.** The code is the same as above, so I looked where that review didn't.

### What I tried
- The list of documents, the words under `Why`, and each exemption's rule, resident and dates. 3,000 random
  families and rules went through the built command, against a new model that judges one day at a time.
  1,941 had a move. All 18,487 forecast rows and 20,739 requests for documents agreed.
- Every field of both example files left out, or given a null, an empty value, a wrong type or a number
  out of range, in 3,116 runs. None that's required could be left out, and nothing invalid was accepted.
- 8,000 runs that mixed the years 0000 and 9999 with extreme periods, ages, parts, tariffs and amounts.
  3,372 gave a report, the rest were refused with a reason, and none panicked. I didn't check their figures.
- 18 odd command lines, and generated rules and families saved as JSON by a caller and read back.
- Large families and long forecasts together. 1,000 assets and 5,000 gifts over 100 years took 0.2 s and
  141 MB. 200 assets through 9999-12 took 4 s and 2.7 GB, which no real family would ask for.

### For the owner to decide
As above, none of these breaks a stated rule, and each uses the example files with the change that's given.

11. **The summary can promise help that goes once the papers are found.** He has no gifts, and his only
    asset is an undocumented account of 40,000, with 97 parts his and 1 for each of three children. It's
    taken as equal, so the summary says "maximum help in 2027-01". With the papers that the report asks
    for, home care help starts in 2028-07. ASSETS notes the presumption, but nothing says that help rests on it.
12. **A gift in the first month is easily counted twice.** The only gift is 20,000 to Ben on 2027-01-20,
    and savings are entered as the 26,000 that he had on the 1st. Both count, and home care help starts in
    2030-03. With 6,000 entered, it's 2028-05. NOTES.md says to take the gift off, but README.md doesn't.
13. **One day can move a whole month's help.** He has only the home, no gifts, and only Cara at home. If she
    was born on 1967-04-01, residential help never stops, though the home counts for six days. If on
    1967-04-02, it counts for seven, he loses all of April's 3,430.00, and he's told to sell or borrow against it.
14. **An impossible date for a resident is accepted.** If Eli, born in 2010, has `moves_out` 2003-09-01, his
    exemption vanishes without a word, and residential help starts in 2029-06, not 2027-08. If Cara was
    born on 1876-02-03, the home is exempt, and the stop in 2028-09 goes. The report shows neither date.
15. **The summary doesn't warn of what lies past the last month.** With `--through 2028-08`, it ends on
    maximum help in residential care, a month before help stops. With a move mistyped as 2092-03-15, "With
    the move" gives home care's figures, and doesn't say that the move was never reached.
16. **Two facts that decide the answer need no papers.** For a gift of 100,000 on 2026-10-12 that's excused
    as a partner's, only "a record of the transfer" is asked for, and no proof of the relation. Giving Eli a
    `moves_out` of 2028-01-15 ends his exemption early, and leaves the list as it was.
17. **`Why` doesn't say which gift dropped out.** Add gifts of 300 to Ben on 2022-10-20 and 2025-10-12. The
    row for 2027-11 says "the gift to Ben has left the review period" twice, while a gift to Ben still counts.
18. **A count of months reads like a delay.** With no assets, and Ben's gift at 50,000, the report says "In
    10 months, his income and counted assets don't cover his costs." He's short at once, as it goes on to say.
19. **The library returns exemptions that cover no day.** With a move on 2029-03-15, the home's `grounds`
    include "Child at home" for Cara, from 2029-03-15 until 1994-02-03. The report leaves those out, and a
    caller has to know to do so with `is_live`.
