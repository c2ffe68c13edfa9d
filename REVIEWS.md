# Reviews

## 2027-01-07, at 52f05b2

**No bug found.**

### What I tried
- 1,500 random families and rules through the built command, against a separate model written for
  this review. 883 had a move and 636 a debt, with dates at the ends of months and in a leap year.
  The statuses, monthly figures, changes of band, summaries, warnings of a sale and `--latest-gifts`
  tables all agreed. The list of documents and the words under `Why` were only read in examples.
- About 110 odd inputs: amounts, dates and periods in other forms, repeated and misspelled names, files
  that are cut short, doubled, swapped, linked, piped or not in UTF-8, and people's names with accents,
  wide letters or control characters. Each was read as written or refused (but see 10 below).
- Amounts and parts at the largest size allowed, a forecast through 9999-12, 10,000 assets, 4,000
  residents, 100,000 gifts on one date and 100,000 equal owners. No panic, and each took under a second.
- The library from another project, added as README.md says. A longer forecast left the earlier months
  as they were.

### For the owner to decide
None of these breaks a rule in SPEC.md, README.md or NOTES.md, but each could mislead a family. They use
examples/rules.json, and examples/family.json with the change that's given.

1. **The summary can leave out the stop that matters most.** He has no gifts, only the home and savings
   of 23,000, and earnings of 1,100 in place of the work pension. His capital hovers at the limit, so
   residential care's summary gives four short turns in 2027 and then "It starts or stops 94 more
   times." In 2028-09 the home starts to count, and help stops for over two years. That's only one of
   about a hundred rows in the table.
2. **The summary doesn't say that a date depends on borrowing.** With Cara born on 1969-06-03, it says
   that residential help starts again in 2029-07. If the home was sold in 2028-12, that would be 2030-07.
   The warning is only under that forecast's table, and gives no second date.
3. **A move early in a month leaves out nearly a month of residential fees.** With a move on 2027-03-02,
   he pays 1,400.00 for March. With one on 2027-03-01, he pays 4,800.00. The report doesn't say that the
   30 days are missing.
4. **Money that's only presumed to be his is spent as his.** Savings are 1,000, and the joint account is
   60,000 with `his_parts` 0. Until that's documented, the rules count 30,000 as his, and the report says
   so. But the forecast also pays his fees from that 30,000, which the family says is Cara's. So it shows
   home care help from 2028-04, and no debt.
5. **Small gifts never add up.** With savings of 5,000, and 200 gifts of 250 to Ben on 2026-12-01 as the
   only gifts, he gets maximum help at once. With one gift of 50,000, he gets none until 2032-01. Rules
   that limit a year's total can't be entered.
6. **An exemption has no cap.** A second funeral plan worth 500,000 is exempt, and changes nothing.
7. **A debt isn't subtracted from his capital.** His only asset is a third of a home worth 180,000, he has
   no gifts, and residential living costs are 3,000. In 2028-09 he has 60,000 and owes 57,400, and gets
   no help in that month.
8. **Rent outlasts the property.** With a flat worth 60,000 and rent of 600, he still gets the rent in
   residential care after the whole flat has been spent.
9. **The library's `estimate` ignores a planned move,** and nothing in its answer shows that there was
   one. A caller has to know to use `estimate_with_move`.
10. **A point that's meant to separate thousands isn't noticed.** Savings of `26.000` are read as 26.00, as
    JSON has it, and he gets maximum help at once. Only the ASSETS table shows the slip. `26000.004` and
    `"26,000"` are refused.

NOTES.md already asks whether `--latest-gifts N` may list more than N gifts.
