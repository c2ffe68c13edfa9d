# Notes

## Rules that must always hold
1. Only Dad's share of a joint asset counts, and all the shares add up to its value, to the cent.
2. An asset is called exempt only if it stays exempt. If its exemption ends, we're told the month.
3. A gift inside the review period is always shown, even if it doesn't count. With `--latest-gifts`, each other gift is either in the GIFTS table or in the number and total under it, never in both, and nothing outside that section changes.
4. When an exemption ends, the forecast counts the asset again, even if that takes his help away.
5. We're never told that he gets help while what counts is over the limit, or refused help that the rules give.
6. The forecast neither loses nor invents money: each month, what he has less what he owes changes by exactly his income less his costs. It never spends an asset while it's exempt, even on a debt, and he never ends a month owing money while he has something left that counted on its first day.
7. Every change of band is shown, in the month that it happens.
8. With a planned move, every month before it is exactly as in the home care forecast, and every month from it is judged by residential care's rules. The move neither gives nor takes a cent, changes neither of the other two forecasts, and keeps rules 1 to 7.
9. The summary always says when papers would change his share of an asset, even by a cent.
10. If help ever stops, the summary gives the month in which its longest stop begins.
11. The summary always says when he gets help while an asset is exempt only because he's taken to have borrowed.

## Other rules
These are the ones that neither SPEC.md nor README.md gives.

### What's refused
- Rules aren't read if a `lived_in_by` could match nobody: it has no relations, or no age fits it.
- A family's entries are refused for: a resident's dates or a planned move that README.md rules out; a forecast that ends before its first month; a second home; a co-owner with the parent's name, or with that of another co-owner of the asset; a gift, birth, acquisition or start of care after the first month; a missing `acquired` date that a rule needs; and amounts that could add up to more than about 92 thousand trillion. That covers what he could owe, which is taken as every month's full fees and living costs, less his income.
- Two names are the same if they differ only in case, in spaces at either end, or in how an accent was typed. One person may co-own several assets.

### Shares, gifts and exemptions
- An odd cent of a joint asset goes to the owner who lost most by rounding, and in a tie to him.
- A gift that counts does so in full, as if he still had it, until it leaves the review period. That reaches back from the month's first day, and includes the day that it reaches.
- Each setting's own forecast has him in it from the first month's first day, which is when care that hasn't started is taken to start.
- If care started or an asset was acquired later in the first month, he's taken to have been in that care, or to have had the asset, from the first day. But a baby born later in the month exempts the home only from its birth.
- A period of months ends on the same day of a later month, or on that month's last day if it's too short, and the asset counts from that day. Likewise, someone born on 29 February has their birthday on the 28th in other years.
- Exemptions that meet or overlap count as one. One that starts later, as when a relative turns 60, is forecast too. A gap between two that includes no month's first day is in the asset's status, but changes no band.

### His money
- Each month he pays that month's costs, and then as much of any debt as he can. Both come from income, then saved income, then savings, investments and compensation, then other assets, and last the home. Within each group they go in the order listed, and only his own share is spent. A debt bears no interest.
- Spare income is saved once he owes nothing. Income that the means test ignores is still his to spend.

### The report
- The summary's lines on borrowing and on shares are in the ASSETS table's order. Those on borrowing come after "When the forecast ends in…" and before any on debt, and those on shares come after all the forecasts.
- The longest stop gets its own line only after a count of the turns left out. A stop is a whole run of months without help that follows a month with help. Only its months inside the forecast count, and in a tie the earliest is given.
- `--latest-gifts` goes by date, and by the first month's review period. Of two gifts with the same date, the one entered later is the later. The rows stay in the order entered, and the columns fit the rows that are listed.
- A forecast's table gives the reason beside each self-funded row, such as that his own contribution covers the fees, and has a new row when only the reason changes.
- The warning that an asset is exempt only if he borrowed comes directly after its "sell or borrow" line. It gives the first later month that begins with the asset exempt and some of his share left.
- In the `--monthly` tables, every amount is aligned on the right.
- With a move, an asset's status follows the setting that he's in on each day, even beyond the last month. Beside it are home care's exemptions and then residential care's, each with its days in that forecast, and none that covers no day.
- That forecast's table has a row for his first month in residential care, even if the band stays. Its Why gives the move, the assets with something left that start to count, those that stop, the counted gifts that drop out and any reason for no help, and nothing else.
- A resident's papers are asked for if an exemption rests on them in any of the forecasts, including the move's. The planned date needs none.
- If the rules excuse a gift for its relation, its line also asks for proof of the relation, even if the gift would be too small to count anyway. In the library that's still one fact, and the gift's treatment is `excused_recipient`.
