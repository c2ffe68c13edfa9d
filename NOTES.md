# Notes

## Rules that must always hold
1. Only Dad's share of a joint asset counts, and all the shares add up to its value, to the cent.
2. An asset is called exempt only if it stays exempt. If its exemption ends, we're told the month.
3. A gift inside the review period is always shown, even if it doesn't count, and even with `--latest-gifts`.
4. When an exemption ends, the forecast counts the asset again, even if that takes his help away.
5. We're never told that he gets help while what counts is over the limit, or refused help that the rules give.
6. The forecast neither loses nor invents money: each month, what he has less what he owes changes by exactly his income less his costs. It never spends an asset while it's exempt, even on a debt.
7. Every change of band is shown, in the month that it happens.
8. He never ends a month owing money while he has something left that counted on its first day.
9. With a planned move, every month before it is exactly as in the home care forecast, and every month from it is judged by residential care's rules. The move itself neither gives nor takes a cent, and rules 1 to 8 hold across it.
10. A planned move changes neither of the other two forecasts.
11. Each gift is either in the GIFTS table or in the number and total of the line under it, and never in both.
12. `--latest-gifts` changes nothing outside the GIFTS section.
13. The summary always says when papers would change his share of an asset, even by a cent.
14. If help ever stops, the summary gives the month in which its longest stop begins.
15. The summary always says when he gets help while an asset is exempt only because he's taken to have borrowed.

## Other rules
- Each setting is forecast by itself, as if he were in it from the first month on. A planned move adds a third forecast, in which he's in home care before its date and in residential care from it.
- Each month is judged on its first day, and its band holds until the next first day, even if an exemption ends in between. A gap between two exemptions that includes no first day is in the asset's status, but changes no band.
- The values that are entered are taken as those of the first month's first day, with every listed gift already gone from them.
- Capital that's exactly at a limit isn't above it.
- If he passes the asset test but his own contribution covers the fees, he's self-funded, with that reason.
- A gift counts in full, as if he still had it, until it leaves the review period, unless the rules excuse it.
- Small gifts don't add up. Each is held against the limit by itself, and they're all shown.
- The review period reaches back from the month's first day, and includes the day that it reaches.
- An odd cent of a joint asset goes to the owner who lost most by rounding, and in a tie to him.
- In a setting's own forecast, care that hasn't started is taken to start on the first month's first day.
- If care started or an asset was acquired later in the first month, he's taken to have been in that care, or to have had the asset, from the first day. So a period that runs from that date covers the days before it too. A baby born later in the month exempts the home only from its birth.
- A period of months ends on the same day of a later month, or on that month's last day if it's too short, and the asset counts from that day. Likewise, someone born on 29 February has their birthday on the 28th in other years.
- An exemption covers the whole of every asset of its kind. To exempt only a part, or one car of two, enter the rest as another kind.
- Exemptions that meet or overlap count as one. One that starts later, as when a relative turns 60, is forecast too.
- Costs are paid from income, then saved income, then savings, investments and compensation, then other assets, and last the home. Within each group they go in the order listed. Only his own share is spent.
- What he can't pay, he owes, without interest. He starts owing nothing. Each month he pays that month's costs, and then as much of the debt as he can, from the same sources in the same order. A month's shortfall is only the unpaid part of its own costs.
- The means test doesn't subtract the debt, which lowers his capital only once it's paid.
- Spare income is saved once he owes nothing, and always counts. Income that the means test ignores is still his to spend.
- What's left of an asset that he has drawn on can become exempt again, as if he had borrowed against it. Directly after its "sell or borrow" line, the report warns of the first later month that begins with it exempt and some of his share left.
- The summary's lines on borrowing are in the ASSETS table's order, after "When the forecast ends in…" and before any on debt.
- A resident's papers are asked for only if an exemption rests on them, now or later, in any of the forecasts. The planned date needs none. A gift's are asked for whenever it's in the review period.
- If the rules excuse a gift for its relation, its line also asks for proof of the relation, even if the gift would be too small to count anyway. In the library that's still one fact, and the gift's treatment is `excused_recipient`.
- `--latest-gifts N` lists the N latest gifts by date, and any other that's inside the first month's review period. Of two with the same date, the one entered later is the later. The rows stay in the order entered, and the columns fit the rows that are listed.
- In the `--monthly` tables, every amount is aligned on the right.
- The summary gives the first four months in which help starts or stops, and counts the rest. Each forecast's table has them all.
- That table gives the reason beside each self-funded row, and has a new row when only the reason changes.
- The longest stop gets its own line only after such a count. A stop is a whole run of months without help that follows a month with help. Only its months inside the forecast count, and in a tie the earliest is given.
- Rules aren't read if a `lived_in_by` could match nobody: it has no relations, or no age fits it.
- These are refused: a forecast that ends before its first month; a second home; a co-owner with the parent's name; two co-owners of one asset with the same name; a gift, birth, acquisition or start of care after the first month; a birth more than 120 years before the first month's first day; a `moves_out` before that resident's birth; a missing `acquired` date that a rule needs; and amounts that could add up to more than about 92 thousand trillion. That covers what he could owe, which is taken as every month's full fees and living costs, less his income.
- Two names are the same if they differ only in case, in spaces at either end, or in how an accent was typed. One person may co-own several assets.
- A planned move is refused if it's on or before the first month's first day, if it's before home care started, or if residential care has started. It may be on the day that home care started, or after the last month.
- At the move, home care's exemptions end if they haven't already. Residential care's begin no earlier, and their `after_care_starts` periods run from its date. Gifts, ages and `after_acquiring` periods keep their dates.
- With the move, an asset's status follows the setting that he's in on each day, even beyond the last month. Beside it are home care's exemptions and then residential care's, each with its days in that forecast, and none that covers no day.
- That forecast's table has a row for his first month in residential care, even if the band stays. Its Why gives the move, the assets with something left that start to count, those that stop, the counted gifts that drop out and any reason for no help, and nothing else.
- A program that uses the library needs no change for the move. So `estimate` leaves a planned move out, and `estimate_with_move` forecasts or refuses it.
