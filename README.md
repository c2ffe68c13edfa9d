# Care Funding Asset Test

Estimates whether a parent qualifies for help with care costs, and when that would change. You enter
the local rules and the family's facts. For home care and for residential care, it says which assets
count, which funding band he's in, the months in which the band changes, and which facts still need
documents. It does the same for a planned move from one to the other. It's an estimate from what you
enter: it comes with no real place's rules, and it assumes that prices, income and limits stay as they
are.

## Running it

    stet build
    tmp/main examples/rules.json examples/family.json
    tmp/main examples/rules.json examples/family.json --through 2029-12 --monthly
    tmp/main examples/rules.json examples/family.json --latest-gifts 2

The first report is in [examples/report.txt](examples/report.txt), and its summary includes:

    In residential care: self-funded in 2027-01.
      Help starts in 2027-08.
      Help STOPS in 2028-09.
      Help starts in 2030-07.

If help starts or stops more than four times, the summary counts the rest, and then gives the longest stop.

The forecast runs for 20 years, or `--through` a month that you choose. `--monthly` lists every month,
with the part of its costs that he can't pay (`Shortfall`) and his debt at its end (`Owed`).
The exit code is 1 if a file can't be used, 2 for a wrong command line, and 3 if output was lost.

`--latest-gifts N` shortens the GIFTS table to the N latest gifts, where N is from 1 to 9999. A line
under the table sums up the rest, and nothing else in the report changes:

    And 1 earlier gift, worth 15,000.00 in all.

A gift inside the review period is always listed, so the table has more than N rows if more than N
gifts are inside it.

## What to enter

Start from copies of the two files in examples/. Amounts have up to two decimal places, and rates are
monthly (multiply a weekly one by 52/12). A `?` marks what may be left out. Unknown names are refused.

**The rules** have a `name`, and:

| Field | Meaning |
|-|-|
| `gifts` | `review_months`, `small_gift_limit`? (a gift of up to this doesn't count) and `excused_recipients`? (relations whose gifts don't count) |
| `equal_shares_unless_documented`? | Kinds of asset that are divided equally until their ownership is documented |
| `home_care`, `residential_care` | Each has a `means_test` and a list of `exemptions` |
| `means_test` | `lower_limit` and `upper_limit` on capital, the `income_allowance` that he keeps, `tariff`? (he pays `monthly` `for_each` step of capital, or part of one, above the lower limit), `income_limit`? and `ignored_income`? (kinds of income) |
| An exemption | A `name` and the `kind` of asset that it covers. It lasts while all of its conditions hold: `after_care_starts`? and `after_acquiring`?, such as `{"weeks": 12}` or `{"months": 6}`, and for the home, `lived_in_by`? |
| `lived_in_by` | `relations`, `min_age`?, `under_age`?, `disabled`? and `carer`?, all of which one resident has to meet. For "60 or over, or under 18", write two exemptions |

**The family** has the `parent`'s name, the forecast's `first_month`, a `planned_move`? (see below), and:

| Field | Each has |
|-|-|
| `assets` | `name`, `kind`, `value` (of the whole asset, less any loan secured on it), `acquired`? and `joint`? |
| `joint` | `his_parts`, and `co_owners` with a `name` and `parts` each. With 1, 1 and 1, he owns a third. Two co-owners of one asset can't have the same name |
| `gifts` | `to`, `relation`, `date` and `value` |
| `income` | `name`, `kind` and `monthly` |
| `household` | `name`, `relation`, `born`, `disabled`?, `carer`? and `moves_out`?, for each other person who lives in his home |
| `home_care`, `residential_care` | `monthly_fees`, `monthly_living_costs`, and `started`? if he's in that care already |

Add `"documented": true` to any of these once you have its papers. For a gift that the rules excuse for
its relation, that covers both the transfer and the relation.

A resident's `moves_out` can't be before their `born`, and `born` can't be more than 120 years before the
first month's first day. A mistyped date that's still possible can't be noticed, so check each one.

- Kinds of asset: savings, investments, compensation, pension_fund, life_insurance, funeral_plan,
  vehicle, belongings, business, other_property, other, home.
- Kinds of income: pension, earnings, rent, benefit, disability_benefit, other.
- Relations: partner, child, grandchild, sibling, other_relative, charity, unrelated.

## The bands

His capital is his share of each counted asset, plus any income he has saved and the gifts that count.

| Band | When | He pays |
|-|-|-|
| maximum help | Capital is at or below the lower limit | His income above the allowance |
| partial help | Capital is above that, and at or below the upper limit | That, and the tariff |
| self-funded | Capital or income is over its limit, or what he'd pay covers the fees | All the fees |

## A planned move

To forecast home care first and residential care later, add his first day in residential care to the
family's file:

    "first_month": "2027-01",
    "planned_move": "2029-03-15",

It has to be after the first month's first day, and not before home care's `started`, and residential
care can't have `started`. It may be after the last month. The other two forecasts stay as they are,
and the report gains a third, headed `WITH THE MOVE ON 2029-03-15`. For the example family, its summary
begins:

    With the move on 2029-03-15: self-funded in 2027-01.
      Help starts in 2028-05.
      Help STOPS in 2029-07.
      Help starts in 2031-07.

What's left of each asset, his saved income and his debt carry over. Home care's exemptions end at the
move. Residential care's begin no earlier, and their `after_care_starts` periods run from its date.
Gifts, ages and `after_acquiring` periods keep their dates.

A month isn't divided. It takes its means test, exemptions, fees and living costs from the setting that
he's in on its first day. So a move later in a month is first charged in the next, and the forecast
leaves out what the days in between would really cost.

## Shares that are taken as equal

The rules may divide an asset equally until its ownership is documented, and the forecasts then use the
equal share. After them, the summary has a line for each asset where papers would change his share, in
the ASSETS table's order:

    His share of Joint account is taken as 6,000.00 until documented. With papers it's 3,000.00, so help may come sooner, and the rest isn't his to spend.

To see the forecasts with that share, add `"documented": true` to the asset's `joint`.

## When he can't pay

What he can't pay, he owes, and he pays it as soon as he has spare income or an asset that counts. That
forecast's summary then ends with when he falls behind, the most that he owes, and either the month of
his last repayment or what he still owes:

    He falls behind in 2027-03, and owes as much as 58,600.00 (in 2028-08).
    He has paid it all by the end of 2028-09.

If the family pays those costs and wants nothing back, help may start later than forecast.

## Selling or borrowing

The report says when he'd have to sell or borrow against an asset. The entries can't tell which he'd
do, so the forecast assumes that he borrows, and what's left of his share can become exempt again. If
it was really sold, what's left still counts, and help may come later or be less than forecast. The
report warns, under each forecast's table, of the first month in which an asset's exemption rests on that
assumption. That forecast's summary gives the first such month in which he gets help, if there is one:

    From 2036-03, his help assumes that he borrowed against Family home. If it was sold, help may come later or be less.

## As a library

Only src/main.stet reads or prints anything. Another Stet program adds this folder with
`stet add DIR care/care_funding`. Its `estimate` takes a `Rules`, a `Family` and the last month, and
returns plain data, in which each month has its `funding`, its `shortfall` and what's `owed` at its end.
care_funding.stet lists the types, and passes each call on to `estimate.of` in src/.

```stet
import time { YearMonth }
import care/care_funding { Family, Rules }

fn first_month_of_help(rules: Rules, family: Family, through: YearMonth) -> YearMonth? {
  months = care_funding.estimate(rules, family, through).residential_care.months
  months.first_where(row => row.funding.help > 0)?.month
}
```

`estimate` leaves out any `planned_move`, so that its callers have no new failure to handle.
`estimate_with_move` takes the same arguments, and also fails with a `BadMove`. If the family plans a
move, its answer has the third forecast in `with_move`. There `setting_in(row.month)` gives each month's
setting, and `arrival` is his first month in residential care, with what else changes in it.

## What's proved, and what's tested

The proofs are about the estimate itself, for any rules and family. Reading the files and printing the
report are only tested. The claims are on `estimate.of`, and src/promises.stet has most of their wording.

**The entries**
- It always refuses the faults that NOTES.md lists, and otherwise gives an estimate. Whether two
  spellings are the same name is only tested.

**Assets and gifts**
- Every asset is there once. Its shares add up to its value exactly, and each owner's is within a cent
  of the fraction that the rules accept.
- An asset is exempt on just the days when some rule's conditions hold, with weeks, months and ages
  counted by the calendar. If care started or he acquired the asset partway through the first month, a
  period that runs from that date also covers the month's earlier days.
- An asset is called counted only if no rule exempts it on the forecast's first day, and exempt only if
  that never ends. Otherwise it's temporarily exempt, with the first day that it counts.
- Every gift is listed, with whether it counts, a true reason if it doesn't, and the month in which it
  leaves the review period.

**Help**
- Each forecast has every month from the first through the last.
- A month's capital is his saved income, what's left of his share of each asset that isn't exempt on its
  first day, and the gifts that count in it. Nothing is taken off for a debt.
- The band and the help follow the means test, and a reason for no help is true. So he gets no help in
  a month that starts with more than the upper limit left of his share of a counted asset, even if that
  asset was exempt before.
- His payment and the help add up to the fees, and a band with help always has some.
- With the same rules, income and fees, less capital never means less help in a month.
- The changes of band are exactly the months whose band differs from the one before, each once and in
  order.

**His money**
- Each forecast starts with his shares, nothing more and no debt.
- In each month, including the last, what he has less what he owes changes by exactly his income less
  his costs.
- Nothing is spent that's exempt on the month's first day. Saved income goes first, then savings,
  investments and compensation, then other assets, and last the home. What's left of an asset keeps its
  exemptions, as if he had borrowed against it and not sold it.
- He never ends a month owing money while he has saved income, or anything else that counted on its
  first day.
- A month's shortfall is exactly the part of its own costs that his income and counted assets don't
  cover, and its `owed` is the debt at its end.

**Documents**
- The facts that need documents are exactly the undocumented ones among these: each asset's value, who
  owns a joint asset, an acquired date that a rule uses, gifts in the review period, income, fees, and
  the start of care that has started. They also include what a rule asks of a resident, if it exempts
  the home on that person's account, now or later, in any of the forecasts.

**A planned move**
- There's a third forecast just when a move is planned. All of the above holds of it, so the move
  neither gives nor takes a cent.
- Each month that starts before the move has the same figures, band and exempt assets as in the home
  care forecast, and leaves him with the same money and debt.
- Every other month is judged by residential care's rules and fees. Its exemptions cover no day before
  the move, and their `after_care_starts` periods run from the move.
- Each month's setting and his first month in residential care are given correctly.

**`--latest-gifts N`** (src/shortlist.stet)
- The N latest gifts and all that are inside the review period are chosen, and no others, in the order
  entered. Each gift is either chosen or left out, and never both.

**The longest stop** (src/forecast_report.stet)
- If help ever stops, the stop that's chosen is a real one, none in the forecast is longer, and it's the
  earliest of any that tie. That the summary prints it is only tested.

These are only tested:

| What | How |
|-|-|
| Who gets an odd cent, the order of spending within a group, the causes of a change of band and those at the move, and the rule, resident and dates that are given for each exemption | Against a slow model on generated families (src/model.tests), which also checks the shares, classifications, months and changes a second way |
| That a move leaves the other two forecasts exactly as they were | On generated families (src/moves.tests), and against examples/report.txt |
| That the printed report says what the estimate does, including its lines on debt and its warnings | By reading it back on generated families (src/printed.tests), and against examples/report.txt |
| That the summary says when papers would change his share, and when help rests on borrowing, and that proof is asked for a relation that excuses a gift | On generated families (src/printed.tests), which are also forecast again with the papers and without the relation, and by examples |
| That the shortened GIFTS table prints the chosen gifts, that its line gives the number and total of the rest, and that nothing else in the report changes | On generated families (src/printed.tests), and by examples |
| Reading the files, the message for a refusal, exit codes, and that care_funding.stet passes its calls on, with or without the move | By examples |

Overflow, indexes and a few internal assumptions are checked at run time. A failure there would stop
the program with no estimate, and the proofs don't rule that out. No test has made one fail.
