# Care Funding Asset Test

This program helps a family estimate whether a parent qualifies for help with care costs, and when that
would change. You enter the local rules and the family's facts. For home care and for residential care,
it says which of his assets count, which funding band he's in, the months in which the band changes, and
which facts still need documents. It can do the same for a planned move from one to the other.

## Running it

From this folder, build the command and run it on the example's rules and family:

    stet build
    tmp/main examples/rules.json examples/family.json

It prints the report in [examples/report.txt](examples/report.txt), whose summary includes these lines:

    In residential care: self-funded in 2027-01.
      Help starts in 2027-08.
      Help STOPS in 2028-09.
      Help starts in 2030-07.

For your own family, copy the two files and change them as [What to enter](#what-to-enter) describes.

The command has three options, which can be used together:

    tmp/main examples/rules.json examples/family.json --through 2029-12 --monthly --latest-gifts 2

- `--through` sets the forecast's last month. Without it, the forecast runs for 20 years.
- `--monthly` lists every month, with the part of its costs that he can't pay (`Shortfall`) and his debt
  at its end (`Owed`).
- `--latest-gifts N` shortens the GIFTS table to the N latest gifts, where N is from 1 to 9999, and sums
  up the rest in a line under it. A gift inside the review period is always listed, even if that makes
  more than N.

The exit code is 1 if a file can't be used, 2 for a wrong command line, and 3 if output was lost.

## Limits that could mislead you

The answer is only an estimate from what you enter, so read these before you rely on it.

**When you enter the facts**
- The values that you enter are those of the first month's first day, with every listed gift already
  taken off, even one made later in that month. If he had 26,000 on the 1st and gave away 20,000 on the
  20th, enter 6,000, or that money counts twice.
- An asset, gift or income that's listed twice counts twice.
- A point never separates thousands, so `26.000` is read as 26.00. Write `26000`.
- A mistyped date that's still possible can't be noticed, so check each one.

**Your local rules may differ**
- The program comes with no real place's rules. Those in the example are made up.
- Small gifts don't add up. Each is held against the limit by itself, however many there are.
- An exemption has no cap, and covers the whole of every asset of its kind. To exempt only a part, or one
  car of two, enter the rest as another kind.
- The means test doesn't subtract a debt, which lowers his capital only once it's paid.

**What the forecast assumes**
- Prices, income and limits stay as they are. Even rent goes on after the property has been spent.
- Each month is judged, whole, on its first day, so one day's difference in a date can move a whole
  month's help. Likewise, a move later in a month is first charged in the next, and the forecast leaves
  out what the days in between would really cost.
- A share that's taken as equal until documented is counted and spent as if it were his.
- Where he'd have to sell an asset or borrow against it, he's taken to borrow, so what's left of his share
  can become exempt again. If it was really sold, what's left still counts, and help may come later or
  be less.
- He repays whatever he couldn't pay. If the family pays those costs and wants nothing back, help may
  start later than forecast.

**What the summary leaves out**
- The summary says nothing of what lies past the last month, even if help stops a month later. If it
  never reaches a planned move, "With the move" gives home care's figures and doesn't say so.

## What to enter

Start from copies of the two files in examples/. Amounts have up to two decimal places, and rates are
monthly (multiply a weekly one by 52/12). A `?` marks what may be left out. Unknown names are refused.

**The rules** have a `name`, and:

| Field | Meaning |
|-|-|
| `gifts` | `review_months`, `small_gift_limit`? (a gift of up to this doesn't count) and `excused_recipients`? (relations whose gifts don't count) |
| `equal_shares_unless_documented`? | Kinds of asset that are divided equally until their ownership is documented |
| `home_care`, `residential_care` | Each has a `means_test` and a list of `exemptions` |
| `means_test` | `lower_limit` and `upper_limit` on capital, the `income_allowance` that he keeps, `tariff`? (he pays `monthly` `for_each` step of capital, or part of one, above the lower limit), `income_limit`? and `ignored_income`? (kinds of income) |
| An exemption | A `name` and the `kind` of asset that it covers. It lasts while all of its conditions hold: `after_care_starts`? and `after_acquiring`?, such as `{"weeks": 12}` or `{"months": 6}`, and for the home, `lived_in_by`? |
| `lived_in_by` | `relations`, `min_age`?, `under_age`?, `disabled`? and `carer`?, all of which one resident has to meet. For "60 or over, or under 18", write two exemptions |

**The family** has the `parent`'s name, the forecast's `first_month`, a `planned_move`? (see below), and:

| Field | Each has |
|-|-|
| `assets` | `name`, `kind`, `value` (of the whole asset, less any loan secured on it), `acquired`? and `joint`? |
| `joint` | `his_parts`, and `co_owners` with a `name` and `parts` each. With 1, 1 and 1, he owns a third. Two co-owners of one asset can't have the same name |
| `gifts` | `to`, `relation`, `date` and `value` |
| `income` | `name`, `kind` and `monthly` |
| `household` | `name`, `relation`, `born`, `disabled`?, `carer`? and `moves_out`?, for each other person who lives in his home |
| `home_care`, `residential_care` | `monthly_fees`, `monthly_living_costs`, and `started`? if he's in that care already |

Add `"documented": true` to any of these once you have its papers. For a gift that the rules excuse for
its relation, that covers both the transfer and the relation.

A resident's `moves_out` can't be before their `born`, and `born` can't be more than 120 years before the
first month's first day.

- Kinds of asset: savings, investments, compensation, pension_fund, life_insurance, funeral_plan,
  vehicle, belongings, business, other_property, other, home.
- Kinds of income: pension, earnings, rent, benefit, disability_benefit, other.
- Relations: partner, child, grandchild, sibling, other_relative, charity, unrelated.

### A planned move

To forecast home care first and residential care later, add his first day in residential care to the
family's file:

    "first_month": "2027-01",
    "planned_move": "2029-03-15",

It has to be after the first month's first day, and not before home care's `started`, and residential
care can't have `started`. It may be after the last month. The report gains a third forecast, whose
summary for the example family begins:

    With the move on 2029-03-15: self-funded in 2027-01.
      Help starts in 2028-05.
      Help STOPS in 2029-07.
      Help starts in 2031-07.

What's left of each asset, his saved income and his debt carry over. Home care's exemptions end at the
move. Residential care's begin no earlier, and their `after_care_starts` periods run from its date.
Gifts, ages and `after_acquiring` periods keep their dates.

## Reading the report

The report begins with a summary. It then lists his assets and gifts, gives each forecast in a section
of its own, and ends with the facts that need documents.

**His band** depends on his capital, which is his share of each counted asset, plus any income he has
saved and the gifts that count.

| Band | When | He pays |
|-|-|-|
| maximum help | Capital is at or below the lower limit | His income above the allowance |
| partial help | Capital is above that, and at or below the upper limit | That, and the tariff |
| self-funded | Capital or income is over its limit, or what he'd pay covers the fees | All the fees |

**If help starts or stops more than four times,** the summary gives the first four, counts the rest, and
then gives the longest stop. The forecast's own table has them all.

**If papers would change his share** of an asset that the rules divide equally until it's documented, the
summary gives both amounts. To see the forecasts with the other share, add `"documented": true` to the
asset's `joint`.

**If he'd have to sell or borrow** against an asset, a line under the forecast's table says when. Another
gives the first month in which the asset is exempt only if he borrowed. The summary gives the first such
month in which he gets help.

**If he can't pay,** he owes the rest, and pays it as soon as he has spare income or an asset that counts.
That forecast's summary then ends with when he falls behind, the most that he owes, and either the month
of his last repayment or what he still owes.

## What's proved, and what's only tested

These things are proved of the estimate, for any rules and any family:

- **Entries.** It refuses the faults in a family's entries that NOTES.md lists, and no others.
- **Shares.** Every asset is there once. Its shares add up to its value exactly, and each is within a
  cent of the fraction that the rules accept.
- **Exemptions.** An asset is exempt on just the days when some rule's conditions hold, except that a
  period that runs from partway through the first month also covers that month's earlier days. Its
  status, and any day given for it to start counting, are true to that.
- **Gifts.** Every gift is listed, with whether it counts, why not, and when it leaves the review period.
- **Help.** Each month's capital, band and help follow the means test on its first day, so an asset counts
  again once its exemption has ended. A reason for no help is true, his payment and the help add up to
  the fees, and each change of band is listed in its month.
- **Money.** He starts with his shares and no debt. Each month, what he has less what he owes changes by
  exactly his income less his costs. Nothing is spent that's exempt on the month's first day. Of what
  counts on that day, the home is spent last, and he ends the month in debt only if none is left.
- **Documents.** The facts that need them are exactly the undocumented ones among these: assets' values
  and joint ownership, acquired dates that a rule uses, gifts in the review period, income, fees, the
  start of care that has started, and what a rule asks of a resident on whose account it exempts the
  home, now or later.
- **A planned move.** All of the above holds of its forecast too. Each month that starts before the move
  has home care's figures, and every other is judged by residential care's rules and fees.

Two of the report's choices are also proved: which gifts `--latest-gifts` keeps, and which stop is the
longest.

These things are only tested:

- Who gets an odd cent, the order of spending among assets of one group, the causes of a change of band
  and those at the move, and the rule, resident and dates given for each exemption are compared with a
  slow model on generated families.
- All that's printed, including the summary, the warnings, the shortened GIFTS table and the request to
  prove a recipient's relation, is read back on generated families and checked by examples.
- Generated families also check that a move leaves the other two forecasts exactly as they were.
- Examples check reading the files, the messages, the exit codes and that the library passes its calls
  on. Whether two spellings are the same name is also only tested.

Overflow, indexes and a few internal assumptions are checked as the program runs. A failure there would
stop it with no estimate, and the proofs don't rule that out. No test has made one fail.

To check all of this, run `stet prove --thorough` and then `stet test --thorough --scripts`. AGENTS.md says
where the code, the claims and the tests are.

## As a library

Another Stet program adds this folder with `stet add DIR care/care_funding`. The library reads and prints
nothing. Its `estimate` takes a `Rules`, a `Family` and the last month, and returns plain data, in which
each month has its `funding`, its `shortfall` and what's `owed` at its end. care_funding.stet lists the
types.

```stet
import time { YearMonth }
import care/care_funding { Family, Rules }

fn first_month_of_help(rules: Rules, family: Family, through: YearMonth) -> YearMonth? {
  months = care_funding.estimate(rules, family, through).residential_care.months
  months.first_where(row => row.funding.help > 0)?.month
}
```

`estimate` leaves out any `planned_move`, and nothing in its answer shows that there was one.
`estimate_with_move` takes the same arguments, and can also fail with a `BadMove`. If the family plans a
move, its answer has the third forecast in `with_move`. There `setting_in(row.month)` gives each month's
setting, and `arrival` is his first month in residential care, with what else changes in it. In the same
way, a family's `check` leaves out the move, which `check_move` checks.

A holding's `grounds` are the periods for which the rules exempt it. Some may be over, and some may cover
no day at all. Given the first month's first day, a ground's `is_live` tells whether it matters, which is
when it covers that day or a later one.
