# Care Funding Asset Test

Estimates whether a parent qualifies for help with care costs, and when that would change. You enter
the local rules and the family's facts. For home care and for residential care, it says which assets
count, which funding band he's in, the months in which the band changes, and which facts still need
documents. It's an estimate from what you enter: it comes with no real place's rules, and it assumes
that prices, income and limits stay as they are.

## Running it

    stet build
    tmp/main examples/rules.json examples/family.json
    tmp/main examples/rules.json examples/family.json --through 2029-12 --monthly

The first report is in [examples/report.txt](examples/report.txt), and its summary includes:

    In residential care: self-funded in 2027-01.
      Help starts in 2027-08.
      Help STOPS in 2028-09.
      Help starts in 2030-07.

The forecast runs for 20 years, or `--through` a month that you choose. `--monthly` lists every month.
The exit code is 1 if a file can't be used, 2 for a wrong command line, and 3 if output was lost.

## What to enter

Start from copies of the two files in examples/. Amounts have up to two decimal places, and rates are
monthly (multiply a weekly one by 52/12). A `?` marks what may be left out. Unknown names are refused.

**The rules** have a `name`, and:

| Field | Meaning |
|-|-|
| `gifts` | `review_months`, `small_gift_limit`? (a gift of up to this doesn't count) and `excused_recipients`? (relations whose gifts don't count) |
| `equal_shares_unless_documented`? | Kinds of asset that are divided equally until their ownership is documented |
| `home_care`, `residential_care` | Each has a `means_test` and a list of `exemptions` |
| `means_test` | `lower_limit` and `upper_limit` on capital, the `income_allowance` that he keeps, `tariff`? (he pays `monthly` `for_each` step of capital, or part of one, above the lower limit), `income_limit`? and `ignored_income`? (kinds of income) |
| An exemption | A `name` and the `kind` of asset that it covers. It lasts while all of its conditions hold: `after_care_starts`? and `after_acquiring`?, such as `{"weeks": 12}` or `{"months": 6}`, and for the home, `lived_in_by`? |
| `lived_in_by` | `relations`, `min_age`?, `under_age`?, `disabled`? and `carer`?, which one resident has to meet |

**The family** has the `parent`'s name, the forecast's `first_month`, and:

| Field | Each has |
|-|-|
| `assets` | `name`, `kind`, `value` (of the whole asset, less any loan secured on it), `acquired`? and `joint`? |
| `joint` | `his_parts`, and `co_owners` with a `name` and `parts` each. With 1, 1 and 1, he owns a third |
| `gifts` | `to`, `relation`, `date` and `value` |
| `income` | `name`, `kind` and `monthly` |
| `household` | `name`, `relation`, `born`, `disabled`?, `carer`? and `moves_out`?, for each other person who lives in his home |
| `home_care`, `residential_care` | `monthly_fees`, `monthly_living_costs`, and `started`? if he's in that care already |

Add `"documented": true` to any of these once you have its papers.

- Kinds of asset: savings, investments, compensation, pension_fund, life_insurance, funeral_plan,
  vehicle, belongings, business, other_property, other, home.
- Kinds of income: pension, earnings, rent, benefit, disability_benefit, other.
- Relations: partner, child, grandchild, sibling, other_relative, charity, unrelated.

## The bands

His capital is his share of each counted asset, plus any income he has saved and the gifts that count.

| Band | When | He pays |
|-|-|-|
| maximum help | Capital is at or below the lower limit | His income above the allowance |
| partial help | Capital is above that, and at or below the upper limit | That, and the tariff |
| self-funded | Capital or income is over its limit, or what he'd pay covers the fees | All the fees |

## As a library

Only src/main.stet reads or prints anything. The rest starts from `estimate.of`, which takes a `Rules`,
a `Family` and the last month, and returns plain data. From a module in src/:

```stet
import time { YearMonth }
import ./estimate
import ./family { Family }
import ./rules { Rules }

pub fn first_month_of_help(rules: Rules, family: Family, through: YearMonth) -> YearMonth? {
  months = estimate.of(rules, family, through).residential_care.months
  months.first_where(row => row.funding.help > 0)?.month
}
```

## What's proved, and what's tested

Proved, for every input that gets an answer:

- The shares of an asset add up to its value exactly, and his is within a cent of the fraction that the
  rules accept. Each forecast starts with his share of every asset, and nothing more.
- An asset is exempt on just the days when some rule's conditions hold. It's classified as exempt only
  if that never ends, and as temporarily exempt with the first day on which it counts. Finding the date
  of a birthday or of a period's end, and comparing a day with it, is only tested.
- The estimate lists every gift, and calls one too old only if it's before the review period.
- Each month counts what isn't exempt on its first day and the gifts that count in it, and its band and
  help follow the means test. So he gets no help in a month that starts with an asset over the upper
  limit that isn't exempt, even if it was exempt before.
- His payment and the help add up to the fees. A band with help always has some, and less capital never
  means less help.
- From one month to the next, what he has changes by exactly his income less the costs that he paid.
  Nothing exempt is spent, and costs go unpaid only when nothing that counts is left.
- The changes that are found in a forecast are exactly the months whose band differs from the one before.

Only tested: that each setting's rules, start of care, fees, income and gifts reach its forecast, and
that its classifications and changes reach the estimate; the order of spending; the reasons for a
refusal or a change; the facts that need documents; which entries are refused; and the printed report.
Whole forecasts are compared with a slow model on generated families. That the amounts can be added up
without overflow is checked at run time.
