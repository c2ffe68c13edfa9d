// Examples of one forecast's own section of the report.
import ./bands { Tariff }
import ./money { Amount }
import ./samples { plain_rules, saver }
import ./sections { rows_of, sections_for }

// He pays 100 a month for each 1,000 that he has above 10,000, so from 19,000.01 to the upper limit
// of 20,000 he passes the asset test and still gets nothing.
fn home_care_table(savings: Amount, pension: Amount) -> List<Text> {
  var rules = plain_rules()
  rules.home_care.means_test.tariff = Tariff { for_each: 1000, monthly: 100 }
  rules.home_care.means_test.income_allowance = pension
  rows_of(sections_for(saver(savings, pension), rules, "2027-03").home_care.changes)
}

test "the table says why help stops while his capital is under the limit" {
  expect home_care_table(19_000, 1100) == [
    "2027-01 | partial help | 19,000.00 | 0.00 | 900.00 | 100.00",
    "2027-02 | self-funded | 19,200.00 | 0.00 | 1,000.00 | 0.00 | he has saved income; his own contribution covers the fees",
  ]
}

test "the table says why help doesn't start when his capital falls to the limit" {
  expect home_care_table(21_000, 0) == [
    "2027-01 | self-funded | 21,000.00 | 0.00 | 1,000.00 | 0.00 | his capital is over the limit",
    "2027-02 | self-funded | 20,000.00 | 0.00 | 1,000.00 | 0.00 | his own contribution covers the fees",
    "2027-03 | partial help | 19,000.00 | 0.00 | 900.00 | 100.00 | his assets have run down",
  ]
}
