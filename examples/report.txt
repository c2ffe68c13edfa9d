Care funding estimate for Arthur
Rules: Example County (made up, and not any real place's rules)

SUMMARY
In home care: self-funded in 2027-01.
  Help starts in 2028-05.
  When the forecast ends in 2046-12, he gets partial help.
In residential care: self-funded in 2027-01.
  Help starts in 2027-08.
  Help STOPS in 2028-09.
  Help starts in 2030-07.
  When the forecast ends in 2046-12, he gets maximum help.
  From 2036-03, his help assumes that he borrowed against Family home. If it was sold, help may come later or be less.
His share of Joint account is taken as 6,000.00 until documented. With papers it's 3,000.00, so help may come sooner, and the rest isn't his to spend.
Each month is judged on its first day, so a change may really come during the month before.

ASSETS
Asset               Value  His share  Other shares
Savings         26,000.00  26,000.00  none
Joint account   12,000.00   6,000.00  Cara 6,000.00 (taken as equal until documented)
Injury award     5,000.00   5,000.00  none
Funeral plan     4,000.00   4,000.00  none
Family home    250,000.00  83,333.34  Ann 83,333.33, Ben 83,333.33

GIFTS (reviewed for 60 months before 2027-01)
Date        To       Value  Treatment
2022-10-12  Ben   8,000.00  counted, and drops out in 2027-11
2026-12-25  Eli     200.00  in the review period, but too small to count
2019-06-01  Ann  15,000.00  before the review period

HOME CARE
Asset          Status                                      Exemptions
Savings        counted
Joint account  counted
Injury award   temporarily exempt, counts from 2027-05-20  First year of an award, ends 2027-05-20
Funeral plan   exempt                                      Prepaid funeral
Family home    exempt                                      He lives there

Month    Band          Counted assets  Counted gifts   He pays    Help  Why
2027-01  self-funded        32,000.00       8,000.00  1,400.00    0.00  his capital is over the limit
2028-05  partial help       22,760.00           0.00    661.55  738.45  his assets have run down

RESIDENTIAL CARE
Asset          Status                                      Exemptions
Savings        counted
Joint account  counted
Injury award   temporarily exempt, counts from 2027-05-20  First year of an award, ends 2027-05-20
Funeral plan   exempt                                      Prepaid funeral
Family home    temporarily exempt, counts from 2028-08-14  First 12 weeks, ends 2027-03-26
                                                           Older relative at home (Cara), starts 2036-02-03
                                                           Child at home (Eli), ends 2028-08-14

Month    Band          Counted assets  Counted gifts   He pays      Help  Why
2027-01  self-funded        32,000.00       8,000.00  4,800.00      0.00  his capital is over the limit
2027-08  partial help       12,990.00       8,000.00  1,486.91  3,313.09  his assets have run down
2027-11  maximum help       12,639.27           0.00  1,370.00  3,430.00  the gift to Ben has left the review period; his assets have run down
2028-09  self-funded        95,972.61           0.00  4,800.00      0.00  Family home counts from 2028-08-14; his capital is over the limit
2030-07  partial help       20,512.61           0.00  1,482.58  3,317.42  his assets have run down
2036-03  maximum help            0.00           0.00  1,370.00  3,430.00  Family home has become exempt; his assets have run down
From 2028-12, he'd have to sell or borrow against Family home.
From 2036-03, Family home is exempt only if he borrowed against it. If it was sold, what's left still counts.

FACTS THAT NEED DOCUMENTS
- What Joint account is worth (a statement or a valuation)
- Who owns how much of Joint account (deeds, or who paid in what)
- What Injury award is worth (a statement or a valuation)
- When he acquired Injury award (a letter or a statement)
- What Family home is worth (a statement or a valuation)
- The gift to Ben on 2022-10-12 (a record of the transfer)
- The gift to Eli on 2026-12-25 (a record of the transfer)
- His income from Work pension (an award letter or a payslip)
- That Cara lives in his home, and how they're related
- When Cara was born (a birth certificate or a passport)
- That Eli lives in his home, and how they're related
- When Eli was born (a birth certificate or a passport)
- The fees for residential care (a quote or an invoice)
