# Notes

## Open questions about the spec
The spec names no country, so these were decided here. Each could move the month in which help starts.

- **Does a gift count, or is it only shown?** It counts in full, as if he still had it, until it leaves the review period. The rules may excuse small gifts, and gifts to some relations. Places that wear a gift down month by month, or set a penalty period, aren't modelled.
- **Is capital exactly at a limit above it?** No. He loses a band only when he has more than its limit.
- **What if he passes the asset test, but his own contribution covers the fees?** He's shown as self-funded, with that reason, so that a band never promises help that comes to nothing.
- **Does he move from home care to residential care?** Not within one forecast. Each setting is forecast as if he were in it from the first month on.

## Rules that must always hold
1. Only Dad's share of a joint asset counts, and all the shares add up to its value, to the cent.
2. An asset is called exempt only if it stays exempt. If its exemption ends, we're told the month.
3. A gift inside the review period is always shown, even if it doesn't count.
4. When an exemption ends, the forecast counts the asset again, even if that takes his help away.
5. We're never told that he gets help while what counts is over the limit, or refused help that the rules give.
6. The forecast neither loses nor invents money, and never spends an asset while it's exempt.
7. Every change of band is shown, in the month that it happens.
