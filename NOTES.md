# Notes

## Open questions
The brief leaves these open. Each is followed by what the app does today.

1. **Is a day charged if one hold waits on the trader while another waits on an office?** No. If
   any part of a day was spent waiting on either office, the whole day is free of charge.
2. **Whose delay is a day with no open hold?** Until both countries have held or cleared the goods,
   they're waiting for an office to look at them, so it isn't charged. Once both are done, leaving
   them in the shed is the trader's delay, and is charged from the next day.
3. **May goods leave if a country has never looked at them?** Yes, since no hold is in the way. The
   keeper is first told which country that is.
4. **Does waiting on an office use up the free period?** Yes. The free period is a number of
   calendar days, and the day of arrival is the first.
5. **Are weekends and holidays charged?** Like any other day. If an office was shut, its officer
   can date her office's wait back to cover them.
6. **Does a trader's "I've done this" stop the bill?** Not by itself. If the officer then takes the
   hold over or lifts it, the wait is her office's from the day of the answer. If she asks again,
   those days stay the trader's.
7. **What if the server's clock is set back past midnight?** The app follows it, so a hold that's
   lifted meanwhile is dated early, and the office's later days can then be charged. Refusing every
   change would trap goods after a fast clock was put right. Only a trader's answer is refused, until
   the day on which they were asked.
8. **May a trader who is given a role at the post handle their own goods?** Yes. The goods stay on
   their account, and the history names them.

## Rules that always hold

### Holds
- Goods leave only when every hold is lifted.
- An officer can place, change and lift only her own country's holds, and nobody else can.
- A hold is never removed or renamed, and one that has been lifted stays lifted.
- A lifting, and the end of a wait, are dated on the day that they're marked. No wait is forgotten
  or dated ahead.
- A trader's answer is dated on the day that it's given, which is never before they were asked. It
  stands until the office takes on the days since, or asks again.

### Charges
- A day in the free period is never charged.
- A day spent waiting on either office is never charged.
- However many holds overlap, no day is counted twice.
- Nothing that an officer does today adds a charge for an earlier day.
- Goods keep the tariff and the arrival date that they were logged with.
- When goods leave, the trader pays exactly what the days add up to.

### The register
- Only a keeper logs goods, corrects their details, releases them or strikes them out.
- Only an entry that no officer has held or cleared can be struck out.
- Only the keeper and the goods' trader see a receipt's code. It changes when a keeper takes the
  goods off an account, and at no other time.
- No entry is ever deleted, and no line of its history is ever changed.
- Each change to an entry adds one line to its history, which says who made it, when, and what
  it was.
- Once goods have left or been struck out, their entry never changes, so nobody pays twice.

### Who sees and does what
| Person | Sees | Does |
|-|-|-|
| Trader | Their own goods, and nobody else's | Tells an office that they've done what it asked |
| Officer | The whole register | Places, changes and lifts her own country's holds, or clears goods that need none |
| Keeper | The whole register, and the traders' accounts | Logs, corrects, releases and strikes out goods |
| Supervisor | The whole register, and every account | Sets up the post and its tariff, and gives out roles |
| Anyone with a receipt's code | That consignment's holds and bill, without the trader's details or the history | Nothing |

Anyone can join, and is then a trader. Only a supervisor can give another role.

## Other rules
- Goods can't be logged until a supervisor has saved the settings.
- A day ends at midnight in the post's time zone. Once goods are logged, the currency is fixed, and
  the zone can only be changed at an hour when that wouldn't change the date.
- Goods can be logged up to 14 days after they arrived, and never ahead.
- Correcting the pallet spaces changes the price of every charged day, including past ones.
- An office's wait can be dated back as far as the arrival, for as long as the hold is open. A
  trader's begins on the day it's marked.
- Clearing goods counts that day as the office's.
- A trader can answer once each time that they're asked.
- Goods that have never been held are listed as "No holds yet", and aren't counted under "Can leave".
- A trader with an account is mailed when a hold begins to wait on them, and when both countries
  are done.
- In the ledger, a day on which both offices were waited on counts for each of them.
