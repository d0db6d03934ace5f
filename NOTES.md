# Notes

## Open questions
- **Should goods get a new code if an older build printed theirs on a gate pass?** Such a pass
  still opens the entry. A new code would end the trader's receipt too, so the code is kept.

## Rules that always hold

### Holds
- Goods leave only when every hold is lifted or withdrawn. An open hold stops every further part.
- An officer can place, change, lift and withdraw only her own country's holds, and nobody else can.
- A hold is never removed or renamed, and one that has been lifted or withdrawn never changes again.
- A withdrawn hold never counts as its country having seen, held or cleared the goods, except that
  they still can't be struck out.
- A country counts as done with goods only if its officer lifted a hold on them, or cleared them, as
  they're now described, and it has no open hold. Once the description, spaces or destination is
  corrected, no earlier lifting or clearing counts, even if the correction is undone.
- A lifting, a withdrawal and the end of a wait are dated on the day that they're marked, and an answer
  marks the end of a wait on the trader. No wait is forgotten or dated ahead.
- A lifting gives the office no earlier days but those since a trader's answer, and a clearing or a
  withdrawal none.
- A trader's answer is dated on the day that it's given, which is never before they were asked. It
  stands until the office takes on the days since, or asks again.

### Charges
- A day in the free period is never charged.
- A day spent waiting on either office is never charged, even if that was for only part of it, and
  even if another hold was waiting on the trader. An unread answer counts only for whole days. If a
  day becomes an office's after a part has gone, it's free only for the spaces that remain.
- A whole day on which an answer lay unread is never charged, whatever the office does next. An
  answer by itself never frees its own day or an earlier one.
- No day is charged because a withdrawn hold waited on the trader, and no day from its placing through
  its withdrawal is charged as waiting to be collected.
- A withdrawn hold's days on its office stay free, and stay that office's in the ledger.
- After the day on which the description, spaces or destination is corrected, no day is charged as
  waiting to be collected until both countries are done with the corrected goods. Days through the
  correction's own count as they did.
- However many holds overlap, no day is counted twice.
- A day that has gone by uncharged never becomes charged, whatever anyone does.
- Goods keep the tariff and the arrival date that they were logged with.

### Parts
- Every space leaves once and is paid for once. The parts and what remains always add up to the
  entry's spaces, and the entry closes when its last space leaves.
- A part pays the rate, times its spaces, times the entry's charged days from its arrival through the
  day that the part leaves. No space pays for a day after it left.
- A part's day, spaces, collector and payment never change, and it never pays for a day that was an
  office's when it left.
- An office's wait is never dated back before the day that the latest part left.
- Pressing twice never lets out two parts.

### The register
- Only a keeper logs goods, corrects their details, releases them or strikes them out.
- The goods' description, pallet spaces and destination never change while a country is done with
  them. They never change once a part has left, even under a hold.
- Only an entry that no officer has held or cleared, and of which no part has left, can be struck out.
- Only the keeper and the goods' trader see a receipt's code. It changes when a keeper takes the
  goods off an account, and at no other time.
- No gate pass shows the receipt's code, whoever opens it.
- No entry is ever deleted, and no line of its history is ever changed.
- Each change to an entry adds one line to its history, which says who made it, when, and what
  it was.
- Once its last space has left, or it has been struck out, an entry never changes.

### Who sees and does what
| Person | Sees | Does |
|-|-|-|
| Trader | Their own goods, and nobody else's | Tells an office that they've done what it asked |
| Officer | The whole register | Places, changes, lifts and withdraws her own country's holds, or clears goods that need none |
| Keeper | The whole register, and the traders' accounts | Logs, corrects, releases and strikes out goods |
| Supervisor | The whole register, and every account | Sets up the post and its tariff, and gives out roles |
| Anyone with a receipt's code | That consignment's holds, bill and parts, without the trader's details or the history | Nothing |

Anyone can join, and is then a trader. Only a supervisor can give another role.

Nobody acts as an officer or a keeper on goods that are on their own account.

Every link that a person is shown opens its screen.

## Other rules
- Goods can't be logged until a supervisor has saved the settings.
- A day ends at midnight in the post's time zone. Once goods are logged, the currency is fixed, and
  the zone can only be changed at an hour when that wouldn't change the date.
- If the server's clock is set back, the app follows it. Only a trader's answer is refused, until the
  day on which they were asked.
- The countries can be renamed at any time, and every entry then shows the new names.
- Goods can be logged up to 14 days after they arrived, and never ahead.
- The free period is a number of calendar days, and the day of arrival is the first. Waiting on an
  office uses it up too.
- Weekends and holidays are charged like any other day. If an office was shut, its officer can date
  her office's wait back to cover them.
- A day with a hold on the trader is charged even if the other country has yet to look, and however
  late in the day the hold was placed.
- A day with no open hold isn't charged until both countries have held or cleared the goods. Once
  both are done, leaving the goods in the shed is charged from the next day.
- Goods that a country has never looked at may leave. The keeper is first told which country that is,
  for each part.
- The keeper says how many spaces are leaving, from 1 to all that remain, and sees their price first.
  It starts as all. Goods that leave all at once are one part, and so are any that left before there
  were parts.
- A release is refused if another part has left, or the bill or details have changed, since the
  keeper saw them. She's then shown the new figures, and can press again.
- The entry, the trader's screen and a receipt's code show the spaces that remain, what has been
  paid, what the rest owe and cost a day, and each part. A closed entry shows the total paid.
- The shed's list and totals count only the spaces that remain, and what those owe.
- Each part has a gate pass, numbered from 1 within its entry. The keeper and the goods' trader are
  offered every pass, and the receipt while goods remain. A pass has the trader's details as they
  are now.
- The keeper's search shows up to eight traders, and a whole address puts its owner first. Picking
  one fills in the trader's name, unless the keeper has written another.
- A correction to goods that a country is done with is refused whole if it changes their description,
  spaces or destination. The refusal names each such country, whose officer must place a hold first.
  The trader's name, phone, account and vehicle can still be corrected by themselves.
- A correction that an older build saved ends earlier liftings too, unless the entry was already
  closed. Its own day may then read "An office had yet to look", but is charged just as it was.
- Correcting the pallet spaces changes the price of every charged day, including past ones.
- An office's wait can be dated back as far as the arrival, or the day that the latest part left,
  for as long as the hold is open, even over days that the other country was waiting on the trader
  for. A refusal gives the part's day. A trader's wait begins on the day it's marked.
- Clearing goods counts that day as the office's.
- A trader can answer once each time that they're asked.
- While an answer is unread, every screen says that the office is waited on, and each day after the
  answer's own is that office's, today included.
- If the officer asks again, the answer's day and the day of asking are the trader's, and the whole
  days between stay the office's. If she lifts the hold or takes it over, the wait is her office's
  from the answer's own day.
- Where an officer asked again before unread answers stopped the bill, the days between stay the
  trader's.
- Lift's confirmation names the goods, their spaces and their destination. The lifting is refused if any
  of those then differs. The officer is told that the goods have changed, and can press Lift again.
- A withdrawal needs a reason of up to 200 characters, and is refused if the hold has changed since the
  officer saw it. The hold then reads "Withdrawn on Mar 8" with the reason, on the entry and for the
  receipt's code.
- After a withdrawal, the bill is counted from the other holds alone, but for the days that the hold
  waited on its office. If it had an unread answer, those are the days after the answer's own, through
  the withdrawal. So a withdrawal never raises a bill.
- A day that's free only because a withdrawn hold kept the goods in reads "Kept in by a withdrawn
  hold", and is neither office's in the ledger. If it's free for another reason too, it gives that one.
- A country with no open hold, and no lifting or clearing of the goods as they're now described, has
  them under "Not yet seen by us", and can clear them. The keeper is warned of it before a release.
- An officer or a keeper is told that a colleague must deal with her own goods. Anyone with a role at
  the post still answers the holds on theirs, from the goods' screen.
- Goods that both countries have yet to see are listed as "No holds yet", and aren't counted under
  "Can leave". If a correction is why, the entry's heading says so.
- A trader with an account is mailed when a hold begins to wait on them, and when both countries
  are done, after a lifting, a clearing or a withdrawal.
- A mail that's no longer true when it comes to be sent is dropped. Either kind needs the goods to be in
  the shed and on that account. "Ready" needs both countries to be done, and the other needs a hold that
  waits on the trader unanswered. If goods are held and ready again before their "ready" has gone, only
  the later one is sent.
- When a correction puts goods on an account, its trader gets one of those mails: that something is
  needed, if a hold waits on the trader unanswered, or that the goods are ready, if both countries are
  done. An answer from the old account stands until an officer deals with it.
- A word that's too long for its line wraps. In the top bar, a long name is cut short with "…".
- On goods that are on the reader's own account, the heading and the holds say "you" for the trader.
  A receipt's code can be in anyone's hands, so its screen says "the trader".
- An empty list on an officer's desk, or under "Holds", takes one line.
- The ledger has a row for each part, under the day that it left, and "Storage paid" adds up the
  rows. "Released", each office's days and the total of charged days count an entry once, with its
  last part.
- If goods are moved to another account, the parts that have left go with them, in the ledger too.
- In the ledger, a day on which both offices were waited on counts for each of them.
