# Notes

An *entry* is one consignment in the register, and its *cargo* is its description, pallet spaces and
destination. An officer *clears* goods that need no hold, and *passes* a hold between the trader and
her office.

## Rules that always hold

### Holds
- Goods, or any part of them, leave only when every hold is lifted or withdrawn.
- An officer can place, pass, lift and withdraw only her own country's holds, and nobody else can.
- A hold is never removed or renamed, and one that has been lifted or withdrawn never changes again.
- A country is *done* with goods only if it has no open hold, and its officer has lifted a hold or
  cleared them since their cargo was last corrected.
- A lifting, a withdrawal, an answer and the end of a wait are dated on the day that they're marked.
  No wait is forgotten or dated ahead.
- Only an office's wait is dated back, and never before the arrival or the day that the latest part
  left. A lifting, a clearing or a withdrawal gives it no earlier days but those since an answer.

### Charges
- A day in the free period is never charged.
- A day spent waiting on either office is never charged, even if that was for only part of it, and
  even if another hold was waiting on the trader.
- However many holds overlap, no day is counted twice.
- A day that has gone by uncharged never becomes charged, whatever anyone does.
- Goods keep the tariff and the arrival date that they were logged with.

### Answers
- A trader answers once each time that they're asked, and never on a day before they were asked. That
  ends their wait, and the answer stands until an officer takes on the days since, or asks again.
- Each whole day on which an answer lies unread is that office's, whatever it does next, and today
  counts as one. An answer by itself never frees its own day or an earlier one. If the officer lifts
  the hold or takes it over, the wait is her office's from the answer's own day. If she asks again,
  that day and the day of asking are the trader's.

### Withdrawals
- A withdrawn hold never counts as its country having seen the goods.
- A withdrawal never raises a bill. The bill is then counted from the other holds alone, with two
  exceptions. The days that the hold waited on its office stay free, and stay that office's in the
  ledger, which includes an unread answer's days through the withdrawal. And no day from its placing
  through its withdrawal is charged as waiting to be collected.

### Corrections
- The cargo never changes while a country is done with the goods, or once a part has left.
- A correction of the cargo outdates every earlier lifting and clearing, even if it's undone. They
  count through the correction's own day. After that, no day is charged as waiting to be collected
  until both countries are done again.

### Parts
- Every space leaves once and is paid for once, even if the keeper presses twice. The parts and what
  remains always add up to the entry's spaces, and the entry closes when its last space leaves.
- A part pays the rate, times its spaces, times the entry's charged days from its arrival through the
  day that the part leaves.
- A part's day, spaces, collector and payment never change. It never pays for a day that was an
  office's when it left, and a day that becomes an office's later is free only for the spaces that
  remain.

### The register
- Only an entry that has never had a hold or a clearing, and of which no part has left, can be struck
  out.
- Only the keeper and the goods' trader see a receipt's code, and no gate pass shows it. It changes
  when a keeper takes the goods off an account, and at no other time.
- Each change to an entry adds one line to its history, which says who made it, when, and what it
  was. No line is ever changed, and no entry is ever deleted.
- Once its last space has left, or it has been struck out, an entry never changes.

### Who sees and does what
| Person | Sees | Does |
|-|-|-|
| Trader | Their own goods, and nobody else's | Tells an office that they've done what it asked |
| Officer | The whole register | Deals with her own country's holds, or clears goods that need none |
| Keeper | The whole register, and the traders' accounts | Logs, corrects, releases and strikes out goods, which nobody else can |
| Supervisor | The whole register, and every account | Sets up the post and its tariff, and gives out roles |
| Anyone with a receipt's code | That consignment's holds, bill and parts, without the trader's details or the history | Nothing |

- Anyone can join, and is then a trader. Only a supervisor can give another role.
- Nobody acts as an officer or a keeper on goods that are on their own account.
- Every link that a person is shown opens its screen.

## Other rules

### Days
- A day ends at midnight in the post's time zone.
- If the server's clock is set back to before a trader was asked, their answer is refused until that
  day comes again.
- Goods can't be logged until a supervisor has saved the settings, or before they arrive.
- The free period is a number of calendar days, and the day of arrival is the first. Waiting on an
  office uses it up too.
- Weekends and holidays are charged like any other day.
- A wait on the trader begins on the day that it's marked, however late. It's charged even if the
  other country has yet to look.
- A day with no open hold isn't charged until both countries are done. Leaving the goods in the shed
  is then charged from the next day.
- Clearing goods counts that day as the office's.
- An office's wait can be dated back for as long as its hold is open, even over days that the other
  country was waiting on the trader for. If a part's day is the limit, a refusal gives that day.

### At the desk
- A country with no open hold that isn't done has the goods under "Not yet seen by us", and can clear
  them.
- Lift's confirmation names the cargo. If that then differs, the officer is told that the goods have
  changed, and can press Lift again.
- A withdrawal needs a reason of up to 200 characters. The hold then reads "Withdrawn on Mar 8" with
  the reason. A day that's free only because that hold kept the goods in reads "Kept in by a withdrawn
  hold", and is neither office's in the ledger.
- An officer or a keeper is told that a colleague must deal with her own goods. She answers their
  holds from the goods' screen.

### At the gate
- The keeper's search shows up to eight traders, and a whole address puts its owner first. Picking
  one fills in the trader's name, unless the keeper has written another.
- A correction that would change the cargo while a country is done is refused whole. The refusal names
  each such country, whose officer must place a hold first.
- A correction that an older build saved outdates earlier liftings too, unless the entry was already
  closed. Its own day may then read "An office had yet to look", but is charged just as it was.
- Before each part leaves, the keeper is told of any country that has yet to see the goods.
- The number of spaces that are leaving starts as all that remain, and the keeper sees their price
  first. If a release is refused because something has changed, she's shown the new figures, and can
  press again.
- Each part has a gate pass, numbered from 1 within its entry, which has the trader's details as they
  are now. Goods that leave all at once are one part. The keeper and the goods' trader are offered
  every pass, and the receipt while goods remain.

### Mail
- A trader with an account is mailed when a hold begins to wait on them, and when both countries are
  done. When a correction puts goods on an account, its trader gets whichever of those is then true.
- If goods are held and ready again before their "ready" has gone, only the later one is sent.

### Screens
- The entry, the trader's screen and a receipt's code show the spaces that remain, what has been
  paid, what the rest owe and cost a day, and each part. A closed entry shows the total paid.
- The shed's list and totals count only the spaces that remain, and what those owe.
- Goods that both countries have yet to see are listed as "No holds yet", and aren't counted under
  "Can leave". If a correction or a withdrawal is why, the entry's heading says so.
- While an answer is unread, every screen says that the office is waited on.
- On goods that are on the reader's own account, the heading and the holds say "you" for the trader.
  A receipt's code can be in anyone's hands, so its screen says "the trader".
- A word that's too long for its line wraps. In the top bar, a long name is cut short with "…".
- An empty list on an officer's desk, or under "Holds", takes one line.
- The ledger has a row for each part, under the day that it left, and "Storage paid" adds up the
  rows. "Released", each office's days and the total of charged days count an entry once, with its
  last part. A day on which both offices were waited on counts for each of them.
- If goods are moved to another account, the parts that have left go with them, in the ledger too.
