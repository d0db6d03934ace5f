# The Border Holding Shed

A register for a shed that two countries share at a border post. It charges storage only for the
days when the delay was the trader's.

- **The keeper** logs goods, prints their receipt, sees which can leave, and takes what's owed.
  A load can leave in parts, each of which pays for its own spaces and gets its own gate pass.
- **Officers** work from their own country's desk. They place holds, say whether each is waiting on
  the trader or on their office, and lift them. One that was placed by mistake can be withdrawn.
- **Traders** see what's still needed and how each day was counted, and are mailed when it's their
  move. One who has no account uses the code on the receipt.
- **A supervisor** names the countries, sets the tariff and gives out roles.

NOTES.md has the rules.

## Starting it
It's written in Stet, and needs Node 22.15 or later to run this way or to be tested. The tests that
measure the page also need Chromium.

    ADMIN_EMAIL=you@example.com ADMIN_PASSWORD=… stet run --watch

Sign in with those at http://127.0.0.1:8081, as the supervisor. Set up the post, and then invite a
keeper and each country's officers under People. Their links are printed in place of being mailed.

    stet test     # runs the tests
    stet prove    # proves the rules

## What's proved
**Every mutation** keeps these, and they're also checked on every change (src/state.stet,
src/rules.stet, src/audit.stet):
- Goods, or any part of them, leave only when every hold is lifted or withdrawn. Only a keeper
  releases them, and the amount that's recorded is that day's bill for the spaces that leave. An entry
  isn't struck out once it has been held or cleared, even by a hold that's withdrawn, or a part has left.
- Only a country's own officers place, change, lift or withdraw its holds. No hold is removed or
  renamed, and one that's lifted or withdrawn never changes.
- A withdrawal is of an open hold, is dated that day, and changes nothing else in the hold.
- A lifting, and the end of a wait, are dated on the day that they're marked. A wait that was
  answered ends on the answer's day, and the whole days until it's read are saved as the office's.
  Only an office's wait can be dated back, to the trader's answer or to a day that's no earlier than
  the arrival, or than the day that the latest part left. Lifting a hold gives the office no earlier
  days but those since an answer, and clearing gives none.
- Whatever their role, all that anyone can do to an entry that's already on their own account is
  answer a hold.
- Only the goods' trader answers a hold, while it's waiting on them. The answer is dated that day,
  and stands until the office takes on the days since, or asks again.
- Only a keeper logs goods or corrects their details. They're logged at the post's tariff, within
  14 days of arriving, and their tariff and arrival never change.
- The description, pallet spaces and destination don't change while a country has held or cleared
  the goods and has no open hold on them, or once a part has left. A withdrawn hold doesn't count.
- A receipt's code changes only when a keeper takes the goods off an account.
- Each change to an entry adds one line to its history, which says who made it, when, and what it
  was. No line is changed, no entry is deleted, and a closed entry never changes.
- Once goods are logged, no setting changes the currency or today's date.

**It follows** that (src/promises.stet):
- A day that has gone by uncharged never becomes charged, and a withdrawal adds no charge for
  today either.
- A whole day on which an answer lay unread is that office's and isn't charged, whatever is done
  next.
- A day that an office has taken stays its own, even today. The one exception is a day that was its
  only for an unread answer, if it asks again that day.
- Only an officer's change alters whether today or an earlier day is charged, so an answer by itself
  frees neither.
- A trader or a supervisor can't change an entry that isn't theirs.
- Each space is in just one part, or is still in the shed. The parts and what remains add up to the
  entry's spaces, and it closes just when the last one leaves, unless it's struck out with none gone.
- A part's day, spaces, collector and payment never change.
- A part pays the rate, times its spaces, times the charged days through the day that it leaves. None
  of those days was an office's when it left.

**For any list of holds** (src/charges.stet, src/standing.stet, src/promises.stet):
- No day is charged if it's in the free period, in a wait that's recorded against either office, or
  after the day of an answer that's still unread. A withdrawn hold keeps those days, up to its
  withdrawal.
- A day is only charged if a hold that isn't withdrawn waited on the trader, or both countries had
  lifted a hold before.
- Any day that's charged would be charged for the same reason if the withdrawn holds had never been
  placed. They free only their office's days, and those from their first wait through their withdrawal
  that would be charged as waiting to be collected.
- Whether a country has seen or cleared the goods is worked out without its withdrawn holds. That the
  desk, the shed's list, the keeper's warning and the mail go by this is only tested.
- A bill is the rate, times the pallet spaces that it's for, times the charged days, each counted once.
- The server says that goods in the shed can leave just when no hold is open.

**A fair request works** (src/gate.stet, src/officer.stet). A keeper can release from one space to
all that remain just when no hold is open, and she has today's bill and details and the number that
remain. So the same request can't let out a second part. What's saved is the spaces and the collector
that she gave, at the price per space that she was sent. An officer can lift or withdraw a hold just
when it's her own country's, is open, and is as she saw it. Neither applies to their own goods. A
withdrawal is saved with her reason. A hold that's placed or passed on is saved with the party and the
first day that were asked for, or from an earlier answer that the office has accepted.

**Privacy** (src/access.stet, src/privacy.stet, src/goods.stet):
- Consignments are stored privately. The two functions that can show one open it only for its own
  trader, for someone who works at the post, or for its receipt's code.
- When a trader asks for an entry by its number, or tries to answer another's hold, neither the reply
  nor the refusal depends on anyone else's entry.
- What's worked out for a receipt's code doesn't depend on the history, or on any detail but the
  goods and their spaces. It does show what was written on each hold, why one was withdrawn, and
  who collected each part.
- An entry's sheet fills in its code only for a keeper and for the goods' trader.

### Where the proofs stop
- They take the caller and their role from the sign-in, and "today" from the server's clock and the
  post's zone. If that clock is set back, an office's day can come to be charged. They trust Stet's
  store.
- They know only the waits that officers have marked, and the answers that were given in the app.
- They're about the history as it's saved. It's shown with the post's present names and time zone.
- They're about the changes that this build makes, and not about entries that were saved before.
- They say nothing of a call that panics, which saves nothing, or of the page.

## What's only checked as it runs
A change that breaks one of these isn't saved:
- Only a supervisor changes the post's settings, or someone else's name.
- Goods that are taken off an account get a different code.

## What's only tested
- That the other fair requests succeed, and that the rules add up to the bills in NOTES.md. A clerk
  who keeps a separate day-by-day tally is compared with the mutations, and with the server's bills
  and ledger, on generated histories that have answers, back-dated waits, clearing, withdrawals and
  parts (src/tally.tests).
- Which day it is at the post.
- That a keeper can't log goods on her own account, or move them to it.
- That no list or other reply tells a trader about another's goods, that a code gets nothing more
  than the above, and that no other reply has a code. The register's numbers run in order, so they
  do show how many entries there are.
- Accounts, the keeper's search of them, roles, settings and mail, and all that the screens show,
  including the price in the keeper's dialog, the gate passes, the ledger's rows and totals, and that
  a long word fits them.
- Old screens, a second press on the page, lost replies and crashes, and eleven pairs of requests that
  race.

## Limits
- Both countries have to trust the supervisors. One can give any role to any other account,
  including a second of their own, and can demote or disable another supervisor.
- Someone's own goods are those on the account that they're signed in to. The app can't tell that
  goods on another account, or on none, are theirs.
- The app records what the keeper took, and doesn't move money. A release can't be undone, and
  nor can a part.
- Until a part has left, any one officer can clear a whole bill, by dating a wait of her own back to
  the arrival. That needs no second signature. The history and the ledger show it.
- A withdrawal can't be undone. It doesn't take back the days that the hold waited on its office, or a
  correction that was made while the hold was open. NOTES.md asks the owner about both.
- An office's wait can be dated back no further than the day that the latest part left, even for the
  spaces that remain. If that day becomes an office's after the part has gone, it's free only for the
  spaces that remain, and the part gets no refund.
- The server's clock has to be right. What's marked while it's wrong keeps the wrong date. If it's set
  back past midnight, a hold can end before it was placed, an office's later days can come to
  be charged, and goods that are released pay only up to the early date.
- Renaming a country relabels every past entry, so swapping the two names makes one country's holds
  read as the other's.
- The page is in English only.

## Stet's parts
The page uses the starter's look, data_table, icons, dialog, toasts, menus, tooltips and combobox.
The day-by-day chart is drawn by hand, since it's a timeline with nothing for data_table to sort or
filter. The officer's desk leaves out tabs, which would hide work that's waiting.

## Putting it online
Stet's pages are experimental, and `stet doc KNOWN.pages` lists their known bugs.

For a hosting service, run `stet release --verify --target x86_64-linux-gnu` and then `stet deploy docker`, which adds a Dockerfile and out/backup. Ship everything in out/, and give it these settings. `stet doc DEPLOY BACKUPS` has the rest.
- HOST=0.0.0.0 serves other machines, and PORT is 8080 by default. HOSTS lists the names that people call it by, separated by commas, such as notes.example.com or a router's nas.lan or nas.fritz.box. The server refuses any other, apart from an address or a local name such as localhost.
- STET_BEHIND_PROXY=https says that a proxy in front of it handles TLS. With no proxy, as on a local network, set it to `none`. Passwords and cookies then travel unencrypted.
- DATA is the folder that it saves in, which has to be on a disk that lasts. After the first start, set DATA_THERE=1, so that it won't start empty if that disk is missing. Back it up with `out/backup --from FOLDER --to NEW_FOLDER`, and never with cp.
- Once a load has left in parts, a build from before there were parts won't start on that data. The same goes for a withdrawn hold, and a build from before those.
- ADMIN_EMAIL and ADMIN_PASSWORD add a supervisor. Use an address that's yours, since its mail can reset the password. If no supervisor can sign in, a new address adds another.
- SMTP is the mail relay's HOST:PORT, and SMTP_LOGIN is user:password@HOST if it needs a login. MAIL_FROM is the sender's address, and SITE_URL is where a mail's links lead. Without them it starts, but nobody can join or be invited. To try a built server on your own machine, SMTP=log prints the mail.
