# The Border Holding Shed

A register for a shed that two countries share at a border post. It charges storage only for the
days when the delay was the trader's.

- **The keeper** logs goods, prints their receipt, sees which can leave, and takes what's owed.
  A load can leave in parts, each of which pays for its own spaces and gets its own gate pass.
- **Officers** work from their own country's desk. They place holds, say whether each is waiting on
  the trader or on their office, and lift them. One that was placed by mistake can be withdrawn.
- **Traders** see what's still needed and how each day was counted, and are mailed when it's their
  move. One who has no account uses the code on the receipt.
- **A supervisor** names the countries, sets the tariff and gives out roles.

NOTES.md has the rules.

## Starting it
It's written in Stet, and needs Node 22.15 or later to run this way or to be tested. The tests that
measure the page also need Chromium.

    ADMIN_EMAIL=you@example.com ADMIN_PASSWORD=… stet run --watch

Sign in with those at http://127.0.0.1:8081, as the supervisor. Set up the post, and then invite a
keeper and each country's officers under People. Their links are printed in place of being mailed.

    stet test     # runs the tests
    stet prove    # proves the rules

## What's proved
### Every change to the register
These are also checked as each change is saved (src/state.stet, src/rules.stet, src/audit.stet).
- Goods, or any part of them, leave only when every hold is lifted or withdrawn. Only a keeper
  releases them, and the amount that's recorded is that day's bill for the spaces that leave.
- An entry can't be struck out once it has been cleared or held, even by a hold that was withdrawn, or
  once a part has left.
- Only a country's own officers place, change, lift or withdraw its holds. No hold is removed or
  renamed, and one that's lifted or withdrawn never changes.
- Only an open hold can be withdrawn, and that changes nothing else in it.
- A lifting, a withdrawal and an answer are dated on the day that they're made. So is the end of a wait,
  except that an answered wait ends on the answer's day. The whole days until that answer is read are
  saved as the office's.
- Only an office's wait can be dated back. It can go back to the trader's answer, or else as far as the
  arrival, or once a part has left, as far as the latest part's day.
- Clearing goods gives the office no earlier days, and lifting a hold only those since an answer.
- Only the goods' trader answers a hold, and only while it's waiting on them. The answer stands until
  the office takes on the days since, or asks again.
- Whatever their role, all that anyone can do to an entry that's already on their own account is
  answer a hold.
- Only a keeper logs goods or corrects their details. They're logged at the post's tariff, within
  14 days of arriving, and their tariff and arrival never change.
- The description, pallet spaces and destination don't change once a part has left, or while a country
  is done with the goods. It's done when it has cleared them or lifted a hold since they last changed,
  and has no open hold.
- A receipt's code changes only when a keeper takes the goods off an account.
- Each change to an entry adds one line to its history, which says who made it, when, and what it
  was. No line is changed, no entry is deleted, and a closed entry never changes.
- Once goods are logged, no setting changes the currency or today's date.

### What follows from those
These are in src/promises.stet.
- A day that has gone by uncharged never becomes charged, and a withdrawal adds no charge for
  today either. Correcting the spaces does change the price of the days that were charged.
- A whole day on which an answer lay unread is that office's and isn't charged, whatever is done
  next.
- A day that counts as an office's stays that way. The one exception is the day on which an officer
  reads an answer and asks again, which can go back to the trader.
- Only an officer's change alters whether today or an earlier day is charged, so an answer or a
  correction by itself frees neither.
- A country counts as done with goods only if its own officer lifted a hold on them, or cleared them,
  as they're now described. Any change of their description, spaces or destination ends that, even one
  that puts them back, and no other correction does. That the desk, the shed's list and the keeper's
  warning go by this is only tested.
- After the day of such a change, no day is charged as waiting to be collected unless both countries
  have lifted a hold or cleared the goods since.
- A trader or a supervisor can't change an entry that isn't theirs.
- Each space is in just one part, or is still in the shed. An entry closes just when its last space
  leaves, unless it's struck out with none gone.
- A part's day, spaces, collector and payment never change.
- A part pays the rate, times its spaces, times the charged days through the day that it leaves. Each
  day is counted once, and none of them was an office's when the part left.

### Which days are charged, whatever the holds
These are in src/charges.stet, src/standing.stet and src/promises.stet.
- No day is charged if it's in the free period, in a wait that's recorded against either office, or
  after the day of an answer that's still unread. If the hold is withdrawn, such days stay free up to
  the withdrawal.
- A day is only charged if a hold waited on the trader that day, or if each country had lifted a hold
  or cleared the goods before it. A withdrawn hold counts for neither, and a lifting counts only through
  the day that the description, spaces or destination next changed.
- A withdrawn hold never adds a charged day. It frees only two kinds: the days that it waited on its
  office, and the days that it kept in goods that would have been charged as waiting to be collected.
- A withdrawn hold never counts as its country having seen or cleared the goods. That the desk, the
  shed's list and the keeper's warning go by this is only tested.
- Goods in the shed have the status "Can leave" or "No holds yet" just when no hold is open. Which of
  the two they have is only tested.

### A fair request works
These are in src/gate.stet and src/officer.stet. None applies to someone's own goods.
- A keeper can release from one space to all that remain, just when no hold is open and her request
  has the present details, price and number of spaces. So the same request can't let out a second part.
- What's saved is the spaces and the collector that she gave, at the price in her request.
- An officer can lift or withdraw a hold just when it's open, it's her own country's, and her request
  has its present version. To lift it, her request also needs the goods' present description, spaces
  and destination. That the version changes whenever the hold does, and that the page sends the
  goods that her confirmation named, are only tested.
- Goods are only cleared with no hold if the officer's request has their present details.
- A withdrawal is saved with her reason.
- A hold that's placed or passed on waits on whoever she chose. A trader's wait begins today, and an
  office's on the day that she gave, or on the day of the trader's answer if that's earlier.

### Mail
This is in src/trader_mail.stet.
- Just before a mail about goods goes to the relay, they were in the shed and on that account. For
  "ready", both countries were done, and for the other, a hold waited on the trader unanswered. That a
  true mail is sent, and to that account's address, is only tested.

### Privacy
These are in src/access.stet, src/privacy.stet and src/goods.stet.
- A saved entry is opened only for its own trader, for someone who works at the post, or for a code
  that matches its receipt's. That a wrong code doesn't match is only tested.
- When a trader asks for an entry by its number, or tries to answer another's hold, neither the reply
  nor the refusal depends on anyone else's entry.
- The holds and the bill that a code gets reveal nothing of the history, or of any detail but the goods
  and their spaces. They do include officers' notes, the trader's unread answers, why a hold was
  withdrawn, and who collected each part. They can also show that the goods were corrected after a
  lifting, and when.
- When an entry is asked for by its number, only a keeper and the goods' trader get its code.

### Where the proofs stop
- They don't say that a country saw the goods that leave. The keeper may release goods that a country
  has yet to see, once she has been warned.
- They cover what's paid at a release. What's shown as owed before then is only tested.
- They take the caller and their role from the sign-in, and "today" from the server's clock and the
  post's zone. If that clock is set back, an office's day can come to be charged. They trust Stet's
  store.
- They know only the waits that officers have marked, and the answers that were given in the app.
- They're about the history as it's saved. It's shown with the post's present names and time zone.
- They're about the changes that this build makes, and not about entries that were saved before.
- They say nothing of the page, or of a call that panics, which saves nothing.

## What's only checked as it runs
A change that breaks one of these isn't saved:
- Only a supervisor changes the post's settings, or someone else's name.
- Goods that are taken off an account get a different code.

## What's only tested
- That the other fair requests succeed, and that the rules add up to the bills in NOTES.md. A clerk
  who keeps a separate day-by-day tally is compared with the mutations, and with the server's bills
  and ledger, on generated histories that have answers, back-dated waits, clearing, withdrawals,
  corrections and parts (src/tally.tests).
- That an entry which an older build saved loses the liftings that a correction had outdated.
- Which day it is at the post.
- That a keeper can't log goods on her own account, or move them to it.
- That no list or other reply tells a trader about another's goods, that a code gets nothing more
  than the above, and that no other reply has a code. The register's numbers run in order, so they
  do show how many entries there are.
- Accounts and their mail, the keeper's search of them, roles and settings, and all that the screens show,
  including the price in the keeper's dialog, the gate passes, the ledger's rows and totals, and that
  a long word fits them.
- That only a receipt shows its code, and no gate pass does.
- That every link opens its screen. A test presses all that each role can reach (src/links.tests).
- Old screens, a second press on the page, lost replies and crashes, and twelve pairs of requests that
  race.

## Limits
- Both countries have to trust the supervisors. One can give any role to any other account,
  including a second of their own, and can demote or disable another supervisor.
- Someone's own goods are those on the account that they're signed in to. The app can't tell that
  goods on another account, or on none, are theirs.
- The app records what the keeper took, and doesn't move money. A release can't be undone, and
  nor can a part.
- Until a part has left, any one officer can clear a whole bill, by dating a wait of her own back to
  the arrival. That needs no second signature. The history and the ledger show it.
- A withdrawal can't be undone. It doesn't take back the days that the hold waited on its office, or a
  correction that was made while the hold was open.
- An office's wait can be dated back no further than the day that the latest part left, even for the
  spaces that remain. If that day becomes an office's after the part has gone, it's free only for the
  spaces that remain, and the part gets no refund.
- The server's clock has to be right. What's marked while it's wrong keeps the wrong date. If it's set
  back past midnight, a hold can end before it was placed, an office's later days can come to
  be charged, and goods that are released pay only up to the early date.
- Gate passes from an older build have the receipt's code on them, and it still works. Nor can the app
  tell whether a lifting that such a build accepted came from an old screen.
- A mail is checked just before it's handed to the relay. One that the relay has taken can't be called
  back, so it may be out of date by the time that it's read.
- Renaming a country relabels every past entry, so swapping the two names makes one country's holds
  read as the other's.
- The page is in English only.

## Stet's parts
The page uses the starter's look, data_table, icons, dialog, toasts, menus, tooltips and combobox.
The day-by-day chart is drawn by hand, since it's a timeline with nothing for data_table to sort or
filter. The officer's desk leaves out tabs, which would hide work that's waiting.

## Putting it online
Stet's pages are experimental, and `stet doc KNOWN.pages` lists their known bugs.

For a hosting service, run `stet release --verify --target x86_64-linux-gnu` and then `stet deploy docker`, which adds a Dockerfile and out/backup. Ship everything in out/, and give it these settings. `stet doc DEPLOY BACKUPS` has the rest.
- HOST=0.0.0.0 serves other machines, and PORT is 8080 by default. HOSTS lists the names that people call it by, separated by commas, such as notes.example.com or a router's nas.lan or nas.fritz.box. The server refuses any other, apart from an address or a local name such as localhost.
- STET_BEHIND_PROXY=https says that a proxy in front of it handles TLS. With no proxy, as on a local network, set it to `none`. Passwords and cookies then travel unencrypted.
- DATA is the folder that it saves in, which has to be on a disk that lasts. After the first start, set DATA_THERE=1, so that it won't start empty if that disk is missing. Back it up with `out/backup --from FOLDER --to NEW_FOLDER`, and never with cp.
- Take a backup before you upgrade from a build in which a clearance outlasted a correction, since that build won't start on data that this one has saved. Entries that are still in the shed are brought under the new rule as they're read.
- ADMIN_EMAIL and ADMIN_PASSWORD add a supervisor. Use an address that's yours, since its mail can reset the password. If no supervisor can sign in, a new address adds another.
- SMTP is the mail relay's HOST:PORT, and SMTP_LOGIN is user:password@HOST if it needs a login. MAIL_FROM is the sender's address, and SITE_URL is where a mail's links lead. Without them it starts, but nobody can join or be invited. To try a built server on your own machine, SMTP=log prints the mail.
