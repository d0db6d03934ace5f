# The Border Holding Shed

This is a web app for a shed that two countries share at a border post. It keeps the register of the
goods that are waiting there, and charges storage only for the days when the delay was the trader's.

- **The keeper** logs goods, prints their receipt, sees which can leave, and takes what's owed.
  A load can leave in parts, each of which pays for its own spaces and gets its own gate pass.
- **Officers** place holds for their own country, say whether each is waiting on the trader or on
  their office, and lift them. They can withdraw a hold that was a mistake, or clear goods that need
  none.
- **Traders** see what's still needed and how each day was counted, and are mailed when it's their
  move. One who has no account uses the code on the receipt.
- **A supervisor** names the countries, sets the tariff and gives out roles.

SPEC.md is the owner's brief, NOTES.md has the rules, and AGENTS.md is a guide to the code.

## From a new post to a gate pass
The app is written in Stet, and needs Node 22.15 or later to run this way or to be tested. Run this
in the project's folder. It saves in data/, so delete that folder to start afresh.

    ADMIN_EMAIL=admin@example.com ADMIN_PASSWORD=a-password stet run

1. Open http://127.0.0.1:8080, and sign in with that address and password. You're the supervisor.
2. Press **Set up the post**. Name the countries Kenya and Uganda, set **Free days** to 0 and the rate
   to 2.50, and press **Open the shed**.
3. Under **People**, press **Invite someone** for each of these. No mail is sent, and the terminal
   prints a link for each instead. Open each link, and set the password a-password.

   | Name | Email | Role |
   |-|-|-|
   | Kofi | kofi@example.com | Shed keeper |
   | Wanjiru | wanjiru@example.com | Kenya officer |
   | Nakato | nakato@example.com | Uganda officer |

4. Sign out, sign in as Kofi, and press **Log goods**. Enter Maize, 4 pallet spaces, bound for Uganda,
   and the trader's name Uma. Press **Log these goods**, and they become No. 1.
5. Sign in as Wanjiru, open **Maize**, and press **Place a hold**. Ask for a Permit, choose **The
   trader**, and press **Place the hold**. The goods now can't leave, and they owe $10.00 for today.
   Suppose that Uma brings her permit: press **Lift**, and then **Lift the hold**.
6. Sign in as Nakato, and do the same for Uganda. Two holds have now waited on Uma today, but the day
   counts once, so she still owes $10.00.
7. Sign in as Kofi, open **Maize**, and press **Release goods**. Enter Otieno under **Collected by**,
   and press **Take $10.00 and release**.
8. Press **Gate pass**. It's "Gate pass 1 for No. 1", and it says "Paid $10.00 for 1 of 1 day."

Had either hold waited on its own office, or had either officer pressed **Clear with no hold**, the
day would have been that office's, and the maize would have left for nothing.

## What's proved
`stet prove` proves all of this section. The first four are the rules in SPEC.md.
1. **Goods leave only when every hold is lifted,** or withdrawn. That goes for each part of a load.
2. **An officer can lift only her own country's holds.** Nobody else can place, pass, lift or withdraw
   them either.
3. **A day spent waiting on either office is never charged.** That includes each whole day on which a
   trader's answer lay unread, whatever the office does next.
4. **Overlapping holds never count a day twice.** A part pays the rate, times its spaces, times the
   number of charged days through the day that it leaves.

**Charges** (src/charges.stet, src/promises.stet)
- A day is only charged after the free period, and only if a hold waited on the trader that day, or
  both countries had already lifted a hold or cleared the goods, with no correction outdating that.
- A day that has gone by uncharged never becomes charged, and only an officer can change whether today
  or an earlier day is. Correcting the spaces does change the price of the days that were charged.
- A day that's an office's stays so, except the day on which it reads an answer and asks again.
- A withdrawn hold adds no charged day, and is no look at the goods. It frees only its office's days,
  and those on which it kept in goods that both countries were done with.
- A country is done with goods only if its own officer lifted a hold or cleared them since their
  description, spaces or destination last changed. Those can't change while it's done, or once a part
  has left, and no other correction undoes a lifting.

**The register** (src/state.stet, src/rules.stet, src/audit.stet)
- Only a keeper logs, corrects, releases or strikes out goods, and she can't strike out any that have
  been held or cleared, or of which a part has left. Goods are logged at the post's tariff, within 14
  days of arriving, and keep both. No setting then changes the currency or today's date.
- Only the goods' trader answers a hold, and that's all that anyone can do to goods that are already
  on their own account.
- Liftings, withdrawals and answers are dated on their own day. Only an office's wait is dated back: to
  an answer, or else no further than the arrival or the latest part.
- Each space leaves once. A part, an ended hold and a closed entry never change, and no hold or entry
  is deleted.
- Each change adds one true line to the entry's history, and no line is ever changed.

**Fair requests,** about goods that aren't the caller's own (src/gate.stet, src/officer.stet)
- A keeper can release from one space to all that remain just when no hold is open, and her request has
  the present details, price and number of spaces. What's saved is what she asked for, at that price.
- An officer can lift or withdraw an open hold of her country just when her request has its present
  version, and for a lifting, the goods' present description, spaces and destination. A clearing is
  refused unless it has their present details.
- A hold that's placed or passed on waits on whoever she chose, from her day or an earlier answer's.

**What people are told** (src/access.stet, src/privacy.stet, src/standing.stet, src/trader_mail.stet)
- An entry is opened only for its trader, for someone who works at the post, or for its receipt's code.
  A trader who asks for another's by its number, or tries to answer its hold, learns nothing about it.
- The holds and the bill that a code gets reveal no history, and no detail but the goods and their
  spaces. An entry that's asked for by its number has its code only for a keeper and its trader, and
  the code changes only when a keeper takes the goods off an account.
- Goods in the shed have the status "Can leave" or "No holds yet" just when no hold is open.
- A mail about goods is dropped unless they're still in the shed and on that account, and both countries
  are done for "ready", or else a hold waits on the trader unanswered.

The proofs take the caller's role from the sign-in, and "today" from the server's clock, and they
trust Stet's store. They know only the waits that officers have marked, and the answers that were
given in the app. They say nothing of the page, of entries that an older build saved, or of a call
that panics, which saves nothing.

## What's only tested
`stet test` runs the tests, and those that measure the page need Chromium.
- A clerk who keeps his own daily tally is compared with the app on generated histories
  (src/tally.tests). That tests that the other fair requests succeed, what's shown as owed before a
  release, the ledger's payments, and whether goods are "Can leave" or "No holds yet".
- All that the screens show is only tested. That includes which countries the desk, the list and the
  keeper's warning say have yet to look, the gate passes, and that every link opens its screen.
- Tests show that a hold's version changes whenever the hold does, and that Lift sends the goods that its
  confirmation named. They also try old screens, second presses, lost replies, crashes and races.
- Tests show that a wrong code matches nothing, that a right one gets no more than its holds and its
  bill, and that only a receipt shows one. They also show that no other reply tells a trader about
  another's goods, and that a keeper can't put goods on her own account.
- Accounts, roles, settings, the post's date, the sending of mail that's true, and the reading of what
  older builds saved are only tested.

Two rules aren't proved, but are checked on every change: only a supervisor changes the settings or
someone else's name, and goods that are taken off an account get a different code.

## Limits
**Trust**
- Both countries have to trust the supervisors. One can give any role to any other account,
  including a second of their own, and can demote or disable another supervisor.
- Someone's own goods are those on the account that they're signed in to. The app can't tell that
  goods on another account, or on none, are theirs.
- The keeper may release goods that a country has yet to see, once she has been warned.
- Until a part has left, any one officer can wipe a whole bill, by dating a wait of her own back to
  the arrival. That needs no second signature. The history and the ledger show it.
- An officer who withdraws a hold that was no mistake also wipes the days that it charged. Only the
  entry shows that, and the ledger has no sign of it.

**Mistakes that can't be mended**
- The app records what the keeper took, and doesn't move money. A release can't be undone, and a part
  gets no refund if its last day becomes an office's after it has gone.
- A withdrawal can't be undone. It doesn't take back a correction that was made while the hold was
  open, or the days that the hold waited on its office, and its dialog doesn't say so. A wait that was
  dated back on the wrong goods therefore frees those days for good.
- Once an officer has acted on an entry, a wrong rate, a wrong arrival or a second logging can't be
  mended. The entry can only be released, for whatever it owes.
- An entry that's struck out on the wrong account stays there, with the real trader's name and phone.
- The server's clock has to be right. What's marked while it's wrong keeps the wrong date. If it's set
  back past midnight, a hold can end before it was placed, an office's later days can come to
  be charged, and goods that are released pay only up to the early date.

**What can mislead**
- A clearing or a lifting that a correction has outdated still reads "Lifted" on its card. The entry's
  heading, the shed's list and the keeper's warning say who has yet to look.
- If goods move to another account, an unread answer stands until an officer deals with it, and the new
  trader's screen says "You answered" over it.
- Moving goods off an account ends the code on their printed receipt, and no screen tells the keeper
  to print the new one.
- Renaming a country relabels every past entry, so swapping the two names makes one country's holds
  read as the other's. The history is likewise shown with the present names and time zone.
- A mail that the relay has taken can't be called back, so it may be out of date by the time that it's
  read. A "ready" that an older build queued can come twice.
- The app can't tell whether a lifting that an older build accepted came from an old screen.
- The page is in English only.

**What others can learn**
- Anyone who has a receipt's code can read the officers' notes, the trader's unread answers, why a hold
  was withdrawn and who collected each part, and can tell that goods were corrected after a lifting.
  The answer's form doesn't say so.
- Gate passes from an older build have the receipt's code on them, and it still works.
- The register's numbers run in order, so they show how many entries there are.

## Stet's parts
The page uses the starter's look, data_table, icons, dialog, toasts, menus, tooltips and combobox.
The day-by-day chart is drawn by hand, since it's a timeline with nothing for data_table to sort or
filter. The officer's desk leaves out tabs, which would hide work that's waiting.

## Putting it online
Stet's pages are experimental, and `stet doc KNOWN.pages` lists their known bugs.

For a hosting service, run `stet release --verify --target x86_64-linux-gnu` and then `stet deploy docker`, which adds a Dockerfile and out/backup. Ship everything in out/, and give it these settings. `stet doc DEPLOY BACKUPS` has the rest. Nobody has yet tried the Docker image or its backup with this app.
- HOST=0.0.0.0 serves other machines, and PORT is 8080 by default. HOSTS lists the names that people call it by, separated by commas, such as notes.example.com or a router's nas.lan or nas.fritz.box. The server refuses any other, apart from an address or a local name such as localhost.
- STET_BEHIND_PROXY=https says that a proxy in front of it handles TLS. With no proxy, as on a local network, set it to `none`. Passwords and cookies then travel unencrypted.
- DATA is the folder that it saves in, which has to be on a disk that lasts. After the first start, set DATA_THERE=1, so that it won't start empty if that disk is missing. Back it up with `out/backup --from FOLDER --to NEW_FOLDER`, and never with cp.
- Take a backup before you upgrade from a build in which a clearance outlasted a correction, since that build won't start on data that this one has saved. Entries that are still in the shed are brought under the new rule as they're read.
- ADMIN_EMAIL and ADMIN_PASSWORD add a supervisor. Use an address that's yours, since its mail can reset the password. If no supervisor can sign in, a new address adds another.
- SMTP is the mail relay's HOST:PORT, and SMTP_LOGIN is user:password@HOST if it needs a login. MAIL_FROM is the sender's address, and SITE_URL is where a mail's links lead. Without them it starts, but nobody can join or be invited. To try a built server on your own machine, SMTP=log prints the mail.
