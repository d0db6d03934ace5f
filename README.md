# The Border Holding Shed

A register for a shed that two countries share at a border post. It charges storage only for the
days when the delay was the trader's.

- **The keeper** logs goods, prints their receipt, sees which can leave, and takes what's owed.
- **Officers** work from their own country's desk. They place holds, say whether each is waiting on
  the trader or on their office, and lift them.
- **Traders** see what's still needed and how each day was counted, and are mailed when it's their
  move. One who has no account uses the code on the receipt.
- **A supervisor** names the countries, sets the tariff and gives out roles.

NOTES.md has the rules, and the questions that the brief leaves open.

## Starting it
It's written in Stet, and needs Node 22.15 or later to run this way or to be tested.

    ADMIN_EMAIL=you@example.com ADMIN_PASSWORD=… stet run --watch

Sign in with those at http://127.0.0.1:8081, as the supervisor. Set up the post, and then invite a
keeper and each country's officers under People. Their links are printed in place of being mailed.

    stet test     # runs the tests
    stet prove    # proves the rules

## What's proved
These hold for every mutation, and are also checked on every change (src/state.stet, src/rules.stet):
- Goods leave only when every hold is lifted. Only a keeper releases them, and the amount that's
  recorded is that day's bill.
- Only a country's own officers place, change or lift its holds, and only the goods' trader answers
  one. No hold is removed, and a lifted one never changes.
- A day that has gone by uncharged never becomes charged.
- Only a keeper logs goods or corrects their details. Their tariff and arrival never change.
- No entry is deleted, no line of history is changed, and a closed entry never changes.

These hold for any list of holds (src/charges.stet):
- No day is charged if it's in the free period, or in a wait that's recorded against either office.
- A bill is the rate, times the pallet spaces, times the charged days, each counted once.

Consignments are stored privately. The two functions that can show one are proved to open it only
for its own trader, for someone who works at the post, or for its receipt's code.

## What's only tested
- That a fair request succeeds, and saves the party and the dates that were asked for.
- Which day it is at the post, and which days count as the trader's. Bills are compared with a
  separate day-by-day tally, on generated histories.
- That no reply tells a trader about another's goods. The register's numbers run in order, so they
  do show how many entries there are.
- Accounts, roles, settings and mail, and all that the screens show, including the ledger's totals.
- Old screens, people acting at once, lost replies and crashes.

## Limits
- Both countries have to trust the supervisors. One can give any role to any other account,
  including a second of their own, and can demote or disable another supervisor.
- The app records what the keeper took, and doesn't move money. A release can't be undone.
- The page is in English only.

## Stet's parts
The page uses the starter's look, data_table, icons, dialog, toasts, menus, tooltips and combobox.
The day-by-day chart is drawn by hand, since it's a timeline with nothing for data_table to sort or
filter. The officer's desk leaves out tabs, which would hide work that's waiting.

## Putting it online
Stet's pages are experimental, and `stet doc KNOWN.pages` lists their known bugs.

For a hosting service, run `stet release --verify --target x86_64-linux-gnu` and then `stet deploy docker`, which adds a Dockerfile and out/backup. Ship everything in out/, and give it these settings. `stet doc DEPLOY BACKUPS` has the rest.
- HOST=0.0.0.0 serves other machines, and PORT is 8080 by default. HOSTS lists the names that people call it by, separated by commas, such as notes.example.com or a router's nas.lan or nas.fritz.box. The server refuses any other, apart from an address or a local name such as localhost.
- STET_BEHIND_PROXY=https says that a proxy in front of it handles TLS. With no proxy, as on a local network, set it to `none`. Passwords and cookies then travel unencrypted.
- DATA is the folder that it saves in, which has to be on a disk that lasts. After the first start, set DATA_THERE=1, so that it won't start empty if that disk is missing. Back it up with `out/backup --from FOLDER --to NEW_FOLDER`, and never with cp.
- ADMIN_EMAIL and ADMIN_PASSWORD add a supervisor. Use an address that's yours, since its mail can reset the password. If no supervisor can sign in, a new address adds another.
- SMTP is the mail relay's HOST:PORT, and SMTP_LOGIN is user:password@HOST if it needs a login. MAIL_FROM is the sender's address, and SITE_URL is where a mail's links lead. Without them it starts, but nobody can join or be invited. To try a built server on your own machine, SMTP=log prints the mail.
