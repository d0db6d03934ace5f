# Reviews

## 2027-01-08, at 55a270b

The cases use 3 free days, $2.50 a space, and 4 spaces of Uma's maize that arrive on March 1.

### Bug
**An officer's Lift clears goods that changed after she looked at them.**
- **Input.** Kenya and Uganda each hold the maize. Each officer presses Lift, one on the entry and one
  on her desk. While their confirmations are open, the keeper corrects the entry to 40 spaces of
  "Cigarettes". Each officer then presses "Lift the hold".
- **Right answer.** Both are refused until they've seen the new details. A country's clearance is for
  the goods that it saw, which is why cleared goods can't be corrected, and why the owner called it a
  fault that cleared maize could leave as cigarettes. "Clear with no hold" is refused in just this
  case, with "this has changed since you opened it".
- **What it did.** Both liftings were saved with no warning, and the confirmation never names the
  goods. The cigarettes counted as cleared by both countries, Uma was mailed that they were ready, and
  the keeper released all 40 spaces. It also happened from a desk that had been offline for ten
  minutes, and still read "Maize". I saw it on the page, and by calls to the built server.

### For the owner to decide
The first two are the open questions in NOTES.md.
1. **An old clearance covers new goods after a withdrawal.** Both countries clear the maize and hold it
   again. The keeper makes it 40 spaces of cigarettes, and both holds are withdrawn. The list says
   "Can leave", "Cleared" and "Cleared", and the release has no warning. It's the bug's harm, and needs
   no lucky timing.
2. **An office's wait on the wrong goods can't be taken back.** Uma owes $170 under Uganda's hold on
   March 20. Kenya places a hold on its own office, dated back to March 1, and withdraws it at once. She
   owes $0 for good, and the ledger gives Kenya 17 days. The ticket's "as if this one had never been
   placed" would give $170. The Withdraw dialog doesn't say that those days stay free.
3. **Withdrawing a true hold wipes its bill, and the ledger doesn't show it.** Uganda has cleared the
   maize, and Uma owes $170 under Kenya's hold on March 20. Kenya withdraws that and clears the goods,
   and they leave for $0. Their row has 1 day for Kenya, none charged, and no sign of a withdrawal. That's
   as the ticket asks, but only the entry shows it, whereas a wait that's dated back is in the ledger.
4. **A gate pass gives its collector the receipt's code.** Whoever takes one part can follow the rest,
   and read the trader's answers, such as "Ring me on 0700 111222", and who took the other parts. The
   answer form doesn't say so.
5. **A trader can be shown another's answer as her own.** Uma answers a hold, and the keeper moves the
   goods to Tia's account. Tia's screen says "You answered" over Uma's words, and the history names Uma.
6. **These limits in README.md can still cost someone money, or mislead them:**
   - A hold on Kenya's office is lifted on March 10, with the clock set back to March 5. Once the clock
     is right, Uma owes $50 for the office's days.
   - Any one officer takes a bill from $70 to $0 by dating a wait back. The app can't tell if she's the
     trader on a second account.
   - Of 24 cleared spaces, 8 leave on March 5 for $40. Kenya's office then takes that day, and the $20
     that they paid for it isn't refunded.
   - Swapping the countries' names makes Kenya's past holds read as Uganda's.

### What else I tried, and found sound
- **On the page:** withdrawals that meet parts and unread answers, on a wide screen and a phone; forms
  left open over midnight; an answer or a correction that comes while a form is open; an account that's
  typed but not picked; odd rates, addresses and ledger dates; markup and emoji in a description; two
  supervisors who demote each other at once; and 999 spaces that stay for ten years.
- **On the built server:** a visitor and every role on calls that aren't theirs; numbers, dates and text
  past their limits; a repeated withdrawal; and 100 races of a withdrawal, a lifting, an answer and a
  passing, of which just one won each time.
- **At size:** 20,000 entries and a load in 999 parts. No list took over 0.4 s, and the server's peak was
  under 140 MB. After it was killed, the lists and the ledger were the same. It refused to start beside another
  server on the same data, or with its data cut short.

### What's called proved
In a copy, I made these four slips, and all 84 claims were still proved. README.md now says that each
is only tested.
- A hold's version never changes, so an old screen can lift or withdraw it.
- Only the first two characters of a receipt's code are compared.
- Goods that nobody has held get the status "Can leave".
- What's shown as owed counts the spaces that have already left.

## 2027-01-08, a second review, at be2b54e

The cases use the same tariff and maize. The code hasn't changed, so all of the above still stands.

### Bug
**The first link in the top bar is dead, for every role and on every screen.**
- **Input.** Sign in, go to the ledger or an entry, and press the bar's first link. That's "Our desk"
  for an officer, "Your goods" for a trader, and "In the shed" for a keeper or a supervisor. On a phone
  it's the first tab at the foot of the screen.
- **Right answer.** It opens that screen, as the links beside it do. It's the screen that each person
  works from, and goes back to after every entry.
- **What it did.** The screen stayed as it was, with no message. The page panicked with "this link has
  data that doesn't fit in its address, such as an empty part of its path". The Tab key skips the link.
  The shed's name and the browser's Back do still lead there. I saw it in Chromium on the built
  server, for all four roles and at a phone's width, and in a scene.

### For the owner to decide
1. **A slip in the rate, the arrival or a second logging can't be mended once an officer has acted.**
   The tariff and the arrival never change, and the entry can no longer be struck out. An officer can
   only free days by calling them her office's, in the ledger too.
   - The supervisor saves 250 for 2.50, the maize is logged and held, and she mends the rate that day.
     On March 10 Uma owes $7,000 in place of $70.
   - Maize that comes on March 10 is logged as arriving on March 1, and held that day. On March 12 Uma
     owes $30, for what should be her three free days.
   - Both countries clear an entry that was logged twice. On March 10 the keeper's only way to close it
     is "Take $70.00 and release", for goods that were never there.
2. **After a mail outage, a trader's last mail can say that held goods are ready.** With the relay
   down, both countries clear the maize, and 40 seconds later Kenya holds it on Uma. The relay comes
   back. She gets "An officer needs something from you", and 15 seconds after it, "Your goods are ready
   to collect". The goods are held, and waiting on her.
3. **Moving goods off an account ends the printed receipt, and nobody is told.** The keeper logs Uma's
   maize on Tia's account, and then corrects that. The code that was on the receipt now gets "No goods
   have that code". NOTES.md asks for the new code, but no screen tells the keeper to print it.
4. **Striking out goods that are on the wrong account leaves them there for good.** The keeper logs
   Uma's maize on Tia's account, and strikes it out as "Wrong account". Tia can still read the entry,
   with Uma's name and phone number, and it can no longer be corrected.

### What else I tried, and found sound
- **Mail, through a real SMTP connection:** 40 mails to refused or full mailboxes didn't hold up a good
  one. A mail that was on its way to a silent relay when the server was killed was sent after the restart.
- **Upgrading:** data from the build before parts (8b8a77a) opened with the same payments, sessions and
  receipt's code. After a withdrawal, that old build refused the data, as README.md says.
- **Accounts:** inviting an address that's taken, invited or in capitals; joining while invited; a keeper
  who's demoted with a release open; and a trader's address as ADMIN_EMAIL, which gave her no role.
- **On the page:** searching and sorting the shed and the ledger; browsers in other languages and time
  zones, and rates as they write them; mistyped codes and addresses; a reload or Back with a form half
  filled or a Lift unconfirmed; two keepers who correct one entry; and an answer whose reply is lost.
  About 500 random steps, in a copy without the dead link, found no other panic.
- **At size:** a desk of 1,000 holds, a trader with 200 loads, and 2,000 accounts were all quick. Goods that
  were logged 20 at a time each got their own number.

I couldn't try README.md's `stet deploy docker`, its backup, or the last step of `stet release --verify`,
since this machine lacks Stet's extra tools. The release's proofs and 214 tests passed.
