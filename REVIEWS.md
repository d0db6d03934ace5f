# Reviews

## 2027-01-08, at 55a270b

The cases use 3 free days, $2.50 a space, and 4 spaces of Uma's maize that arrive on March 1.

### Bug
**An officer's Lift clears goods that changed after she looked at them.**
- **Input.** Kenya and Uganda each hold the maize. Each officer presses Lift, one on the entry and one
  on her desk. While their confirmations are open, the keeper corrects the entry to 40 spaces of
  "Cigarettes". Each officer then presses "Lift the hold".
- **Right answer.** Both are refused until they've seen the new details. A country's clearance is for
  the goods that it saw, which is why cleared goods can't be corrected, and why the owner called it a
  fault that cleared maize could leave as cigarettes. "Clear with no hold" is refused in just this
  case, with "this has changed since you opened it".
- **What it did.** Both liftings were saved with no warning, and the confirmation never names the
  goods. The cigarettes counted as cleared by both countries, Uma was mailed that they were ready, and
  the keeper released all 40 spaces. It also happened from a desk that had been offline for ten
  minutes, and still read "Maize". I saw it on the page, and by calls to the built server.

### For the owner to decide
The first two are the open questions in NOTES.md.
1. **An old clearance covers new goods after a withdrawal.** Both countries clear the maize and hold it
   again. The keeper makes it 40 spaces of cigarettes, and both holds are withdrawn. The list says
   "Can leave", "Cleared" and "Cleared", and the release has no warning. It's the bug's harm, and needs
   no lucky timing.
2. **An office's wait on the wrong goods can't be taken back.** Uma owes $170 under Uganda's hold on
   March 20. Kenya places a hold on its own office, dated back to March 1, and withdraws it at once. She
   owes $0 for good, and the ledger gives Kenya 17 days. The ticket's "as if this one had never been
   placed" would give $170. The Withdraw dialog doesn't say that those days stay free.
3. **Withdrawing a true hold wipes its bill, and the ledger doesn't show it.** Uganda has cleared the
   maize, and Uma owes $170 under Kenya's hold on March 20. Kenya withdraws that and clears the goods,
   and they leave for $0. Their row has 1 day for Kenya, none charged, and no sign of a withdrawal. That's
   as the ticket asks, but only the entry shows it, whereas a wait that's dated back is in the ledger.
4. **A gate pass gives its collector the receipt's code.** Whoever takes one part can follow the rest,
   and read the trader's answers, such as "Ring me on 0700 111222", and who took the other parts. The
   answer form doesn't say so.
5. **A trader can be shown another's answer as her own.** Uma answers a hold, and the keeper moves the
   goods to Tia's account. Tia's screen says "You answered" over Uma's words, and the history names Uma.
6. **These limits in README.md can still cost someone money, or mislead them:**
   - A hold on Kenya's office is lifted on March 10, with the clock set back to March 5. Once the clock
     is right, Uma owes $50 for the office's days.
   - Any one officer takes a bill from $70 to $0 by dating a wait back. The app can't tell if she's the
     trader on a second account.
   - Of 24 cleared spaces, 8 leave on March 5 for $40. Kenya's office then takes that day, and the $20
     that they paid for it isn't refunded.
   - Swapping the countries' names makes Kenya's past holds read as Uganda's.

### What else I tried, and found sound
- **On the page:** withdrawals that meet parts and unread answers, on a wide screen and a phone; forms
  left open over midnight; an answer or a correction that comes while a form is open; an account that's
  typed but not picked; odd rates, addresses and ledger dates; markup and emoji in a description; two
  supervisors who demote each other at once; and 999 spaces that stay for ten years.
- **On the built server:** a visitor and every role on calls that aren't theirs; numbers, dates and text
  past their limits; a repeated withdrawal; and 100 races of a withdrawal, a lifting, an answer and a
  passing, of which just one won each time.
- **At size:** 20,000 entries and a load in 999 parts. No list took over 0.4 s, and the server's peak was
  under 140 MB. After it was killed, the lists and the ledger were the same. It refused to start beside another
  server on the same data, or with its data cut short.

### What's called proved
In a copy, I made these four slips, and all 84 claims were still proved. README.md now says that each
is only tested.
- A hold's version never changes, so an old screen can lift or withdraw it.
- Only the first two characters of a receipt's code are compared.
- Goods that nobody has held get the status "Can leave".
- What's shown as owed counts the spaces that have already left.
