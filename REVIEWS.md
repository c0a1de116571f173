# Reviews

## 2027-01-08, after reminders (006ac0b)
There are three bugs, all small. I found no way for an outsider to get an answer that wasn't allowed and released, and no lost record or copy.

**On the built server,** with a mail relay of my own, I tried strangers, repeats, racing requests and releases, a kill and a restart, a store that was cut short, and a full mailbox among good ones. I tried odd addresses, amounts, dates and titles, and looked for a sign of who works here in signing in, joining, resetting a password, and the live updates of an outsider's tab in Chromium. With 5,000 employees and 3,000 open requests, the slowest list took 0.15 s.

**In scenes,** on the simulated clock, I tried mail outages across a last day and a reminder, end dates up to 9999, two clerks editing one record, a choice that changes under the clerk's dialog, taking back a slip on a bad network, a clerk who's demoted with a record open, and the longest texts. Reminders were accepted only there, since they take 72 hours.

### Bugs, worst first
1. **A response can say Yes to a title that isn't the employee's.**
   - Input: Eve's title is "Analyst, Grade 12". Lou expects `Analyst, Grade <U+200F>1<U+200F>2`, where U+200F is an unseen right-to-left mark. Eve allows a yes or no, and a clerk releases it.
   - Right answer: No. NOTES.md says that an unseen character counts if it reorders the others.
   - What it did: in Chromium, the released copy reads "Is their job title “Analyst, Grade 21”? Yes". The sender has to mean to do this, as they might to show the copy to someone else.
2. **An employee is told to choose again after they have.**
   - Input: Eve's last day is March 2, and she has allowed her exact title and pay. The mail relay is down from 23:00 that day until 00:20. At 00:10 she chooses both answers again.
   - Right answer: no mail. The owner has settled that nobody is mailed about a lapse once they've chosen again (NOTES.md, and the ticket for reminders).
   - What it did: once the relay was back, she got "Your record has changed, so please choose again". With a longer outage, she got it after the response had been released.
3. **Some dashes and apostrophes turn a Yes into a No.**
   - Input: the title is "Co-Director", and the outsider expects "Co－Director", with the full-width hyphen of a Japanese or Chinese keyboard (U+FF0D). Or it's "Driver's Mate", and they expect "Driver＇s Mate" (U+FF07).
   - Right answer: Yes. NOTES.md says that titles match whatever their kinds of apostrophe and dash.
   - What it did: it released No for both. So it did for a minus sign (U+2212), for ´ as an apostrophe, and for `Engineer “B”` against `Engineer "B"`, which the rule doesn't plainly cover.

### For the owner to decide
I saw each of these. The first six aren't in README.md's list of harms, or go further than it says.
- **Someone who hasn't started is confirmed as if they worked here.** With a start date in 2030, title, pay and "lasts until at least today" each got Yes in 2027. Only a question about the start date would show it.
- **Mail that can't go for three days is dropped for good.** After a 74-hour outage, the employee never heard of a new request, or the outsider of a release, even after a restart. After 70 hours both were mailed.
- **A reminder can go many times, with no crash.** A relay that took it and hung up before confirming was handed one reminder 11 times, in a fault that lasted ten minutes.
- **An employee whose invitation has expired can't act on a request.** They're mailed its reminder, but "Forgot your password?" sends them nothing. The desk says "With the employee", and People says only "Invited".
- **A name that's corrected on a record stays as it was on the account,** in People and the sidebar, and no screen changes it there. A clerk signs responses with that name, so the first admin always signs as "Admin".
- **The mail for a last day that ran out says "Your record has changed",** though nobody changed it. That's the fault that the owner had taken out of the draft's label.
- **Yes or no answers add up across accounts.** lou+1@ was told Yes to $84,000, and lou+2@ No to $84,000.01. Eve wasn't shown the first answer when she chose the second.
- **Aliases get round the daily limit.** mal@, m.al@ and ma.l@ had Eve mailed 60 times at once. Turning down a disabled sender's request put it back in her list.
- **One clerk can vouch for themselves.** The admin added admin+me@ at $900,000, allowed that as its employee, and released it.
- **A response can lend one person's pay to another.** Once the clerk passed the warning, a copy about "Bob Applicant" gave Eve's pay.
- **One wrong tick shows pay to the wrong person.** When a clerk said that a leaver's account was a new hire's, that account read both people's pay.
