# Reviews

## 2027-01-08, after reminders (006ac0b)
There are three bugs, all small. I found no way for an outsider to get an answer that wasn't allowed and released, and no lost record or copy.

**On the built server,** with a mail relay of my own, I tried strangers, repeats, racing requests and releases, a kill and a restart, a store that was cut short, and a full mailbox among good ones. I tried odd addresses, amounts, dates and titles, and looked for a sign of who works here in signing in, joining, resetting a password, and the live updates of an outsider's tab in Chromium. With 5,000 employees and 3,000 open requests, the slowest list took 0.15 s.

**In scenes,** on the simulated clock, I tried mail outages across a last day and a reminder, end dates up to 9999, two clerks editing one record, a choice that changes under the clerk's dialog, taking back a slip on a bad network, a clerk who's demoted with a record open, and the longest texts. Reminders were accepted only there, since they take 72 hours.

### Bugs, worst first
1. **A response can say Yes to a title that isn't the employee's.**
   - Input: Eve's title is "Analyst, Grade 12". Lou expects `Analyst, Grade <U+200F>1<U+200F>2`, where U+200F is an unseen right-to-left mark. Eve allows a yes or no, and a clerk releases it.
   - Right answer: No. NOTES.md says that an unseen character counts if it reorders the others.
   - What it did: in Chromium, the released copy reads "Is their job title “Analyst, Grade 21”? Yes". The sender has to mean to do this, as they might to show the copy to someone else.
2. **An employee is told to choose again after they have.**
   - Input: Eve's last day is March 2, and she has allowed her exact title and pay. The mail relay is down from 23:00 that day until 00:20. At 00:10 she chooses both answers again.
   - Right answer: no mail. The owner has settled that nobody is mailed about a lapse once they've chosen again (NOTES.md, and the ticket for reminders).
   - What it did: once the relay was back, she got "Your record has changed, so please choose again". With a longer outage, she got it after the response had been released.
3. **Some dashes and apostrophes turn a Yes into a No.**
   - Input: the title is "Co-Director", and the outsider expects "Co－Director", with the full-width hyphen of a Japanese or Chinese keyboard (U+FF0D). Or it's "Driver's Mate", and they expect "Driver＇s Mate" (U+FF07).
   - Right answer: Yes. NOTES.md says that titles match whatever their kinds of apostrophe and dash.
   - What it did: it released No for both. So it did for a minus sign (U+2212), for ´ as an apostrophe, and for `Engineer “B”` against `Engineer "B"`, which the rule doesn't plainly cover.

### For the owner to decide
I saw each of these. The first six aren't in README.md's list of harms, or go further than it says.
- **Someone who hasn't started is confirmed as if they worked here.** With a start date in 2030, title, pay and "lasts until at least today" each got Yes in 2027. Only a question about the start date would show it.
- **Mail that can't go for three days is dropped for good.** After a 74-hour outage, the employee never heard of a new request, or the outsider of a release, even after a restart. After 70 hours both were mailed.
- **A reminder can go many times, with no crash.** A relay that took it and hung up before confirming was handed one reminder 11 times, in a fault that lasted ten minutes.
- **An employee whose invitation has expired can't act on a request.** They're mailed its reminder, but "Forgot your password?" sends them nothing. The desk says "With the employee", and People says only "Invited".
- **A name that's corrected on a record stays as it was on the account,** in People and the sidebar, and no screen changes it there. A clerk signs responses with that name, so the first admin always signs as "Admin".
- **The mail for a last day that ran out says "Your record has changed",** though nobody changed it. That's the fault that the owner had taken out of the draft's label.
- **Yes or no answers add up across accounts.** lou+1@ was told Yes to $84,000, and lou+2@ No to $84,000.01. Eve wasn't shown the first answer when she chose the second.
- **Aliases get round the daily limit.** mal@, m.al@ and ma.l@ had Eve mailed 60 times at once. Turning down a disabled sender's request put it back in her list.
- **One clerk can vouch for themselves.** The admin added admin+me@ at $900,000, allowed that as its employee, and released it.
- **A response can lend one person's pay to another.** Once the clerk passed the warning, a copy about "Bob Applicant" gave Eve's pay.
- **One wrong tick shows pay to the wrong person.** When a clerk said that a leaver's account was a new hire's, that account read both people's pay.

## 2027-01-08, a second look at the same code (ee18036)
This one looked where the review above didn't. It found one more small bug, and the three above are still open. Again, no outsider got an answer that wasn't allowed and released, and no record or copy was lost.

**On the built server,** I upgraded the data of two earlier builds (9fb544b and 4954d56), with copies, consents, unsent mail, an invitation and open tabs, and then went back to each. I tried invitations that meet roles, disabling and joining, a changed ADMIN_EMAIL, a second server on the same data, and data behind a link. With 590 outsiders and 11,800 long requests, paging through 6,000 copies gave each one once. The slowest screen took 9 s, for an employee with 5,800 requests.

**In Chromium,** I tried two-digit years, half-typed and impossible dates, markup in what an outsider types, odd page addresses, printing a copy in dark mode, other time zones and a 320-pixel screen. I also tried Back and a second tab after signing out, a session that ends under an open screen, and a record that changes under the dialog that removes it.

**In scenes,** I lost the replies to adding a record, asking, reminding and releasing, and took back a consent while offline.

**Not tried:** backups and the Dockerfile, since the toolchain here lacks the tool that writes them. `stet release` passed, but couldn't verify, for a like reason.

### Bug
1. **Capitals turn a Yes into a No for a Turkish title.**
   - Input: the title is "Satış Müdürü", and the outsider expects "SATIŞ MÜDÜRÜ". Or it's "İnsan Kaynakları Uzmanı", and they expect "insan kaynakları uzmanı". The employee allows a yes or no, and a clerk releases it.
   - Right answer: Yes. Each pair differs only in its capitals, and NOTES.md says that titles match whatever those are. README.md leaves capitals to Stet's library, but doesn't say that a true title can be denied.
   - What it did: it released No for both. So it did for "ΔΙΕΥΘΥΝΤΗΣ" against "Διευθυντής", since Greek drops its accents in capitals, and for a full-width "ＩＴ Manager". The rule doesn't plainly cover those two.

### For the owner to decide
I saw each of these, and none is in README.md's list of harms or in the review above.
- **Disabling an admin leaves their invitations working.** One invited a second address as an admin, and was then disabled. The link still worked, and the new account was let into Employees.
- **An employee isn't told that a clerk turned their request down.** Eve had allowed both exact values. She got no mail, and her list said "Released", as it does when her answers go. Only opening the copy shows that the landlord got "No answer".
- **A request that's ready can expire with nobody told.** Eve chose every answer, and no clerk opened the desk. In 31 days, no mail went to the clerk, to her or to the sender. A reminder can't help, since it goes only to an employee with something left to choose.
- **A copy's date depends on who reads it, and it names no time zone.** One copy said "Released by Admin on Jan 8, 2027, 4:40 AM" in Los Angeles, and "Jan 9, 2027, 1:40 AM" in Auckland. Its stamp changed too, so two printouts can disagree.
- **An employee whose address changes loses sight of their copies.** The only way to change it is to remove the record and add another. After nine responses about Eve, her new account said "Nobody has been told anything about you", and her old one couldn't open them.
- **A new hire sees every earlier request about their address.** If it never had an account, the clerk isn't warned. Kim's list had a request that was turned down before her record existed, with its sender and purpose, though it may have been about another Kim.
- **Disabling and enabling someone who's invited ends their link.** It then says that it "has been used or has expired", and "Forgot your password?" sends nothing. People still says only "Invited".
- **A response can be released before the letterhead is set.** That copy names no employer, and can never be changed.
