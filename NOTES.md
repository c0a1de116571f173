# Notes

## Rules that always hold
1. An outsider sees only answers that the employee allowed and a clerk released.
2. Only the employee can allow an answer about them, and it's told just as they previewed it, however much time passes before release.
3. A value equal to the minimum meets it.
4. A yes or no gives away nothing but whether the minimum is met, and "No answer" gives away nothing. Until someone has left, only an allowed answer about their end date shows anything of it.
5. Apart from a released response, nothing that an outsider is shown depends on whether someone works here, what they chose, whether they're disabled, or whether a reminder was mailed. So a request about any address is accepted.
6. A consent is canceled by any change to its fact before release, even if a yes would still be a yes. Consent to title and pay is also canceled at once by leaving or by becoming current again, and consent to a title by a build that compares titles differently. A canceled consent never comes back.
7. Only a clerk changes the facts, and never their own. An end date is never before the start date, and no start date before 1900 is entered.
8. A request is dated when it's sent, expires 30 days later, and asks at most one question about each fact. It's never reworded, and only its sender withdraws it.
9. No mailbox sends more than 20 requests in any 24 hours.
10. Only its sender sends a reminder of a request, and only while it's open. There are at most three, each at least 72 hours after the request and after the one before. A reminder changes no question, choice or expiry date.
11. No clerk answers a request that's about them, that they sent, or that was withdrawn or has expired.
12. A response repeats each question once, as it was asked. It's released whole, once the employee has chosen for every question, or else it's turned down and says "No answer" to each.
13. Nothing but "No answer" is released while the employee's account or the sender's is disabled.
14. A response tells of a job as current only while it is, by the date in UTC. Before the start date, it answers about title, pay or end date only if it also gives the exact start date. After the last day, title and pay meet no minimum, and their values begin with "Formerly".
15. Each response is kept with its date, just as it was told. Nobody can change or remove that copy.
16. Anyone can join and ask, and sees only the requests that they sent. An employee, who is someone with a record, also sees that record and the requests and copies about them. A clerk sees them all. Only an admin gives roles or names the employer.
17. When an admin is disabled or demoted, every invitation that's waiting makes only a member, unless an admin gives its role again. That goes for an invited admin who is made a clerk too, so it takes a second "Make clerk".

## Other rules

### Asking
- An outsider has one request waiting about an address at a time, and can't ask about their own address.
- Two senders share a mailbox if their addresses match, apart from capitals in any script, once everything from the first + up to the @ is dropped. They share only the daily limit, which counts withdrawn requests and those from disabled accounts, but no reminders. Each address is shown in full.
- Only an outsider's email address is confirmed. The employee and the clerk are warned if it has a character outside ASCII, which may be a look-alike.
- A reminder counts as one of the three whether or not it's mailed, and doesn't stop a clerk from releasing the draft that they have open. If the request expires before the next could go, the button says so in place of a time.
- While a request is open, its sender, its employee and the clerks see the date of its last reminder.

### Comparing
- Pay is a year's pay in dollars, before tax. A monthly minimum is multiplied by 12, so nothing is rounded.
- A start date meets a minimum that's on or after it, and an end date one that's on or before it. The form's buttons, such as "In 6 months", fill in fixed dates by the outsider's own calendar.
- An end date is optional, and is the last day of employment. Having none meets any minimum, and reads "Open-ended".
- A title's minimum is the title that the outsider expects. It's met by the same words in the same order, whatever their capitals and their kinds of space, apostrophe, double quote and dash. A minus sign is a dash, ´ is an apostrophe, full-width characters count as their ordinary forms, and i, I, ı and İ count as one. An unseen character doesn't count, unless it reorders the others.
- A new request's expected title is saved without the unseen characters that don't count, apart from the two joiners that some scripts are spelled with. If that leaves nothing, no title was named.

### Choosing
- With no minimum, the employee chooses between the exact value and nothing.
- They can change a choice until the response is released. If two of their presses cross, the one that tells less stands.
- A choice of nothing isn't a consent, so it's never canceled. A change to the end date cancels consent to title and pay only if it changes whether they've left.
- A draft says "Canceled, to be chosen again" of a canceled consent, and the employee's screen says what canceled it.

### Releasing
- One clerk can both enter the facts and release them. A clerk can turn down any open request that they may answer, and if they may not, its screen says why in place of the buttons.
- A response names the employee as the outsider typed it, and the clerk is warned if the record has another name, compared as titles are. The name on a record is never told, so changing it cancels nothing.
- A response that waits for a start date is listed under "With the employee", and isn't counted as ready. The employee's screen and the clerk's say why. The wait leaves nothing to choose, so it brings the employee no mail and isn't in their count.
- An open request is on hold while either party is disabled. It can still be turned down, withdrawn or expire, and its choices can be changed or canceled. Once both are enabled, the choices that still stand can be released.
- The desk lists a held request only under "On hold", doesn't count it as ready, and says whose account is disabled, even to a clerk who sent it. A request about an address with no record is held only for its sender.
- While a sender is disabled, their requests leave the employee's lists and count, unless they have a response or a choice. Being turned down counts as a response, and a canceled consent as a choice. The others still open from a mailed link, and clerks still see them.

### Records and accounts
- An account and its copies stay with their address, so a new hire needs one that's unused. If a new record's address already has an account, the clerk is told whose it is, and has to say that it's the same person.
- Removing a record also removes the employee's choices, and they no longer see the requests about them.
- A record that was saved with a start date before 1900 still opens and is still answered from, but any edit has to correct that date.
- A leaver is listed under "Left" in Employees, and marked in People and on the clerk's screen for a request.
- People says what will become of the invitations before an admin is disabled or demoted. Their links still work, and "Invite again" never gives a role.
- Someone who is disabled can't be invited again, and an invitation can't be deleted while it has a record. People's menu says so in place of each.

### Mail
- An employee is mailed when they're asked about, when their record is added while a request waits, and when their consent is canceled. An outsider is mailed when a response is released. Each mail has a link and no facts, and goes even during a hold.
- The mail to choose again has the same words for every cause, and there's one for each open request that lost a consent. When a last day runs out, it goes within an hour, or when the server next starts. It's dropped if, when it's about to go, the request is closed or has no canceled consent.
- A reminder is mailed only if, when the mail is about to go, the request is open, the employee is enabled, and they have an answer that's unchosen or canceled. One that isn't mailed then isn't mailed later.
- If an outage delays a reminder's mail, the next one's waits until 72 hours after it went. One that's still unsent when the next reminder is accepted is dropped.
