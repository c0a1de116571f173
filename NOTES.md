# Notes

## Open questions
- **What does an invited admin become if they're made a clerk before they accept?** For now, a member. That's an admin being demoted, so every waiting invitation loses its role, including theirs. A second "Make clerk" then gives it.
- **Should a new hire be mailed when their response is only waiting for their start date?** For now, no. They have no answer left to choose, so a reminder isn't mailed either, and it isn't in their count.

The owner has settled the twelve below, and accepts that a request lasts 30 days. They've also agreed that the form's dates go by the outsider's own calendar. README.md lists the harms that remain, and they accept those about leavers and those that the reviews found.

- **Does a reminder count if nobody is mailed?** Yes. It's accepted, uses up one of the three, and reads "Reminded on" for everyone. Anything else would tell the sender whether that person works here, has chosen, or is disabled.
- **What if the request expires before the next reminder could go?** The button stays disabled and says so, in place of a time at which it couldn't be used.
- **What is a minimum for a job title?** Titles have no order, so the outsider names the title that they expect. The answer is yes if it has the same words in the same order, whatever their capitals and their kinds of space, apostrophe, double quote and dash. A minus sign is a dash, ´ is an apostrophe, and full-width characters count as their ordinary forms. The letters i, I, ı and İ count as one, but other accents count. A character that can't be seen doesn't count, unless it reorders the others.
- **What is a minimum for a start date?** It's a minimum length of service, given as a date. Starting on or before that date meets it. A fixed date can't turn a previewed no into a yes while the request waits.
- **What is a yes or no if no minimum was named?** There's nothing to compare, so the employee chooses between the exact value and nothing.
- **Is it a secret that someone works here?** Yes. A request about any address is accepted, and "No answer" reads the same whatever the reason for it.
- **Who checks that an outsider is who they say?** The app confirms only their email address. It shows that to the employee and the clerk, who judge the rest. They're warned if it has a character outside ASCII, which may be a look-alike.
- **Can a work address pass to someone new?** No, since an account and its copies stay with their address. A new hire needs one that's unused.
- **Should a second clerk be needed?** No. One clerk can both enter the facts and release them.
- **May a response name someone other than the employee?** Yes, if the employee allows it and the clerk passes the warning.
- **Does disabling someone end their consent, or their requests?** No, but it puts their open requests on hold.
- **Should anyone be able to join and ask?** Yes, and the daily limit is for each mailbox.

## Rules that always hold
Who may see and do what:

- **An outsider** is anyone with an account. They ask about an employee, withdraw their own requests or send reminders of them, and read the responses that were released to them.
- **An employee** is someone with a record. They see their own record, the requests about them and the copies of what was told, and choose what each answer says.
- **A clerk** keeps the records, sees every request and copy, and releases responses. **An admin** is a clerk who also gives out roles, and names the employer on the letterhead.

The rules:

1. An outsider sees only answers that the employee allowed and a clerk released.
2. Only the employee can allow an answer about them, and it's the answer that they previewed.
3. A value equal to the minimum meets it.
4. A yes or no gives away nothing but whether the minimum is met, and silence gives away nothing.
5. Any change to a fact before release cancels the employee's consent to the answers about that fact, even if a yes would still be a yes, or the fact is changed back.
6. Each response is kept with its date, just as it was told. Nobody can change or remove that copy.
7. Only a clerk can change the facts, and never their own.
8. No clerk can release a response that's about them, or that they asked for.
9. A request is never reworded once it's sent, and only the outsider who sent it can withdraw it.
10. Nothing is released for a request that was withdrawn or has expired.
11. A request is dated when it's sent, expires 30 days later, and asks at most one question about each fact.
12. A response repeats each question once, as it was asked. It's released whole, once the employee has chosen for every question, or else it's turned down and says nothing.
13. Nothing but "No answer" is released while the employee's account or the sender's is disabled.
14. Nothing that an outsider is shown of their requests depends on whether the employee is disabled.
15. No mailbox sends more than 20 requests in any 24 hours.
16. No response that's released after someone has left gives their title or pay as current, or says that either meets a minimum.
17. An outsider is told only the answer that the employee previewed, however much time passes before release.
18. Until someone has left, only an allowed answer about their end date shows an outsider anything of it.
19. Leaving cancels consent to title and pay at once, and so does becoming current again. A canceled consent never comes back.
20. An end date is never before the start date, and no start date before 1900 is entered.
21. Only its sender sends a reminder of a request, and only while it's open. There are at most three, each at least 72 hours after the request and after the one before.
22. A reminder changes no question, choice or expiry date.
23. Nothing that a sender is shown depends on whether a reminder was mailed.
24. Until someone's start date begins, in UTC, a response that answers anything about their title, pay or end date is released only if it also gives their exact start date.
25. No invitation that was waiting when an admin was disabled or demoted makes a clerk or an admin, unless an admin gives that role again.

## Other rules
- Pay is a year's pay in dollars, before tax. A monthly minimum is multiplied by 12, so nothing is rounded.
- A record that was saved with a start date before 1900 still opens and is still answered from, but any edit has to correct that date.
- A response that waits for a start date is listed under "With the employee", and isn't counted as ready. The employee's screen and the clerk's say why, and the outsider is shown nothing of it. It can be turned down or withdrawn, or expire. Starting cancels no consent.
- An end date is optional, and is the last day of employment. Someone has left once that day is over, in UTC.
- An end date meets a minimum that's on or before it. Having none meets any minimum, and reads "Open-ended". The form's "Today", "In 6 months" and "In 1 year" fill in fixed dates by the outsider's own calendar, as those for a start date do.
- A leaver's title and pay meet no minimum, and their exact values begin with "Formerly". A change to the end date cancels consent to those two only if it changes whether they've left.
- Leaving changes no account or role. A leaver is listed under "Left" in Employees, and marked in People and on the clerk's screen for a request.
- When any admin is disabled or demoted, every clerk or admin who hasn't accepted their invitation becomes a member, and their link still works. People says so beforehand, and asks before it disables an admin. "Invite again" leaves the role as it is.
- A new request's expected title is saved without the unseen characters that don't count, apart from the two joiners that some scripts are spelled with. If that leaves nothing, no title was named.
- When a new build changes how titles are compared, every consent to a title from before is canceled. The employee is mailed about each open request that lost one, and their screen says why.
- An outsider has one request waiting about an address at a time, and can't ask about their own address.
- Two senders share a mailbox if their addresses match, apart from capitals in any script, once everything from the first + up to the @ is dropped. They share only the daily limit, which counts withdrawn requests and those from disabled accounts too. Each address is shown in full.
- An open request is on hold while either party is disabled. It can't be released, but it can be turned down or withdrawn, its choices can be changed or canceled, and it expires on its date. Once both are enabled, the choices that still stand can be released.
- The desk lists a held request only under "On hold", doesn't count it as ready, and says whose account is disabled. A clerk sees that there even if they sent it. An address with no record has no employee, so a request about it is held only for its sender.
- While a sender is disabled, their requests leave the employee's lists and count, unless they have a response or a choice. Being turned down counts as a response, and a canceled consent as a choice. The others still open from a mailed link, and clerks still see them.
- An employee can change a choice until the response is released. If two of their presses cross, the one that tells less stands. A choice of nothing isn't a consent, so a change to the facts leaves it standing.
- A response names the employee as the outsider typed it, and the clerk is warned if the record has another name, compared as titles are. The name on a record is never told, so changing it cancels nothing.
- Someone who is disabled can't be invited again, and an invitation can't be deleted while it has a record. People's menu says so in place of each.
- If a new record's address already has an account, the clerk is told whose it is, and has to say that it's the same person.
- Removing a record also removes the employee's choices, and they no longer see the requests about them. It's how a mistyped address is put right.
- A clerk can turn down any open request that they could answer, which sends "No answer" to each question. If they sent it, or it's about their record or their address, its screen says so in place of the buttons.
- An employee is mailed when they're asked about, when their record is added while a request waits, and when their consent is canceled. An outsider is mailed when a response is released. Each mail has a link, and no facts. A hold stops none of those.
- The mail to choose again says "Your consent was canceled, so please choose again", whatever canceled it. It's sent only if, when it's about to go, the request is open and still has a canceled consent.
- When a last day runs out, the employee is mailed within an hour, or when the server next starts, once for each open request that lost a consent.
- A reminder is mailed only if, when the mail is about to go, the request is open, the employee has an answer left to choose, and their account is enabled. A canceled consent is left to choose. One that isn't mailed then isn't mailed later.
- If an outage delays a reminder's mail, the next one's waits until 72 hours after it went. One that's still unsent when the next reminder is accepted is dropped.
- Reminders don't count toward the daily limit, and don't stop a clerk from releasing the draft that they have open.
- While a request is open, its sender, its employee and the clerks see the date of its last reminder.
- A draft says "Canceled, to be chosen again" of a canceled consent, whatever canceled it.
