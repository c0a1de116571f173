# Confirm Only What I Allow

An employment verification desk. A landlord or a lender asks about an employee's job title, start date, pay or end date. The employee previews each answer, and allows the exact value, only a yes or no, or nothing. A personnel clerk releases the response, and all three can read the same dated copy. While a request waits, its sender can send up to three reminders. SPEC.md is the brief, and NOTES.md has the rules and the open questions.

## Starting it

    stet build
    SMTP=log ADMIN_EMAIL=you@example.com ADMIN_PASSWORD=… tmp/main    # then open http://127.0.0.1:8080

Sign in as the admin, set the letterhead, and add employees, who are invited by mail. Invite clerks from People. Landlords and lenders create their own accounts. With SMTP=log, the server prints each mail instead of sending it.

While you work on it, use `stet run --watch`, `stet test` and `stet prove`. The first two need Node 22.15 or later, and the test of the desk's tabs on a phone needs Chromium.

## What's proved
These hold whatever anyone sends the server. They're proved of every mutation, with no way to skip the proof, and are also checked on every save (`State.rules`, in src/state.stet).
- A response repeats each question once, in order and as it was asked. Besides those and their answers, it saves only its time, the employer's name and the clerk's.
- Each answer is either "No answer", or comes from the current facts in the form that the employee allowed for that request. Unless they're all "No answer", the employee has chosen for every question, and nothing that they allowed is left out.
- Only the employee can allow an answer. Changing a fact cancels their consent to every answer about it.
- Consent to title and pay is also canceled if a clerk changes whether they've left, or if their last day runs out.
- Once someone has left, no new response says that their title or pay meets a minimum, or gives either without "Formerly".
- Until someone's start date begins in UTC, no new response answers anything about their title, pay or end date, unless it also gives their exact start date.
- A consent to a title allows nothing if it was given under an earlier version of the way that titles are compared.
- No facts are entered with a start date before 1900.
- Only a clerk changes the facts, and never their own. Only a clerk sets someone else's name, and only an admin the employer's.
- Only a clerk releases a response, and not one that's about them or that they asked for. It goes to whoever asked, and only if the request hasn't been withdrawn or expired.
- Nothing but "No answer" is released while the employee's account or the sender's is disabled.
- No mailbox sends more than 20 requests in any 24 hours, counting those that it withdraws.
- A request is dated when it's sent, expires 30 days later, and never asks twice about one fact. It's never reworded, and only its sender withdraws it.
- Only its sender can send a reminder of a request, and only while it's open. At most three are accepted, each at least 72 hours after the request and after the one before.
- A copy is dated when it's released, and is never changed or removed.

These are proved of particular calls.
- Unless a response is all "No answer", each question and answer is the one that the employee previewed when they last chose. That holds however their record was edited since, and however much time has passed (src/previewed.stet).
- A choice decides one question of one request, and leaves the facts and the employee's other choices as they were (src/consent.stet).
- If an employee is shown an option for an open request, choosing it is accepted and saved. They can switch to one that tells less, even before their screen shows their earlier choice (src/accepted.stet).
- Once the employee has chosen every answer of an open request, a clerk who is neither party can release it, unless a party is disabled or it has to wait for a new hire's start date (src/accepted.stet).
- A clerk can turn down an open request just when the server sends their screen no reason why they can't, and release it just when it's also sent as ready (src/accepted.stet).
- A release waits for every choice and for both accounts to be enabled, and saves the draft that the clerk saw. Turning a request down saves only "No answer" (src/desk.stet).
- A request gives its sender's address as it is on their account (src/asking.stet).
- A reminder is accepted whenever the rule above allows one. It adds its time to that request, and changes no question, choice, expiry date or anything else in the app's tables (src/reminders.stet).
- Apart from a released response, an outsider learns nothing about an employee by listing, opening, sending or withdrawing requests, or by sending a reminder. Each reply or refusal is the same whether or not that person works here, whatever their facts and choices, whether they're disabled, and whichever reminders were mailed. For sending, that's proved of the step that saves the request, and only tested of the check of the form before it (src/secrecy.stet, src/people.stet).
- An outsider learns nothing from the records by trying the employees' calls (src/secrecy.stet).

These are proved of single functions. That each call passes them the right things, and sends on what they return, is only tested, unless it's part of a rule above.
- Someone has left when their last day is over in UTC, and not before.
- Pay and dates are compared exactly, and a value that equals its minimum meets it. Having no end date meets any minimum for the end date. A leaver's title and pay meet none.
- Anyone else's title gets a yes if, and only if, it has the expected words in the same order, apart from capitals. Full-width forms, apostrophes, double quotes, dashes, unseen characters and the Turkish i are tidied first. That's proved only to leave every other character alone, and for the i, every word that has no ı or İ. Stet's Unicode library decides what's a word, a capital or unseen.
- An exact answer is the title, the date or the pay on the record, to the cent. It's "Open-ended" if there's no end date, and "Formerly" is added only to a leaver's title and pay. A question names the minimum that's compared, and a yes reads Yes (share/wording.stet).
- "No answer" holds nothing, and a yes or no holds only whether the minimum is met, so a leaver's no is like anyone else's. An answer about one fact says nothing of the others, except that title and pay can show that someone has left. Only an answer about the end date gives that date, or shows that they're going to leave.
- A preview always offers the exact value and "No answer", and offers a yes or no if, and only if, there's a minimum.
- A change to the facts, or time passing, cancels only the consents that the rules above name, and never a choice of "No answer". No change to the facts brings back a canceled consent.
- Addresses share a mailbox if they differ only in capitals or a +tag (src/mailbox.stet).
- The check before a reminder's mail passes if, and only if, the request is open, the employee is enabled, and one of their answers is unchosen or canceled (src/notices.stet).
- The check before a mail to choose again passes if, and only if, the request is open and has a canceled consent (src/notices.stet).
- A new record goes to an account that already exists only if it's marked as the same person's (src/employees.stet).
- Only its employee or a clerk can open a record. The server itself looks inside one only to check its rules, to decide whether a mail still goes, and to save a consent that has lapsed as canceled.
- Only the employee, a clerk or the outsider who was told can open a copy, and it opens as it was saved.
- Looking up requests gives an outsider only those that they sent, an employee only those about them, and only a clerk the queue (src/access.stet).

Where the proofs stop:
- They trust Stet's store and sign-in and the server's clock, and say nothing of a call that panics, or of how long one takes.
- The rules cover this build's changes. Rows that an earlier build saved aren't checked again.
- They don't cover the page, or any mail. So the limits on reminders are proved of the reminders that are accepted, and only tested of their mail.
- They show that an employee's options and the draft that a clerk releases are right. That the rest of what a screen is sent is right is only tested.
- The proof about previews is of `consent.choose`. Any other way to add a choice would need its own. It's also of one build, so a later one that compares titles differently has to raise `spelling.version`.

## What's only tested
- That each screen shows what the server sent, and sends back the preview or the draft that it showed.
- That an employee can open each request about them, and is sent every question, the choice that they made and the true draft. That the screens for a released response are sent its copy.
- That the proved replies reach the page unchanged, for an outsider who tries the employees' calls and for a clerk who opens a request (src/secrecy.tests, src/desk.tests).
- That the employee is mailed when their last day runs out, and the reason that their screen gives. How leavers are listed and marked.
- That each reminder brings at most one mail, and that those are 72 hours apart even after an outage. The button's state and its time, and the date of the last reminder on each screen.
- That every query gets its requests from those lookups, so that an employee's list has nobody else's, and that lists leave none out, apart from a disabled sender's.
- Which of a disabled sender's requests an employee still lists and counts, and how the desk lists, counts and explains a hold.
- That the calls for accounts, the letterhead and clerks give an outsider nothing from the records, and that mail and the log hold no facts.
- That an end date before the start date is refused. The type `Facts` checks that whenever one is made or read.
- That a request or a record holds what was typed, and that valid calls other than choosing, reminding and releasing are accepted.
- That a new employee's record goes to the account that's invited at their address, and is marked as the same person's only if the clerk says so. The rules take a record's account to be its employee.
- That full-width forms, curly apostrophes and quotes, the common dashes, unseen characters and the four letters i change no answer about a title. That a new question holds no ignored character that could reorder it.
- That waiting invitations lose their roles when an admin is disabled or demoted, which src/people.tests compares with a plain model. The compiler checks that only src/people.stet sets a role or disables anyone.
- How a new hire's wait is listed, counted and explained, and that the mail to choose again is checked as it's about to go.
- That the last release's data opens: a start date before 1900 can be corrected, a consent to a title is canceled and mailed, and no question or copy changes (src/earlier_data.tests).
- The limits on asking other than the daily one, accounts, who is mailed, and crashes.
- Whole histories, which src/model.tests compares with a plain model.
- Nine races of three calls each. Each is tried in all six orders with four gaps between the calls (src/racing.tests).

## What it doesn't stop
- Clerks see everyone's pay, and are trusted to enter the facts truly.
- The rules go by account, and not by person. So any clerk can vouch for themselves under a second address, and an admin who makes a second account a clerk can use it on their own record. Any admin can demote or disable another. A second account that has already accepted keeps its role when its admin is disabled, so look through People then.
- Days begin and end in UTC, wherever the office is. So in New York someone has started from the evening before their first day, and has left from the evening of their last. In Tokyo it's 9 in the morning of their first day, and 9 the morning after their last.
- If a request doesn't ask for a new hire's start date, they can't give it. Their other answers then wait, and the request may expire first.
- Accents count in a title, apart from the dot of an i, even where Greek capitals drop them. So "ΔΙΕΥΘΥΝΤΗΣ" gets No for "Διευθυντής".
- A request is never reworded, so one from an earlier build may still have unseen marks that reorder its question, as may its copy.
- A leaver's mail still goes to their work address, which they may no longer read. That includes a link to reset their password, so whoever does read it can sign in as them.
- Leaving changes no role. A clerk who has left sees everyone's pay until an admin demotes or disables them.
- A yes about the end date is about the day that was named. One asked with "Today" may be released after the employee has left.
- An outsider may guess something from how long a response takes. A request that's turned down at once suggests that there's no such employee.
- "Reminded on" doesn't mean that a mail went, since the sender mustn't learn that. Like any mail, a reminder can arrive many times, with no crash, if the relay takes it and hangs up before confirming.
- Mail that can't go for three days is dropped for good. The employee may then never hear of a request, or the outsider of a release.
- A request that's ready can expire with nobody told, since no clerk is mailed about it, and a reminder goes only to an employee with something left to choose.
- An employee isn't mailed when a clerk turns their request down, and their list says "Released". Only the copy shows that the outsider got "No answer".
- An employee whose invitation has expired can't act on a request until they're invited again. They're still mailed about it, "Forgot your password?" sends them nothing, and People says only "Invited". Disabling and enabling someone who is invited ends their link in the same way.
- A few yes or no answers can add up to a figure. An employee is reminded only of those that the same account was given, so one person with two accounts, even lou+1@ and lou+2@, can find their pay to the cent without that showing.
- The daily limit joins only addresses that differ in capitals or a +tag. Other aliases, such as extra dots or a second domain, and other mailboxes count separately. So someone with many can still flood an employee, until a clerk disables each account.
- No request is ever removed, and the desk and the employee's list load all of theirs at once. Turning down a disabled sender's request gives it a response, which puts it back in the employee's list, so leave a flood to expire.
- A response can name someone other than the employee, if the clerk passes the warning. So a friend can lend an applicant their pay.
- If a clerk wrongly says that an old account is a new hire's, each can read the other's pay.
- A new hire sees every earlier request about their address, with its sender and purpose, even if it was about someone else. If that address never had an account, the clerk isn't warned.
- An employee's address can be changed only by removing their record and adding another. They can then no longer open their copies, and read "Nobody has been told anything about you".
- Correcting a name on a record doesn't change it on the account, and no screen does. A clerk signs responses with their account's name, so the first admin always signs as "Admin".
- A copy's date follows its reader's time zone, and names none, so two printouts can disagree.
- A response can be released before the letterhead is set. That copy names no employer, and can never be changed.

## Finding your way
- share/ has the questions, the comparisons and the answers, as pure functions.
- src/ is the server. state.stet has the tables and their rules, and access.stet says who may see what. asking.stet and reminders.stet are the outsider's side, consent.stet the employee's, and desk.stet, employees.stet and copies.stet the clerk's. holds.stet says when a request is on hold, and mailbox.stet who shares a daily limit. response.stet says when a draft waits for a new hire. record.stet says when a consent is canceled, and leaving.stet has the employee mailed when one lapses. notices.stet sends the mail, and decides whether it still goes. people.stet has the roles and invitations. previewed.stet, accepted.stet and secrecy.stet hold only proofs.
- site/ is the page, which starts in site/src/app.stet. It uses Stet's look, data tables, dialogs, toasts, tabs, menus and icons. It leaves out the combobox for picking an employee, since its suggestions would tell outsiders who works here. It leaves out tooltips because the hints are always on show, and shortcuts because a release shouldn't be one keystroke.

## Putting it online
Stet's pages are experimental, and `stet doc KNOWN.pages` lists their known bugs.

For a hosting service, run `stet release --verify --target x86_64-linux-gnu` and then `stet deploy docker`, which adds a Dockerfile and out/backup. Ship everything in out/, and give it these settings. `stet doc DEPLOY BACKUPS` has the rest.
- HOST=0.0.0.0 serves other machines, and PORT is 8080 by default. HOSTS lists the names that people call it by, separated by commas, such as notes.example.com or a router's nas.lan or nas.fritz.box. The server refuses any other, apart from an address or a local name such as localhost.
- STET_BEHIND_PROXY=https says that a proxy in front of it handles TLS. With no proxy, as on a local network, set it to `none`. Passwords and cookies then travel unencrypted.
- DATA is the folder that it saves in, which has to be on a disk that lasts. After the first start, set DATA_THERE=1, so that it won't start empty if that disk is missing. Back it up with `out/backup --from FOLDER --to NEW_FOLDER`, and never with cp.
- ADMIN_EMAIL and ADMIN_PASSWORD add an admin. Use an address that's yours, since its mail can reset the password. If no admin can sign in, a new address adds another.
- SMTP is the mail relay's HOST:PORT, and SMTP_LOGIN is user:password@HOST if it needs a login. MAIL_FROM is the sender's address, and SITE_URL is where a mail's links lead.

When you upgrade from a build that didn't match full-width titles, take a backup first, since that build won't start on this one's data. Each consent to a title is canceled, and its employee is mailed if the request is open. Invitations keep the roles that they had, so if an admin was disabled or demoted before the upgrade, check who People marks as "Invited".
