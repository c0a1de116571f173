# Confirm Only What I Allow

This is an employment verification desk. An outsider, such as a landlord or a lender, asks about an employee's job title, start date, pay or end date. The employee previews each answer, and allows the exact value, only a yes or no, or nothing. A personnel clerk keeps the facts and releases the response, and all three can then read the same dated copy. An admin is a clerk who also gives out roles and sets the letterhead.

## Try it

    stet build
    SMTP=log ADMIN_EMAIL=admin@example.com ADMIN_PASSWORD=stamp-and-ledger tmp/main

The server saves in data/, and prints each mail in this terminal, on lines marked `mail:`. Open http://127.0.0.1:8080. Use the password `stamp-and-ledger` for everyone, and sign out after each step.

1. Sign in as admin@example.com, press "Set the letterhead", and save "Alder Works". Under Employees, add Eve Marsh, at eve@example.com, as a Site Engineer who started on June 14, 2021 and is paid 84,000.
2. Press "Create an account", and join as Lou Park, at lou@example.com. His code is in the terminal, under "Your code to join". Press "Ask about an employee", and enter Eve's name and address, "A lease" and "Harbor Lettings". Tick Pay, enter 80,000, and send the request.
3. Open Eve's link, which is in the terminal under "You're invited". Set her password, and sign in. Open the request, and press "Only yes or no".
4. Sign in as the admin, open Eve Marsh on the desk, press "Release the response", and confirm.
5. Sign in as Lou, and open Eve Marsh. His copy reads "Is their pay at least $80,000 a year, before tax? Yes".

## What's proved
**An outsider gets only what was allowed.** Only the employee can allow an answer, and it's released as they previewed it, or else every answer is "No answer". Changing a fact cancels the consent to it. Leaving or returning cancels consent to title and pay, and a new way of comparing titles cancels consent to a title.

**Answers are true.** They come from the current facts, and a value that equals its minimum meets it. A yes or no holds nothing more. A leaver's title and pay are never given as current, and a new hire's job is told of only with their exact start date.

**Nothing else gets out.** Apart from a released response, an outsider's calls about requests, and their tries at the employees' calls, get the same replies whoever works here and whatever they chose. Only its employee or a clerk can open a record, and only they and the outsider who was told can open a copy.

**Nobody vouches for their own account.** Only a clerk changes facts or releases, and never for themselves or for a request that they sent. Nothing is released for a closed request, and only "No answer" while either party is disabled.

**What was asked and told stays put.** A request is never reworded, and a copy is never changed or removed. A mailbox sends at most 20 requests in 24 hours. A request lasts 30 days, and gets at most three reminders, 72 hours apart.

**The desk doesn't just refuse.** An option that an employee is offered for an open request is accepted, and so is a reminder within its limits. Once every answer is chosen, an uninvolved clerk can release, unless a party is disabled or the response waits for a start date.

### Where the proofs stop
The proofs trust Stet's store, sign-in and Unicode library, and the server's clock. They say nothing of the page, of any mail, of a call that panics, or of how long one takes. They cover this build's changes, and rows that an earlier build saved aren't checked again. The proof about previews is of `consent.choose` in one build, so any other way to add a choice would need its own, and a build that compares titles differently has to raise `spelling.version`.

## What's only tested
- Each screen shows what the server sent, and sends back what it showed. Apart from an employee's options and the draft that's released, what a screen is sent is only tested, including its counts, its reasons, and that an employee's list has nobody else's requests.
- The right people are mailed, reminders' mails are 72 hours apart, and mail and the log hold no facts. The check of whether a delayed mail is still true is proved, but that it's made is only tested.
- The check of the request form, and the calls for accounts, the letterhead and clerks, tell an outsider nothing about the records.
- A request or a record holds what was typed, a record goes to the right account, and other valid calls are accepted.
- Titles match across kinds of punctuation, full-width forms, unseen characters and the Turkish i.
- Waiting invitations lose their roles when an admin is disabled or demoted.
- The other limits on asking and on dates hold, and earlier data opens. Scenes also try crashes and races, and compare whole histories with a plain model.

## What it doesn't stop
The owner has accepted these harms.

**Staff are trusted.**
- Clerks see everyone's pay, even after they leave, until they're demoted or disabled. They could enter false facts.
- The rules go by account, so a clerk can vouch for themselves under a second address, and an admin can make a second account a clerk. Any admin can demote or disable another. A second account that has accepted keeps its role then, so look through People.
- A clerk who passes the warning about names lets a friend lend an applicant their pay. If a clerk wrongly says that an old account is a new hire's, each can read the other's pay.

**An outsider can guess, or flood.**
- A quick refusal suggests that there's no such employee.
- Yes or no answers can add up to the exact pay, and an employee is reminded only of those that the same account was given.
- Other mailboxes, and aliases other than capitals or a +tag, get round the daily limit, until each account is disabled. No request is ever removed, and the desk and the employee's list load all of theirs at once. Leave a flood to expire, since turning it down puts it back in the employee's list.

**Someone may not hear.**
- Mail that can't go for three days is dropped. A relay that hangs up before confirming can deliver one many times. "Reminded on" doesn't mean that a mail went.
- No clerk is mailed about a ready request, so it can expire with nobody told.
- An employee isn't mailed when a request is turned down, and their list says "Released".
- An employee whose invitation has expired, or was ended by disabling them, can't act until they're invited again. They're still mailed, "Forgot your password?" sends nothing, and People says only "Invited".

**Accounts go by address.**
- A leaver's mail still goes to their work address, so whoever reads it can reset their password.
- A new hire sees every earlier request about their address, even if it meant someone else. The clerk isn't warned if the address never had an account.
- An address changes only by replacing the record, which cuts the employee off from their copies. An account's name can't be changed, so the first admin always signs as "Admin".

**A response can mislead, or wait.**
- First and last days go by UTC, so they begin and end early in New York, and late in Tokyo. A copy's date follows its reader's time zone and names none, so two printouts can disagree.
- A yes about an end date of "Today" may be released after the employee has left.
- If a request doesn't ask for a new hire's start date, their other answers wait, and it may expire first.
- Accents count in a title, so "ΔΙΕΥΘΥΝΤΗΣ" gets No for "Διευθυντής". A request from an earlier build, and its copy, may have unseen marks that reorder its question.
- A copy that's released before the letterhead is set never names an employer.

## Working on it
SPEC.md is the brief, and NOTES.md has the rules. Use `stet run --watch`, `stet test` and `stet prove`. The first two need Node 22.15 or later, and some tests need Chromium.

share/ works out the answers. src/ is the server, where state.stet lists the store's rules, rules.stet spells them out, access.stet says who may see what, and waits.stet says what a request is waiting for. site/ is the page, which uses Stet's look and widgets. It leaves out the combobox, whose suggestions would tell outsiders who works here, tooltips, since the hints are always on show, and shortcuts, since a release shouldn't be one keystroke.

## Putting it online
Stet's pages are experimental, and `stet doc KNOWN.pages` lists their known bugs.

Run `stet release --verify --target x86_64-linux-gnu` and then `stet deploy docker`, which adds a Dockerfile and out/backup. Ship everything in out/ with these settings. `stet doc DEPLOY BACKUPS` has the rest.
- HOST=0.0.0.0 serves other machines, and PORT is 8080 by default. HOSTS lists the names that people call it by, separated by commas.
- STET_BEHIND_PROXY=https says that a proxy handles TLS. With `none`, passwords and cookies travel unencrypted.
- DATA is a folder on a disk that lasts. After the first start, set DATA_THERE=1, so that it won't start empty. Back it up with `out/backup --from FOLDER --to NEW_FOLDER`, and never with cp.
- ADMIN_EMAIL and ADMIN_PASSWORD add an admin. Use your own address, since its mail can reset the password. If no admin can sign in, a new address adds another.
- SMTP is the mail relay's HOST:PORT, and SMTP_LOGIN is user:password@HOST if it needs a login. MAIL_FROM is the sender's address, and SITE_URL is where links lead.

To upgrade, take a backup and start the new build on the same DATA. A tab that was open may ask to be reloaded. If the old build didn't match full-width titles, it won't start on the data again. Each consent to a title is then canceled, and its employee is mailed if the request is open. Invitations keep their roles, so if an admin was disabled or demoted before that upgrade, check who People marks as "Invited".
