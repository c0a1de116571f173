# Confirm Only What I Allow

An employment verification desk. A landlord or a lender asks about an employee's job title, start date or pay. The employee previews each answer, and allows the exact value, only a yes or no, or nothing. A personnel clerk releases the response, and all three can read the same dated copy. SPEC.md is the brief, and NOTES.md has the rules and the open questions.

## Starting it

    stet build
    SMTP=log ADMIN_EMAIL=you@example.com ADMIN_PASSWORD=… tmp/main    # then open http://127.0.0.1:8080

Sign in as the admin, set the letterhead, and add employees, who are invited by mail. Invite clerks from People. Landlords and lenders create their own accounts. With SMTP=log, the server prints each mail instead of sending it.

While you work on it, use `stet run --watch`, `stet test` and `stet prove`. The first two need Node 22.15 or later.

## What's proved
These are proved of every mutation, and are also checked on every save (`State.rules`, in src/state.stet).
- Each answer in a released response is either silence, or worked out from the current facts in the form that the employee allowed for that request.
- Only the employee can allow an answer, and changing a fact cancels their consent to every answer about it.
- Only a clerk changes the facts, and never their own.
- Only a clerk releases a response, and not one that's about them or that they asked for. It goes to whoever asked, and only if the request hasn't been withdrawn or expired.
- A copy has the time of its release, and is never changed or removed. A request is never reworded, and only its sender withdraws it.

These are proved of single functions.
- Pay and start dates are compared exactly, and one that equals its minimum meets it. So does an identical title. Which other titles match is only tested.
- Silence holds nothing, a yes or no depends only on the comparison, and an answer about one fact doesn't depend on the other two.
- Only its employee or a clerk can open a record. Only they or the outsider who was told can open a copy.
- What an outsider gets on opening a request doesn't depend on anyone else's record, or on the choices in it (src/secrecy.stet).

## What's only tested
- That what the employee allows is what they previewed, and that a clerk can't release from a screen that's out of date.
- That a release waits for every choice, and then leaves out nothing that was allowed.
- Who may see a request, and that an outsider's other calls don't give away a figure, a choice or who works here.
- How amounts, dates and questions are read and worded, the limits on asking, accounts, mail, races, crashes and every screen.

## What it doesn't stop
- Clerks see everyone's pay, and are trusted to enter the facts truly.
- The rules go by account, so an admin who makes a second account a clerk can use it on their own record. Any admin can demote or disable another.
- An outsider may guess something from how long a response takes.

## Finding your way
- share/ has the questions, the comparisons and the answers, as pure functions.
- src/ is the server. state.stet has the tables and their rules, and access.stet says who may see what. asking.stet is the outsider's side, consent.stet the employee's, and desk.stet, employees.stet and copies.stet the clerk's.
- site/ is the page, which starts in site/src/app.stet. It uses Stet's look, data tables, dialogs, toasts, tabs, menus and icons. It leaves out the combobox for picking an employee, since its suggestions would tell outsiders who works here. It leaves out tooltips because the hints are always on show, and shortcuts because a release shouldn't be one keystroke.

## Putting it online
Stet's pages are experimental, and `stet doc KNOWN.pages` lists their known bugs.

For a hosting service, run `stet release --verify --target x86_64-linux-gnu` and then `stet deploy docker`, which adds a Dockerfile and out/backup. Ship everything in out/, and give it these settings. `stet doc DEPLOY BACKUPS` has the rest.
- HOST=0.0.0.0 serves other machines, and PORT is 8080 by default. HOSTS lists the names that people call it by, separated by commas, such as notes.example.com or a router's nas.lan or nas.fritz.box. The server refuses any other, apart from an address or a local name such as localhost.
- STET_BEHIND_PROXY=https says that a proxy in front of it handles TLS. With no proxy, as on a local network, set it to `none`. Passwords and cookies then travel unencrypted.
- DATA is the folder that it saves in, which has to be on a disk that lasts. After the first start, set DATA_THERE=1, so that it won't start empty if that disk is missing. Back it up with `out/backup --from FOLDER --to NEW_FOLDER`, and never with cp.
- ADMIN_EMAIL and ADMIN_PASSWORD add an admin. Use an address that's yours, since its mail can reset the password. If no admin can sign in, a new address adds another.
- SMTP is the mail relay's HOST:PORT, and SMTP_LOGIN is user:password@HOST if it needs a login. MAIL_FROM is the sender's address, and SITE_URL is where a mail's links lead.
