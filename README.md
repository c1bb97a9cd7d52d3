# The Shared Cash Book

A shared log of a café's cash drawer. Staff record takings, payouts and counts in a ledger, and each count rules off a stretch of time with its own surplus or shortage. A receipt that turns up late is entered under the day that it's from, and everyone sees that stretch's shortage shrink. The bookkeeper gets each month's statement, the stretches to ask about and the shortages by who was on duty, and then closes the month for good.

## Starting it
    ADMIN_EMAIL=you@example.com ADMIN_PASSWORD='a long password' stet run --watch

Sign in with those at http://127.0.0.1:8081, as the bookkeeper. Open a book for your café and invite your staff under People, or load the sample fortnight first and throw it away later. `stet run` prints the invitations in place of mailing them. It needs Node 22.15 or later.

The sample has accounts for maya, tom, priya and jonas, each at sample.example, with a password that you choose. It ends today, so it has a month to close only in the first 13 days of the next one.

Bookkeepers can demote or disable each other. [NOTES.md](NOTES.md) has who may do what, the rules, and the questions that the brief left open.

## What's proved, and what's tested
    stet prove --thorough
    stet test --thorough --scripts

**Proved for every change that the server can save** (src/state.stet). The exception is the sample, which comes with lines by made-up staff and can be thrown away whole. A real book can't become a sample.
- Nobody writes a line in someone else's name, or strikes out someone else's.
- A line is never erased or rewritten, but only struck out, once. Who was on duty at a count never changes either.
- No line is dated in the future.
- No line is added or changed before the moment that the book is closed up to. Only a bookkeeper moves that moment, never back, and never past the present. That closing a month moves it to that month's end, on the café's clock, is only tested.

**Proved of the arithmetic** (src/drawer.stet), for any lines that it's given in the book's order.
- Nothing that comes before a count changes what should be in the drawer after it.
- A late entry that isn't a count changes the next count's difference by its own amount, and no later count's.
- What should be in the drawer is what the lines put in and took out, plus what the counts found.

Putting the saved lines in that order and picking out a period is only tested, against a plain model. So are the summary's and the statements' totals, against figures worked out by hand.

**Proved of who was on duty.** One function can read those names, and it gives them only to a bookkeeper or to the account that they were saved under. That this is whoever made the count, and that staff are refused the totals, is only tested. Staff can still see who wrote each line, and so may guess who was working.

**Only tested:** everything on the page, accounts and invitations, the spreadsheet, people acting at once, lost replies, crashes, and a year of lines through the built server.

## The code
Start at src/line.stet and src/drawer.stet, which are the ledger and its arithmetic, and then src/state.stet and src/access.stet. The rest of src/ exports what the screens in site/src/ call, and share/ has what both sides use, such as the categories. After changing a saved type, run `stet accept`.

The page uses Stet's look, icons, avatars, dialogs, menus and toasts, and extra/data_table for its tables. It leaves these:
- extra/data_table for the ledger's days, whose lines mustn't be sorted or filtered, since each sum follows from the line above.
- widgets/tabs for the kind of line, which is a field of the form, and so is radio buttons.
- widgets/combobox for who was on duty, since a café's few staff fit as checkboxes, and for the time zone, which starts as the device's and is chosen once.

## Putting it online
Stet's pages are experimental, and `stet doc KNOWN.pages` lists their known bugs.

For a hosting service, run `stet release --verify --target x86_64-linux-gnu` and then `stet deploy docker`, which adds a Dockerfile and out/backup. Ship everything in out/, and give it these settings. `stet doc DEPLOY BACKUPS` has the rest.
- HOST=0.0.0.0 serves other machines, and PORT is 8080 by default. HOSTS lists the names that people call it by, separated by commas, such as cash.example.com or a router's nas.lan or nas.fritz.box. The server refuses any other, apart from an address or a local name such as localhost.
- STET_BEHIND_PROXY=https says that a proxy in front of it handles TLS. With no proxy, as on a local network, set it to `none`. Passwords and cookies then travel unencrypted.
- DATA is the folder that it saves in, which has to be on a disk that lasts. After the first start, set DATA_THERE=1, so that it won't start empty if that disk is missing. Back it up with `out/backup --from FOLDER --to NEW_FOLDER`, and never with cp.
- ADMIN_EMAIL and ADMIN_PASSWORD add a bookkeeper. Use an address that's yours, since its mail can reset the password. If no bookkeeper can sign in, a new address adds another.
- SMTP is the mail relay's HOST:PORT, and SMTP_LOGIN is user:password@HOST if it needs a login. MAIL_FROM is the sender's address, and SITE_URL is where a mail's links lead.
