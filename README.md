# The Shared Cash Book

This is a web app that helps a café find out when money went missing from its cash drawer. Staff sign in and record takings, payouts and counts of the drawer in a shared ledger. The time from one count to the next is a *stretch*, and the book shows how much each stretch is short or over. When a receipt turns up late, it's entered under the day that it's from, and everyone sees that stretch's shortage shrink.

The bookkeeper is left with a few stretches to look into. She can see who was on duty, ask them a question, and settle a stretch by writing it off or as a miscount. She then downloads the month as a spreadsheet, and closes it for good. [NOTES.md](NOTES.md) has the rules.

## Try it
You need Stet, and Node 22.15 or later. Start the server from this folder:

    ADMIN_EMAIL=you@example.com ADMIN_PASSWORD='a long password' stet run --watch

1. Go to http://127.0.0.1:8081, and sign in with that address and password. You are the bookkeeper.
2. Under "Open your book", enter a café's name and your own. Leave the currency as pounds, set "First day" to yesterday, and press "Open the book".
3. Press "Count the drawer" and enter 100. Switch on "This happened earlier", choose yesterday at 08:00, and press "Write it in". "Should be in the drawer" now says **£100.00**.
4. Press "Add takings", and enter 60 for yesterday at 11:00 in the same way. The drawer should now hold **£160.00**.
5. Count the drawer again, and enter 148 for yesterday at 17:00. The form says "The book expects £160.00, so that's £12.00 short." Write it in. The drawer should now hold **£148.00**, and "Still unexplained" says **£12.00 short**.
6. A receipt for milk turns up. Press "Add a receipt" beside the shortage, enter 8.40, choose "Milk and dairy", and write it in. The stretch is now **£3.60 short**, and the summary says "Late entries have explained £8.40." The drawer should still hold **£148.00**, because that money had gone before you counted.

You can invite your staff under People, and `stet run` prints the invitations in place of mailing them.

To look around a fuller book, load the sample fortnight in place of step 2, and throw it away when you're done. It has accounts for maya, tom, priya and jonas, each at sample.example, with a password that you choose. It ends today, so it has a month to close only in the first 13 days of the next one.

## What it takes on trust
- Whoever counts the drawer ticks who was on duty, and nothing checks that against a rota. So a late or corrected count can move a shortage to someone else. The bookkeeper is told who changed a stretch's counts afterwards, but the totals still go by the ticks.
- Staff can see who wrote each line, and so may guess who was working.
- A bookkeeper can settle a stretch that she worked herself, and everyone sees that she did. Bookkeepers can also demote or disable each other.
- Two people can't have the same name, but a name that merely looks alike gets through, and so do the sample's.

## What's proved, and what's only tested
    stet prove --thorough
    stet test --thorough --scripts

The proofs take Stet's word for its store and its time zones, and cover only calls that return. They go by the role that an account has, and stop at what the server sends.

**These are proved of every change that's saved** (src/rules/). The sample is the exception, since it comes with lines by made-up staff and can be thrown away. A real book can't become a sample.
- Nobody writes a line under someone else's account, or corrects someone else's. Only a bookkeeper strikes out another's line, while its author's account is disabled, and it records her and her reason. No name changes once the book is open.
- A line and its ticks are never erased or rewritten. No line is dated in the future or before the first day, and no two counts stand at one moment.
- Only a bookkeeper closes a month, and only the oldest that's open, once it has ended. It's never reopened, and its lines, questions, answers and settlements never change.
- Only a bookkeeper asks, settles or undoes, and only the person who was asked answers, once. None of that changes a line, and the words are never edited or erased. A settlement that has lapsed or been undone never stands again.

**These are proved of adding and correcting a line** (src/entries.stet).
- A line is saved with the kind and the amount that were sent.
- When a count is added with a typed time, or corrected to another time, nothing in its minute is dated after it, and no other count stands there.
- A count can't name a disabled account or a deleted invitation, unless it corrects one that already does.

Those rules would all hold if every change were refused. It's only tested that valid changes go through, and are saved with the right words, ticks, times and people.

**These are proved of the summary and of each month's statement** (src/promises.stet, and src/reckoning.stet for what the figures mean).
- What should be in the drawer is the latest count, plus what has come in and gone out since. No change to the lines before that count alters it, unless a line is moved to after the count.
- A late entry that isn't a count changes its own stretch's surplus or shortage by its own amount, and no other's.
- The takings, float, payouts, banking, shortages and surpluses are totaled from just the lines that are dated in the period, and no later line changes a month's. The stretches that are listed are those that don't balance, each with the right amount.
- A statement gives a sum as brought forward, or as left, just if the drawer had been counted by then. Once it has been, the statement leads exactly from what was brought forward, or from its opening float, to what's left.
- The shortage is exactly its miscounts, plus what's written off, plus what's unexplained, and so is the surplus. A stretch is listed as settled only at the counts and the amount that the bookkeeper's page sent.

**This is proved of what staff can see** (src/access.stet and src/privacy.stet). Their ledger, summary, form's preview, list of months, statements and spreadsheets are the same whoever was ticked at other people's counts, whatever other people were asked or answered, and whatever the settlements' notes say. Their lists of questions have only their own.

**These are checked on every call, and aren't proved.**
- A question, an answer or a settlement's note isn't blank or over 500 characters.
- A new settlement has its stretches' real amounts, no stretch is settled twice, and a miscount is a true pair. A settlement lapses just when its stretches change, though finding the settlements near a line is only tested.
- Only a bookkeeper names other people, no two accounts have one name, and nothing is left of a sample that's thrown away.
- The store gives no line twice, which the proofs of the figures rest on.

**Everything else is only tested.** src/figures.tests and src/minutes.tests compare much of it with plain models.
- The page is only tested, and so are signing in, invitations, and who may change a role or disable someone.
- So are the figures in the ledger, the form's preview, the list of months and the spreadsheet, and "Late entries have explained".
- So are the totals by who was on duty, who is named for changing a stretch's counts, and the warning about a month's last hours.
- It's only tested that staff are refused those totals and the lapsed and undone settlements, and that no other reply gives a secret away or hints that someone else was asked a question.
- Tests also cover people acting at once, lost replies and crashes, and they put a year of lines and thousands of corrections through the built server.

## The code
The server is in src/, the page is in site/src/, and share/ has what both use. Start at src/line.stet, src/drawer.stet and src/stretches.stet, which are the ledger and its arithmetic. [AGENTS.md](AGENTS.md) says where the rest is.

The page uses Stet's look, icons, avatars, dialogs, menus, toasts and extra/data_table. It leaves that table out of the ledger's days, whose lines mustn't be sorted or filtered, and out of the lists of stretches, settlements and questions, which have no columns. Closing a month doesn't use `dialog.confirm`, since its warning has to update while it's open. The kind of line is a field of the form, so it's radio buttons and not tabs. There's no combobox, since a café's few staff fit in checkboxes or a select, and the time zone starts as the device's and is chosen once.

## Putting it online
Stet's web pages are still experimental, and may have bugs of their own.

For a hosting service, run `stet release --verify --target x86_64-linux-gnu` and then `stet deploy docker`, which adds a Dockerfile and out/backup. Ship everything in out/, and give it these settings.
- HOST=0.0.0.0 serves other machines, and PORT is 8080 by default. HOSTS lists the names that people call it by, separated by commas, such as cash.example.com or a router's nas.lan or nas.fritz.box. The server refuses any other, apart from an address or a local name such as localhost.
- STET_BEHIND_PROXY=https says that a proxy in front of it handles TLS. With no proxy, as on a local network, set it to `none`. Passwords and cookies then travel unencrypted.
- DATA is the folder that it saves in, which has to be on a disk that lasts. After the first start, set DATA_THERE=1, so that it won't start empty if that disk is missing. Back it up with `out/backup --from FOLDER --to NEW_FOLDER`, and never with cp.
- ADMIN_EMAIL and ADMIN_PASSWORD add a bookkeeper. Use an address that's yours, since its mail can reset the password. If no bookkeeper can sign in, a new address adds another.
- SMTP is the mail relay's HOST:PORT, and SMTP_LOGIN is user:password@HOST if it needs a login. MAIL_FROM is the sender's address, and SITE_URL is where a mail's links lead.
