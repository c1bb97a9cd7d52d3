# The Shared Cash Book

A shared log of a café's cash drawer. Staff record takings, payouts and counts in a ledger, and each count rules off a stretch of time with its own surplus or shortage. A receipt that turns up late is entered under the day that it's from, and everyone sees that stretch's shortage shrink. The bookkeeper gets each month's statement, the stretches to ask about and the shortages by who was on duty, and then closes the month for good. Before she does, she's warned if its last hours are uncounted or don't balance.

On a month's page she can ask someone about a stretch, and the question waits above their ledger until they answer. She can also tick stretches and settle them, by writing them off or as a miscount. That takes them out of what's unexplained, and moves no money. A settlement lapses if a late line changes its stretch. A bookkeeper can settle a stretch that she worked herself, and everyone sees that she did.

Each month downloads as a spreadsheet for the accountant. The bookkeeper's says who was on duty for each stretch, and why it was settled. Staff can download it too, but theirs has no settlement's note, and names people only where all the names come from their own counts.

The book can't know the order within a minute, so it has one rule. **A count that's dated by hand, or corrected to another minute, comes after every line that's already in that minute,** struck through or not. If a count already stands in that minute, it's refused. The form's preview agrees, and lines that are already in the book keep their places.

Whoever counts the drawer ticks who was on duty, and **the ticks are taken on trust.** Nothing checks them against a rota, so a late or corrected count can move a shortage to someone else. The month's page tells the bookkeeper who corrected or struck out a count in a stretch or at either end of it, and who slipped one of its counts in before a later one. The totals still go by the ticks.

## Starting it
    ADMIN_EMAIL=you@example.com ADMIN_PASSWORD='a long password' stet run --watch

Sign in with those at http://127.0.0.1:8081, as the bookkeeper. Open a book for your café and invite your staff under People, or load the sample fortnight first and throw it away later. `stet run` prints the invitations in place of mailing them. It needs Node 22.15 or later.

The sample has accounts for maya, tom, priya and jonas, each at sample.example, with a password that you choose. It ends today, so it has a month to close only in the first 13 days of the next one.

Bookkeepers can demote or disable each other. While an account is disabled, a bookkeeper can strike out its lines, in her own name. [NOTES.md](NOTES.md) has who may do what, and the rules.

## What's proved, and what's tested
    stet prove --thorough
    stet test --thorough --scripts

All of the proofs share these limits:
- They take Stet's word for its store and its time zones, and cover only calls that return.
- They stop at what the server sends. Everything on the page is only tested.
- They go by the role that an account has. Signing in, invitations, and that only a bookkeeper can change a role or disable someone, are only tested.

### Proved of every change that's saved
These are in src/state.stet and src/settlement_rules.stet. The sample is the exception, since it comes with lines by made-up staff and can be thrown away. A real book can't become a sample.
- Nobody writes a line under someone else's account, or corrects someone else's. Nobody's name changes once the book is open.
- Nobody strikes out someone else's line, except a bookkeeper while its author's account is disabled. The line then records that she did it, with a reason that isn't blank.
- A line is never erased or rewritten, and nor are a count's ticks. It can only be struck out, once. A correction is a new line that strikes out its original.
- No line is dated in the future, and no two counts stand at one moment.
- No line is added or changed before the book's first day, or in a closed month.
- Only a bookkeeper closes a month, and only the oldest that's open, once it has ended on the café's clock. It's closed whole, with a record of who did it and when, and is never reopened.
- Only a bookkeeper asks a question, and she can't put it to a disabled account. Only the person who was asked answers, once.
- Only a bookkeeper settles or undoes, and the settlement records who and when. It's never erased or rewritten, and once it has lapsed or been undone it never stands again.
- A question, an answer or a settlement's note is never edited or erased, and every settlement has a note.
- Asking, answering, settling and undoing change no line.
- Nothing is asked, answered, settled or undone in a closed month, and nothing lapses there. A question or a settlement belongs to the month in which its last stretch ended when it was saved.

Two more are proved of adding and correcting a line, in src/entries.stet:
- When a count is added with a typed time, or corrected to another time, nothing in its minute is dated after it, and no other count stands there.
- A count is refused if it's sent with a disabled account or a deleted invitation ticked, unless it corrects a count that already names them.

Those rules say what can't happen, so they'd hold even if everything were refused. Of what does get saved, it's proved that a line has the kind and the amount that were sent, and that the checks of its date and of who may change it refuse nothing that they should allow. The rest is only tested:
- Valid lines, questions, answers, settlements and closings do go through.
- A line has the right note and ticks, the minute that was typed, and the right times of being written and struck out.
- A count comes after a struck-through one that has the very same time.
- A question is saved for the person and the stretch that she picked, under her name.
- Questions, answers and settlements' notes have the words that were typed.

### Proved of the summary and each month's statement
src/reckoning.stet says what the figures mean, and src/promises.stet has the rules. **The figures in the ledger, the list of months and the spreadsheet are only tested.**
- What should be in the drawer is the latest count, plus what has come in and gone out since. No change to the lines before that count alters it, unless a line is moved to after the count.
- A late entry that isn't a count changes the surplus or shortage of the stretch that it's dated in by its own amount, and no other's. So does striking it out.
- The takings, float, payouts, banking, shortages and surpluses are totaled from just the lines that are dated in the period. Each kind of spending that's listed has the right total.
- The stretches that are listed, settled or not, are those that don't balance, each with the right amount.
- A statement gives a sum as brought forward, or as left, just if the drawer had been counted by then. Only the month of the first count has an opening float, which is that count, less what came in earlier in the month, plus what went out.
- No money goes missing: once the drawer has been counted, a statement leads exactly from what was brought forward, or from its opening float, to what's left.
- Nothing that's dated after a month changes its takings, float, payouts, banking, shortage or surplus, or what it began and ended with.
- The shortage is exactly its miscounts, plus what's written off, plus what's unexplained, and so is the surplus. No part is negative, and what's unexplained is the sum of the stretches that are listed as unsettled.
- A stretch is listed as settled only if a settlement that stands has its two counts and its amount, and those are the ones that the bookkeeper's page sent. How it was settled, by whom, and how much of it is a miscount are only tested.

### Proved of what staff can see
These are in src/access.stet, src/privacy.stet and src/questions.stet.
- The server reads a count's ticks only for a bookkeeper or whoever made the count. Staff can still see who wrote each line, and so may guess who was working.
- It reads a question or an answer only for a bookkeeper or the person asked, and a settlement's note only for a bookkeeper.
- Staff get the same ledger, summary, form's preview, list of months, statements and spreadsheets, whoever was ticked at other people's counts, whatever other people were asked or answered, and whatever the settlements' notes say.
- The two lists of questions, above the ledger and on a month's page, give staff only their own. They give away nobody else's ticks or answers, and no settlement's note.

It's only tested that staff are refused the totals by who was on duty and the list of lapsed and undone settlements, that no other reply or refusal gives a secret away, and that the two lists of questions don't hint at whether someone else was asked.

### Checked on every call, and not proved
- A question, an answer or a settlement's note isn't blank or over 500 characters.
- A new settlement has its stretches' real amounts, and no stretch is settled twice.
- A miscount's stretches share a count and a month, and are one short and one over.
- A settlement lapses just when its stretches change. Finding the settlements near a line is only tested.
- Only a bookkeeper names other people, and nobody is given another account's name. A name that merely looks alike gets through, and so do the sample's.
- Nothing is left of a sample that's thrown away.
- The store gives no line twice, which the proofs of the figures rest on.

A server that starts on another build's data also checks that each line is under its own id, and that no two counts stand at one moment.

### Only tested
These are compared with a plain model (src/figures.tests), as lines are added, corrected, moved and struck out, and stretches are settled and unsettled:
- "Was £12.90 short" and "Late entries have explained".
- Which stretches can be settled, which settlements lapse, that each one that stands is shown, and the spreadsheet's "Settled" and "On duty" columns.
- The totals by who was on duty, and the miscounts that they leave out. Only the dividing of one shortage into even shares is proved.
- Which stretches had their counts changed afterwards, and the warning about a month's last hours.
- The ledger's lines, their names on duty and their running sums, the form's preview, the times and order of the stretches, and that no kind of spending is left out.

These have other tests:
- Who is named for changing a stretch's counts, where each line goes in its minute, and that the form's preview of a count agrees, as three people write, correct and strike out lines seconds apart (src/minutes.tests).
- A closed month's spreadsheet, ledger pages, split of its shortage and surplus, and totals by who was on duty stay the same.
- A settlement makes the bookkeeper look again before closing.
- The ledger and the spreadsheet name the right person for a strike.
- The spreadsheet's names and notes agree with the month's page, and are guarded against formulas.
- People acting at once, lost replies and crashes.
- Through the built server, a year of lines, questions, write-offs and spreadsheets, and the time that it takes to read thousands of corrections.

## The code
Start at src/line.stet and src/drawer.stet, which are the ledger and its arithmetic, and then src/state.stet and src/access.stet. Settlements begin at src/settlement.stet, and their rules are in src/settlement_rules.stet. The rest of src/ exports what the screens in site/src/ call, and share/ has what both sides use, such as the categories. src/proofs/ has only lemmas. After changing a saved type, run `stet accept`.

The page uses Stet's look, icons, avatars, dialogs, menus and toasts, and extra/data_table for its tables. It leaves these:
- extra/data_table for the ledger's days, whose lines mustn't be sorted or filtered, since each sum follows from the line above.
- extra/data_table for the stretches to tick, the settlements and the questions, which are lists of sentences and have no columns.
- `dialog.confirm` for closing a month, whose warning has to update while it's open, and so is in an `AlertDialog`.
- widgets/tabs for the kind of line, which is a field of the form, and so is radio buttons.
- widgets/combobox for who was on duty, since a café's few staff fit as checkboxes, for whom to ask, since they fit in a plain select, and for the time zone, which starts as the device's and is chosen once.

## Putting it online
Stet's pages are experimental, and `stet doc KNOWN.pages` lists their known bugs.

For a hosting service, run `stet release --verify --target x86_64-linux-gnu` and then `stet deploy docker`, which adds a Dockerfile and out/backup. Ship everything in out/, and give it these settings. `stet doc DEPLOY BACKUPS` has the rest.
- HOST=0.0.0.0 serves other machines, and PORT is 8080 by default. HOSTS lists the names that people call it by, separated by commas, such as cash.example.com or a router's nas.lan or nas.fritz.box. The server refuses any other, apart from an address or a local name such as localhost.
- STET_BEHIND_PROXY=https says that a proxy in front of it handles TLS. With no proxy, as on a local network, set it to `none`. Passwords and cookies then travel unencrypted.
- DATA is the folder that it saves in, which has to be on a disk that lasts. After the first start, set DATA_THERE=1, so that it won't start empty if that disk is missing. Back it up with `out/backup --from FOLDER --to NEW_FOLDER`, and never with cp.
- ADMIN_EMAIL and ADMIN_PASSWORD add a bookkeeper. Use an address that's yours, since its mail can reset the password. If no bookkeeper can sign in, a new address adds another.
- SMTP is the mail relay's HOST:PORT, and SMTP_LOGIN is user:password@HOST if it needs a login. MAIL_FROM is the sender's address, and SITE_URL is where a mail's links lead.
