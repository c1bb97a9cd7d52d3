# Reviews

## 2027-01-09, of 8f431f1
Two small bugs, and no lost data or money that doesn't add up. The first question for the owner matters more than either bug.

### Bugs
**1. Someone who has left can be put on duty, and is given a share of the shortage.**
- Input: Ann counts £100 at 08:00. She opens "Count the drawer" again, types £90, and ticks Cy as well as herself. Beth disables Cy. Cy's box disappears from Ann's form, which now shows only Ann ticked. Ann presses "Write it in".
- Right answer: the count is refused, or is saved without Cy. NOTES.md says "Someone who has left can't be ticked as on duty, except in correcting a count that already names them". A form also shouldn't save a name that it doesn't show, and that can't be unticked.
- What it did: it saved "On duty: Ann and Cy", and the totals give each a £5 share. No open form is needed: the built server also accepts a new count from staff (`entries/add`) that names only an account that's already disabled, and puts the whole shortage down to them.

**2. A statement gives a sum for "Brought forward" from before the drawer was ever counted.**
- Input: in a new book, £8.40 is paid for milk on 28 February. The first count is £100, on 1 March at 08:00.
- Right answer: March doesn't put a figure of its own on what February left. NOTES.md says that until the first count is made "the book doesn't say what the drawer holds", and February's statement rightly ends "Left in the drawer: Not counted yet".
- What it did: March's statement begins "Brought forward −£8.40" and "Opening float £108.40". No drawer holds −£8.40, and the two statements disagree about the same moment. The later sums are right.

### For the owner to decide
These follow the rules as they're written, but could hurt someone.
1. **Should a changed count be flagged on the stretch that it begins, too?** Ann counts £100 at 08:00, and £90 at 13:00, ticking herself. Bo counts £90 at 17:00, ticking himself. Ann then corrects her 13:00 count to £100. Her stretch now balances, and the whole £10 is Bo's, in "Stretches to ask about" and in the totals. "Counts changed afterwards" appears nowhere on the month's page, and nor does "was". The bookkeeper would have to spot the struck-through line in the ledger or the spreadsheet. It's the same if she strikes her count out and writes it again. This is the simplest way to pass a shortage on, and the hint was added to catch that, but its rule leaves out the count that begins a stretch.
2. **Should a mistyped invitation split one person in two?** Di is invited at a wrong address, ticked on a stretch that's £11 short, and asked about it. Beth deletes the invitation and invites Di again, who then works a stretch that's £10 short. The totals have two rows called "Di", of £11 and £10. The question never reaches Di, and the month's page lists it as put to "Di" and unanswered.
3. **May the spreadsheet alter a note that's a list?** A write-off's note of `Two causes:`, `- milk` and `- window cleaner`, on three lines, reaches the accountant with `'- milk` and `'- window cleaner`. The ticket asks both for "word for word" and for the guard against formulas.
4. **May staff learn how often settlements have been made and ended?** NOTES.md keeps lapsed and undone settlements from them. No screen shows those, but the statement that their page is sent has a count (`settlement_changes`), which was 16 after eight write-offs had all been undone. It has no amount, name or note.

### What was tried
- **The figures,** through the built server against a separate model: 30 books of 270 random steps by three people, in four time zones, with many lines at the same minute, at months' ends and at clock changes. The steps were adding, correcting, striking out, settling, undoing and closing, with two kills of the server in each book. Refusals, shortages, their split, the totals by who was on duty and the spreadsheet all agreed, and no closed month changed.
- **Callers:** a stranger, a leaver and staff on 13 calls, a repeated request, two bookkeepers who write off or disable each other at once, ADMIN_EMAIL set to a staff or a disabled account, and loading, closing and throwing away the sample.
- **Odd input:** years 0 and 9999, amounts at the limits and with commas or signs, notes of 500 emoji or with control characters, and names that differ in case or spaces. Look-alike names get through, as README.md says.
- **Size and damage:** with 12,000 lines in a month, each read and a write-off of 1,999 stretches at once took under 0.1 s. With its journal cut in half, the server refuses to start, and says why.
- **The page:** Back, Forward and a reload with a form half filled or being saved, outages and lost replies, a stretch that changes under the dialogs for settling and closing, a question that arrives while another is being answered, and a phone's width.

## 2027-01-09, a second review, of ac03be2
The code is the same as above, so that review's bugs and questions still stand. This one looked elsewhere, and found one more bug, which blames the wrong person. It found no lost data.

### Bugs
**1. A count that's struck out and written again at the same time puts its staff on the next shift.**
- Input: Ann counts £100 at 08:00. At 13:00, some seconds into the minute, she enters a count as "just now", ticking herself, and types £1,000 for £100. At 13:05 she strikes it out, and enters £100 with "This happened earlier" and 13:00, ticking herself. Bo counts £90 at 17:00, ticking himself.
- Right answer: the £10 is all Bo's. Ann is ticked only on counts that the ledger shows at 13:00, for the time before that. The program itself gives Bo all of it if her first count was dated 13:00 by hand, or if she corrects it in place of striking it out. NOTES.md's rules for a line in a count's minute and for a struck-out count's names can be read to allow what it did, but no owner would want the blame to turn on seconds that no screen shows.
- What it did: on the month's page, the stretch from 13:00 to 17:00 says "Ann and Bo", with no hint of why. The totals say that Ann came up short, by £10 with a share of £5, and the spreadsheet has "Ann; Bo".

### For the owner to decide
These follow the rules as they're written, but could hurt someone.
1. **Should a struck-out count be able to put people on duty, unflagged and for good?** Ann counts £100 at 08:00, and £88 at 13:00, ticking herself. She then adds a count at 10:00 that ticks Bo and Cy, and strikes it out. The stretch now says "Ann, Bo, and Cy", her share falls from £12 to £4, and "Counts changed afterwards" doesn't appear. Bo and Cy can't see that they were ticked. An honest count that's entered under the wrong day and struck out does the same, though the dialog says that the line "no longer counts". Its ticks can't be put right, since a struck-out line can't be corrected.
2. **Should a count that's dated by hand come after the rest of its minute?** The drawer holds £100. Ann enters £200 of takings as "just now" at 13:00, and at 13:05 enters her count of £300, dated 13:00. The count goes before the takings, so it's £200 over, and "Should be in the drawer" is £500. The form does say "£200.00 over" first. Correcting the takings to 13:00 is refused, with "That's what the line already says."
3. **Is "just now" when it's pressed, or when it arrives?** The drawer holds £129. Bo pays out £5 and presses "Write it in" while his phone has no signal. Ten seconds later Ann counts £124, and then his line gets through. It's dated after her count, so her stretch is £5 short, the drawer "should" hold £119, and his line isn't marked as entered late.
4. **Should a form that was opened in the sample outlive it?** Ann fills in "Add a receipt" for one of the sample's shortages, and leaves the tab. Beth throws the sample away, and opens a real book whose first day is before that receipt's. Ann's form is still there, and "Write it in" saves the made-up receipt in the real book, where it can only be struck out.

### What was tried
- **Older data:** books of 300 random steps, with a closed month, that were written by the builds of a52748b and fd1eef6 and then opened by this one. The spreadsheets' rows and the statements' sums were the same. From a52748b, "Late entries have explained" and the totals by who was on duty differ in some months. The rules for both have changed since, as NOTES.md allows, and the differences weren't checked one by one.
- **Accounts and mail:** links that are used after their account is disabled, inviting an address that's taken or odd, sessions after a change of password, ADMIN_EMAIL set to an open invitation, a sample account that's made a bookkeeper, and an invitation made with the mail relay down, which arrived after a restart.
- **Hosting:** DATA_THERE with no data, DATA through a link, two servers on one folder, a wrong host name, and calls from another site's page. Backups weren't tried, since `stet deploy docker` couldn't run here.
- **The built page in Chromium:** typing by keyboard, the downloaded file's bytes, dark mode, bad addresses, Back after signing out, and widths of 320 to 1,000 pixels with 32 people and sums of £1,000,000. A name of 100 letters with no space makes the month's page scroll sideways. With a year open, of 9,100 lines and 1,091 stretches that don't balance, each screen took under 0.3 s.
- **Scenes:** amounts typed in five languages, old names of time zones, a bookkeeper who is demoted or disabled with her page open, Cancel and Escape during a save, a half-typed answer while moving about, and a receipt that arrives while her tab is hidden.
