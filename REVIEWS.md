# Reviews

## 2027-01-09, of 8f431f1
Two small bugs, and no lost data or money that doesn't add up. The first question for the owner matters more than either bug.

### Bugs
**1. Someone who has left can be put on duty, and is given a share of the shortage.**
- Input: Ann counts £100 at 08:00. She opens "Count the drawer" again, types £90, and ticks Cy as well as herself. Beth disables Cy. Cy's box disappears from Ann's form, which now shows only Ann ticked. Ann presses "Write it in".
- Right answer: the count is refused, or is saved without Cy. NOTES.md says "Someone who has left can't be ticked as on duty, except in correcting a count that already names them". A form also shouldn't save a name that it doesn't show, and that can't be unticked.
- What it did: it saved "On duty: Ann and Cy", and the totals give each a £5 share. No open form is needed: the built server also accepts a new count from staff (`entries/add`) that names only an account that's already disabled, and puts the whole shortage down to them.

**2. A statement gives a sum for "Brought forward" from before the drawer was ever counted.**
- Input: in a new book, £8.40 is paid for milk on 28 February. The first count is £100, on 1 March at 08:00.
- Right answer: March doesn't put a figure of its own on what February left. NOTES.md says that until the first count is made "the book doesn't say what the drawer holds", and February's statement rightly ends "Left in the drawer: Not counted yet".
- What it did: March's statement begins "Brought forward −£8.40" and "Opening float £108.40". No drawer holds −£8.40, and the two statements disagree about the same moment. The later sums are right.

### For the owner to decide
These follow the rules as they're written, but could hurt someone.
1. **Should a changed count be flagged on the stretch that it begins, too?** Ann counts £100 at 08:00, and £90 at 13:00, ticking herself. Bo counts £90 at 17:00, ticking himself. Ann then corrects her 13:00 count to £100. Her stretch now balances, and the whole £10 is Bo's, in "Stretches to ask about" and in the totals. "Counts changed afterwards" appears nowhere on the month's page, and nor does "was". The bookkeeper would have to spot the struck-through line in the ledger or the spreadsheet. It's the same if she strikes her count out and writes it again. This is the simplest way to pass a shortage on, and the hint was added to catch that, but its rule leaves out the count that begins a stretch.
2. **Should a mistyped invitation split one person in two?** Di is invited at a wrong address, ticked on a stretch that's £11 short, and asked about it. Beth deletes the invitation and invites Di again, who then works a stretch that's £10 short. The totals have two rows called "Di", of £11 and £10. The question never reaches Di, and the month's page lists it as put to "Di" and unanswered.
3. **May the spreadsheet alter a note that's a list?** A write-off's note of `Two causes:`, `- milk` and `- window cleaner`, on three lines, reaches the accountant with `'- milk` and `'- window cleaner`. The ticket asks both for "word for word" and for the guard against formulas.
4. **May staff learn how often settlements have been made and ended?** NOTES.md keeps lapsed and undone settlements from them. No screen shows those, but the statement that their page is sent has a count (`settlement_changes`), which was 16 after eight write-offs had all been undone. It has no amount, name or note.

### What was tried
- **The figures,** through the built server against a separate model: 30 books of 270 random steps by three people, in four time zones, with many lines at the same minute, at months' ends and at clock changes. The steps were adding, correcting, striking out, settling, undoing and closing, with two kills of the server in each book. Refusals, shortages, their split, the totals by who was on duty and the spreadsheet all agreed, and no closed month changed.
- **Callers:** a stranger, a leaver and staff on 13 calls, a repeated request, two bookkeepers who write off or disable each other at once, ADMIN_EMAIL set to a staff or a disabled account, and loading, closing and throwing away the sample.
- **Odd input:** years 0 and 9999, amounts at the limits and with commas or signs, notes of 500 emoji or with control characters, and names that differ in case or spaces. Look-alike names get through, as README.md says.
- **Size and damage:** with 12,000 lines in a month, each read and a write-off of 1,999 stretches at once took under 0.1 s. With its journal cut in half, the server refuses to start, and says why.
- **The page:** Back, Forward and a reload with a form half filled or being saved, outages and lost replies, a stretch that changes under the dialogs for settling and closing, a question that arrives while another is being answered, and a phone's width.
