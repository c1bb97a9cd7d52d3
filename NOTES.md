# Notes

## Rules that must always hold
Comments in the code cite these by number.

1. A late entry dated before the latest count never changes what should be in the drawer now.
2. A late entry changes the surplus or shortage of the stretch that it's dated in, by its own amount, and of no other.
3. No money goes missing from the sums: what the drawer began with, plus what came in, less what went out, plus each surplus, less each shortage, is what should be there now. Once the drawer has been counted, the figures that a statement shows add up exactly to what's left in it.
4. Nobody writes a line in someone else's name, and nobody is given a name that another account has. A name never changes once the book is open.
5. Only its author corrects a line. Nobody else strikes it out, except a bookkeeper, in her own name and with a reason, while the author's account is disabled.
6. A line is never erased or rewritten. A corrected one stays visible, struck through.
7. Nothing is dated in the future, or before the book's first day.
8. A visitor sees nothing of the book. Staff see every line, with who wrote it and who struck it out and why, each month's figures, and which stretches are settled, how and by whom. On no screen and in no spreadsheet do they see:
   - who was named as on duty at someone else's count, even one that's struck through;
   - shortages totaled by who was on duty, or who changed a stretch's counts afterwards;
   - anything of other people's questions and answers, or their email addresses;
   - a settlement's note, even one that they wrote before being demoted, or a settlement that has lapsed or been undone. They may be sent how many times a month's settlements have changed.
9. Only a bookkeeper closes a month, and only the oldest that's open, once it has ended. It's closed whole, and the book records who closed it. After that nobody, not even she, reopens it, or adds to or alters its lines, questions, answers or settlements.
10. No two counts stand at the same moment.
11. Asking and settling move no money. Each month's counted shortage is exactly its miscounts, plus what's written off, plus what's unexplained, and so is its surplus.
12. Only a bookkeeper settles or undoes, and a settlement never covers an amount that she didn't see. One that has lapsed or been undone never stands again.
13. Only a bookkeeper asks a question, and only the person who was asked answers it, once.
14. Questions, answers and settlements' notes are never blank, have at most 500 characters, and are never edited or erased.
15. Only a bookkeeper opens the book, loads the sample, or invites, disables or changes the role of anyone, including another bookkeeper.

The sample is the one exception to 4, 6, 9 and 14: it comes with lines by made-up staff, and the bookkeeper can throw it away whole. A real book can never become a sample.

## Other rules that people will notice

### The book and its people
- Days, times and months go by the time zone that was chosen when the book was opened. That, the currency, the café's name and the first day, which is within the past year, can't be changed.
- Names that differ only in case count as the same. A disabled account keeps its name. A bookkeeper who is added by ADMIN_EMAIL is called "Bookkeeper", with a number if that's taken, unless she opens the book.
- Inviting someone again under another name is refused. Deleting their invitation frees the name, and if they're then invited again they're a new person, with their own totals and questions.
- The sample can only be loaded into a blank book. Throwing it away removes its staff's accounts and every line, question, answer and settlement, including any that real people added. A form that's still open then saves its line in the real book.

### Lines
- An amount is at most 1,000,000, and only a count can be zero. A line's note has at most 200 characters.
- **The screens show only minutes, so one rule places a line within its minute.**
  - A line that's "just now" has the exact time that it reaches the server. So one that's held up by an outage can land after someone else's count, and two such counts can stand in one minute.
  - A count that's dated by hand comes after every line that's already in its minute, struck through or not. It's refused if a count already stands in that minute. Any other line that's dated by hand comes before its minute's counts, even if it's written afterwards.
  - A correction is dated by hand if it changes the minute that's shown, or if it makes a count of another kind of line that was dated by hand. Otherwise it keeps its exact time.
- A typed time that the clocks repeat is taken the first time, and one that they skip moves forward.
- The form's preview agrees with where the line will go, and says so if a count's minute already has one. It's blank in the minute of the book's first count, and before it.
- "Add a receipt" dates it in the minute of the count that found the shortage. It isn't offered if that would miss the stretch, as after a recount in the same minute.
- When a bookkeeper strikes out a disabled account's line, the line keeps its author, the ledger names her beside it, and the figures change as if they had struck it out. Enabling the account again undoes nothing.

### The figures
- The first count has no surplus or shortage, and until it's made the book doesn't say what the drawer holds. In its month, "Brought forward" says "Not counted yet". "Opening float" is that count, less what came in earlier in that month, plus what went out, and may be below zero.
- A stretch belongs to the month of the count that ends it, and the live summary covers every month that's still open.
- Shortages and surpluses are totaled separately, and never offset each other.
- A late count splits its stretch in two, and striking a count out joins two stretches. Correcting or striking out the latest count, or moving a line across it, does change what should be in the drawer.
- A line is late for a count if it's written, corrected or struck out after that count's time, and after the count was first written. Correcting the count doesn't start that over.
- "Was £12.90 short" is what the stretch, as it's ruled now, would be without its late entries and corrections. So after a count is added, moved or corrected, it can be a figure that was never shown, and a late count can take a receipt out of "Late entries have explained".

### Who was on duty
- A count that names a disabled account or a deleted invitation is refused, unless it corrects a count that already names them. The form saves just the ticks that it shows, so someone who leaves while it's open is left off.
- A count that's corrected to another time takes its names with it. One that's struck out, or corrected into another kind of line, leaves its names on the stretch that it was dated in, even if that line is later made a count again.
- Each person who was on duty is shown with both the whole of a stretch's shortage and an even share of it. The totals go by the ticks alone. They leave out what's been settled as a miscount, and keep what's written off, so a stretch "came up short" only if some shortage is left.
- Under the names of a stretch to ask about, the bookkeeper sees "Counts changed afterwards by Ann", unless there's nobody to name. It names, once each and alphabetically:
  - the author of the count at either end of the stretch, if it's a correction, or if a later-dated count, struck through or not, was already in the book when it was written;
  - whoever corrected or struck out a count whose struck-through line is dated from the stretch's first minute to its last, both included.

### Asking and settling
- A bookkeeper asks about, or settles, a stretch that's unsettled and doesn't balance. If its amount or either of its counts has changed since she looked, or someone has settled it, nothing is saved and she's asked to look again.
- A question is put to one account that isn't disabled, which may be her own or an invitation that's still open. She may ask any number, of anyone, about one stretch.
- A question keeps the stretch's times and amount, and so its month, whatever becomes of the stretch. It waits above that person's ledger until they answer or the month closes, even if the stretch is settled meanwhile. They find it again on the month's page.
- A question, an answer or a note that hasn't been sent isn't kept on the device, so a reload loses it.
- Several stretches of one month can be written off with one note. All are settled or none, and each is then its own settlement.
- A miscount is one settlement of two stretches of one month that share a count, one short and one over. The smaller amount is the miscount in each, and the rest of the larger is written off.
- A settled stretch leaves "Still unexplained" and "Stretches to ask about", and is listed under "Settled". It's still part of "Counted short" or "Counted over", which the statement splits unless they're zero.
- A settlement lapses just when the amount of one of its stretches changes, a count at either end is corrected or struck out, or a late count splits it. Whoever writes that line isn't warned.
- Any bookkeeper can undo a settlement. One that has lapsed or been undone leaves its stretches unsettled, and stays on its month's page.

### Closing a month
- The confirmation gives the shortage that's unexplained, and the number of unanswered questions, even those to someone who has since been disabled. If the month's lines or settlements have changed since the bookkeeper looked, she's asked to look again. A question, an answer or a line in a later month only updates the confirmation.
- The month's page and the confirmation also tell her, live, about the stretch that runs over the month's end, settled or not. If that's short or over, they give its times and amount. If no count has ended it, they say when the drawer was last counted, and advise a count. If it balances, or no count stands before the month's end, they say nothing. Nothing that they tell her stops her closing.
- Closing saves no figures, so a release that works them out differently changes what a closed month shows.

### The spreadsheet
- Everyone gets the same fourteen columns, which end with "Settled", "On duty" and "Why settled", and never disagree with the month's page. Names and notes are guarded against formulas, so `- milk` in a note that's a list becomes `'- milk`.
- "Struck out by" is filled for every struck-through line, including a corrected one.
- "Settled" and "Why settled" are filled on the count that ends each stretch of a settlement that stands. Both stretches of a miscount say "Miscount", even if part of one is written off.
- "On duty" is filled on each count that ends a stretch, even one that balances. It has the names that the totals use, or "Nobody named", in alphabetical order whatever their case, with "; " between them. Each name comes once, even if two accounts have had it.
- For staff, "Why settled" is always empty. So is "On duty", unless they made the count that ends the stretch, and every struck-out count that left its names there.
