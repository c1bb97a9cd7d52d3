# Notes

## Open questions
- **Should "Opening float" ever be below zero?** It's the first count, less what came in earlier in that month, plus what went out. So £200 of takings and then a first count of £150 show an opening float of −£50.00, which no drawer held. It's shown as it is, since the statement has to add up.

## Who may do what
| | A visitor | Staff | The bookkeeper |
|-|-|-|-|
| Read the ledger, the summary and each month's figures | No | Yes | Yes |
| Record takings, payouts, banking, added float and counts | No | Yes | Yes |
| See who wrote each line, even a count, and who struck it out and why | No | Yes | Yes |
| Correct a line | No | Their own | Her own |
| Strike out a line | No | Their own | Her own, and a disabled account's |
| See who was named as on duty at a count, even one that's struck through | No | At their own counts | Yes |
| See shortages totaled by who was on duty, and who changed a stretch's counts | No | No | Yes |
| See which stretches are settled, how and by whom | No | Yes | Yes |
| Ask about a stretch, settle one, and undo any bookkeeper's settlement | No | No | Yes |
| Read a question and its answer | No | If they were asked | Yes |
| Answer a question | No | If they were asked | If she was asked |
| See a settlement's note, and settlements that have lapsed or been undone | No | No | Yes |
| Open the book, load the sample, and close a month | No | No | Yes |
| Invite people, disable them, and see their email addresses | No | No | Yes |

## Rules that must always hold
1. A late entry dated before the latest count never changes what should be in the drawer now.
2. A late entry changes the surplus or shortage of the stretch that it's dated in, by its own amount, and of no other.
3. No money goes missing from the sums: what the drawer began with, plus what came in, less what went out, plus each surplus, less each shortage, is what should be there now. Once the drawer has been counted, the figures that a statement shows add up exactly to what's left in it.
4. Nobody writes a line in someone else's name, and nobody is given a name that another account has.
5. Only its author corrects a line. Nobody else strikes it out, except a bookkeeper, in her own name, while the author's account is disabled.
6. A line is never erased or rewritten. A corrected one stays visible, struck through.
7. Nothing is dated in the future.
8. Only the bookkeeper sees shortages totaled by who was on duty. Staff are never shown who was named at someone else's count.
9. Only the bookkeeper closes a month, and only once it has ended. It's closed whole, and the book records who closed it.
10. Nobody adds to a closed month, alters it or reopens it. That includes the bookkeeper, and the month's questions, answers and settlements.
11. No two counts stand at the same moment.
12. Asking and settling move no money. Each month's counted shortage is exactly its miscounts, plus what's written off, plus what's unexplained, and so is its surplus.
13. Only a bookkeeper settles, and a settlement never covers an amount that she didn't see. One that has lapsed or been undone never stands again.
14. Nobody answers for someone else, and a question is answered once. Staff learn nothing of other people's questions and answers, or of the bookkeeper's notes.
15. Questions, answers and settlements' notes are never blank, have at most 500 characters, and are never edited or erased.

The sample is the one exception to 4, 6, 10 and 15: it comes with lines by made-up staff, and the bookkeeper can throw it away whole. A real book can never become a sample.

## Other rules that people will notice
- Days, times and months go by the time zone that was chosen when the book was opened. That, the currency, the café's name and the first day can't be changed.
- The first day is within the past year, and nothing is dated before it.
- An amount is at most 1,000,000. Only a count can be zero.
- The first count has no surplus or shortage, and until it's made the book doesn't say what the drawer holds.
- In the month of the first count, even if it's closed, "Brought forward" says "Not counted yet". "Opening float" is that count, less what came in earlier in that month, plus what went out.
- README.md says where a count that's dated by hand goes in its minute. Any other line that's dated by hand in the same minute as a count comes before that count, even if it's written afterwards.
- "Just now" is when the line reaches the server, so one that's held up by an outage can land after someone else's count. It keeps that exact time, and two such counts can stand in one minute.
- A line keeps its exact time if it's corrected without changing the minute. The exception is another kind of line that was dated by hand and is made into a count, which is then placed or refused as any count that's dated by hand is.
- The form's preview of a count says so if its minute already has one. It's blank in the minute of the book's first count, and before it.
- A typed time that the clocks repeat is taken the first time, and one that they skip moves forward.
- "Add a receipt" dates it in the minute of the count that found the shortage. It isn't offered if that would miss the stretch, as after a recount in the same minute.
- A line is late for a count if it's written, corrected or struck out after that count's time, and after the count was first written. Correcting the count doesn't start that over.
- "Was £12.90 short" is what the stretch, as it's ruled now, would be without its late entries and corrections. So after a count is added, moved or corrected, it can be a figure that was never shown, and a late count can take a receipt out of "Late entries have explained".
- A late count splits its stretch in two, and striking a count out joins two stretches. Correcting or striking out the latest count, or moving a line across it, does change what should be in the drawer.
- A count that's corrected to another time takes its names with it. One that's struck out, or corrected into another kind of line, leaves its names on the stretch that it was dated in, even if that line is later made a count again.
- Each person who was on duty is shown with both the whole of a stretch's shortage and an even share of it. The totals go by the ticks alone. They leave out what's been settled as a miscount, and keep what's written off, so a stretch "came up short" only if some shortage is left.
- Under the names of a stretch to ask about, the bookkeeper sees "Counts changed afterwards by Ann", unless there's nobody to name. It names, once each and alphabetically, and in closed months too:
  - the author of the count at either end of the stretch, if it's a correction, or if a later-dated count, struck through or not, was already in the book when it was written;
  - whoever corrected or struck out a count whose struck-through line is dated from the stretch's first minute to its last, both included.
- A bookkeeper who strikes out a disabled account's line has to give a reason. The line keeps its author, and the figures change as if they had struck it out. Enabling the account again undoes nothing.
- The ledger names whoever struck a line out if that wasn't its author. The spreadsheet's "Struck out by" is filled for every struck-through line, including a corrected one.
- There's no limit on how many lines someone may write.
- A count that names a disabled account or a deleted invitation is refused, unless it corrects a count that already names them. The form saves just the ticks that it shows, so someone who leaves while it's open is left off.
- Names that differ only in case count as the same. A disabled account keeps its name, and a deleted invitation frees it. A bookkeeper who is added by ADMIN_EMAIL is called "Bookkeeper", with a number if that's taken, unless she opens the book.
- A name can't be changed once the book is open. Inviting someone again under another name is refused, so delete their invitation first.
- Someone whose invitation is deleted and made again is a new person, with their own totals and questions.
- Shortages and surpluses are totaled separately, and never offset each other.
- The live summary covers every month that's still open.
- A stretch belongs to the month of the count that ends it.
- Months are closed oldest first, and may be closed with money still unexplained. The confirmation gives the shortage that's unexplained, and the number of unanswered questions. If a month's lines or settlements have changed since the bookkeeper looked, she's asked to look again. A question or an answer only updates the confirmation.
- When a month is ready to close, its page and the confirmation tell the bookkeeper, live, about the stretch that runs over its end. If that's short or over, they give its times and amount. If no count has ended it, they say when the drawer was last counted, and advise a count. If it balances, or no count stands before the month's end, they say nothing. She may close in any case, and a line in a later month doesn't make her look again.
- A closed month refuses late receipts.
- Closing a month saves no figures, so a release that works them out differently changes what a closed month shows.
- The sample can only be loaded into a blank book. Throwing it away removes its staff's accounts and every line, question, answer and settlement, including any that real people added.
- A form that's left open can outlive the sample, and then saves its line in the real book.

## Asking and settling
- The bookkeeper asks about, or settles, a stretch of an open month that's unsettled and doesn't balance. If its amount or either of its counts has changed since she looked, or someone has settled it, nothing is saved and she's asked to look again.
- A question is put to one account that isn't disabled, which may be her own or an invitation that's still open. She may ask any number, of anyone, about one stretch.
- A question keeps the stretch's times and amount, and so its month, whatever becomes of the stretch. It waits above that person's ledger until they answer or the month closes, even if the stretch is settled meanwhile. They find it again on the month's page.
- A question to someone who has since been disabled still counts as unanswered. A bookkeeper who is demoted no longer sees the questions or the notes that she wrote.
- A question, an answer or a note that hasn't been sent isn't kept on the device, so a reload loses it.
- Several stretches of one month can be written off with one note. All are settled or none, and each is then its own settlement.
- A miscount is one settlement of two stretches of one month that share a count, one short and one over. The smaller amount is the miscount in each, and the rest of the larger is written off.
- A settlement lapses when the amount of one of its stretches changes, a count at either end is corrected or struck out, or a late count splits it. Whoever writes that line isn't warned. A correction that leaves the amount and both counts alone doesn't make it lapse.
- A settlement that has lapsed or been undone leaves its stretches unsettled, and stays on its month's page for bookkeepers. Staff may be sent how many times a month's settlements have changed, but nothing of what changed.
- A settled stretch leaves "Still unexplained" and "Stretches to ask about", and is listed under "Settled". The statement splits "Counted short" and "Counted over", unless they're zero.
- The spreadsheet's "Settled" column is filled on the count that ends a settled stretch. Both stretches of a miscount say "Miscount", even if part of one is written off.
- "Counted short", "Counted over", the list of months, "Was short", "Late entries have explained", the form's preview and the warning about a month's last hours ignore settlements.

## The spreadsheet's last two columns
- "On duty" and "Why settled" follow "Settled", in closed months too. They never disagree with the month's page, and are guarded against formulas as "Note" is. That guard may alter a note that's a list, so that `- milk` becomes `'- milk`.
- "On duty" is filled on each count that ends a stretch, even one that balances. It has the names that the totals use, or "Nobody named", in alphabetical order whatever their case, with "; " between them.
- Each name comes once, even if two accounts have had it, as when an invitation was deleted and made again.
- "Why settled" has the note of the settlement that stands, on the count that ends each of its stretches.
- Staff get the same fourteen columns, but "Why settled" is always empty. "On duty" is filled only if they made the count that ends the stretch, and every struck-out count that left its names there. Otherwise it's empty, and never gives some of the names or says "Nobody named".
