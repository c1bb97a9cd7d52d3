# Notes

## Open questions
The brief is silent on these. Each says what the program does today.

- **May the bookkeeper correct someone else's line?** She may not, so a name on a line always means that this person wrote it. If its author has left, she can only add lines that offset it, which inflate the month's totals. That goes for a count too: £1,000 typed for £100 leaves the next shift £900 short. She could be allowed to strike out a leaver's lines, in her own name.
- **Who counts as "on duty"?** Whoever makes a count ticks who worked since the one before, and nothing checks that against a rota. So staff can move a shortage off themselves, by correcting their own count, or by adding a late one just before someone else's. The bookkeeper sees each of those in the ledger, with its names, but her totals don't flag it. She could be the one who says who was on duty.
- **May staff see who made each count?** They do, beside its shortage, in the ledger and the spreadsheet. Whoever counts was usually on duty, so staff can work out much of the bookkeeper's totals. Someone who makes every count can work out all of them. A count's author could be hidden from other staff.
- **Whose is a shortage when several people were on duty?** The report gives each of them both figures: the whole shortage, and an even share of it.
- **What does "was £12.90 short" mean once counts have changed?** It's what the stretch, as it's ruled now, would be without its late entries and corrections. So after a count is added, moved or corrected, it can be a figure that was never shown, and a late count can take a receipt out of "Late entries have explained". Each count could keep the figure that it first showed.
- **What happens to a receipt that turns up after its month is closed?** It can't be entered under its own day, and a month can't be reopened. Money that went missing after a month's last count shows in the next month, and closing doesn't warn of it. Closing could wait for the next count, and show that stretch.
- **Should closing a month save its figures?** It saves none, so a later release that works them out differently would change what a closed month shows.
- **Is there a limit on how many lines someone may write?** There's none. Lines are never erased, so a script with a staff password could swamp the book before that account was disabled.

## Who may do what
| | A visitor | Staff | The bookkeeper |
|-|-|-|-|
| Read the ledger, the summary and each month's figures | No | Yes | Yes |
| Record takings, payouts, banking, added float and counts | No | Yes | Yes |
| Correct or strike out a line | No | Their own | Her own |
| See who was named as on duty at a count, even one that's struck through | No | At their own counts | Yes |
| See shortages totaled by who was on duty | No | No | Yes |
| Open the book, load the sample, and close a month | No | No | Yes |
| Invite people, disable them, and see their email addresses | No | No | Yes |

## Rules that must always hold
1. A late entry dated before the latest count never changes what should be in the drawer now.
2. A late entry changes the surplus or shortage of the stretch that it's dated in, by its own amount, and of no other.
3. No money goes missing from the sums: what the drawer began with, plus what came in, less what went out, plus each surplus, less each shortage, is what should be there now.
4. Nobody writes a line in someone else's name, and nobody is given a name that another account has.
5. Nobody corrects or strikes out someone else's line.
6. A line is never erased or rewritten. A corrected one stays visible, struck through.
7. Nothing is dated in the future.
8. Only the bookkeeper sees shortages totaled by who was on duty.
9. Only the bookkeeper closes a month, and only once it has ended. It's closed whole, and the book records who closed it.
10. Nobody adds to a closed month, alters it or reopens it. That includes the bookkeeper.
11. No two counts stand at the same moment.

The sample is the one exception to 4, 6 and 10: it comes with lines by made-up staff, and the bookkeeper can throw it away whole. A real book can never become a sample.

## Other rules that people will notice
- Days, times and months go by the time zone that was chosen when the book was opened. That, the currency, the café's name and the first day can't be changed.
- The first day is within the past year, and nothing is dated before it.
- An amount is at most 1,000,000. Only a count can be zero.
- The first count has no surplus or shortage, and until it's made the book doesn't say what the drawer holds.
- A line that's dated by hand in the same minute as a count comes before that count. One that's entered as "just now" keeps its exact time, and still does if it's corrected without changing the minute.
- A typed time that the clocks repeat is taken the first time, and one that they skip moves forward.
- "Add a receipt" dates it in the minute of the count that found the shortage. It isn't offered if that would miss the stretch, as after a recount in the same minute.
- A line is late for a count if it's written, corrected or struck out after that count's time, and after the count was first written. Correcting the count doesn't start that over.
- A late count splits its stretch in two, and striking a count out joins two stretches. Correcting or striking out the latest count, or moving a line across it, does change what should be in the drawer.
- A count that's corrected to another time takes its names with it. One that's struck out, or corrected into another kind of line, leaves its names on the stretch that it was dated in, even if that line is later made a count again.
- Someone who has left can't be ticked as on duty, except in correcting a count that already names them.
- Names that differ only in case count as the same. A disabled account keeps its name, and a deleted invitation frees it. A bookkeeper who is added by ADMIN_EMAIL is called "Bookkeeper", with a number if that's taken, unless she opens the book.
- A name can't be changed once the book is open. Inviting someone again under another name is refused, so delete their invitation first.
- Shortages and surpluses are totaled separately, and never offset each other.
- The live summary covers every month that's still open.
- A stretch belongs to the month of the count that ends it.
- Months are closed oldest first, and may be closed with money still unexplained. If a month has changed since the bookkeeper looked, she's asked to look again.
- The sample can only be loaded into a blank book. Throwing it away removes its staff's accounts and every line, including any that real people added.
