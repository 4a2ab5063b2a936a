# Standing Orders

A bakery's book of cafés and their repeating orders. It works out each day's delivery slips and trays, explains every quantity, and knows which changes come too late because the dough has been started. It also writes each café's monthly statement. It runs in the browser with no server, and is written in Stet, whose pages are experimental.

    stet run --watch       # serves it at http://127.0.0.1:8080, with Node 22.15 or later
    stet test --scripts    # some of the page's tests need Chromium
    stet prove
    stet release           # writes site/dist, for a host that answers every address with index.html

It opens on a sample bakery. Choose **Start your own book** to clear that.

- **Take a call** changes one café's order for one day.
- **Day** has the driver's slips and the bakers' trays, ready to print. Choose a line to see why it's that many.
- **Week** shows which batches are still open, and which doughs to start next.
- **Cafés** have weekly patterns, pauses and their own prices. **Holidays** close the bakery, or bring everyone's Sunday order.
- **Breads** have a tray size, a cutoff and a list price. Discontinuing one lists the cafés that it affects, with a replacement for each, and **Keep making it** calls that off.
- **Statements** has each month's bills, to print, download and issue, and is where to give a credit and to edit **Our details**.
- **Logbook** has every change, and the backups.

## What the owner has settled

- **The office may overrule a cutoff by a tick.** A form lists what's too late, and by default saves the rest. After the tick, the slip and the bake list show what the numbers were. The trays are worked out again, so the spare is always just the rounding.
- **Whatever a form doesn't list as too late is in time.** It lists a started order just if the quantity would change. So a pause on a closed day, or a pattern during a pause, holds if an overrule later reopens the day or resumes the café. What a form did list stays too late. An entry from before this rule is still late for every batch that had been started, so a saved book keeps its quantities and statements.
- **The later of a pause and a one-time change wins.** A pause or a closing cancels the one-time changes within it, after a warning, and resuming doesn't bring them back. One that's entered afterward is delivered.
- **When the clock goes back, the book keeps to the latest time that it has seen,** so no started batch reopens, and every screen says so until the clock catches up. If the later time was the wrong one, choose **The clock is correct**, which reopens those batches after a yes. A bread's edits then count from the right time.
- **A call that a fast clock made late stays late until it's entered again,** since the café may have been told no. An overruled cutoff keeps its marks too, even on a batch that's open again.
- **A fast clock's dates stay on an issued statement.** A cancellation that it made late stays charged, until it's credited.
- **A yes is enough to restore a backup.** The question warns of the started batches, but doesn't list what would change, and nothing is marked afterward.

## Plans

A *plan* is a weekly pattern that was asked for from a later day than the one that's being entered.

- **A new pattern holds until the next plan,** unless you tick the box to replace that too. The form names each plan.
- **A plan stays a plan while the pattern before it has the same numbers.** A café's screen lists only the days when the numbers change.
- **Putting a plan back to the earlier numbers, from its own day, removes it.**
- **The hour makes no difference.** The form shows each pattern from the day that was asked for. So one that was meant to start no later than the new one, and was only held up by a cutoff, isn't a plan.
- **A started day for which a pattern was too late keeps its older pattern,** Sunday's number included, until that day's own number is changed again. If a fast clock made it late and the day is open again, saving that bread's pattern once more applies it.

## Discontinuing a bread

The *switch* is the first day without it. It has to be open for the bread and for its replacements.

- **A weekly pattern of either bread that starts before the switch carries over,** as if it had been entered before the discontinuation. That holds on a day with a one-time change, and through a replacement's own replacement. A café for which no replacement was chosen gets none.
- **A pattern for the replacement that starts on or after the switch is the whole number,** for all seven days, and so is a call for such a day. Later changes to the old bread leave it alone. Like any pattern, it gives way on a day that has a one-time change of either bread.
- **A call for a replacement's usual number takes the one-time change back,** as it does for any bread, so the day follows both patterns again. It ends the old bread's one-time change too.
- **Reopening or resuming a day doesn't alter a sum that a switch made of a one-time change,** and nor does a Sunday holiday. A weekly pattern that carries over does.
- To an earlier pattern of the replacement, such a whole pattern is a plan, which only the tick replaces. Any other pattern that was entered for its days counts as a plan too, even if it repeats the numbers before it.
- A pattern that starts between two switches is the whole number for the first, and the second is added to it.
- **From the switch on, the replacement's cutoff says what's too late.** So a pattern can be too late for the old bread, and in time for the new one.
- **It can be called off** until the switch is past the cutoff for the bread or for any replacement. A replacement's own replacement counts from the day when it takes over. Orders are then as if the bread had never been discontinued, with every change since. A whole number stays, and the form names those cafés. The bread comes back even if a new one has been given its name.
- **A book from before patterns carried over keeps every quantity.** A pattern that was saved in it after a discontinuation still stops at the switch, until it's next edited or the discontinuation is called off.

## Billing

There's no tax, and there are no payments.

- **A bread's list price** is from $0.00 to $999.99 a piece, and holds from a chosen day, past or future, until the next later one. A second price for the same day replaces the first. **A café's own price** is dated likewise, and wins until the café is put back on the list price. A replacement is billed at its own price.
- **Pieces with no price are flagged,** and left out of the totals, which say so. **Set its price**, in the warning, starts from the first day that has any. A book from before there were prices has none.
- **A café pays for what was delivered,** at that day's price. If an overrule left it fewer than stood at the cutoff, it pays for the difference too, as *canceled late*, unless the bakery was closed. The form says so before the tick.
- **Nothing is canceled late on a closed day,** even if the closing missed a cutoff. That's any day that Holidays has as closed, and one where a closing stopped the order and reopening didn't bring it back, because that came too late or the café had paused meanwhile.
- **A credit** takes some of a past day's pieces of one bread off the bill, and needs a reason. It can't exceed what's charged, and shrinks if that later does. A second one replaces the first, and 0 removes it.
- **A bread's subtotal is net of credits,** and corrections have their own total.
- **A month is a draft until it's issued,** and covers only the days before today. A café with no lines gets no statement.
- **A month that's over can be issued** after a yes, for all cafés together, unless a piece has no price. The first may be any month, and earlier ones are then never billed. After that they go in order, even one with no statements. Statements are numbered by café name, from 1, and on from month to month.
- **An issued statement never changes,** even if a café or a bread is renamed, or our details are edited. Neither issuing nor anything before it can be undone. A price or a credit can, like any other entry.
- **Whatever later alters an issued month is a correction** on the first month that isn't issued, naming the day and bread. A new price takes two lines, one that takes the pieces off at the old price and one that puts them on at the new. A total may be negative.
- **Days that are no longer past come off as corrections,** if the clock is set back into an issued month. Each goes away as its day passes, unless the order has changed.
- **Our details** are the bakery's name, its address, a line on how to pay, and the days to pay, from 0 to 90. Any that's blank is left out. They're in backups, and an old or an empty book has none. Like a café's details, they aren't in the logbook and have no Undo. They never alter an amount, a statement's number, an order or a tray.
- **A statement is headed by our name and address.** A draft follows our details as they're edited, and an issued statement keeps those that it was issued with, so a reprint after a move has the old address. Printed by itself, a statement with that heading leaves out the page's own bar.
- **An issued statement gives its day of issue,** which is the book's day when the yes is given. It's due by that day plus the days to pay, and so never before it. A draft has neither date, and says "Due 14 days after issue", or "Due on issue" for 0.
- **A statement from before there were dates doesn't gain one.** It reads as it was sent, with no heading of ours, no dates and no "Nothing to pay".
- **"Nothing to pay"** stands in place of when and how to pay if the total is $0.00 or less and every piece has a price, even if our details are blank.
- **A month's printout** begins with a sheet of totals for the office, and each café then starts a new page. Every printout has whole statements, even one that's in several pages on the screen.
- **The download** has a row for each line, whose amount is its pieces times its price. Pieces that are taken off are negative, and a draft's number is "draft".
- **Restoring or erasing the book** warns of the issued statements that would be lost.

## The rules, and what's proved

The book is a list of entries, each of which notes the batches that had been started when it was written. The rules and their claims are in site/src/rules, where amendments.stet, promises.stet and quantities.stet are the places to begin. carrying.stet and calling_off.stet have the claims about a switch, and billing.stet and corrections.stet are where billing's begin. The claims about the whole page are in site/src/app.stet. A proof covers every book and every change, unless the code panics, as it does if a number overflows.

The proofs are about the book, and not about what you see. Turning what's typed into a change, saving it, and all that's shown or printed are only tested.

**A change past a cutoff never silently alters what's being made.** An *amendment* is any save short of replacing the book: a change to orders, including one that carries over or calls off a discontinuation, an Undo, a price, a credit, issuing a month, a bread or a café that's added or edited, an edit of our details, or setting the book's time back. It's proved that:

- A bread's batch counts as started from the very minute of its cutoff, and at every later time.
- No amendment alters the quantity of a started order, unless it overrules the cutoff. Even then, the batch keeps its tray size, the order as it stood at the cutoff is kept, and days before today never change. Editing a bread doesn't reopen a batch, or make an open one due in the past.
- Setting the book back changes no order. It may reopen a batch and give it an edited tray size, but not if its cutoff has come by the right time. Until a bread is next edited, each of its batches then closes just at the cutoff that's shown for it.
- A change is written only with an up-to-date list of what's too late, which each save works out again. Every started quantity that it alters is on that list, before and after. A change that has such a list is accepted, unless it discontinues a bread too soon, calls that off too late or twice, or has an unknown id or a wild number.
- A started order that isn't on that list takes the change just as an overrule would. One whose quantity the change would alter is left wholly as it was, unless the cutoff is overruled.
- Once the book has been amended, it never goes by an earlier time, whatever the clock says, unless it's set back. Nor does it run ahead of the times that it's given.

Of the page itself, it's proved or checked by the compiler that:

- Nothing writes to the browser's storage but `commit` and `replace_book` in saved_book.stet, `discard_unreadable` in stored_texts.stet, and the two functions in timekeeper.stet that keep the latest time.
- Each amendment is given a time that's no earlier than a look at the clock made for it, in case the computer has slept.
- Replacing the book, setting its time back and issuing a month each wait for a yes. So do the two calls that discard an unreadable book, and the yes is for that very text.
- Only printing.stet may ask the browser to print.
- Only the form that lists what's too late may call `saves.write`, which saves a change to orders.

It's only tested that a save stores just the amended book, that unreadable text is otherwise kept, that a tab which has missed a save can't write over it, that overruling takes the tick, and that the list of what's too late has no false alarms. So are reading the clock, the hour that repeats, and remembering a cutoff that passed while nothing was saved.

**One-time changes leave the weekly pattern untouched.** It's proved that one alters no pattern, and no other café, bread or day, and that it doesn't enter a pattern when its bread is replaced. If it's in time and the bread is still made, its quantity is what's delivered, and taking it back restores the usual one.

**Each day's production equals its deliveries plus the stated spare.** It's proved for each bread on a day's sheet and for the day's total, along with this: the sheet has every café's quantity from the book, production is a whole number of trays, and the spare is less than one tray. The week's doughs add up the same quantities, though which doughs are listed is only tested.

**Patterns, holidays and pauses give the right quantities.** It's proved that each alters only its own cafés and days, and only its own breads or what replaces them, and that where it's in time or overrules the cutoff:

- A weekly pattern delivers its number for that weekday, unless it carries over a switch. None overrides a closed day, a pause or a call for that bread.
- A closing stops every delivery. A Sunday holiday delivers Sunday's number, and taking a holiday back restores the weekday's, except where there's a pause or a one-time change. No holiday alters a pattern.
- A pause stops its café's deliveries and keeps the pattern. Resuming brings them back, except where there's a one-time change.
- If a switch finds a one-time change of either bread, the two breads' sum for that day counts as a one-time change. So reopening or resuming doesn't add a standing order to it, and no pattern alters it unless that carries over.

It's proved that without the tick, a new pattern stops before the first plan that its form names, apart from a part that's marked to give way to later patterns. Finding the plans, and which days before them it covers, are only tested, against a diary that knows nothing of cutoffs.

**A replacement loses no bread.** It's proved that on each day that's open for both breads, discontinuing one adds just what a café had of it to the replacement that was chosen, provided that's still made. The form's refusal of one that isn't, and finding the affected cafés, are only tested.

**A replacement follows the café's orders.** Take one bread's pattern that starts before a switch, and is in time for both breads. It's proved that the replacement's quantity is the same whether that pattern or the discontinuation was entered first. Other entries between the two, and breads that have already replaced others, are only tested. It's also proved that the old bread's patterns leave a whole number alone: a call for the replacement always, and a pattern for it on days with no one-time change.

**Calling off a discontinuation restores the orders.** It's proved that each open order is then what all the other entries make it. It's refused once the switch is started for the bread or for a replacement, and allowed until then if no replacement has been discontinued too. The cutoff of a replacement's replacement, the patterns that an earlier version stopped at the switch, and the form's list of cafés are only tested.

**An explanation adds up.** It's proved that its steps are entries of the book, that each begins at the number where the one before ended, and that the last ends at the number on the slip. A step that's called too late moved nothing.

**"It was …" is what stood at the cutoff.** It's proved that the bake list's figure is the sum of its slips' figures, and that no amendment alters those after the cutoff. It's also proved that until the cutoff they're the same as the orders, in a book that was begun empty and has never been set back.

**An issued statement never changes.** It's proved that no amendment alters or removes an issued month, or undoes an entry before it, and that its statements are read only from what was saved with it. Restoring or erasing the book can still lose them, and a save from an earlier version drops their headings and dates. It's also proved that a month is only issued when it's over, in its turn, and with a price on every line. It takes the next numbers, the book's day, and our details as they then are. It's only tested that an issued statement has the same lines as its draft, that the numbers go by café name, that a month which is ready can be issued, and that a restore warns of what would be lost.

**Prices, credits and issuing never alter an order or a tray.** That's proved.

**A statement is never due before the day it was issued.** It's proved that its due date is its day of issue plus the days to pay that were saved with it, and that a draft has none. It's also proved that "Nothing to pay" stands just where the total is $0.00 or less and every piece has a price, except on a statement from before there were dates. Adding up that total is only tested.

**Our details never alter an amount, a statement's number, an order or a tray.** That's proved, for drafts and issued months, and so is that no other amendment alters our details. That the CSV doesn't change with them is only tested.

**A café's statements add up to what it owes.** The whole of that is only tested, against a separate model, on generated histories with corrections and a clock that's set back. These parts are proved:

- Among a list of prices, the one that holds is the latest to have begun, and the last entered for its day. A café's own wins, and it never gets another café's or another bread's. Picking the café's list out of the book is only tested.
- A café is charged for what was delivered, and for what stood at the cutoff beyond that, unless the day was closed. Which days count as closed is only tested.
- A café's lines for a run of days have each charged piece once, less its credit and never below nothing. Gathering those into the month's draft, the subtotals and the totals is only tested.
- A credit is accepted just when it's for a past day that's billed, doesn't exceed what's charged, and has a reason or is 0.
- Given what was billed for a day and what's owed now, its corrections make up the difference, at each price. Only a credit for a day, or a change to orders that was entered by that day, can alter its pieces. Finding the days to correct, and working out those two amounts, are only tested.

**What's saved can be read again.** It's proved that no amendment before the last week of the year 9999 makes a book fail the check on reading, because each change is given that check as it's saved. The trip through JSON is only tested.

The quantities are also compared with two separate models, on generated histories. One has the patterns and late changes of earlier versions too, and is what checks that an old book keeps its quantities. test/print_dark_mode.py checks that dark mode changes no screen's printout, and test/print_button.py presses each **Print** button with Chromium's own preview. test/large.py issues two years of statements at full size and counts a printout's sheets, and test/damaged_books.py restores backups over damaged books. A book from a backup or from storage is checked as it's read, for unknown ids and wild numbers, but its history is taken as it is.

## Other things to know

- Cutoffs go by this device's clock, so it has to be right. While it's slow, they pass late. If it's set back over a cutoff that passed while the page was closed, the page can't know.
- When the clocks go back in the fall, the page waits at the minute before the change until they've caught up. So a cutoff in the hour that repeats passes once, the first time.
- A new holiday replaces any other on its days, after a warning.
- An earlier cutoff may close a batch at once. Its dough is then due at that minute, and is listed among today's.
- Each click of Undo takes one entry, so a double click takes two. Only the last entry can be undone, and only until the next cutoff passes or a bread is added. One that overruled a cutoff can't be, and nor can issuing.
- Cafés and breads are never deleted, so that past days still read correctly. Pause a café until further notice, or discontinue a bread.
- One box takes up to 9,999 pieces, a tray holds up to 500, and a dough starts up to six days ahead.
- The book is kept only in this browser, which has room for about 5 MB. One with 40 cafés, 15 breads and 5,000 entries takes about 1.7 MB, and two years of issued statements bring that to 3.4 MB if every café takes every bread on every day. In Chromium, a month of that book opens in about a fifth of a second, and its slowest screen in about half a second. Printing such a month's 300 pages takes 15 seconds or more. If two tabs save within a few milliseconds, one change may be lost. A tab that has missed a save, as when it was frozen, shows the new book and asks you to check its form again.
- A tab on an old version has to be reloaded. A save from it drops what that version doesn't know, such as our details, the issued statements' headings and dates, and that a change was in time for a started order.
- Old entries can't be cleared out. Once the browser is full, every screen says that the latest changes aren't saved and offers a copy, but nothing stops the tab from closing, or a month from being issued. "Restored." is only said of a book that was saved.
- A saved book that can't be read is reported, and the sample stands in. The logbook offers its text as a download, and goes on doing so after the next save. Only the latest such text is kept, and the logbook can discard it after a yes. Keeping it takes room for a second copy at the next save.
- If a restored or an empty book can't be saved beside that text, the page says so, offers the text's download, and discards it only after a yes. After a no, or if the book can't be saved even then, nothing has changed.
- A printout is dark on white, even with dark mode on. It dates each slip, and gives cutoffs as dates.

## Stet's parts

The page uses the look, data_table and its pagination, dialog, toasts, icons and the file button from uploads. It leaves these:

- data_table's grid, since a pattern is quicker to enter in plain boxes, above all on a phone.
- combobox, since a bakery's cafés and breads fit in a plain select.
- dialog's ready-made question, just for discarding an unreadable book, since it has no place for the download.
- tabs and menus, since each screen has its own address and few buttons.
- tooltips, since an explanation has to open by touch too, and has a button in it.
