# Standing Orders

This is the order book of a bakery that delivers to cafés. Each café has the same bread every week, except when it's away, when there's a holiday, and when it phones. From all of that, the page works out each day's delivery slips and baking trays, and explains every quantity. Some doughs are started two days ahead, so it also knows which changes come too late. At the end of a month, it writes each café's statement.

It runs in the browser with no server, and is written in Stet, whose pages are experimental.

## Run it, and take a call

With Stet and Node 22.15 or later, run this and open http://127.0.0.1:8080.

    stet run --watch

The page opens on a sample bakery. In five days its town has a festival, when every café gets its Sunday order, so these numbers are the same on any day and at any hour. They assume that you haven't saved anything yet.

1. In the row of days, choose **Town festival**. Café Alma's slip has 30 croissants. Under **To bake**, the croissants are "4 trays of 15", with "50 + 10 spare".
2. Choose **Take a call**. Pick Café Alma, set **Delivery day** to the festival's date, and type 48 for **Croissant**. The form says that this is in time.
3. Choose **Save**. The slip now has 48 croissants, marked "One time, usually 30", and they're "5 trays of 15", with "68 + 7 spare".
4. Choose that line of the slip, to see why it's that many.

**Start your own book** clears the sample. These are the screens:

- **Day** has the driver's slips and the bakers' trays, ready to print.
- **Week** shows which batches can still be changed, and which doughs to start next.
- **Cafés** has each café's weekly pattern, its pauses and its own prices.
- **Breads** has each bread's tray size, cutoff and list price, and is where to discontinue one.
- **Holidays** has the days when the bakery is closed, or brings everyone's Sunday order.
- **Statements** has each month's bills, to print, download and issue. It's also where to give a credit, and to edit **Our details**.
- **Logbook** has every change, and the backups.

To change the program, begin with AGENTS.md, and use these commands:

    stet test --scripts    # some of the tests need Chromium
    stet prove
    stet release           # writes site/dist, for a host that answers every address with index.html

## What's proved, and what's only tested

These are proved of the book, whatever it holds, unless the code panics, as it does if a number overflows:

- **A change past a cutoff never silently alters what's being made.** A started order's quantity only changes if the office overrules the cutoff, with a list that has it before and after. Even then, the order as it stood at the cutoff is kept. The two ways around this are to replace the whole book, and to set its time back.
- **A one-time change leaves the weekly pattern untouched,** and every other café, bread and day.
- **Each day's production equals its deliveries plus the stated spare,** which is less than a tray of each bread.
- **A call, a pause, a holiday or a weekly pattern that's in time gives the quantities that it should,** and alters no others. That leaves out a pattern that carries over from a discontinued bread to another.
- **Replacing a discontinued bread loses no pieces,** on a day when neither dough has been started, provided that the other bread is still made.
- **An explanation adds up** to the number on the slip.
- **A month that has been issued never changes,** unless the whole book is replaced, and is never due before its day of issue.
- **Prices, credits, issuing and our details never alter an order or a tray.**

Of the page, it's proved that replacing the book, setting its time back, issuing a month and discarding a book that can't be read each wait for a yes.

These are only tested, though several have parts that are proved:

- All that's typed, shown or printed, including that an overrule takes a tick.
- Reading the clock, saving in the browser and reading that back, and using several tabs.
- Finding a café's later patterns, the cafés that a discontinuation affects, and the doughs to start.
- Carrying patterns over to a replacement and calling a discontinuation off, beyond their simpler cases.
- That a café's statements add up to what it owes, and that an issued one has the lines of its draft.
- That a book from an earlier version keeps its quantities.

The tests compare quantities, plans and statements with separate models, on generated histories. The scripts in test/ try the largest book, damaged books and printing in Chromium. No other browser has been tried. AGENTS.md says where to find each claim's exact terms.

## The rules

These words are used throughout:

- An *order* is what one café gets of one bread on one day. A *batch* is all of a bread's orders for a day.
- A bread's *cutoff* is when its dough is started. A batch is *open* until that minute, and *started* from then on.
- A *pattern* is a café's number of one bread for each day of the week. A *call*, or one-time change, gives another number for a single day.
- An *entry* is a line of the logbook: a change to orders, a price, a credit, or the issuing of a month.

### Cutoffs

- **A form lists what's too late, and by default saves the rest.** It lists a started order just if its quantity would change. If the list is out of date by the time of the save, nothing is saved, and the form asks you to check it again.
- **The office may overrule a cutoff by a tick.** The slip and the bake list then show what the numbers were at the cutoff. The batch keeps its tray size, and its trays are worked out again, so the spare is always just the rounding. Days before today never change.
- **Whatever a form doesn't list as too late is in time,** and what it did list stays too late. So a pause on a closed day, or a pattern during a pause, holds if an overrule later reopens the day or resumes the café.
- **Editing a bread doesn't reopen a started batch, or change its trays.** An earlier cutoff may close a batch at once. Its dough is then due at that minute, and is listed among today's.
- **Only the last entry can be undone,** and only until the next cutoff passes or a bread is added. One that overruled a cutoff can't be. Each click takes one entry, so a double click takes two.

### Calls, pauses and holidays

- **A call alters only its own day.** A call for the usual number takes the one-time change back.
- **A pause stops one café's deliveries, and a closing stops everyone's.** A Sunday holiday brings each café's Sunday number, except where there's a pause or a call. None of them alters a pattern, so resuming or removing the holiday brings the usual orders back.
- **The later of a pause and a call wins.** A pause or a closing cancels the one-time changes within it, after a warning, and resuming doesn't bring them back. One that's entered afterward is delivered.
- **A new holiday replaces any other on its days,** after a warning.

### Patterns and plans

A *plan* is a pattern that was asked for from a later day than the one that's being entered.

- **A new pattern holds until the next plan,** unless you tick the box to replace the plans too. The form names each plan. No pattern overrides a closed day, a pause or a call for its bread.
- **A plan stays a plan while the pattern before it has the same numbers,** though a café's screen lists only the days when the numbers change. Putting a plan back to the earlier numbers, from its own day, removes it.
- **The hour makes no difference.** The form shows each pattern from the day that was asked for. So one that was meant to start no later than the new one, and was only held up by a cutoff, isn't a plan.
- **A started day for which a pattern was too late keeps its older pattern,** Sunday's number included, until that day's own number is changed again.

### Discontinuing a bread

The form lists the cafés that have ordered the bread, and offers each a *replacement*, which is added piece for piece to what the café already has of it. A café for which none was chosen gets none. The *switch* is the first day without the old bread. A *whole number* is one that's entered for the replacement and stands for both breads, so that nothing is added to it.

- **The switch has to be open for the bread and for its replacements.** From then on, the replacement's cutoff says what's too late. So a pattern can be too late for the old bread, and in time for the new one.
- **A pattern of either bread that starts before the switch carries over,** as if it had been entered before the discontinuation. That holds on a day with a one-time change, and through a replacement's own replacement.
- **A pattern for the replacement that starts on or after the switch is the whole number,** for all seven days, and so is a call for such a day. Later changes to the old bread leave it alone. Like any pattern, it gives way on a day that has a one-time change of either bread. A pattern that starts between two switches is the whole number for the first, and the second is added to it.
- **A pattern that's the whole number is a plan** to an earlier pattern of the replacement, so only the tick replaces it. Any other pattern that was entered for its days is a plan too, even if it repeats the numbers before it.
- **On a day with a one-time change of either bread, the two breads' sum counts as a one-time change.** So reopening the day, resuming the café or a Sunday holiday doesn't alter it, though a pattern that carries over does. A call for the replacement's usual number takes back the one-time changes of both breads, and the day follows both patterns again.
- **"Keep making it" calls a discontinuation off,** until the switch is past the cutoff for the bread or for any replacement. A replacement's own replacement counts from the day when it takes over. Orders are then as if the bread had never been discontinued, with every change since. A whole number stays, and the form names those cafés. The bread comes back even if a new one has been given its name.

### Prices and charges

There's no tax, and there are no payments.

- **A bread's list price** is from $0.00 to $999.99 a piece, and holds from a chosen day, past or future, until the next later one. A second price for the same day replaces the first. **A café's own price** is dated likewise, and wins until the café is put back on the list price. A replacement is billed at its own price.
- **Pieces with no price are flagged,** and left out of the totals, which say so. **Set its price**, in the warning, starts from the first day that has any.
- **A café pays for what was delivered,** at that day's price. If an overrule left it fewer than stood at the cutoff, it pays for the difference too, as *canceled late*. The form says so before the tick.
- **Nothing is canceled late on a closed day,** even if the closing missed a cutoff. That's any day that Holidays has as closed, and one where a closing stopped the order and reopening didn't bring it back, because that came too late or the café had paused meanwhile.
- **A credit** takes some of a past day's pieces of one bread off the bill, and needs a reason. It can't exceed what's charged, and shrinks if that later does. A second one replaces the first, and 0 removes it. A month that's never billed can't be credited.

### Statements

*Our details* are the bakery's name, its address, a line on how to pay, and the days to pay, from 0 to 90.

- **A month is a draft until it's issued,** and covers only the days before today. A café with no lines gets no statement.
- **A month that's over can be issued** after a yes, for all cafés together, unless a piece has no price. The first may be any month, and earlier ones are then never billed. After that they go in order, even one with no statements. Statements are numbered by café name, from 1, and on from month to month.
- **An issued statement never changes,** even if a café or a bread is renamed, or our details are edited. So a reprint after a move has the old address. Neither issuing nor any entry before it can be undone.
- **Whatever later alters an issued month is a correction** on the first month that isn't issued, naming the day and bread. A new price takes two lines, one that takes the pieces off at the old price and one that puts them on at the new.
- **A bread's subtotal is net of credits,** and corrections have their own total. A total may be negative.
- **A statement is headed by our name and address,** and a draft follows our details as they're edited. Any that's blank is left out. They're in backups, and an empty book has none. Like a café's details, they aren't in the logbook and have no Undo. They never alter an amount or a statement's number.
- **An issued statement gives its day of issue,** which is the book's day when the yes is given. It's due by that day plus the days to pay. A draft has neither date, and says "Due 14 days after issue", or "Due on issue" for 0.
- **"Nothing to pay"** stands in place of when and how to pay if the total is $0.00 or less and every piece has a price, even if our details are blank.

### Printing and downloads

- **A printout is dark on white,** even with dark mode on. It dates each slip, and gives cutoffs as dates.
- **A month's printout** begins with a sheet of totals for the office, and each café then starts a new page. Every printout has whole statements, even one that's in several pages on the screen. Printed by itself, a statement with our heading leaves out the page's own bar.
- **A month's download** has a row for each line, whose amount is its pieces times its price. Pieces that are taken off are negative, and a draft's number is "draft".

### The clock

- **Cutoffs go by this device's clock,** so it has to be right. While it's slow, they pass late. If it's set back over a cutoff that passed while the page was closed, the page can't know.
- **When the clock goes back, the book keeps to the latest time that it has seen,** so no started batch reopens, and every screen says so until the clock catches up.
- **If the later time was the wrong one, choose "The clock is correct".** After a yes, that reopens the batches whose cutoffs are still to come, and changes no order. A bread's edits then count from the right time.
- **What a fast clock did stays done.** A call or a pattern that it made late stays late until it's entered again, since the café may have been told no. An overruled cutoff keeps its marks, even on a batch that's open again, and a late cancellation stays charged until it's credited. An issued statement keeps its dates.
- **If the book is set back into an issued month,** the days that are no longer past come off as corrections. Each goes away as its day passes, unless the order has changed.
- **When the clocks go back in the fall,** the page waits at the minute before the change until they've caught up. So a cutoff in the hour that repeats passes once, the first time.

### Saving and backups

- **The book is kept only in this browser,** which has room for about 5 MB. Old entries can't be cleared out. Once the browser is full, every screen says that the latest changes aren't saved and offers a copy, but nothing stops the tab from closing, or a month from being issued.
- **Several tabs can be open.** One that has missed a save, as when it was frozen, shows the new book and asks you to check its form again. If two save within a few milliseconds, one change may be lost.
- **A yes is enough to restore a backup, or to start an empty book.** The question warns of the issued statements that would be lost. A restore's also warns of the started batches, but doesn't list what would change, and nothing is marked afterward. "Restored." is only said of a book that was saved.
- **A book is checked as it's read,** from a backup or from the browser, for unknown ids and wild numbers. Its history is taken as it is.
- **A saved book that can't be read is reported,** and the sample stands in. The logbook offers its text as a download, even after the next save, and can discard it after a yes. Only the latest such text is kept, and keeping it takes room for a second copy at the next save.
- **If a restored or an empty book can't be saved beside that text,** the page says so, offers the text's download, and discards it only after a yes. After a no, or if the book can't be saved even then, nothing has changed.

### Limits

- One box takes up to 9,999 pieces, a tray holds up to 500, and a dough starts up to six days ahead.
- Cafés and breads are never deleted, so that past days still read correctly. Pause a café until further notice, or discontinue a bread.
- A book with 40 cafés, 15 breads and 5,000 entries takes about 1.7 MB. Two years of issued statements bring that to 3.4 MB, if every café takes every bread on every day.
- In Chromium, a month of that book opens in about a fifth of a second, and its slowest screen in about half a second. Printing such a month's 300 pages takes 15 seconds or more.

### Books from earlier versions

An older book opens with the quantities and statements that it had.

- **From before "in time" went by the form's list:** an entry is still late for every batch that had been started when it was written.
- **From before patterns carried over:** a pattern that was saved after a discontinuation still stops at the switch, until it's next edited or the discontinuation is called off.
- **From before there were prices, or our details:** the book has none.
- **From before statements had dates:** an issued statement reads as it was sent, with no heading of ours, no dates and no "Nothing to pay".
- **A tab that's still on an old version has to be reloaded.** A save from it drops what that version doesn't know, such as our details, the issued statements' headings and dates, and that a change was in time for a started order.

## Stet's parts

The page uses the look, data_table and its pagination, dialog, toasts, icons and the file button from uploads. It leaves these:

- data_table's grid, since a pattern is quicker to enter in plain boxes, above all on a phone.
- combobox, since a bakery's cafés and breads fit in a plain select.
- dialog's ready-made question, just for discarding an unreadable book, since it has no place for the download.
- tabs and menus, since each screen has its own address and few buttons.
- tooltips, since an explanation has to open by touch too, and has a button in it.
