# Standing Orders

A bakery's book of cafés and their repeating orders. It works out each day's delivery slips and trays, explains every quantity, and knows which changes come too late because the dough has been started. It runs in the browser with no server, and is written in Stet, whose pages are experimental.

    stet run --watch    # serves it at http://127.0.0.1:8080, with Node 22.15 or later
    stet test           # some of the page's tests need Chromium
    stet prove
    stet release        # writes site/dist, for a host that answers every address with index.html

It opens on a sample bakery. Choose **Start your own book** to clear that.

- **Take a call** changes one café's order for one day.
- **Day** has the driver's slips and the bakers' trays, ready to print. Choose a line to see why it's that many.
- **Week** shows which batches are still open, and which doughs to start next.
- **Cafés** have weekly patterns and pauses. **Holidays** close the bakery, or bring everyone's Sunday order.
- **Breads** have a tray size and a cutoff. Discontinuing one lists the cafés that it affects, with a replacement for each.
- **Logbook** has every change, and the backups.

## Open questions about the spec

- **May a started batch be changed at all?** The spec only says "never silently". Here a form lists what's too late, and by default saves the rest. The office can tick a box to overrule the cutoff, and the slip and the bake list then show what the numbers were. The trays are worked out again, so the spare is always just the rounding.
- **Which wins, a pause or a one-time change?** Here the later one does. A pause or a closing cancels the one-time changes within it, after a warning, and resuming doesn't bring them back. One that's entered afterward is delivered.

## The rules, and what's proved

The book is a list of entries, each of which notes the batches that had been started when it was written. The rules are in site/src/rules, and most of their claims are in promises.stet, sheet.stet and review.stet there. A proof covers every book and every change, unless a number overflows.

**A change past a cutoff never silently alters what's being made.** It's proved that:

- A change leaves every started order as it was, unless it overrules the cutoff. Even then, the order as it stood at the cutoff is kept, and days before today never change.
- A bread's batch counts as started from the very minute of its cutoff. Editing the bread doesn't reopen a started batch or change its tray size, and Undo doesn't alter a started order.
- The search for what's too late misses no order that overruling would alter. Each save repeats the search, and writes nothing if the list differs from the one that it was given.
- The page has no other way to write a change, apart from building the sample. Restoring a backup or starting an empty book waits for a yes.

Grouping that list into batches, showing it, asking for the tick and marking the slips are only tested.

**One-time changes leave the weekly pattern untouched.** It's proved that one alters no pattern, and no other café, bread or day. If it's in time and the bread is still made, its quantity is what's delivered. It's also proved that a pause keeps the pattern, alters only its own café and days, and stops all of those deliveries that haven't been started.

**Each day's production equals its deliveries plus the stated spare.** It's proved for each bread on a day's sheet, along with this: the sheet has every café's quantity from the book, production is a whole number of trays, and the spare is less than one tray.

**A replacement loses no bread.** It's proved that on each day that's open for both breads, a café's replacement grows by just what it had of the discontinued one. Finding the affected cafés is only tested.

That weekly patterns and holidays give the right quantities is only tested, by examples and against a separate model on generated histories. So are the explanations, the forms, saving, and all that the screens draw.

## Other things to know

- Cutoffs go by this device's clock, so it has to be right.
- A new weekly pattern holds until the next one that's already planned, unless you tick the box to replace that too.
- A bread can only be discontinued from a day that's open for it and for its replacements. Changing its pattern afterward doesn't carry over to them.
- Only the last entry can be undone, and only until the next cutoff passes or a bread is added. One that overruled a cutoff can't be.
- Cafés and breads are never deleted, so that past days still read correctly. Pause a café until further notice, or discontinue a bread.
- One box takes up to 9,999 pieces, a tray holds up to 500, and a dough starts up to six days ahead.
- The book is kept only in this browser, which has room for about 5 MB. One with 40 cafés, 15 breads and 5,000 entries took 1.4 MB, and the slowest of its screens and saves took about a fifth of a second in Chromium. If two tabs save within a few milliseconds, one change may be lost.

## Stet's parts

The page uses the look, data_table, dialog, toasts, icons and the file button from uploads. It leaves these:

- data_table's grid, since a pattern is quicker to enter in plain boxes, above all on a phone.
- combobox, since a bakery's cafés and breads fit in a plain select.
- tabs and menus, since each screen has its own address and few buttons.
- tooltips, since an explanation has to open by touch too, and has a button in it.
