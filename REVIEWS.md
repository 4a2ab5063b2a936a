# Reviews

## January 9, 2027, at 7ecf334

I read the rules and the screens, and drove the built page in Chromium with a set clock. I tried odd text and numbers in our details, editing them after issuing, and credits and prices that reach back over two issued months. I also tried "Set its price", a call at a cutoff's very minute, an overruled pause, changing an earlier pattern, and a switch on a closed or paused day. The rest was the CSV, the print preview, two tabs, a full browser, a fast clock, a save from the previous version, backups that were older, cut short or edited, and test/large.py. I didn't try another browser, or real paper.

Each case begins with the sample on Monday, March 1, 2027, at 9:00 AM.

### Bugs

**1. The Print button leaves every statement out of a month's printout, on every other press.**

- *Input:* Open Statements, which shows February, and press the page's **Print** button. It's the same once February is issued.
- *Right answer:* 16 pages, with the sheet of totals and then all six statements. README.md says that "each café then starts a new page", and the ticket's first case has six headed statements in the printout.
- *What it did:* Chromium's print preview had 1 page, with just the totals and no warning. After Cancel, a second press gave 16 pages, and a third had no statements again.
- *One café's long statement is cut short too.* Save any call, so that the sample is kept. On Sep 1, issue February to August, and price Country sourdough, Croissant and Cinnamon bun at $2.00 from Feb 1. Open Café Alma's September statement, and press **Print**. The page had 1,000 of its 1,266 corrections while the preview was open, and all of them on the second press.
- *To see it:* Use a Chromium that has its print preview. With no display, start it with `--ozone-platform=headless` in place of `--headless`. `Page.printToPDF`, which test/large.py uses, gives all 16 pages.

**2. A planned pattern is lost without the tick or a warning, once an earlier one has had the same numbers.**

- *Input:* Edit Station Kiosk's pattern three times, changing only Croissant on Monday. Save 40 starting on Apr 5. Save 40 starting on Mar 15, where the form says that a change is planned for Apr 5. Then take that back, by saving 20 starting on Mar 15.
- *Right answer:* 40 croissants on Monday, Apr 5. README.md says that "a new weekly pattern holds until the next one that's already planned, unless you tick the box to replace that too". With 39 in the second step, it does give 40.
- *What it did:* The kiosk gets 20 on Apr 5, and the café's screen has no plan left. The third form named no plan and offered no tick, and said only "In time".

### For the owner to decide

README.md names each of these gaps, or one like it, but they could hurt.

- **Should reopening a day bring back a replacement's own standing order?** Close Apr 5, take the kiosk's call for 5 croissants that day, discontinue Croissant from Apr 1 for Cinnamon bun, and remove the holiday. The form says that the day goes back to the weekly patterns, but the kiosk gets 5 buns, without its own 12. Reopening before the discontinuation gives both. Resuming a pause loses the 12 too, which README.md states as a rule.
- **Should a fast clock's date stay on a statement for good?** With the clock a year ahead, issue February, and then mend the clock and choose "The clock is correct". No. 5 still says "Issued on Mar 1, 2028" and "Due by Mar 15, 2028". The question before issuing shows neither date.
- **Is a warning in README.md enough for a tab that's still on the old version?** After one call was saved there, the issued statements had lost their heading, day of issue, due date and line on how to pay. The page said nothing.
- **What should happen when the browser fills up?** Every screen warns, but February could still be issued, and read "These statements never change". After a reload, that issue and the two calls before it were gone, so its numbers would be given out again. The largest book has 3.3 MB of about 5 after 25 months, and nothing can be cleared out.
