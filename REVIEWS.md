# Reviews

## January 9, 2027, at 7ecf334

I read the rules and the screens, and drove the built page in Chromium with a set clock. I tried odd text and numbers in our details, editing them after issuing, and credits and prices that reach back over two issued months. I also tried "Set its price", a call at a cutoff's very minute, an overruled pause, changing an earlier pattern, and a switch on a closed or paused day. The rest was the CSV, the print preview, two tabs, a full browser, a fast clock, a save from the previous version, backups that were older, cut short or edited, and test/large.py. I didn't try another browser, or real paper.

Each case begins with the sample on Monday, March 1, 2027, at 9:00 AM.

### Bugs

**1. The Print button leaves every statement out of a month's printout, on every other press.**

- *Input:* Open Statements, which shows February, and press the page's **Print** button. It's the same once February is issued.
- *Right answer:* 16 pages, with the sheet of totals and then all six statements. README.md says that "each café then starts a new page", and the ticket's first case has six headed statements in the printout.
- *What it did:* Chromium's print preview had 1 page, with just the totals and no warning. After Cancel, a second press gave 16 pages, and a third had no statements again.
- *One café's long statement is cut short too.* Save any call, so that the sample is kept. On Sep 1, issue February to August, and price Country sourdough, Croissant and Cinnamon bun at $2.00 from Feb 1. Open Café Alma's September statement, and press **Print**. The page had 1,000 of its 1,266 corrections while the preview was open, and all of them on the second press.
- *To see it:* Use a Chromium that has its print preview. With no display, start it with `--ozone-platform=headless` in place of `--headless`. `Page.printToPDF`, which test/large.py uses, gives all 16 pages.

**2. A planned pattern is lost without the tick or a warning, once an earlier one has had the same numbers.**

- *Input:* Edit Station Kiosk's pattern three times, changing only Croissant on Monday. Save 40 starting on Apr 5. Save 40 starting on Mar 15, where the form says that a change is planned for Apr 5. Then take that back, by saving 20 starting on Mar 15.
- *Right answer:* 40 croissants on Monday, Apr 5. README.md says that "a new weekly pattern holds until the next one that's already planned, unless you tick the box to replace that too". With 39 in the second step, it does give 40.
- *What it did:* The kiosk gets 20 on Apr 5, and the café's screen has no plan left. The third form named no plan and offered no tick, and said only "In time".

### For the owner to decide

README.md names each of these gaps, or one like it, but they could hurt.

- **Should reopening a day bring back a replacement's own standing order?** Close Apr 5, take the kiosk's call for 5 croissants that day, discontinue Croissant from Apr 1 for Cinnamon bun, and remove the holiday. The form says that the day goes back to the weekly patterns, but the kiosk gets 5 buns, without its own 12. Reopening before the discontinuation gives both. Resuming a pause loses the 12 too, which README.md states as a rule.
- **Should a fast clock's date stay on a statement for good?** With the clock a year ahead, issue February, and then mend the clock and choose "The clock is correct". No. 5 still says "Issued on Mar 1, 2028" and "Due by Mar 15, 2028". The question before issuing shows neither date.
- **Is a warning in README.md enough for a tab that's still on the old version?** After one call was saved there, the issued statements had lost their heading, day of issue, due date and line on how to pay. The page said nothing.
- **What should happen when the browser fills up?** Every screen warns, but February could still be issued, and read "These statements never change". After a reload, that issue and the two calls before it were gone, so its numbers would be given out again. The largest book has 3.3 MB of about 5 after 25 months, and nothing can be cleared out.

## January 9, 2027, a second look, at f274f0f

The code is as it was above, so those two bugs still stand. I read the rules and the screens, and drove the built page in Chromium where that review hadn't. I tried a pattern beside a plan that's about to begin, late changes that hide one another, and a cancellation under a fast clock. I also tried dates typed key by key, half-typed and impossible dates, double clicks, broken characters, wild addresses, changes of the clocks, four time zones, six languages, and a phone's width. The rest was the day's, the week's and a statement's PDF, a killed browser, a damaged book at full size, and a chain of 13 replacements in the largest book. I didn't try another browser.

Unless it says otherwise, each case begins with the sample on Monday, March 1, 2027, at 9:00 AM.

### Bugs

**1. A pattern that starts on a started day overwrites a plan that begins on the first open day, with no tick or warning.**

- *Input:* Edit Station Kiosk's pattern, and save 40 for Croissant on Tuesday, starting on Thu, Mar 4. At 3:00 PM, edit it again, leave the start at Tue, Mar 2, and type 25 for Tuesday. Overrule the cutoff.
- *Right answer:* 25 croissants on Mar 2, and 40 from Mar 9 on. README.md says that "a new weekly pattern holds until the next one that's already planned, unless you tick the box to replace that too". At 2:58 PM, the same steps name the plan, offer the tick, and give 25 and then 40.
- *What it did:* The kiosk gets 25 on Mar 9 and still on Jun 8. The form named no plan and offered no tick to replace one. Its box for Tuesday began at 40, though Mar 2 had 20. "Save what's in time" loses the plan too. This differs from the bug above, since no two patterns have the same numbers.

**2. A form says "In time" of a change that's then dropped as too late, so a paused café gets bread and is billed for it.**

- *Input:* Save any call, so that the sample is kept. On Wed, Mar 10, at 5:00 PM, pause Station Kiosk for Mar 11 alone, when the bakery is closed for the oven's repair. Then remove that holiday, and overrule the cutoff.
- *Right answer:* The kiosk gets nothing on Mar 11, since its pause was accepted as in time. Or else the pause's form says that it's too late, and offers the tick. README.md says that "a form lists what's too late", and that a pause which is in time stops the café's deliveries.
- *What it did:* The pause's form said "In time", with no tick, and the café's screen still says "Paused on Thu, Mar 11". But its slip has 20 croissants and 12 buns, tagged "Asked for 0 too late", and its statement charges $50.00 for them. The holiday's form listed the kiosk among the other cafés, with no word of its pause.
- *A pattern is dropped likewise.* On Mar 1 at 4:00 PM, give Harbor Coffee, which is paused, 30 croissants on Wednesday, starting on Mar 3. That's "In time". Then resume it from Mar 3, and overrule. It gets 12, and the explanation says that the pattern "came after the cutoff, so it wasn't applied". The logbook doesn't mark that entry as having missed one.

**3. Once a large book can't be read, no backup can be restored, and even an empty book can't be saved.**

- *Input:* Take the 3.3 MB book that test/large.py ends with, and keep a good copy. Cut the last ten characters off the text in localStorage, and reload. I did that by hand, and found no way to damage it from the page. Restore the good copy in the logbook, as the page's warning says to.
- *Right answer:* The book is back, and is saved, since it fitted before. README.md says that the logbook offers the unreadable text "and goes on doing so after the next save".
- *What it did:* It said "Restored.", under "This browser couldn't save the book". After a reload it was the sample again. **Start an empty book** failed in the same way, even after the unreadable text had been downloaded. The page has no way to discard that text.

### For the owner to decide

- **Should a café pay for a cancellation that only a fast clock made late?** README.md says that an overruled cutoff "keeps its marks", but it keeps the charge too. With the clock at Mar 2, 4:00 PM, take the kiosk's call for 0 croissants on Mar 4, and overrule. Mend the clock to Mar 1, and choose "The clock is correct". The batch is open for almost another day, but entering 0 again is refused with "Nothing has been changed yet", and March's statement charges $29.00 as canceled late.
- **Should a double click on "Undo the last entry" erase two?** After three calls, it left one. The page said only "Undone.", twice, without naming either call, and there's no way to bring one back.
