# Reviews

## 2027-01-09, of 06784c8

One small bug, in a message. None was found in the rules, the hints, the scores or the saving of ordinary play.

### What was tried

All of it was on the built page, in Chromium.

- 659 words and 1,318 hints, with none to five letters typed, on 30 drifting islands, with reloads between. The layers, buoyancies, floods, slots and hint's line all agreed with a separate model, which follows README.md where that departs from the ticket.
- Most of the ticket's cases, keys pressed inside each dialog, double clicks in five sizes of window, and 22 entries in the almanac's field, odd or at its edges.
- Two tabs, on one island and on two; the Back button; a tenth word just before and just after midnight, in two far time zones; and saves and open tabs from two older versions.
- Full storage, a save cut short, and damaged games.
- A game of 1,847 weeks, and ten years of daily islands with three tries each (3.8 MB). Loading, a word, a hint and the almanac each took under half a second, and the streak was right.

### Bug

**1. The feather's cheer stays on after another tab has begun a new try.** Nothing saved is harmed.

- Input: on 2027-03-01, with nothing saved, open two tabs. In the first, lay MOCHA, EGRET, GEODE, APRON, REIGN, RISER, ELOPE, RECAP, AGATE and TAMER. In the second, choose New island and then Start again. Look at the first.
- Right answer: "Lay a five-letter word. …". The tabs share one game, and that's now try 2, which has no dry weeks and can't earn a feather.
- What it did: under "try 2" and Weeks dry 0, it says "Ten weeks dry! You've earned a feather. How much further can you go?" It still does at Weeks dry 5, after the second tab has laid FIZZY, JAZZY, DIZZY, FUZZY and PIZZA.

### For the owner to decide

README.md names the first five, so they aren't counted as bugs. Each was tried, and could hurt a player.

1. **Hint still wipes your letters much of the time,** which is what the ticket set out to stop. This is README.md's open question. On 2027-03-01, EXC gets NACHO and not EXCEL, and by the model 22 of the 26 first letters are wiped there. In the play above, a word with the typed letters would have lifted a column 846 times, and was passed over in 370: 368 for the most endangered column, and 2 to save a hut. The line doesn't say why the letters went.
2. **A tab from before the almanac loses its moves, with no warning.** Lay MOCHA in it, open the present page in another tab, and lay EGRET and GEODE in the old one. It shows 3 weeks and Best 3, and after a reload 1 week and Best 1.
3. **A save that can't be read looks like a first visit.** With its last nine characters cut off, the islands, best scores and feather were gone, and nothing said so. The text is kept under "almanac.unread", but the page offers no way back to it. Full storage loses moves too, at a reload, but there the page does warn.
4. **A tab from before Hint could finish a word changes another island's line.** On 2027-03-01, type FL and press Hint. Lay a word on island 42 in the old tab. The line now names NACHO, while the slots hold FLORA.
5. **Two tabs that save at the same instant lose a word,** even on different islands. It happened 10 times in 10 when a script timed the clicks, which a person could hardly do.
6. **A second press of Hint replaces the finished word,** as the ticket asks. So a double click on Hint with FL typed leaves NACHO, and FLORA is gone before it can be read.
7. **Enter reopens a dialog in place of laying a word that was typed before it.** Type MOCHA, click How to play and then Back to the lake, and press Enter. The help opens again, since its button has the focus.
8. **A badly damaged game forgets its hint,** though README.md says that a game's hints still count once it's set aside. With the number 7 in place of a word, the next word raised Best unaided. With "QQQQQ" or "x" it rightly didn't. Only an edit by hand could do this.

## 2027-01-09, of 5225d27

A second look at the same code, where the review above didn't go. One small bug, in a phone's layout. None was found in the rules, the scores or the saving. The bug and the eight points above weren't tried again.

### What was tried

On the built page, in Chromium, with its emulation standing in for phones, languages and zones:

- Play by touch, with double letters and quick erasing. README.md's twelve windows with scores of one to four digits, the phones and tablets with touch too. Double clicks on buttons that vanish.
- The focus after a flood, a dialog and a disabled button; keys that aren't A to Z; high contrast; and what a screen reader is given.
- Eight languages, with Thai, Persian, Hebrew and Japanese calendars; clocks that change at midnight; a leap day; and a change of zone, east and west, with the page open.
- A killed browser, storage that's blocked or is cleared by another tab, a frozen tab, and the copied result on the real clipboard.
- An almanac of 400 islands, scrolled to its end on a laptop and a phone, and walked by Tab. Every row came, in order.

And by calling the rules:

- All 99,999 drifting islands and every daily one through 2038 open, with three different words. A separate solver found ten dry weeks on each of those 4,383 days, so each feather can be earned.
- Only APRIL and TEXAS, of 420 everyday words, are missing from the list.

### Bug

**1. Once Best reaches 100, some phones lose Hint, Clear and "Lay the reeds" below the window.** Scrolling reaches them, and nothing saved is harmed.

- Input: on 2027-03-01, with nothing saved, use a touch screen of 360 by 740. Tap Hint and then "Lay the reeds", 100 times.
- Right answer: the three buttons stay in view. README.md says that they are in twelve common windows, and this is one of them.
- What it did: at the 100th word the masthead's buttons wrapped onto a line of their own, and the keyboard dropped by 50 pixels. The three buttons then began 738 pixels down, so 2 of their 43 were in view. It was the same on a new island after a reload, since Best never falls.
- At 390 by 664 with touch, 4 pixels are left in view, and at 360 by 740 with a mouse, 17. With a saved Best of 1,000, it happens at 360 by 650 too, and at 390 by 664 with a mouse. At 360 by 650 with touch, the bottom 3 pixels are cut off from the first visit.

### For the owner to decide

1. **A killed browser takes back a feather that it had announced,** with no warning. README.md names this gap. With the words laid two seconds apart, a kill up to 10 seconds after the tenth left 4 weeks and no feather. A kill after 70 seconds, or an ordinary quit, lost nothing. The try can be finished again, but for a feather only on the same day.
2. **High contrast makes all the keys look alike.** With forced colors, as in Windows' contrast themes, green, plain and faded keys are drawn the same, while the line still says "Green keys make a word in column 2." Only a key's tooltip tells them apart.
3. **A screen reader isn't given the slots.** The picture's label has the columns and the huts, but not the letters typed so far, the counts under the slots or the most endangered column.
4. **Hints alone earn every feather, and a Best of over 1,000.** Laying each hint as it came lasted more than 100 weeks on every daily island of 2027, and about 1,300 on a typical one. Hints are allowed, but a streak of them looks like any other, and one such game puts Best out of reach.
5. **On a phone, notices cover the buttons.** At 375 by 667, the warning that a move couldn't be saved hides the bottom row of letters and all three buttons until it's dismissed. It didn't come back for the unsaved words that followed. The notice after "Copy result" hides "Build another island" while it shows.
