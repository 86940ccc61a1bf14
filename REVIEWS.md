# Reviews

## 2027-01-09, of 06784c8

One small bug, in a message. None was found in the rules, the hints, the scores or the saving of ordinary play.

### What was tried

All of it was on the built page, in Chromium.

- 659 words and 1,318 hints, with none to five letters typed, on 30 drifting islands, with reloads between. The layers, buoyancies, floods, slots and hint's line all agreed with a separate model, which follows README.md where that departs from the ticket.
- Most of the ticket's cases, keys pressed inside each dialog, double clicks in five sizes of window, and 22 entries in the almanac's field, odd or at its edges.
- Two tabs, on one island and on two; the Back button; a tenth word just before and just after midnight, in two far time zones; and saves and open tabs from two older versions.
- Full storage, a save cut short, and damaged games.
- A game of 1,847 weeks, and ten years of daily islands with three tries each (3.8 MB). Loading, a word, a hint and the almanac each took under half a second, and the streak was right.

### Bug

**1. The feather's cheer stays on after another tab has begun a new try.** Nothing saved is harmed.

- Input: on 2027-03-01, with nothing saved, open two tabs. In the first, lay MOCHA, EGRET, GEODE, APRON, REIGN, RISER, ELOPE, RECAP, AGATE and TAMER. In the second, choose New island and then Start again. Look at the first.
- Right answer: "Lay a five-letter word. …". The tabs share one game, and that's now try 2, which has no dry weeks and can't earn a feather.
- What it did: under "try 2" and Weeks dry 0, it says "Ten weeks dry! You've earned a feather. How much further can you go?" It still does at Weeks dry 5, after the second tab has laid FIZZY, JAZZY, DIZZY, FUZZY and PIZZA.

### For the owner to decide

README.md names the first five, so they aren't counted as bugs. Each was tried, and could hurt a player.

1. **Hint still wipes your letters much of the time,** which is what the ticket set out to stop. This is README.md's open question. On 2027-03-01, EXC gets NACHO and not EXCEL, and by the model 22 of the 26 first letters are wiped there. In the play above, a word with the typed letters would have lifted a column 846 times, and was passed over in 370: 368 for the most endangered column, and 2 to save a hut. The line doesn't say why the letters went.
2. **A tab from before the almanac loses its moves, with no warning.** Lay MOCHA in it, open the present page in another tab, and lay EGRET and GEODE in the old one. It shows 3 weeks and Best 3, and after a reload 1 week and Best 1.
3. **A save that can't be read looks like a first visit.** With its last nine characters cut off, the islands, best scores and feather were gone, and nothing said so. The text is kept under "almanac.unread", but the page offers no way back to it. Full storage loses moves too, at a reload, but there the page does warn.
4. **A tab from before Hint could finish a word changes another island's line.** On 2027-03-01, type FL and press Hint. Lay a word on island 42 in the old tab. The line now names NACHO, while the slots hold FLORA.
5. **Two tabs that save at the same instant lose a word,** even on different islands. It happened 10 times in 10 when a script timed the clicks, which a person could hardly do.
6. **A second press of Hint replaces the finished word,** as the ticket asks. So a double click on Hint with FL typed leaves NACHO, and FLORA is gone before it can be read.
7. **Enter reopens a dialog in place of laying a word that was typed before it.** Type MOCHA, click How to play and then Back to the lake, and press Enter. The help opens again, since its button has the focus.
8. **A badly damaged game forgets its hint,** though README.md says that a game's hints still count once it's set aside. With the number 7 in place of a word, the next word raised Best unaided. With "QQQQQ" or "x" it rightly didn't. Only an edit by hand could do this.
