# A Fresh Floor of Reeds

This is a word game for the browser, in which you keep a floating island of reeds above water. Each week you lay a five-letter word on top, and the bottom layer rots. Columns that spell a word downward rise, the others sag, and the huts slide toward the soggy parts. Your score is the number of weeks that everyone stays dry.

## Start it

The page is written in Stet, whose pages are experimental. Run the first command, and open the address that it prints.

    stet run --watch    # serves the page
    stet test           # runs the tests
    stet prove          # proves the claims

## Play a week

Type or tap a word into the five slots. The line above the keys says what it would do, and Enter lays it. Backspace erases a letter, and Escape clears them all. A word *lifts* a column if it makes that column read as a word. If you're stuck, press Hint.

This example works on any date, as long as you haven't played on island 42 yet.

1. Open the almanac, click its field, type 42 and press Enter. The island's layers are HEXES, BLIND and EASEL, from the bottom up.
2. Type HIPPO. The line says "HIPPO makes PSI, PEN, OLD. Everyone stays dry."
3. Press Enter. HEXES rots, the gauges read 5, 5, 8, 8 and 8, and Weeks dry is 1.

There's a daily island for each date, and there are numbered drifting ones. Each game on an island is a *try*. A good first try on today's island earns a *feather*, and the *almanac* lists your islands and your streak of feathers.

## The rules

A rule that's *proved* holds for every input to the functions in site/src/rules/. That the page shows and saves their answers is only tested.

### Rules that must always hold

These are proved:

- Laying a word removes exactly the oldest of the three layers, and a used word never returns.
- A column's buoyancy changes only by its own three letters. It gains 3 if they're a word, up to 8, and otherwise loses 1, down to 0.
- Whatever is typed, a hint names an unused word that lifts the most endangered column, if there is one.
- A hint floods a hut only if every unused word would.
- Hint never lays a word, or changes a layer, a buoyancy or a hut.
- Every hint ends its island's unaided run for good, even if it finishes your word or has no word to name. A week counts one hint at most.
- Going to another island, or playing there, never loses or changes a word, hint or result of this one.
- Once an island's first try has been given up, or has flooded in a legal game, no move changes its weeks, its hints or its feather.
- Both streaks agree with the feathers in the almanac. The streak is the run of dates with feathers that ends today, or else yesterday, and the longest streak is the longest run of all.

These are only tested:

- The line above the keys is true of the game and the keys on the page, whatever another tab has done.
- In twelve common windows, from 360 by 650 to 1920 by 950, the scores, the keys and the buttons are in view without scrolling, and no notice covers them. The lines under the slots are at least 11 pixels in size, and clear of each other. That's in Chromium, with a mouse or emulated touch, and scores of up to four digits.

### A week

These are proved:

- An island starts with every column at 6, and huts on the first, third and fifth.
- A word is accepted just when it's listed, it's unused, and no hut has flooded. A refusal gives a true reason, and changes nothing.
- The huts move in turn from the left, and never share a column. Each takes the soggiest of its own column and the free ones beside it. In a tie it stays if it can, and otherwise goes left.
- Each word scores a week, unless it leaves a hut on a column at 0. That's a flood, and ends the try.
- A word raises "Best" to the try's score, if that's higher. It raises "Best unaided" too, just when the island has had no hint in any try. No other move changes either.
- A word or a hint keeps the game's earlier words and hints. The logbook has a row for each word that you laid, with the island as that word left it.

### The keys and their line

These are proved:

- A key fades just when it leads to no unused word. Any other is green just when it lifts the column that you're typing over.
- The count under a blank slot is of the three-letter words that some unused word would make there, whatever is in the other slots.

These are only tested:

- With one to four letters typed, the line points to green keys only if there are some. Otherwise it says, in its usual color, that no unused word that starts so lifts the next column. If none starts so at all, it warns you.
- The feather's cheer shows in the tab that laid the tenth word. Clearing, a hint or choosing an island ends it, and so does a word or a new try in any tab.
- Enter presses a button that you've reached by Tab, and otherwise lays the word. Holding it down lays no more than one press would.
- An Enter that closes a dialog lays nothing. The next goes to any letters in the slots, and with none, to the button that opened the dialog.
- The keyboard's buttons don't scroll the page.

### Hints

These are proved:

- A column is *critical* if it's at 1 or 0, with a hut on it or beside it. A word keeps everyone dry just when it lifts every critical column.
- The *most endangered* column is the lowest critical one, or else the lowest of all. In a tie, it's one with a hut, and then the leftmost.
- With one to four letters typed, Hint chooses among the unused words that begin with them. It chooses among all if none of those lifts a column, or if the most endangered column or a hut needs another word, as the rules above say. It does so with no letters or five too.
- The hint lifts the column that it names, which is in as much danger as any that those words could lift. There's no hint only if no column can be lifted.
- A try is marked "after hints on an earlier try" just when the island's first hint came before it began.

These are only tested:

- Hint fills the slots with its word, or leaves your letters if it has none. Among the words that it may choose, it prefers one that leaves the island in better shape, which has one example.
- Its line names the same word until you press Hint again or the week ends. The line outlasts typing, a reload and a visit to another island, and tabs share it.
- The ending and the copied result give the try's weeks, its hints and that mark.

### Islands, tries and feathers

These are proved:

- Every opening is three different listed words. No daily puzzle comes again for over eleven years, even once its bottom layer has rotted.
- An island's latest try goes on where you left it, just when it's *legal*. That means three or more listed words, with none twice and none after a flood.
- "Start again" works just when the try has a word. That try is kept, and no later move changes it.
- A feather is earned just when the tenth word of a first try leaves everyone dry, and is laid on the island's own date. Hints are allowed. While one can be earned, its countdown is ten less the weeks dry.
- The page loads on today's island, unless you've laid a word, asked for a hint, started again or chosen an island today. Then it loads where you last did so.
- If another tab has just changed the game's words, your word, hint or starting again does nothing.
- An island has a row in the almanac just when a word was laid in one of its legal games. The row has the first try's weeks and hints, and whether it's afloat, flooded or given up by starting again. It also has the number of tries, and the most weeks in any legal one. A feather there was earned on that island.
- The almanac's field accepts no date before 2027-01-01 or after today, and no number outside 1 to 99999.

These are only tested:

- Going to an island, or starting again, gives that island's own opening, which is the same for everyone. From the second try on, the try's number follows the title.
- Today goes by your own clock. An open page notices midnight, and stays on its island. After a device has slept, that can take a minute, or until the next move. The test of this has a late timer in place of a real sleep.
- Each tab stays on its own island, and tabs on the same one share its game.
- The almanac lists daily islands first, newest first, and then drifting ones, lowest first. Each row opens its island, and shows any feather that was earned there.
- The field accepts every number in range and every date that has come, tried up to 2040. It gives a true reason when it refuses.
- The search for an opening ends, which is tried once with each word in the middle.

Two rules are checked on every call. An opening is drawn again until at least three of its columns can be lifted by some letter, and the page panics rather than draw a game that isn't legal.

### Old and damaged saves

These are proved:

- The game in a save from before the almanac becomes its island's first try, with no feather. Its best scores and hints stay.
- The hints of a game that isn't legal still count against its island. A feather is lost only if the game that earned it isn't legal.

These are only tested:

- A save is read back whole, and play goes on if the browser can't save.
- A save from before the almanac opens on its game for the rest of that day, or on today's island if the game is damaged. It can still earn its feather if it has under ten weeks.
- A tab that's still running the page from before the almanac can't wipe it out, but its moves aren't carried over once the almanac has begun.
- A save from before Hint could finish a word shows the hint for nothing typed.
- A game that's illegal or can't be read is set aside alone, and keeps its number among the tries. If it's the latest, that try begins afresh. If it's the first, its feather goes, and if there are later tries, its row says "set aside".
- If the whole save can't be read, it's set aside with no warning, and the page falls back on any save from before the almanac.

## Limits

- With forced colors, as in Windows' contrast themes, green, plain and faded keys are all drawn alike.
- A screen reader is given the columns and the huts, but not the slots, their counts or the most endangered column.
- Once you dismiss the warning that a move wasn't saved, it doesn't return for later moves. A reload forgets those moves.
- That warning lies over the title, and toasts such as "Copied." lie over the lake, below the slots. With the page at its top, they're tested to clear each other, the slots, the line and, for the warning, a dialog's buttons. They stay put if you scroll. From the third on, toasts share one place, and more than three were only tried by hand.
- A short window, such as a phone's held sideways, has to be scrolled. So may one that's 577 to 656 pixels wide.
- If two tabs save within a few milliseconds, one may lose its move. A browser that's killed can lose its last minute of moves.
- If a tab from before Hint could finish a word saves a move, every hint's line goes back to the word for nothing typed.
- A game that's too damaged to read can take its hints with it.
- A browser's 5 MB hold about 12,000 tries of 30 weeks. With 1,000 such islands the almanac is tested to fit a phone, and by hand, loading, the almanac, a word and a hint each took under 0.1 s.
- The lists have 4,296 five-letter words and 623 three-letter ones, and a missing word stays missing. A change would alter every daily island and could rescore a saved game, so a test fails if either list changes.

### Where the proofs stop

The proofs hold for any word list. It's also proved, in Stet's experimental model of a page, that the whole built-in list goes to openings, moves, the almanac, the keys, the counts and the hint. For resuming and refusals that's only tested, and nothing else is proved of the page.

They start from a save that has been read, take today's date as given, and don't say that nothing panics. They take for granted which three letters are a word, that the alphabet has each letter once, and for daily puzzles, that the list has no repeats. The lists are tested for that, case by case.

## The code and its tests

The rules are in site/src/rules/, with their tests beside them. The page's state is in site/src/session.stet, and the other .stet files in site/src/ draw it or handle its keys. The page's tests are beside those, and share helpers.tests.

| Subject | Tests |
|-|-|
| A week | app.tests, scene.tests, logbook.tests |
| The keys and their line | keys.tests, line.tests, input.tests |
| Hints | hints.tests, unaided.tests |
| Islands, tries and feathers | islands.tests, tries.tests, feather.tests, almanac.tests, days.tests, tabs.tests |
| Old and damaged saves | old_saves.tests, damage.tests, full_storage.tests |
| Windows and notices | layout.tests |

model.tests plays generated games from two tabs, and compares the page with a plain version of the game. That version and the spec functions check the code, so keep them apart from it.

The page uses Stet's look, icons, dialog and toasts, and data_table for the almanac. It leaves out shortcuts, since its keys spell a word, and combobox, since a list of words would give the puzzle away. Tooltips would cover neighboring keys, and a toast for the feather would cover a phone's island. The logbook isn't a data_table, since it's a picture with nothing to sort.
