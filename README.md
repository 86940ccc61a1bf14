# A Fresh Floor of Reeds

A word game on a floating island. Each week you lay a five-letter word on top, and the bottom layer rots. Columns that spell a word downward rise, the others sag, and the huts slide toward the soggy parts. Your score is the number of weeks that everyone stays dry.

Type or tap a word, see what it would do, and press Enter. Backspace erases, and Escape clears. Green keys lift the column that you're typing over. There's a daily island and there are drifting ones, and the browser keeps each island's game and your best scores.

"Best unaided" counts only the weeks that were laid before an island's first hint, in any try on it. An island is known by its title, and a hint counts even if it has no word to name. If a try begins on an island that has had one, its ending and its copied result add "after hints on an earlier try".

    stet run --watch    # serves the page
    stet test           # runs the tests
    stet prove          # proves the claims

It's written in Stet, whose pages are experimental. The rules are in site/src/rules/, the state is in site/src/session.stet, and the other files there are views.

## The keys and their line

- **With one to four letters typed,** the line above the keys points to green keys only if there are some. If your letters begin an unused word and no key is green, it says "No unused word that starts with FL lifts column 3.", with your letters and the next column. That's no mistake, so it has the usual color.
- **The feather's cheer** shows in the tab that laid the tenth word. It gives way to the usual line as soon as any tab lays an eleventh or starts again.
- **Once a dialog has closed,** the next Enter tries to lay any letters that are in the slots. With none, the focus goes back to the button that opened it. An Enter that closes a dialog lays nothing, even if it's held down, and Enter presses a button that you've reached by Tab.
- **Notices keep clear of the keys.** The warning that a move wasn't saved lies over the title. "Copied." and its like lie over the lake, below the slots, and from the third on they share one place. They stay put in the window, so if you scroll, the page passes under them.

These must always hold:

- In the twelve common windows, which site/src/layout.tests lists, no score or notice puts a key or a button below the lake out of reach, and the lines under the slots stay at least 11 pixels in size.
- The line above the keys is true of the game and the keys that are on the page, whatever another tab has done.

## Hints

- **Hint finishes your word.** With one to four letters typed, it chooses among the unused words that begin with them, as it otherwise does among all, and fills the slots. With none or five, it chooses among all.
- **The most endangered column and the huts come before your letters.** Hint acts as though nothing were typed if finishing yours would break one of the first two rules below, or if none of those words lifts a column. So on 2027-03-01, EXC gets NACHO, since EXCEL would lift column 3 but not column 1. If it has no word to name at all, your letters stay.
- **When no word lifts the most endangered column,** yours is finished for any column that it lifts, even if another word would lift a lower one.
- **Its line** names the same word until you press Hint again or the week ends, whatever you type. It's kept with the game, so it outlasts a reload or a visit to another island, and tabs on one island share it. A save from before Hint could finish a word shows the line that it did. If a tab that's still running that older page saves a move, each line goes back to the word for nothing typed.

These must always hold:

- A hint names an unused word that lifts the most endangered column, if there is one.
- A hint floods a hut only if every unused word would.
- Hint never lays a word, or changes a layer, a buoyancy or a hut.
- A hint that finishes your word counts like any other. It ends the island's unaided run, and a week counts one hint at most.

## Coming back

- **Every island keeps its game.** However you reach one, its latest try goes on where you left it. Each tab stays on its own island, and tabs that are on the same one share its game.
- **Tries.** Once a try has a word, "Start again" begins the next, from the island's opening. A try that's left so before a flood is given up. From the second on, its number follows the title.
- **Feathers.** A daily island earns one when its first try reaches 10 weeks dry, if the tenth word is laid on the island's own date, by your clock. Hints are allowed. The streak is the run of dates with feathers that ends today or, if today has none, yesterday.
- **The almanac** has the streak, the longest streak, and a row for each island where you've laid a word: daily ones first, newest first, and then drifting ones, lowest first. Its field goes to a date from 2027-01-01 to today, or a number from 1 to 99999.
- **A new day.** The page loads on today's island, unless you've laid a word, asked for a hint, started again or chosen an island today. Then it loads on the island where you last did one of those, in any tab. An open page stays put at midnight.
- **A save from before the almanac** opens on its game, which becomes that island's first try, with no feather if it already has ten weeks. It opens there for the rest of the day on which it's first loaded, as if you had chosen that island, and the next day loads today's.
- **A tab that's still running the page from before the almanac** plays on in the old save, so that it can't wipe out the almanac. That save is no longer read once the almanac has begun, and those moves aren't carried over.
- **A kept game that isn't legal** is set aside alone, and its hints still count against its island. It keeps its number among the tries. If it's the latest, that try begins afresh. If it's the first of several, its row says "set aside" and its feather goes, and no later try takes its place.

These must always hold:

- Going to another island, or playing there, never loses or changes a word, hint or result of this one.
- Once an island's first try has ended, nothing that you play changes its weeks, its hints or whether it earned a feather.
- Both streaks agree with the feathers in the almanac.

## The rules

### Proved

These are proved of the rules. That the page shows and saves their answers, and copies the right result, is only tested.

Playing:

- Laying a word removes exactly the oldest layer, and the three layers are always the newest three words.
- A used word never returns. A word is accepted just when it's listed, it's unused, and no hut has flooded. A refusal gives a true reason, and changes nothing.
- An island starts with every column at 6, and huts on the first, third and fifth.
- A column's buoyancy changes only by its own three letters: up 3 if they count as a word, to at most 8, and otherwise down 1, to at least 0. So only a column at 1 or 0 that makes no word can be under water next week.
- The huts go in turn from the left. Each takes the soggiest of its own column and the free ones beside it. In a tie it stays if it can, and otherwise goes left. Huts never share a column.
- Each word laid scores a week, except one that leaves a hut on a column at 0.

Help:

- A word lifts a column if it makes that column read as a word. A column is critical if it's at 1 or 0, with a hut on it or beside it. A word keeps everyone dry if it lifts every critical column, and otherwise floods a hut.
- The most endangered column is the lowest critical one, or else the lowest of all. In a tie, it's one with a hut, and then the leftmost.
- Whatever is typed, the hint is an unused word that lifts the column that it names. That's the most endangered one if any unused word would lift it, and there's no hint only if no column can be lifted.
- Whatever is typed, a hint floods a hut only if every unused word would.
- The hint finishes one to four typed letters whenever an unused word that begins with them lifts a column and keeps those two rules. It's then chosen among the words that begin so, in the same way as among all. Otherwise it's the hint for nothing typed.
- The hint's column is in as much danger as any that could be lifted by the words that it was chosen among.
- The count under a blank slot is of the three-letter words that some unused word would make in that column, whatever is typed in the other slots. So it's 0 just when no unused word can lift the column.
- A key fades just when it leads to no unused word. Any other key is green just when it lifts the column that's being typed over.

Saving and scores:

- An island's latest try is resumed just when it's legal: it has three or more words, all listed, none twice, and none after a flood. Its island is the one that those words make.
- The logbook has a row for each word that the player laid, with the island as that word left it. Its last row is the present island, and its dry rows are the score.
- Laying a word raises "Best" to the game's score, if that's higher. It does the same for "Best unaided" just when the island has had no hint, in this game or an earlier one. A hint, another island or starting again changes neither.
- No move forgets that an island has had a hint, even if that game is set aside as illegal. A try counts as "after hints on an earlier try" just when the island's first hint came before it began.
- A word or a hint keeps all of the game's earlier words and hints.
- A hint adds no word to the game, and so changes no layer, buoyancy or hut.
- A week's first hint is counted, whatever is typed and even with no word to name, and its later ones aren't. The game keeps the letters that were typed at the latest press.
- If another tab has just changed the game's words, so that they aren't the ones you saw, then your word, hint or starting again does nothing. Such a press of Hint isn't counted.
- An old save's game becomes its island's first try, with no feather. Its best scores and remembered hints stay.

Islands, feathers and the almanac:

- Choosing an island changes no game. A word, a hint or starting again changes nothing of any other island.
- Starting again works just when the try has a word. That try is kept, and no later move changes it.
- Once a first try has been given up, or has flooded in a legal game, no move changes its words, its hints or its feather.
- A feather is earned just when the tenth word of a first try leaves everyone dry, and is laid on the island's own date. It's lost only if its game isn't legal.
- The countdown to a feather is ten less the weeks dry. There's one just while a first try on today's island is afloat and short of ten.
- A word, a hint, starting again and choosing an island each note the island and the day. The island to load is the noted one if that day is today, and otherwise today's.
- An island has a row just when a word was laid in one of its legal games. The row has the first try's weeks and hints, and whether it's afloat, flooded or given up. It also has the number of tries, and the most weeks in any legal one.
- A feather in a row was earned on that island, and has that island's date. That every earned feather reaches its row, and so counts toward a streak, is only tested.
- The streak is exactly the run of days with a feather in the almanac that ends today, or else yesterday. The longest streak is exactly the longest such run.
- The field never accepts a date before 2027-01-01 or after today, or a number outside 1 to 99999.

Openings:

- Every opening is three different listed words, and so is a legal game.
- No daily puzzle comes again for over eleven years, a day for each word in the list. Two days still differ once their bottom layers have rotted.
- Both rules are about making an opening. That going to an island, or starting again, gives you that island's own opening is only tested.

### Where the proofs stop

- They're about the functions in site/src/rules/, for any word list. They don't say that nothing panics, or that the search for an opening ends.
- It's proved that the page gives the whole built-in list to openings, each move, the almanac, the keys, the counts and the hint. That relies on Stet's experimental model of a page. Nothing else is proved of session.stet or the views.
- They start from a save that has been read, and reading it is only tested. One that can't be read, as after an edit by hand, is set aside without a warning, along with its islands, best scores and hints. The page then falls back on any save from before the almanac. A single game that's too damaged to read can take its hints with it.
- They take today's date as it's given.
- They take for granted which three letters count as a word, and that the alphabet has each letter once. The rule about daily puzzles needs a word list with no repeats.
- A browser has no lock on its storage, so of two tabs that save within a few milliseconds, one may still lose its move. A browser that's killed can lose its last minute of moves, and one that can't save forgets moves and hints at a reload. Its 5 MB of storage hold about 12,000 tries of 30 weeks.

### Checked at run time

- At least three columns of an opening have a letter that would lift them. Each opening is checked, and drawn again until that's so.
- The page panics, in place of drawing an island, if the game that it's given isn't legal.

### Only tested

- The three letters that count as a word are exactly those on the short list, and neither list has repeats. Every case is tried.
- The search for an opening ends. It's tried once with each word in the middle.
- What the page shows and does. site/src/model.tests plays 36 games from two tabs, and compares the island, keys and their line, counts, arrows, forecast, hint (with up to five letters typed), logbook, scores and copied result with a plain version that shares no code with the rules.
- It has a tab earn the feather and then wait, with letters typed, while another makes every pair of six moves, and compares the waiting tab's line and keys.
- It also plays four days from two tabs, four times over, and compares the island, try, scores, feather and almanac with a plain version.
- A title leads back to its date or number, so that a row opens the right island and shows its feather. The field accepts every number, and every date up to 2040, and gives a true reason when it refuses. The rows come in order, one to an island.
- The page gives the built-in list to resuming and refusals too.
- Today's island goes by the player's own date, and is the same for everyone on that date. An open page notices midnight, though after a device has slept that can take a minute, or until the next move.
- The ending and the copied result mention an earlier try just when the island is marked so.
- A save is read back whole, one from before islands were remembered still opens, an old save's damaged game gives way to today's island, a kept game that can't be read is set aside alone, and play goes on if the browser can't save.
- Enter lays a typed or clicked word, whichever buttons came before and however a dialog has been opened and left since, and holding it down lays no more than one press would. The keyboard's buttons don't scroll the page.
- In twelve common windows, from 360 by 650 to 1920 by 950, with touch or a mouse and with scores of one to four digits, the scores, the keys, Hint, Clear, "Lay the reeds" and the ending's buttons are wholly in view without scrolling. The lines under the slots are at least 11 pixels in size and clear of each other. That's in Chromium, with its emulation of touch. A shorter window, such as a phone's held sideways, scrolls.
- In those windows, with the page at its top, the warning and up to three toasts are wholly in view. They cover none of the page's slots, keys, buttons or scores, nor the line or each other, and the warning covers no dialog's buttons. More than three toasts, which come only if the browser won't copy, were tried by hand.
- With 1,000 islands of 30 weeks, at 375 by 667, the almanac's field and its way out stay in view, and nothing overflows sideways. The speed at that size was only measured by hand, in Chromium: the page loads and the almanac opens in under 0.1 s each, and a word is laid or a hint given in under 0.05 s.
- Hint is given the typed letters, and fills the slots without laying the word, or leaves them if it has none. Its line follows the kept letters, and so outlasts typing, a reload and another island.
- Among the words that the rules allow it, the hint prefers one that leaves the island in better shape. That has one example.

## Limits

- With forced colors, as in Windows' contrast themes, green, plain and faded keys are all drawn alike.
- A screen reader is given the columns and the huts, but not the slots, their counts or the most endangered column.
- Once you dismiss the warning that a move wasn't saved, it doesn't return for later moves.

## The word lists

The lists were written for this game, and have 4,296 five-letter words and 623 three-letter ones. They're fixed, so a real word that's missing stays missing, and a test fails if either changes. That's because the openings are drawn from the lists, and a save holds only its words: a change would alter every daily island, and could rescore or discard a saved game.

## Stet's parts

The page uses the starter's look, icons, dialog and toasts, and data_table for the almanac. It leaves out shortcuts, since its keys spell a word and aren't commands; combobox, since a list of words would give the puzzle away; tooltips, which would cover neighboring keys; data_table for the logbook, which is a picture of the layers, with nothing to sort; and a toast for the feather, which would cover a phone's island while play goes on.
