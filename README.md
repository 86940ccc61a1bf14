# A Fresh Floor of Reeds

A word game on a floating island. Each week you lay a five-letter word on top, and the bottom layer rots. Columns that spell a word downward rise, the others sag, and the huts slide toward the soggy parts. Your score is the number of weeks that everyone stays dry.

Type or tap a word, see what it would do, and press Enter. Backspace erases, and Escape clears. Green keys lift the column that you're typing over. There's a daily island and there are random ones, and the browser keeps your game and best scores. "Best unaided" counts the weeks before a game's first hint.

    stet run --watch    # serves the page
    stet test           # runs the tests
    stet prove          # proves the claims

It's written in Stet, whose pages are experimental. The rules are in site/src/rules/, the state is in site/src/session.stet, and the other files there are views.

## The rules

These are proved:

- Laying a word removes exactly the oldest layer, and the three layers are always the newest three words.
- A used word never returns. A word is accepted just when it's on the list given, it's unused, and no hut has flooded. A refusal changes nothing.
- A column's buoyancy changes only by its own three letters: up 3 if they count as a word, to at most 8, and otherwise down 1, to at least 0.
- A hut moves at most one column a week, only to a soggier one, and never shares a column.
- Each word laid scores a week, except one that leaves a hut on a column at 0.
- If any unused word of the list given would lift the most endangered column, the hint names one. It floods a hut only if every such word would. The most endangered column is the lowest, and in a tie, one with a hut.

These are only tested:

- The three letters that count as a word are exactly those on the short list.
- Huts do slide when they can. They go in turn from the left, and go left in a tie.
- If nothing lifts the most endangered column, the hint helps the lowest one that it can.
- Openings, saving, best scores, and what the page shows, including that it gives the rules the built-in list.

The lists were written for this game, and have about 4,300 five-letter words and 600 three-letter ones, so some real words are missing. Keys fade when they lead to no listed word.

## Stet's parts

The page uses the starter's look, icons, dialog and toasts. It leaves out shortcuts, since its keys spell a word and aren't commands; combobox, since a list of words would give the puzzle away; tooltips, which would cover neighboring keys; and data_table, since the logbook is a picture of the layers, with nothing to sort.
