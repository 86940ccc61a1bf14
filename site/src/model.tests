// Plays generated games on the page, and compares what it shows with a plain version of the game.
// That's written from README.md, and must share no code with rules/, or a slip would be in both.
import random
import test_tabs { BrowserTab, css, open_tab, wait }
import ./helpers { choose, go_to, good_line, layers_of, play, read_almanac, shown, slots, spell }

with test_tabs

const five_letters: Str = embed "rules/five_letters.txt"
const three_letters: Str = embed "rules/three_letters.txt"
const long_words: List<Text> = five_letters.words().list().map(word => "{word}")
const short_words: List<Text> = three_letters.words().list().map(word => "{word}")
const keyboard = "QWERTYUIOPASDFGHJKLZXCVBNM"
const places: [Int; 5] = [0, 1, 2, 3, 4]

// The island in one week. `words` has every layer so far, oldest first.
data Model { words: List<Text>, floor: List<Int> = [6, 6, 6, 6, 6], huts: List<Int> = [0, 2, 4] }

fn Model.letter(self, depth: Int, column: Int) -> Text {
  "{Char(@words[@words.size - 1 - depth][column])}"
}

fn Model.reads(self, column: Int) -> Text {
  [0, 1, 2].map(depth => @letter(depth, column)).join("")
}

fn Model.would_read(self, column: Int, letter: u8) -> Text {
  "{Char(letter)}{@letter(0, column)}{@letter(1, column)}"
}

fn Model.lifters(self, column: Int) -> List<u8> {
  keyboard.bytes.filter(letter => short_words.has(@would_read(column, letter)))
}

fn Model.would_float(self, column: Int, letter: u8) -> Int {
  change = if short_words.has(@would_read(column, letter)) { 3 } else { -1 }
  (@floor[column] + change).clamp(0, 8)
}

fn Model.after(self, word: Str) -> Model {
  floor = places.map(column => @would_float(column, word[column]))
  var huts = copy @huts
  for hut in 0..3 {
    from = huts[hut]
    free = [from - 1, from + 1].filter(side => 0 <= side < 5 and not huts.has(side))
    huts[hut] = ([from] + free).sorted_by(column => floor[column])[0]
  }

  Model { words: @words + ["{word}"], floor, huts }
}

fn Model.is_flooded(self) -> Bool { @huts.any(hut => @floor[hut] == 0) }

fn Model.is_made(self, column: Int) -> Bool { short_words.has(@reads(column)) }

fn Model.harvest(self) -> Text {
  made = places.filter(column => @is_made(column)).map(column => @reads(column))
  if made.is_empty() { "no words" } else { made.join(", ") }
}

fn Model.by_danger(self) -> List<Int> {
  reached = @huts.flat_map(hut => [hut - 1, hut, hut + 1])
  places.sorted_by(column => {
    can_wait = @floor[column] > 1 or not reached.has(column)
    (can_wait, @floor[column], not @huts.has(column), column)
  })
}

fn Model.unused(self) -> List<Text> { long_words.filter(word => not @words.has(word)) }

fn Model.answers(self, column: Int) -> List<Text> {
  lifters = @lifters(column)
  @unused().filter(word => lifters.has(word[column]))
}

// The first column, in order of danger, that one of these words lifts, and the words that do.
fn Model.first_lifted(self, words: [Text]) -> (Int, List<Text>)? {
  for column in @by_danger() {
    lifters = @lifters(column)
    lifting = words.filter(word => lifters.has(word[column]))
    if not lifting.is_empty() { return (column, lifting) }
  }

  none
}

// The words that Hint chooses among, with `typed` in the slots.
fn Model.hint_choices(self, typed: Str) -> List<Text> {
  unused = @unused()
  if typed.size == 0 or typed.size == 5 { return unused }
  begun = unused.filter(word => word.starts_with(typed))
  (column, lifting) = @first_lifted(begun) else return unused
  worst = @by_danger()[0]
  neglects = column != worst and not @answers(worst).is_empty()
  floods = lifting.all(word => @after(word).is_flooded())
    and unused.any(word => not @after(word).is_flooded())
  if neglects or floods { unused } else { begun }
}

// One game, and the records so far. `weeks` has the island as each of the player's words left it.
// `helped_on` has the title of every island where Hint has been pressed. `advice` is this week's
// line.
data Player {
  title: Text,
  now: Model,
  weeks: List<Model> = [],
  hinted: List<Int> = [],
  advice: Text = "",
  helped_on: List<Text> = [],
  began_helped: Bool = false,
  best: Int = 0,
  best_unaided: Int = 0,
}

fn Player.score(self) -> Int { @weeks.count(week => not week.is_flooded()) }

fn Player.lay(edit self, word: Str) {
  @now = @now.after(word)
  @weeks.push(@now)
  @advice = ""
  @best = max(@best, @score())
  if not @helped_on.has(@title) { @best_unaided = max(@best_unaided, @score()) }
}

// Starts on the island that the tab shows.
fn Player.begin(edit self, tab: BrowserTab) {
  @title = shown(tab, "hgroup p").cut(',').0
  @now = opening_of(tab)
  @weeks = []
  @hinted = []
  @advice = ""
  @began_helped = @helped_on.has(@title)
}

fn opening_of(tab: BrowserTab) -> Model {
  Model { words: layers_of(tab).words().list().map(word => "{word}") }
}

fn expect_island(tab: BrowserTab, island: Model) {
  expect layers_of(tab) == island.words[island.words.size - 3..].join(" ")
  expect shown(tab, ".gauge text") == island.floor.map(level => "{level}").join("|")
  expect tab.count(css(".pip.filled")) == island.floor.sum()
  expect tab.attribute(css(".worst"), "transform")
    == "translate({island.by_danger()[0] * 88 - 176} 428)"
  made = places.filter(column => island.is_made(column))
  expect tab.texts(css(".lifted .layer text")).join("")
    == made.map(column => island.reads(column)).join("")
  expect tab.count(css(".soaked")) == island.huts.count(hut => island.floor[hut] == 0)
  expect tab.count(css(".worried")) == island.huts.count(hut => island.floor[hut] == 1)
  spoken = places.map(column => {
    kind = if made.has(column) { "a word" } else { "not a word" }
    hut = if island.huts.has(column) { ", with a hut" } else { "" }
    "Column {column + 1}: {island.reads(column)}, {kind}, buoyancy {island.floor[column]}{hut}."
  })

  expect tab.attribute(css(".scene"), "aria-label") == spoken.join(" ")
}

fn expect_game(tab: BrowserTab, player: Player) {
  expect_island(tab, player.now)
  expect shown(tab, ".scores dd") == "{player.score()}|{player.best}|{player.best_unaided}"
  rows = player.weeks.reversed()
  expect tab.texts(css(".when")) == List.filled_by(rows.size, i => "Week {rows.size - i}")
  expect tab.texts(css(".tiles b")) == rows.flat_map(week => places.map(at => week.letter(0, at)))
  expect tab.texts(css(".harvest")) == rows.map(week => week.harvest())
  expect tab.texts(css(".made"))
    == rows.flat_map(week => places.filter(at => week.is_made(at)).map(at => week.letter(0, at)))
  expect tab.count(css(".ending")) == if player.now.is_flooded() { 1 } else { 0 }
  is_advised = player.hinted.has(player.weeks.size)
  expect tab.count(css(".advice")) == if is_advised { 1 } else { 0 }
  expect shown(tab, ".advice") == player.advice
}

// The line above the keys, with fewer than five letters typed, and the keys that are green.
fn unfinished_line(typed: Str, onward: [u8], green: [u8], has_just_earned: Bool) -> Text {
  if typed == "" and has_just_earned {
    "Ten weeks dry! You've earned a feather. How much further can you go?"
  } else if typed == "" {
    "Lay a five-letter word. Columns that read downward as words keep the huts dry."
  } else if not green.is_empty() {
    "Green keys make a word in column {typed.size + 1}."
  } else if not onward.is_empty() {
    "No unused word that starts with {typed} lifts column {typed.size + 1}."
  } else {
    "No unused word starts with {typed}."
  }
}

// The keys, their line and the slots, with `typed` on its way to being a word.
fn expect_draft(tab: BrowserTab, island: Model, typed: Str, has_just_earned: Bool = false) {
  at = typed.size
  ways = island.unused().filter(word => at < 5 and word.starts_with(typed))
  onward = keyboard.bytes.filter(letter => ways.any(word => word[at] == letter))
  green = onward.filter(letter => short_words.has(island.would_read(at, letter)))
  expect tab.texts(css(".key:not(.dead-end, .erase)")) == onward.map(letter => "{Char(letter)}")
  expect tab.texts(css(".lifts")) == green.map(letter => "{Char(letter)}")
  expect tab.count(css(".falling-feather")) == if has_just_earned { 1 } else { 0 }
  if at < 5 {
    expect shown(tab, ".message") == unfinished_line(typed, onward, green, has_just_earned)
    expect tab.count(css(".trouble")) == if onward.is_empty() { 1 } else { 0 }
  }

  expect slots(tab) == typed
  expect tab.texts(css(".outlook")) == places.map(column => if column < at {
    "{island.would_read(column, typed[column])} → {island.would_float(column, typed[column])}"
  } else {
    made = island.answers(column).map(word => island.would_read(column, word[column]))
    Set.of(made).size.with_noun("word", "words")
  })

  rising = places[..at].filter(column => island.lifters(column).has(typed[column]))
  expect tab.texts(css(".typed.lifted .bundle text"))
    == rising.map(column => "{Char(typed[column])}")
}

fn expect_forecast(tab: BrowserTab, island: Model, word: Str, has_just_earned: Bool = false) {
  expect_draft(tab, island, word, has_just_earned)
  next = island.after(word)
  ending = if next.is_flooded() { "A hut would flood!" } else { "Everyone stays dry." }
  expect shown(tab, ".message") == "{word} makes {next.harvest()}. {ending}"
  expect tab.count(css(".trouble")) == if next.is_flooded() { 1 } else { 0 }
  for hut in 0..3 {
    arrow = ["←", "", "→"][next.huts[hut] - island.huts[hut] + 1]
    expect shown(tab, ":nth-child({hut + 1} of .hut) > .heading") == arrow
  }
}

// Types some letters, asks for a hint, and returns the word that it names.
fn take_hint(tab: BrowserTab, edit player: Player, typed: Str) -> Text? {
  spell(tab, typed)
  tab.click("Hint")
  if not player.hinted.has(player.weeks.size) { player.hinted.push(player.weeks.size) }
  player.helped_on.push(player.title)
  island = player.now
  worst = island.by_danger()[0]
  word = slots(tab)
  (column, answers) = island.first_lifted(island.hint_choices(typed)) else {
    player.advice = "No unused word can lift any column this week."
    expect shown(tab, ".advice") == player.advice and word == typed
    tab.press("escape")
    return none
  }

  player.advice = if column == worst {
    "Hint: {word} lifts column {column + 1}, the most endangered."
  } else {
    "No unused word lifts column {worst + 1}, but {word} lifts column {column + 1}."
  }

  expect shown(tab, ".advice") == player.advice
  expect answers.has(word)
  expect column == worst or island.answers(worst).is_empty()
  expect not island.after(word).is_flooded()
    or island.unused().all(other => island.after(other).is_flooded())
  word
}

// Half are the start of a word for the most endangered column, since few others are finished.
fn letters_for_hint(island: Model, edit rng: random.Rng) -> Text {
  helpful = island.answers(island.by_danger()[0])
  words = if helpful.is_empty() or rng.chance(0.5) { long_words } else { helpful }
  words[rng.below(words.size)][..rng.below(6)]
}

fn expect_ending(tab: BrowserTab, player: Player) {
  weeks = player.score().with_noun("week", "weeks")
  earlier = if player.began_helped { ", after hints on an earlier try" } else { "" }
  outcome = "{weeks} dry, with {player.hinted.size.with_noun("hint", "hints")}{earlier}"
  expect shown(tab, ".ending h2") == outcome
  expect shown(tab, ".ending p").contains("in week {player.weeks.size},")
  tab.click("Copy result")
  rows = player.weeks.map(
    week => places
      .map(column => {
        if week.is_made(column) { "🟩" } else if week.floor[column] == 0 { "🟦" } else { "🟫" }
      })
      .join("")
  )

  expect tab.copied()
    == "A Fresh Floor of Reeds\n{shown(tab, "hgroup p")}: {outcome}\n{rows.join("\n")}"
}

// Most moves are careless words, so that games reach their floods.
fn take_turn(tab: BrowserTab, edit player: Player, edit rng: random.Rng) {
  match rng.below(13) {
    0 => tab.reload()
    1 => {
      word = player.now.words[rng.below(player.now.words.size)]
      cut = rng.below(5)
      spell(tab, word[..cut])
      expect_draft(tab, player.now, word[..cut])
      spell(tab, word[cut..])
      tab.press("enter")
      expect shown(tab, ".message") == "{word} has been used, and can't return."
      expect tab.is_disabled("Lay the reeds") and tab.count(css(".heading")) == 0
      tab.press("escape")
    }
    2 | 3 | 4 => if take_hint(tab, edit player, letters_for_hint(player.now, edit rng))
        is some(word) {
      expect_forecast(tab, player.now, word)
      if rng.chance(0.5) {
        tab.click("Lay the reeds")
        player.lay(word)
      } else {
        tab.click("Clear")
      }
    }
    else => {
      word = rng.choice(player.now.unused()) else panic("no word is left")
      cut = rng.below(5)
      spell(tab, word[..cut])
      expect_draft(tab, player.now, word[..cut])
      spell(tab, word[cut..])
      expect_forecast(tab, player.now, word)
      tab.press("enter")
      player.lay(word)
    }
  }
}

// Each seed takes a few seconds. Widen the range for a longer search.
test "the page agrees with a plain version, through three games played from two tabs" {
  set_time_limit(120s)
  seed = each(0..12)
  wait(24h * seed)
  var rng = random.new(seed)
  tabs = [open_tab("/"), open_tab("/")]
  var player = Player { title: shown(tabs[0], "hgroup p"), now: opening_of(tabs[0]) }
  for game in 0..3 {
    while not player.now.is_flooded() {
      take_turn(tabs[rng.below(2)], edit player, edit rng)
      expect_game(tabs[rng.below(2)], player)
    }

    expect_ending(tabs[0], player)

    // Today's island is played again, either at once or after a random one.
    if game == seed % 2 {
      choose(tabs[0], "Today's island")
      tabs[0].click("Start again")
    } else {
      tabs[0].click("Build another island")
    }

    tabs[1].reload()
    player.begin(tabs[0])
    expect_game(tabs[1], player)
  }
}

type Meddling = hint | word | new_try | same_line_again | flood | other_island

// Makes a move in `tab`, and returns today's island as that leaves it.
fn meddle(tab: BrowserTab, move: Meddling, island: Model) -> Model {
  var now = copy island
  match move {
    :hint => {
      tab.click("Hint")
      tab.press("escape")
    }
    :other_island => {
      choose(tab, "A random island")
      play(tab, "fizzy")
      choose(tab, "Today's island")
    }
    :word => {
      word = if now.words.has("ERASE") { now.unused()[0] } else { "ERASE" }
      play(tab, word)
      now = now.after(word)
    }
    :flood => while not now.is_flooded() {
      word = now.unused().first_where(word => now.after(word).harvest() == "no words") else break
      play(tab, word)
      now = now.after(word)
    }
    :new_try | :same_line_again => {}
  }

  if move is :new_try | :same_line_again | :flood and now.words.size > 3 {
    choose(tab, "Start again")
    now = Model { words: now.words[..3] }
  }

  if move == :same_line_again {
    play(tab, good_line)
    for word in good_line.upper_ascii().words() { now = now.after(word) }
  }

  now
}

test "the line is true of the page, whatever another tab does while it waits" {
  set_time_limit(120s)
  (tab, other) = (open_tab("/"), open_tab("/"))
  var island = meddle(tab, :same_line_again, opening_of(tab))
  var has_just_earned = true
  for move in [each(Meddling.all), each(Meddling.all)] {
    // The letters wait in the slots through the move, and are then erased one by one.
    spell(tab, "erase")
    island = meddle(other, move, island)
    if move is not :hint | :other_island { has_just_earned = false }
    if island.words.has("ERASE") {
      expect shown(tab, ".message") == "ERASE has been used, and can't return."
    } else {
      expect_forecast(tab, island, "ERASE", has_just_earned)
    }

    for size in reverse 0..5 {
      tab.press("backspace")
      expect_draft(tab, island, "ERASE"[..size], has_just_earned)
    }

    expect_draft(other, island, "")
  }
}

// The rest is a plain version of tries, feathers and the almanac. Days are days of March 2027.

data Attempt { words: List<Text> = [], hinted: List<Int> = [] }

// `number` is the day of a daily island.
data Kept {
  is_daily: Bool,
  number: Int,
  opening: Model,
  tries: List<Attempt>,
  has_feather: Bool = false,
}

fn Kept.title(self) -> Text {
  if @is_daily { "Island of 2027-03-{@number.zero_pad(2)}" } else { "Drifting island {@number}" }
}

fn Kept.latest(self) -> Attempt { @tries[@tries.size - 1] }

fn Kept.after(self, attempt: Attempt) -> Model {
  var island = copy @opening
  for word in attempt.words { island = island.after(word) }
  island
}

fn Kept.score(self, attempt: Attempt) -> Int {
  attempt.words.size - (if @after(attempt).is_flooded() { 1 } else { 0 })
}

fn Kept.can_earn(self, today: Int) -> Bool {
  is_first_today = @is_daily and @number == today and @tries.size == 1
  is_first_today and not @after(@latest()).is_flooded() and @latest().words.size < 10
}

fn Kept.row(self) -> Text {
  first = @tries[0]
  left = if @tries.size > 1 { "given up" } else { "afloat" }
  fate = if @after(first).is_flooded() { "flooded" } else { left }
  var row = "{@title()} {@score(first).with_noun("week", "weeks")} dry, "
  row += "{first.hinted.size.with_noun("hint", "hints")}, {fate}"
  most = @tries.map(attempt => @score(attempt)).max() else 0
  if @tries.size > 1 {
    row += " {@tries.size} tries, {most.with_noun("week", "weeks")} at most"
  }

  if @has_feather { row += " *" }
  row
}

// `at` has the island of each tab, and `last` that of today's newest deed, by position in `kept`.
data Traveler {
  today: Int = 1,
  kept: List<Kept> = [],
  at: List<Int> = [0, 0],
  last: Int? = none,
  best: Int = 0,
  best_unaided: Int = 0,
}

// An island's opening is taken from the tab, the first time that it's seen.
fn Traveler.arrive(edit self, tab: BrowserTab, which: Int, is_daily: Bool, number: Int) {
  found = @kept.find_where(island => island.is_daily == is_daily and island.number == number)
  @at[which] = found else @kept.size
  if found is none {
    @kept.push(Kept { is_daily, number, opening: opening_of(tab), tries: [Attempt {}] })
  }
}

// A careful word is the best of a handful, so that first tries often reach ten weeks.
fn Traveler.lay(edit self, tab: BrowserTab, which: Int, is_careful: Bool, edit rng: random.Rng) {
  edit island = @kept[@at[which]]
  now = island.after(island.latest())
  if now.is_flooded() { return }
  handful = rng.sample(now.unused(), if is_careful { 100 } else { 1 })
  word = handful.max_by(word => now.after(word).floor.sum(level => -(8 - level).pow(2))) else return
  play(tab, word)
  could_earn = island.can_earn(@today)
  island.tries[island.tries.size - 1].words.push(word)
  score = island.score(island.latest())
  if could_earn and score == 10 { island.has_feather = true }
  @best = max(@best, score)
  if island.tries.all(attempt => attempt.hinted.is_empty()) {
    @best_unaided = max(@best_unaided, score)
  }

  @last = @at[which]
}

fn Traveler.step(edit self, tab: BrowserTab, which: Int, edit rng: random.Rng) {
  island = copy @kept[@at[which]]
  match rng.below(10) {
    0 => {
      tab.reload()
      if @last is some(last) { @at[which] = last } else { @arrive(tab, which, true, @today) }
    }
    1 => if not island.after(island.latest()).is_flooded() {
      tab.click("Hint")
      tab.press("escape")
      edit hinted = @kept[@at[which]].tries[island.tries.size - 1].hinted
      if not hinted.has(island.latest().words.size) { hinted.push(island.latest().words.size) }
      @last = @at[which]
    }
    2 => if not island.latest().words.is_empty() {
      choose(tab, "Start again")
      @kept[@at[which]].tries.push(Attempt {})
      @last = @at[which]
    }
    3 => {
      is_daily = rng.chance(0.5)
      number = if is_daily { 1 + rng.below(@today) } else { [7, 42][rng.below(2)] }
      go_to(tab, if is_daily { "2027-03-{number.zero_pad(2)}" } else { "{number}" })
      @arrive(tab, which, is_daily, number)
      @last = @at[which]
    }
    4 | 5 => {
      choose(tab, "Today's island")
      @arrive(tab, which, true, @today)
      @last = @at[which]
    }
    6 => for _ in 0..4 { @lay(tab, which, false, edit rng) }
    else => for _ in 0..5 { @lay(tab, which, true, edit rng) }
  }
}

fn Traveler.expect_page(self, tab: BrowserTab, which: Int) {
  island = @kept[@at[which]]
  tries = island.tries.size
  expect shown(tab, "hgroup p") == island.title() + (if tries > 1 { ", try {tries}" } else { "" })
  expect_island(tab, island.after(island.latest()))
  expect shown(tab, ".scores dd") == "{island.score(island.latest())}|{@best}|{@best_unaided}"
  expect shown(tab, ".feather-note")
    == if island.can_earn(@today) {
      "Feather in {(10 - island.latest().words.size).with_noun("more week", "more weeks")}"
    } else if island.has_feather {
      "Feather earned"
    } else {
      ""
    }
}

fn Traveler.almanac(self) -> List<Text> {
  // runs[day] is the streak that ends on that day.
  var runs: List<Int> = [0]
  for day in 1..=@today {
    has_feather = @kept.any(island => island.has_feather and island.number == day)
    runs.push(if has_feather { runs[day - 1] + 1 } else { 0 })
  }

  played = @kept.filter(island => not island.tries[0].words.is_empty())
  daily = played.filter(island => island.is_daily).sorted_by(island => -island.number)
  drifting = played.filter(island => not island.is_daily).sorted_by(island => island.number)
  streak = if runs[@today] > 0 { runs[@today] } else { runs[@today - 1] }
  ["{streak}|{runs.max() else 0}"] + (daily + drifting).map(island => island.row())
}

test "the almanac agrees with a plain version, through four days of play from two tabs" {
  set_time_limit(5m)
  var rng = random.new(each(0..4))
  tabs = [open_tab("/"), open_tab("/")]
  var traveler = Traveler {}
  traveler.arrive(tabs[0], 0, true, 1)
  for _ in 0..4 {
    // Most days begin with a run at the feather, which the steps below may finish or spoil.
    if rng.chance(0.8) {
      tabs[0].reload()
      traveler.arrive(tabs[0], 0, true, traveler.today)
      for _ in 0..9 + rng.below(3) { traveler.lay(tabs[0], 0, true, edit rng) }
    }

    for _ in 0..10 {
      which = rng.below(2)
      traveler.step(tabs[which], which, edit rng)
      for seen in 0..2 { traveler.expect_page(tabs[seen], seen) }
    }

    expect read_almanac(tabs[0]) == traveler.almanac()
    wait(24h)
    traveler.today += 1
    traveler.last = none
    expect read_almanac(tabs[1]) == traveler.almanac()
  }

  expect traveler.kept.any(island => island.has_feather)
}
