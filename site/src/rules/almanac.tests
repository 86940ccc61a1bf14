import ./words { listed }

const today = Date { year: 2027, month: 3, day: 1 }

// These keep the sample dry for five weeks, and then flood it.
const line: List<Word> = ["FIZZY", "DIZZY", "FUZZY", "JAZZY", "TIZZY", "PIZZA"]
const opening: List<Word> = ["ETHER", "TENSE", "ABOUT"]

fn game_of(words: Int, hints: Int = 0) -> Game {
  Game { title: "", laid: opening + line[..words], hinted_weeks: List.filled_by(hints, i => i + 1) }
}

const illegal = Game { title: "", laid: opening + ["ZZZZZ"], hinted_weeks: [1] }

fn only_row(tries: Tries) -> Row? {
  rows(Map.of_pairs([("Island of 2027-03-01", tries)]), listed).first()
}

test "a row has the first try, and the most weeks of any" {
  afloat = only_row(Tries { latest: game_of(2, hints: 1) })
  expect afloat?.first_try == FirstTry { weeks: 2, hints: 1, fate: :afloat }
  flooded = only_row(Tries { earlier: [game_of(6)], latest: game_of(1, hints: 2) })
  expect flooded?.first_try == FirstTry { weeks: 5, hints: 0, fate: :flooded }
  expect only_row(Tries { earlier: [game_of(1), game_of(4)], latest: game_of(0) }) == Row {
    title: "Island of 2027-03-01",
    feather: none,
    first_try: FirstTry { weeks: 1, hints: 0, fate: :given_up },
    tries: 3,
    most_weeks: 4,
  }
}

test "there's no row for a hint alone, or for a game that isn't legal" {
  expect only_row(Tries { latest: game_of(0, hints: 1) }) is none
  expect only_row(Tries { latest: illegal, earned_feather: true }) is none
}

test "an illegal try is set aside alone, and a feather goes only with the first" {
  first = only_row(Tries { earlier: [illegal], latest: game_of(2), earned_feather: true })
  expect first is some(Row { feather: none, first_try: none, tries: 2, most_weeks: 2, .. })
  second = only_row(Tries { earlier: [game_of(2)], latest: illegal, earned_feather: true })
  expect second?.feather == today and second?.most_weeks == 2
  expect second?.first_try == FirstTry { weeks: 2, hints: 0, fate: :given_up }
}

test "daily islands come first, newest first, and then drifting ones by number" {
  ordered: List<Text> = [
    "Island of 2028-01-01", "Island of 2027-12-31", "Island of 2027-02-28",
    "Drifting island 7", "Drifting island 42", "Drifting island 100", "Sample",
  ]

  islands = Map.of([4, 6, 2, 5, 0, 3, 1], at => (ordered[at], Tries { latest: game_of(1) }))
  expect rows(islands, listed).map(row => row.title) == ordered
}

// Each bit is a day, from two days after today to eleven before it, which crosses a month's end.
test "the streaks are the runs of feathers, for every pattern of a fortnight" {
  for bits in 0..1 << 14 {
    marks = List.filled_by(14, back => if (bits >> back) & 1 == 1 { "F" } else { "." }).join("")
    almanac = List.filled_by(14, at => {
      back = at * 5 % 14
      feather = if marks[back] == 'F' { today.plus_days(2 - back) } else { none }
      Row { title: "", feather, first_try: none, tries: 1, most_weeks: 10 }
    })

    current = marks[if marks[2] == 'F' { 2 } else { 3 }..].cut('.').0.size
    longest = marks.split('.').list().map(run => run.size).max() else 0
    expect streaks(almanac, today) == Streaks { current, longest }
  }

  expect streaks([], today) == Streaks { current: 0, longest: 0 }
}
