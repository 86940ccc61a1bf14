import ./words { listed }

const today = Date { year: 2027, month: 3, day: 1 }
const sample = Game { title: "Sample", laid: ["ETHER", "TENSE", "ABOUT"] }

fn Progress.playing(self) -> Game {
  @resumed(Game { ..sample, title: @last else "Sample" }, listed)
}

fn Progress.play(edit self, line: Str) {
  for word in line.words() { expect @lay(@playing(), Word(word), today, listed) }
}

test "weeks after a hint don't count as unaided, and a new game keeps the records" {
  var progress = Progress()
  progress.play("CABBY")
  expect progress.note_hint(progress.playing(), "", today, listed)
  progress.play("REEDS")
  expect (progress.best, progress.best_unaided) == (2, 1)
  progress.play("FIZZY DIZZY")
  expect progress.start_again(progress.playing(), sample, today, listed)
  expect (progress.best, progress.best_unaided) == (4, 1)
}

test "a hint counts against the next game only if that has the same title" {
  var progress = Progress()
  expect progress.note_hint(sample, "", today, listed)
  progress.play("CABBY")
  expect progress.start_again(progress.playing(), sample, today, listed)
  progress.play("CABBY REEDS")
  expect (progress.best, progress.best_unaided) == (2, 0)
  progress.visit("Another", today)
  progress.play("CABBY REEDS")
  expect (progress.best, progress.best_unaided) == (2, 2)
}

test "a flooded game takes no hint" {
  var progress = Progress()
  progress.play("FIZZY DIZZY FUZZY JAZZY TIZZY PIZZA")
  flooded = copy progress
  expect not progress.note_hint(progress.playing(), "FL", today, listed)
  expect progress == flooded
}
