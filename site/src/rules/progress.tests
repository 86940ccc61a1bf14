import ./words { listed }

const today = Date { year: 2027, month: 3, day: 1 }
const sample = Game { title: "Sample", laid: ["ETHER", "TENSE", "ABOUT"] }

fn Progress.playing(self) -> Game {
  @resumed(Game { ..sample, title: @last else "Sample" }, listed)
}

fn Progress.play(edit self, line: Str) {
  for word in line.words() { expect @lay(@playing(), Word(word), today, listed) }
}

test "weeks after a hint don't count as unaided, and a new game keeps the records" {
  var progress = Progress()
  progress.play("CABBY")
  expect progress.note_hint(progress.playing(), "", today, listed)
  progress.play("REEDS")
  expect (progress.best, progress.best_unaided) == (2, 1)
  progress.play("FIZZY DIZZY")
  expect progress.start_again(progress.playing(), sample, today, listed)
  expect (progress.best, progress.best_unaided) == (4, 1)
}

test "a hint counts against the next game only if that has the same title" {
  var progress = Progress()
  expect progress.note_hint(sample, "", today, listed)
  progress.play("CABBY")
  expect progress.start_again(progress.playing(), sample, today, listed)
  progress.play("CABBY REEDS")
  expect (progress.best, progress.best_unaided) == (2, 0)
  progress.visit("Another", today)
  progress.play("CABBY REEDS")
  expect (progress.best, progress.best_unaided) == (2, 2)
}

test "a flooded game takes no hint" {
  var progress = Progress()
  progress.play("FIZZY DIZZY FUZZY JAZZY TIZZY PIZZA")
  flooded = copy progress
  expect not progress.note_hint(progress.playing(), "FL", today, listed)
  expect progress == flooded
}

test "what players have saved is read back whole" {
  text = `{"islands":{"Sample":{"earlier":[{"title":"Sample","laid":["ETHER","TENSE","ABOUT","FIZZY"],"hinted_weeks":[]}],"latest":{"title":"Sample","laid":["ETHER","TENSE","ABOUT","CABBY"],"hinted_weeks":[2]},"earned_feather":true}},"last":"Sample","last_day":"2027-03-01","best":7,"best_unaided":3,"hinted_earlier":["Drifting island 7"]}`
  progress = json.decode<Progress>(text)
  expect progress.hinted_earlier == ["Drifting island 7"]
  expect (progress.best, progress.best_unaided) == (7, 3)
  expect progress.islands["Sample"].count() == 2
  expect progress.playing().week() == 2 and progress.playing().is_hinted()
  expect json.encode(progress) == text

  // A title that isn't its island's is mended, and every other field gets through.
  expect Progress.read(text.replace(`"title":"Sample"`, `"title":"Other"`)) == progress
  expect Progress.read(text[..text.size - 1]) is none
}

test "a save from before the almanac is read back whole" {
  text = `{"current":{"title":"Sample","laid":["ETHER","TENSE","ABOUT","CABBY"],"hinted_weeks":[2]},"best":7,"best_unaided":3,"hinted_earlier":["Drifting island 7"]}`
  progress = Progress(json.decode<OldSave>(text))
  expect progress.hinted_earlier == ["Drifting island 7"]
  expect (progress.best, progress.best_unaided) == (7, 3)
  expect progress.playing().week() == 2 and progress.playing().is_hinted()
  expect json.encode(json.decode<OldSave>(text)) == text
}

test "a save from before islands were remembered keeps its game and its scores" {
  text = `{"current":{"title":"Sample","laid":["ETHER","TENSE","ABOUT","CABBY"],"hinted_weeks":[2]},"best":7,"best_unaided":3}`
  game = Game { ..sample, laid: sample.laid + ["CABBY"], hinted_weeks: [2] }
  expect json.decode<OldSave>(text) == OldSave { current: game, best: 7, best_unaided: 3 }
}
