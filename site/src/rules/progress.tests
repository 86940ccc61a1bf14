import ./words { listed }

const sample = Game { title: "Sample", laid: ["ETHER", "TENSE", "ABOUT"] }

fn Progress.playing(self) -> Game { @resumed(sample, listed) }

fn Progress.play(edit self, line: Str) {
  for word in line.words() { expect @lay(@playing(), Word(word), listed) }
}

test "weeks after a hint don't count as unaided, and a new game keeps the records" {
  var progress = Progress()
  progress.play("CABBY")
  progress.note_hint(progress.playing(), listed)
  progress.play("REEDS")
  expect (progress.best, progress.best_unaided) == (2, 1)
  progress.play("FIZZY DIZZY")
  expect progress.begin(progress.playing(), Game.open("Next", 1, listed), listed)
  expect (progress.best, progress.best_unaided) == (4, 1)
}

test "a hint counts against the next game only if that has the same title" {
  var progress = Progress()
  progress.note_hint(sample, listed)
  expect progress.begin(sample, sample, listed)
  progress.play("CABBY REEDS")
  expect (progress.best, progress.best_unaided) == (2, 0)
  expect progress.begin(progress.playing(), Game { ..sample, title: "Another" }, listed)
  progress.play("CABBY REEDS")
  expect (progress.best, progress.best_unaided) == (2, 2)
}

test "what players have saved is read back whole" {
  text = `{"current":{"title":"Sample","laid":["ETHER","TENSE","ABOUT","CABBY"],"hinted_weeks":[2]},"best":7,"best_unaided":3,"hinted_earlier":["Drifting island 7"]}`
  progress = json.decode<Progress>(text)
  expect progress.hinted_earlier == ["Drifting island 7"]
  expect (progress.best, progress.best_unaided) == (7, 3)
  expect progress.playing().week() == 2 and progress.playing().is_hinted()
  expect json.encode(progress) == text
}

test "a save from before islands were remembered keeps its game and its scores" {
  text = `{"current":{"title":"Sample","laid":["ETHER","TENSE","ABOUT","CABBY"],"hinted_weeks":[2]},"best":7,"best_unaided":3}`
  game = Game { ..sample, laid: sample.laid + ["CABBY"], hinted_weeks: [2] }
  expect json.decode<Progress>(text) == Progress { current: game, best: 7, best_unaided: 3 }
}
