// Saves as players have them, written out so that no change to a type can alter them.

test "what players have saved is read back whole" {
  text = `{"islands":{"Sample":{"earlier":[{"title":"Sample","laid":["ETHER","TENSE","ABOUT","FIZZY"],"hinted_weeks":[]}],"latest":{"title":"Sample","laid":["ETHER","TENSE","ABOUT","CABBY"],"hinted_weeks":[2]},"earned_feather":true}},"last":"Sample","last_day":"2027-03-01","best":7,"best_unaided":3,"hinted_earlier":["Drifting island 7"]}`
  progress = json.decode<Progress>(text)
  expect progress.hinted_earlier == ["Drifting island 7"]
  expect (progress.best, progress.best_unaided) == (7, 3)
  expect progress.islands["Sample"].count() == 2
  expect progress.playing().week() == 2 and progress.playing().is_hinted()
  expect json.encode(progress) == text

  // A title that isn't its island's is mended, and every other field gets through.
  expect Progress.read(text.replace(`"title":"Sample"`, `"title":"Other"`)) == progress
  expect Progress.read(text[..text.size - 1]) is none
}

test "a save from before the almanac is read back whole" {
  text = `{"current":{"title":"Sample","laid":["ETHER","TENSE","ABOUT","CABBY"],"hinted_weeks":[2]},"best":7,"best_unaided":3,"hinted_earlier":["Drifting island 7"]}`
  progress = Progress(json.decode<OldSave>(text))
  expect progress.hinted_earlier == ["Drifting island 7"]
  expect (progress.best, progress.best_unaided) == (7, 3)
  expect progress.playing().week() == 2 and progress.playing().is_hinted()
  expect json.encode(json.decode<OldSave>(text)) == text
}

test "a save from before islands were remembered keeps its game and its scores" {
  text = `{"current":{"title":"Sample","laid":["ETHER","TENSE","ABOUT","CABBY"],"hinted_weeks":[2]},"best":7,"best_unaided":3}`
  game = Game { ..sample, laid: sample.laid + ["CABBY"], hinted_weeks: [2] }
  expect json.decode<OldSave>(text) == OldSave { current: game, best: 7, best_unaided: 3 }
}
