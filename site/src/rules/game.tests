test "a seed always opens the same playable island" (seed: u32) {
  set_time_limit(120s)
  opened = Game.open("Test", seed)
  expect opened == Game.open("Test", seed)
  home = opened.replay() else panic("the opening is illegal")
  expect columns.count(column => home.raft.upright(column).lifting_letters().is_empty()) <= 2
}

test "a save that breaks the rules isn't replayed" {
  expect Game { title: "", laid: ["ETHER", "TENSE"] }.replay() is none
  expect Game { title: "", laid: ["ETHER", "TENSE", "ABOUT", "ETHER"] }.replay() is none
}

test "weeks after a hint don't count as unaided, and a new game keeps the records" {
  var played = Game { title: "", laid: ["ETHER", "TENSE", "ABOUT", "CABBY"] }
  var progress = Progress {}
  progress.record(played)
  played.hinted_weeks.push(2)
  played.laid.push("REEDS")
  progress.record(played)
  progress.record(Game.open("Next", 1))
  expect (progress.best, progress.best_unaided) == (2, 1)
}
