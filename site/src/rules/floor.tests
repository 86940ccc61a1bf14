const cat = Upright { top: 'C', middle: 'A', bottom: 'T' }
const tac = Upright { top: 'T', middle: 'A', bottom: 'C' }

test "a word lifts its column by three, up to the limit" {
  expect next_buoyancy(0, cat) == 3
  expect next_buoyancy(6, cat) == 8
}

test "a word that reads upward sags, as far as zero" {
  expect next_buoyancy(6, tac) == 5
  expect next_buoyancy(0, tac) == 0
}

test "huts stay put on a level floor" { expect slide([0, 2, 4], [5, 5, 5, 5, 5]) == [0, 2, 4] }

test "a hut picks the soggier side, and the left in a tie" {
  expect slide([0, 2, 4], [1, 4, 5, 3, 1]) == [0, 3, 4]
  expect slide([0, 2, 4], [1, 3, 5, 3, 1]) == [0, 1, 4]
}

test "the left hut gets a column that two are sliding toward" {
  expect slide([0, 2, 4], [5, 1, 5, 5, 5]) == [1, 2, 4]
}

test "a hut slides one column a week" {
  expect slide([2, 3, 4], [1, 2, 3, 4, 5]) == [1, 2, 3]
  expect slide([0, 1, 2], [5, 4, 3, 2, 1]) == [0, 1, 3]
}
