import ./words { listed }

const today = Date { year: 2027, month: 3, day: 1 }

test "every number and date has a title that leads back to it, and can be typed" {
  for number in 1..=99_999 {
    place = Place.drifting(number)
    expect Place.titled("Drifting island {number}") == place
    expect Place.read("{number}", today) == place
  }

  last = Date { year: 2040, month: 1, day: 1 }
  for day in (Date { year: 2027, month: 1, day: 1 }).through(last) {
    expect Place.titled("Island of {day}") == Place.daily(day)
    expect Place.read("{day}", last) == Place.daily(day)
  }
}

test "a title that the game never gave is no place's" {
  for title in ["", "Sample", "Drifting island 042", "Drifting island 0", "Island of 2027-02-30"] {
    expect Place.titled(title) is none
  }
}

test "zeros in front of a number, and spaces round an entry, are ignored" {
  expect Place.read("042", today) == Place.drifting(42)
  expect Place.read("{"0".repeat(40)}42", today) == Place.drifting(42)
  expect Place.read(" 2027-03-01 ", today) == Place.daily(today)
}

test "anything else is refused, for the right reason" {
  expect Place.read("2027-03-02", today) fails NoPlace.still_to_come
  expect Place.read("2026-12-31", today) fails NoPlace.too_early
  expect Place.read(each("2027-02-30", "2027-13-01"), today) fails NoPlace.no_such_date
  for typed in ["0", "100000", "20270301", "9".repeat(40)] {
    expect Place.read(typed, today) fails NoPlace.no_such_number
  }

  for typed in ["", " ", "reeds", "-7", "+7", "4.2", "1e3", "4 2", "2027-3-1", "2027-03-01x"] {
    expect Place.read(typed, today) fails NoPlace.unreadable
  }
}

test "a place opens as it did before there was an almanac" {
  expect Place.drifting(42).opening(listed).laid == ["HEXES", "BLIND", "EASEL"]
  expect Place.daily(today).opening(listed).laid == ["BLEAK", "RASPS", "OVOID"]
}
