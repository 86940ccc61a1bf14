// Which island a title stands for, and which one the player means by a date or a number.
import time { Date }
import unicode
import ./game { Game }
import ./words { Word }

pub const first_day = Date { year: 2027, month: 1, day: 1 }
pub const last_number = 99_999

pub type Number = Int where 1 <= it <= last_number
pub type Place = daily(Date) | drifting(Number)

pub fn Place.title(self) -> Text {
  match self {
    :daily(day) => "Island of {day}"
    :drifting(number) => "Drifting island {number}"
  }
}

// Only a save that was edited by hand has a title that's no place's.
pub fn Place.titled(title: Str) -> Place? {
  claim if result is some(place) { place.title() == title }

  place: Place = if title.strip_prefix("Island of ") is some(day) {
    :daily(try Date.parse(day))
  } else {
    :drifting(try Number.of(try title.strip_prefix("Drifting island ")?.to_int()))
  }

  if place.title() == title { place } else { none }
}

pub fn Place.opening(self, listed: [Word]) -> Game {
  claim result.title == @title()
  claim if self is :daily(day) { result.title == "Island of {day}" }

  match self {
    :daily(day) => Game.daily(@title(), day, listed)
    :drifting(number) => Game.open(@title(), number, listed)
  }
}

pub type NoPlace = too_early | still_to_come | no_such_date | no_such_number | unreadable

// Reads what was typed in the almanac's field.
pub fn Place.read(typed: Str, today: Date) -> Place {
  claim if succeeds and result is :daily(day) { first_day <= day <= today }

  text = unicode.trim(typed)
  if Date.parse(text) is some(day) {
    if day < first_day { fail NoPlace.too_early }
    if day > today { fail NoPlace.still_to_come }
    return :daily(day)
  }

  if is_digits(text) {
    return :drifting(number_in(text) else fail NoPlace.no_such_number)
  }

  if text.split('-').list().map(part => if is_digits(part) { part.size } else { 0 }) == [4, 2, 2] {
    fail NoPlace.no_such_date
  }

  fail NoPlace.unreadable
}

fn is_digits(text: Str) -> Bool {
  not text.is_empty() and text.bytes.all(byte => byte.is_digit())
}

fn number_in(digits: Str) -> Number? { Number.of(try digits.to_int()) }
