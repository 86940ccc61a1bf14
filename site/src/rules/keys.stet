// What the keyboard says about each letter that could be typed next.
import ./floor { Column }
import ./island { Island }
import ./words { Letter, Word }

// A letter that isn't in `onward` fades, and one that's in `lifting` is green.
pub data Keys { can_finish: Bool, onward: List<Letter>, lifting: List<Letter> }

spec fn completes(word: Word, typed: Str, island: Island) -> Bool {
  word.starts_with(typed) and not island.used.has(word)
}

pub fn Keys.new(island: Island, typed: Str, listed: [Word]) -> Keys {
  claim result.can_finish == any word in listed { completes(word, typed, island) }
  claim every letter: Letter {
    result.onward.has(letter) == any word in listed {
      completes(word, typed, island) and typed.size < 5 and word[typed.size] == letter
    }
  }

  // However the word is finished, the column that was typed over rises just if its key was green.
  claim every letter in result.lifting { result.onward.has(letter) }
  claim every word in listed {
    if completes(word, typed, island) and typed.size < 5 {
      result.lifting.has(word[typed.size]) == island.raft.after(word).upright(typed.size).is_word()
    }
  }

  completions = listed.filter(word => word.starts_with(typed) and not island.used.has(word))
  can_finish = not completions.is_empty()
  column = Column.of(typed.size) else return Keys { can_finish, onward: [], lifting: [] }
  onward = letters_at(column, completions)
  lifting = onward.filter(letter => island.raft.upright(column).under(letter).is_word())
  Keys { can_finish, onward, lifting }
}

fn letters_at(column: Column, words: [Word]) -> List<Letter> {
  claim every letter: Letter {
    result.has(letter) == any word in words { word[column] == letter }
  }

  var found = List<Letter>()
  for word in words {
    if not found.has(word[column]) { found.push(word[column]) }
  }

  found
}
