// The built-in lists: five-letter words to lay, and three-letter words to read downward.

pub const word_size = 5
pub const alphabet = "ABCDEFGHIJKLMNOPQRSTUVWXYZ"

pub type Letter = u8 where 'A' <= it <= 'Z'
pub type Word = Text where it.size == word_size and it.bytes.all(byte => 'A' <= byte <= 'Z')

// The three letters of one column.
pub data Upright { top: Letter, middle: Letter, bottom: Letter }

const five_letters: Str = embed "five_letters.txt"
const three_letters: Str = embed "three_letters.txt"

// Every word that can be laid, in alphabetical order.
pub const listed: List<Word> = five_letters.words().list().filter_map(word => Word.of(word))

const short_words: List<Text> = three_letters.words().list().map(word => "{word}")

// A hint looks up thousands of uprights, so each possible one has its answer worked out ahead.
const is_short_word: List<Bool> = mark_short_words()

fn mark_short_words() -> List<Bool> {
  var marks = List.filled(alphabet.size.pow(3), false)
  for word in short_words {
    marks[Upright { top: word[0], middle: word[1], bottom: word[2] }.position()] = true
  }

  marks
}

// Where this comes among all the uprights from AAA to ZZZ.
fn Upright.position(self) -> Int {
  (Int(@top - 'A') * alphabet.size + (@middle - 'A')) * alphabet.size + (@bottom - 'A')
}

pub fn Upright.is_word(self) -> Bool { is_short_word[@position()] }

pub fn Upright.text(self) -> Text { "{Char(@top)}{Char(@middle)}{Char(@bottom)}" }

// What the column holds once `letter` is laid on it, and its bottom letter has rotted.
pub fn Upright.under(self, letter: Letter) -> Upright {
  Upright { top: letter, middle: @top, bottom: @middle }
}

// The letters that would make a word if they were laid on this column.
pub fn Upright.lifting_letters(self) -> List<Letter> {
  claim every letter: Letter {
    result.has(letter) == Upright { top: letter, middle: @top, bottom: @middle }.is_word()
  }

  letters.filter(letter => @under(letter).is_word())
}

pub const letters: List<Letter> = alphabet.bytes.map(byte => Letter(byte))
