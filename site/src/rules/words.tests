import codec
import sha256

test "no word of either list is dropped, repeated or out of order" {
  expect listed.size == five_letters.words().list().size
  expect listed.size > 4000 and short_words.size > 600
  for i in 1..listed.size { expect listed[i - 1] < listed[i] }
  for i in 1..short_words.size { expect short_words[i - 1] < short_words[i] }
}

test "the uprights that count as words are exactly those on the list" {
  var found = List<Text>()
  for top in letters {
    for middle in letters {
      for bottom in letters {
        upright = Upright { top, middle, bottom }
        if upright.is_word() { found.push(upright.text()) }
      }
    }
  }

  expect found == short_words
}

test "a lifting letter goes in front of the top two" {
  ate = Upright { top: 'A', middle: 'T', bottom: 'E' }
  made = ate.lifting_letters().map(letter => ate.under(letter).text())
  expect made.join(" ") == "BAT CAT EAT FAT HAT MAT OAT PAT RAT SAT TAT VAT"
  expect Upright { top: 'Q', middle: 'Z', bottom: 'A' }.lifting_letters().is_empty()
}

test "the everyday words that were once refused are listed" {
  long = "ABLER ADIOS ANTED GAMED GONNA GOTTA HONED JIBED KINDA LATHS LEGIT NUKED PASTS POPUP RATER WAKED WANNA WISED"
  for word in long.words() { expect listed.has(Word(word)) }
  for word in "AAH ALT COL HMM NTH PEE POO QUA".words() {
    expect Upright { top: word[0], middle: word[1], bottom: word[2] }.is_word()
  }
}

fn digest_of(list: Str) -> Text { codec.hex(sha256.sha256(list.words().list().join(" "))) }

// Any change to a list changes the daily islands, and can rescore or discard a saved game. So if
// this fails, put the list back.
test "the lists are fixed, word for word" {
  expect (listed.size, short_words.size) == (4296, 623)
  expect digest_of(five_letters)
    == "2b65add2cc65f78aae0e81ac02e8801ee801a0e93e61ff11fa70082c9244bf3f"
  expect digest_of(three_letters)
    == "47e2a31d9a5c0fe7c662416211546bb016ea97c99cdb58f41e94e636031d80a9"
}
