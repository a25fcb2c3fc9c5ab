// Splits prose into words, for the modules that look for phrases in it.
import unicode

// A run of letters and digits, in lower case, and where it is in the text.
pub data Word { text: Text, start: Size, end: Size }

pub fn split(text: Str) -> List<Word> {
  var words = List<Word>(), at = 0
  for char in text.chars {
    end = at + char.utf8_size()
    if unicode.is_letter(char) or char.is_digit() {
      if not (words.last() is some(last) and last.end == at) {
        words.push(Word { text: "", start: at, end })
      }

      edit word = words[words.size - 1]
      word.text.push_char(char.lower_ascii())
      word.end = end
    }

    at = end
  }

  words
}

// Whether there's a word at this index, and it's in `list`, which has spaces between its words.
pub fn is_among(words: [Word], at: Int, list: Str) -> Bool {
  words.get(at) is some(word) and word.is_among(list)
}

pub fn Word.is_among(self, list: Str) -> Bool { list.words().has(@text) }

pub fn has_any(found: [Word], list: Str) -> Bool { found.any(word => word.is_among(list)) }

// The spaces and punctuation between the word at this index and the one before it.
pub fn gap_before(text: Str, words: [Word], at: Int) -> Str {
  text[(words.get(at - 1)?.end else 0)..(words.get(at)?.start else text.size)]
}

// Word processors have many dashes, which all look alike.
pub fn is_dash(text: Str) -> Bool {
  not text.is_empty() and text.chars.all(char => char is '-' | '\u{2010}'..='\u{2015}' | '\u{2212}')
}

test "words keep their positions" {
  text = "(Émile's) 25 °C!"
  words = split(text)
  expect words.map(word => word.text) == ["Émile", "s", "25", "c"]
  expect gap_before(text, words, 0) == "("
  expect gap_before(text, words, 3) == " °"
  expect gap_before(text, words, 4) == "!"
}
