// Tells when a choice names others by number or by place, as "choices 1 and 2" and "the top two"
// do.
import ./letters { Lettered }
import ./vocabulary { edges, linking_words, spelled_number, words_after_a_letter, words_for_choice }
import ./words { Word, gap_before, is_among }

// A word such as "2", "2nd" or "two".
data Number { value: Int, is_spelled: Bool = false, is_ordinal: Bool = false }

const digits = ascii_set("0123456789")

fn number_of(word: Word) -> Number? {
  size = word.text.bytes.skip(0, digits)
  if size == 0 {
    return Number { value: try spelled_number(word, :choice_number), is_spelled: true }
  }

  if word.text[size..] is not "" | "st" | "nd" | "rd" | "th" { return none }
  Number { value: try word.text[..size].to_int(), is_ordinal: size < word.text.size }
}

pub fn names_others(choices: [Lettered], place: Int) -> Bool {
  found = choices[place].words
  numbers =
    found.filter_map(word => number_of(word)).filter(number => 1 <= number.value <= choices.size)
  has_edge = found.any(word => word.is_among(edges))
  if numbers.is_empty() and not has_edge { return false }

  is_bare = found.all(word => {
    word.is_among(linking_words)
      or word.is_among("{edges} upper lower first last at in on")
      or number_of(word) is not none
  })

  // Science has many kinds of response.
  is_about_choices = found.any(word => {
    word.is_among(words_for_choice) and (is_bare or not word.is_among("response responses"))
  })

  has_ordinal = numbers.any(number => number.is_ordinal)
  has_count = numbers.any(number => number.value > 1 and not number.is_ordinal)
  if is_about_choices and (has_ordinal or has_edge and (has_count or has_edge_choice(found))) {
    return true
  }

  // "Option 1" as choice A is one of the stem's options.
  if numbers.any(number => number.value != place + 1) and has_numbered_choice(choices, place) {
    return true
  }

  has_end = has_edge or has_ordinal or found.any(word => word.is_among("upper lower first last"))
  is_bare and (has_count and has_end or lists_plain_choices(found, choices[..place]))
}

// Whether it has words like "the top choice" or "the answer at the bottom".
fn has_edge_choice(found: [Word]) -> Bool {
  named = found.filter(word => not word.is_among("at in on the very"))
  for at, word in named {
    is_beside_choice = [at - 1, at + 1].any(other => is_among(named, other, words_for_choice))
    if word.is_among(edges) and is_beside_choice { return true }
  }

  false
}

const number_openers = ascii_set(" #(:")

// Whether it has words like "choice 2", and not like "a response 2 hours later".
fn has_numbered_choice(choices: [Lettered], place: Int) -> Bool {
  (text, found) = (choices[place].text, choices[place].words)
  for noun, word in found {
    if not word.is_among(words_for_choice) { continue }

    at = if is_among(found, noun + 1, "number numbers no") { noun + 2 } else { noun + 1 }
    number = number_of(found.get(at) else continue) else continue
    if not gap_before(text, found, noun + 1).trim_chars(number_openers).is_empty() { continue }

    is_whole = at + 1 == found.size
      or gap_before(text, found, at + 1) != " "
      or is_among(found, at + 1, words_after_a_letter)
    is_plain_noun = word.is_among("choice choices option options")
      or word.is_among("answer answers") and not number.is_spelled
    if number.value <= choices.size and (is_whole or is_plain_noun) { return true }
  }

  false
}

// Whether it's like "1 and 3" below "tin", "iron" and "zinc". Below "1 only" or "10 g", the numbers
// would be the question's own.
fn lists_plain_choices(found: [Word], above: [Lettered]) -> Bool {
  numbers = found.filter_map(word => number_of(word))
  numbers.size > 1 and found.any(word => word.is_among("and or nor")) and numbers.all(number => {
    not number.is_spelled
      and above.get(number.value - 1) is some(named)
      and named.words.all(word => number_of(word) is none)
  })
}
