// Works out what a question's choices say about each other, and so how far each may be moved.
//
// A wrong guess must only cost some shuffling. So letters are rewritten only when they surely name
// choices, and otherwise the choices that they might name stay where they are.
import ./elements
import ./letters { Lettered }
import ./none_above { is_none_held, opens_with_none_of }
import ./positional
import ./question { Choice, Choices, Freedom, Mention, Place }
import ./vocabulary {
  count_qualifiers, groups, is_count, is_of_group, is_plural_count, linking_words, positions,
  quantifiers, words_before_above, words_for_choice,
}
import ./words { Word, has_any, is_among }

pub data TypedChoice { text: Text, is_correct: Bool = false }

// Letters in a question about one of these are likely to be its subject.
const lettered_subjects = "vitamin vitamins blood hepatitis influenza base bases nucleotide "
  + "nucleotides allele alleles letter letters lettered labeled labelled marked diagram figure graph "
  + "drawing picture map"

// `context` is the stem, along with any passage.
pub fn choices(typed: [TypedChoice], context: Str) -> Choices {
  require typed.size <= 26
  claim result.size == typed.size
  claim every place, choice in result { choice.is_correct == typed[place].is_correct }
  claim is_none_held(result)

  texts = typed.map(choice => letters.find(choice.text))
  around = letters.find(context)
  var found = sure_mentions(texts, around) else pinned_by_letters(texts, around)

  reaches = List.filled_by(texts.size, place => reach_of(texts, place))
  keeps_order = reaches.has(:particular)
    or typed.all(
      choice => choice.text.lower_ascii().trim_suffix(".") is "true" | "false" | "yes" | "no"
    )
  for place, edit choice in found {
    choice.is_correct = typed[place].is_correct
    if reaches[place] is :sweeping {
      choice.freedom = :fence
    } else if keeps_order and choice.freedom is :free {
      choice.freedom = :pinned
    }
  }

  found
}

// Returns none if any letter in the question might mean something other than a choice.
fn sure_mentions(texts: [Lettered], context: Lettered) -> List<Choice>? {
  claim if result is some(found) {
    found.size == texts.size and every place, choice in found {
      choice.freedom is :fence or choice.opening == texts[place].text
    }
  }

  if context.words.any(word => word.is_among(lettered_subjects)) { return none }
  if context.letters.any(letter => letter.place < texts.size) { return none }
  if elements.may_be_named(texts) { return none }

  has_letters = texts.map(text => {
    text.is_bare() or text.possible_places().any(place => place < texts.size)
  })

  var found = List<Choice>()
  for place, text in texts {
    if not has_letters[place] {
      found.push(Choice { opening: text.text })
      continue
    }

    // This also rules out a choice that names itself, as "A and C" does when it's choice A.
    if text.letters.any(letter => has_letters.get(letter.place) != false) { return none }

    // It's a fence so that it stays below the choices that it names.
    found.push(Choice { ..try text.as_mentions(), freedom: :fence })
  }

  has_order = found.any(choice => choice.mentions.any(mention => shows_order(mention)))
  for edit choice in found {
    for edit mention in choice.mentions { mention.is_ordered = mention.is_ordered and has_order }
    choice = choice.with_letters_sorted()
  }

  found
}

// If one of a question's lists is plainly an order, so is an "A, B, C" beside it.
fn shows_order(mention: Mention) -> Bool {
  following = mention.following.lower_ascii()
  is_said = following.contains("respectively") or following.contains("in that order")
  mention.is_ordered and (is_said or not mention.places.is_sorted())
}

// The choices that some letter might name.
pub fn possibly_named(texts: [Lettered], context: Lettered) -> List<Place> {
  named = texts.flat_map(text => text.possible_places()) + named_by_context(context)
  named.filter(place => place < texts.size)
}

// The letters of a stem or a passage that has words such as "choice B".
pub fn named_by_context(context: Lettered) -> List<Place> {
  names_choice = context.letters.any(letter => context.follows_word_for_choice(letter))
  if names_choice { context.possible_places() } else { [] }
}

fn pinned_by_letters(texts: [Lettered], context: Lettered) -> List<Choice> {
  claim result.size == texts.size
  claim every place, choice in result { choice.opening == texts[place].text }

  named = possibly_named(texts, context)
  List.filled_by(texts.size, place => {
    is_pinned =
      named.has(Place(place)) or texts[place].possible_places().any(other => other < texts.size)
    Choice { opening: texts[place].text, freedom: if is_pinned { :pinned } else { :free } }
  })
}

// How a choice refers to others that it doesn't name by their letters.
pub type Reach =
  | nothing
  | sweeping    // "All of the above" means the same however those above are arranged.
  | particular  // "The first two answers" doesn't, and nor does "B onward".

pub fn reach_of(texts: [Lettered], place: Int) -> Reach {
  if texts[place].has_open_range() or positional.names_others(texts, place) { return :particular }
  reach(texts[place].words, place)
}

fn reach(found: [Word], place: Int) -> Reach {
  claim if opens_with_none_of(found) { result is not :nothing }

  is_plain = found.all(word => {
    word.is_among(linking_words)
      or is_count(word)
      or word.text == "some"
      or word.is_among(count_qualifiers)
      or word.is_among(positions)
  })

  if has_any(found, positions) and (is_plain or has_any(found, words_for_choice)) {
    return :particular
  }

  // Unless just two are above it, "both of the above" means the nearest two.
  if place > 2 and has_any(found, "above preceding") and has_any(found, "both neither either") {
    return :particular
  }

  if is_plain and (has_any(found, groups) or has_any(found, "all none both neither either")) {
    return :sweeping
  }

  for at, word in found {
    if word.is_among(quantifiers) and is_of_group(found, at) { return :sweeping }
  }

  if opens_with_none_of(found) or sweeps_by_name(found) { return :sweeping }

  for at, word in found {
    if word.is_among("above below") and points_at_choices(found, at) { return :particular }
  }

  :nothing
}

// Whether it's like "all the metals above" or "all three metals", and not "all life above the sea".
fn sweeps_by_name(found: [Word]) -> Bool {
  first = found.find_where(word => word.is_among(quantifiers)) else return false
  rest = found[first + 1..]
  for at, word in rest {
    has_object = is_among(rest, at + 1, "the a an") or rest.get(at + 1)?.text.to_u64() is not none
    if word.is_among("above listed mentioned") and not has_object { return true }
  }

  rest.first_where(word => not word.is_among("one of the")) is some(word) and is_plural_count(word)
}

// Tells "same as above" from "above the water table" and "100 °C or above".
fn points_at_choices(found: [Word], at: Int) -> Bool {
  is_among(found, at - 1, words_before_above) or is_among(found, at + 1, words_for_choice)
}
