// Works out which choices can't be dropped without changing what the rest of a question means.
//
// A wrong guess must only cost keeping a choice. So one that may be needed is taken to be.
import ./letters { Lettered }
import ./none_above { is_none_of_the_above }
import ./question { Choices, Place }
import ./references { Reach }
import ./vocabulary { count_qualifiers, is_count, is_plural_count, linking_words }
import ./words { Word, has_any, is_among }

// For each choice, those that have to stay if it does.
pub fn of_choices(choices: Choices) -> List<List<Place>> {
  claim result.size == choices.size
  claim every others in result {
    every other in others { other < choices.size }
  }

  claim every at, choice in choices {
    every mention in choice.mentions {
      every place in mention.places { result[at].has(place) }
    }
  }

  wordings = choices.map(choice => choice.wording())
  texts = wordings.map(wording => letters.find(wording))
  reaches = List.filled_by(texts.size, place => references.reach_of(texts, place))
  has_two_nones = wordings.count(wording => is_none_of_the_above(wording)) > 1

  List.filled_by(choices.size, place => {
    named = if choices[place].mentions.is_empty() {
      holding_letters(unsure_places(texts[place], place), choices.size)
    } else {
      choices[place].mentions.flat_map(mention => mention.places)
    }

    extent = extent_of(texts[place].words, place, reaches, has_two_nones)
    named + question.first_places(choices.size).filter(other => match extent {
      :nothing => false
      :first_two => other < 2
      :those_above => other < place
      :the_others => other < place or other > place and reaches[other] is :nothing
      :everything => other != place
    })
  })
}

// Those that have to stay for a stem or a passage that says "choice B".
pub fn of_context(context: Str, size: Int) -> List<Place> {
  holding_letters(references.named_by_context(letters.find(context)), size)
}

// A letter that isn't rewritten only names the same choice if none above that one is dropped.
fn holding_letters(named: [Place], size: Int) -> List<Place> {
  claim every place in result { place < size }
  claim every place in named {
    if place < size {
      every above in 0..=place { result.has(above) }
    }
  }

  last = named.filter(place => place < size).max() else return []
  question.first_places(last + 1)
}

// A letter straight after one of these is that thing's, and not a choice's.
const lettered_things =
  "vitamin hepatitis influenza type group beaker flask tube jar plant sample " + "trial point"

// The other choices that a choice's letters might name.
fn unsure_places(text: Lettered, own: Int) -> List<Place> {
  is_about_things = not text.letters.is_empty()
    and text.letters.all(letter => is_among(text.words, letter.word - 1, lettered_things))
  if is_about_things { [] } else { text.possible_places().filter(place => place != own) }
}

// The choices that one speaks of without their letters.
type Extent =
  | nothing
  | first_two
  | those_above
  | the_others  // It leaves out a "none of these" or the like below it.
  | everything

fn extent_of(found: [Word], place: Int, reaches: [Reach], has_two_nones: Bool) -> Extent {
  if reaches[place] is :nothing {
    return if makes_exception(found) or counts_answers(found) { :the_others } else { :nothing }
  }

  is_below_pair = place >= 2 and not reaches[2..place].has(:nothing)
  if is_below_pair and means_pair(found) { return :first_two }

  if reaches[place] is :particular and not means_all_before(found) {
    // A lone "second" is an answer, as to which of Newton's laws it is.
    return if found.size == 1 { :nothing } else { :everything }
  }

  // Dropping wrong choices can't make "none of the above" right, or wrong.
  looks_down = has_any(found, "following below")
  is_none = is_among(found, 0, "none") and not found.any(word => is_plural_count(word))
  if is_none and not looks_down and not has_two_nones { return :nothing }

  looks_up = has_any(found, "above previous preceding foregoing aforementioned")
  if looks_up and not looks_down { :those_above } else { :the_others }
}

// Whether it's like "none of the preceding", which has a word of position but singles out no
// choice.
fn means_all_before(found: [Word]) -> Bool {
  is_among(found, 0, "all none")
    and found.all(word => word.is_among(linking_words) or word.text == "previous")
}

// Whether it's like "both" or "neither of these".
fn means_pair(found: [Word]) -> Bool {
  is_among(found, 0, "both neither either")
    and found[1..].all(word => word.is_among("one of the these them above is are correct true"))
}

// Whether it's like "all but iron" or "all are true except A", and not "all cells except sperm".
fn makes_exception(found: [Word]) -> Bool {
  end = found.find_where(word => word.is_among("except but")) else return false
  has_any(found[..end], "all any each everything anything")
    and found[..end].all(
      word => word.is_among(linking_words) or word.is_among("everything anything")
    )
}

// Whether it's like "more than one is correct".
fn counts_answers(found: [Word]) -> Bool {
  has_any(found, "correct incorrect true false")
    and found.any(word => is_count(word))
    and found.all(
      word => word.is_among(linking_words) or word.is_among(count_qualifiers) or is_count(word)
    )
}
