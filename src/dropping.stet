// Drops wrong choices, for students who are entitled to fewer.
import random
import ./needs
import ./question { Choice, Choices, Group, Mention, Place, Question }

pub type Limit = Int where it >= 2, "must be at least 2"

pub fn from_groups(groups: [Group], limit: Limit, edit rng: random.Rng) -> List<Group> {
  groups.map(group => {
    passage = group.passage?.for_questions(1, 2) else ""
    questions = group.questions.map(asked => from_question(asked, passage, limit, edit rng))
    Group { ..group, questions }
  })
}

// `passage` is empty if the question has none.
fn from_question(asked: Question, passage: Str, limit: Limit, edit rng: random.Rng) -> Question {
  if asked.choices.size <= limit { return asked }

  needed = needs.of_choices(asked.choices)
  var required = List.filled(asked.choices.size, false)
  named = needs.of_context("{passage}\n{asked.stem}", asked.choices.size)
  for place in question.answers(asked.choices) + named { keep(edit required, place, needed) }

  var wrong = question.first_places(asked.choices.size)
  wrong.retain(place => not asked.choices[place].is_correct)
  rng.shuffle(edit wrong)
  Question { ..asked, choices: only(asked.choices, best_fit(required, wrong, needed, limit)) }
}

// Marks a choice as kept, along with all that it needs, and all that those need.
fn keep(edit kept: List<Bool>, place: Place, needed: [List<Place>]) {
  var waiting: List<Place> = [place]
  while waiting.pop() is some(next) {
    if kept[next] { continue }
    kept[next] = true
    waiting.extend(needed[next])
  }
}

fn size_of(kept: [Bool]) -> Int { kept.count(is_kept => is_kept) }

// Adds one or more of the `wrong` choices to those that are `required`, earlier ones first. The
// first may need too many others, or leave a gap that none can fill, so each gets a turn at it.
fn best_fit(required: [Bool], wrong: [Place], needed: [List<Place>], limit: Limit) -> List<Bool> {
  var best = List.filled(required.size, true)
  for first in wrong {
    var kept = copy required
    keep(edit kept, first, needed)
    for place in wrong {
      var more = kept
      keep(edit more, place, needed)
      if size_of(more) <= limit { kept = more }
    }

    if is_better(size_of(kept), size_of(best), limit) { best = kept }
    if size_of(best) == limit { break }
  }

  best
}

// The best size is the largest within the limit, or else the smallest.
fn is_better(size: Int, other: Int, limit: Limit) -> Bool {
  if other > limit { size < other } else { other < size <= limit }
}

// Closes the gaps, and rewrites the letters by which the kept choices name each other.
fn only(choices: Choices, kept: [Bool]) -> Choices {
  sources = question.first_places(choices.size).filter(place => kept[place])
  sources.map(from => relettered(choices[from], sources))
}

fn relettered(choice: Choice, sources: [Place]) -> Choice {
  mentions = choice.mentions.map(mention => Mention {
    ..mention,
    places: mention.places.map(place => Place(sources.find(place) else panic("it's needed"))),
  })

  Choice { ..choice, mentions }
}

pub data Tally {
  choices: Int = 0,    // How many were dropped.
  questions: Int = 0,  // How many lost any.
  // The number and the count of choices of each question that still has too many, in order.
  over_limit: List<(Int, Int)> = [],
}

// `after` is what from_groups made of `before`.
pub fn tally(before: [Group], after: [Group], limit: Limit) -> Tally {
  var found = Tally {}
  for group_at, group in after {
    for at, asked in group.questions {
      dropped = before[group_at].questions[at].choices.size - asked.choices.size
      found.choices += dropped
      if dropped > 0 { found.questions += 1 }
      if asked.choices.size > limit { found.over_limit.push((asked.number, asked.choices.size)) }
    }
  }

  found.over_limit.sort()
  found
}
