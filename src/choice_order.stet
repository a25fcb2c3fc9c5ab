// Moves a question's choices, and rewrites the letters by which they name each other.
import random
import ./question { Choice, Choices, Mention, Place }

// Where each choice goes. The choice at `from` moves to `targets[from]`, and the one that arrives
// at `to` comes from `sources[to]`.
pub type Order { pub readonly sources: List<Place>, pub readonly targets: List<Place> }
  // No choice is lost or repeated.
  claim @sources.size == @targets.size and @sources.size <= 26
  claim every to, from in @sources { from < @targets.size and @targets[from] == to }
  claim every from, to in @targets { to < @sources.size and @sources[to] == from }

pub fn Order.unchanged(size: Int) -> Order {
  require 0 <= size <= 26
  claim result.sources.size == size and every to, from in result.sources { to == from }

  var places = List<Place>()
  for place in 0..size { places.push(place) }
  Order { sources: places, targets: places }
}

pub fn Order.swap(edit self, first: Place, second: Place) {
  require first < @sources.size, second < @sources.size

  @sources.swap(first, second)
  @targets[@sources[first]] = first
  @targets[@sources[second]] = second
}

// Whether `after` is `before` with the same words and the same star, naming the same choices.
pub spec fn is_same_choice(before: Choice, after: Choice, order: Order) -> Bool {
  after.opening == before.opening
    and after.is_correct == before.is_correct
    and after.freedom == before.freedom
    and after.mentions.size == before.mentions.size
    and every at, mention in after.mentions { is_same_mention(before.mentions[at], mention, order) }
}

spec fn is_same_mention(before: Mention, after: Mention, order: Order) -> Bool {
  after.conjunction == before.conjunction
    and after.following == before.following
    and after.is_ordered == before.is_ordered
    and after.places.size == before.places.size
    and every at, place in after.places { order.sources.get(place) == before.places[at] }
}

pub spec fn is_rearranged(before: [Choice], after: [Choice], order: Order) -> Bool {
  after.size == before.size
    and order.sources.size == before.size
    and every to, choice in after { is_same_choice(before[order.sources[to]], choice, order) }
}

// Whether pinned choices and fences keep their letters, and nothing crosses a fence.
pub spec fn respects(order: Order, choices: [Choice]) -> Bool {
  order.sources.size == choices.size
    and (every place, choice in choices {
      choice.freedom is :free or order.sources[place] == place
    })
    and every place, choice in choices {
      if choice.freedom is :fence {
        every to, from in order.sources { (to < place) == (from < place) }
      }
    }
}

fn relettered(choice: Choice, order: Order) -> Choice {
  require every mention in choice.mentions {
    every place in mention.places { place < order.targets.size }
  }

  claim is_same_choice(choice, result, order)

  mentions = choice.mentions.map(mention => Mention {
    ..mention,
    places: mention.places.map(place => order.targets[place]),
  })

  Choice { ..choice, mentions }
}

pub fn rearranged(choices: Choices, order: Order) -> Choices {
  require order.sources.size == choices.size
  claim is_rearranged(choices, result, order)

  order.sources.map(from => relettered(choices[from], order))
}

// A Fisher-Yates shuffle of the free choices between each fence and the next.
pub fn random_order(choices: Choices, edit rng: random.Rng) -> Order {
  claim respects(result, choices)

  var order = Order.unchanged(choices.size), movable = List<Place>()
  for place, choice in choices {
    invariant every other in movable { other < place and choices[other].freedom is :free }
    invariant every other in movable {
      every between in other..place { choices[between].freedom is not :fence }
    }

    match choice.freedom {
      :free => {
        movable.push(place)
        order.swap(place, movable[rng.below(movable.size)])
      }
      :pinned => {}
      :fence => movable.clear()
    }
  }

  order
}
