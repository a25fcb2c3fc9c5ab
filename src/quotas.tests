import ./passage { Passage }
import ./question { Question }

type GroupSize = Int where 1 <= it <= 5
type FewSizes = List<GroupSize> where it.size <= 8

// Makes a group of each size, with the questions numbered from 1.
fn groups_of(sizes: [GroupSize], topic: Str = "Ice") -> List<Group> {
  var number = 0
  sizes.map(size => {
    questions =
      List.filled_by(size, at => Question { number: number + at + 1, stem: "", choices: [] })
    number += size
    Group { topic, passage: Passage.introduced("{number}"), questions }
  })
}

fn can_make(sizes: [GroupSize], sum: Int) -> Bool {
  first = sizes.first() else return sum == 0
  can_make(sizes[1..], sum) or can_make(sizes[1..], sum - first)
}

test "no question is picked twice, and a passage is only cut if it has to be" (
  sizes: FewSizes,
  seed: u8,
) {
  groups = groups_of(sizes)
  var rng = random.new(seed)
  for count in 1..=total(groups) {
    picked = pick(groups, [Quota { topic: "Ice", count }], edit rng)
    numbers = picked.flat_map(group => group.questions.map(each_question => each_question.number))
    expect numbers.size == count and Set.of(numbers).size == count
    expect picked.count(group => not groups.has(group))
      == if can_make(sizes, count) { 0 } else { 1 }
  }
}

test "every question has a chance" {
  var rng = random.new(1), seen = Set<Int>()
  for _ in 0..100 {
    for group in pick(groups_of([1, 3, 1, 2, 1]), [Quota { topic: "Ice", count: 3 }], edit rng) {
      seen.extend(group.questions.map(each_question => each_question.number))
    }
  }

  expect seen.size == 8
}

test "quotas that can't be met are refused" {
  groups = groups_of([1, 2]) + groups_of([4], "Air")
  two = Quota { topic: "Ice", count: 2 }
  var rng = random.new(1)
  expect pick(groups, [Quota { ..two, count: 4 }], edit rng) fails :too_few(_, 3)
  expect pick(groups, [two, two], edit rng) fails :repeated_topic("Ice")
  expect respelled([Quota { ..two, topic: "ICE" }], groups) == [two]
  expect respelled([Quota { ..two, topic: "Fire" }], groups) fails :unknown_topic("Fire")
}
