import ./question { Question }

type GroupSize = Int where 1 <= it <= 5
type FewSizes = List<GroupSize> where it.size <= 8

// Makes a group of each size, with the questions numbered from 1.
fn groups_of(sizes: [GroupSize], topic: Str = "Ice") -> List<Group> {
  var number = 0
  sizes.map(size => {
    questions =
      List.filled_by(size, at => Question { number: number + at + 1, stem: "", choices: [] })
    number += size
    Group { topic, passage: Passage.introduced("{number}"), questions }
  })
}

fn can_make(sizes: [GroupSize], sum: Int) -> Bool {
  first = sizes.first() else return sum == 0
  can_make(sizes[1..], sum) or can_make(sizes[1..], sum - first)
}

test "no question is picked twice, and a passage is only cut if it has to be" (
  sizes: FewSizes,
  seed: u8,
) {
  groups = groups_of(sizes)
  var rng = random.new(seed)
  for count in 1..=total(groups) {
    picked = pick(groups, [Quota { topic: "Ice", count }], Wishes {}, edit rng)
    numbers = picked.flat_map(group => group.questions.map(each_question => each_question.number))
    expect numbers.size == count and Set.of(numbers).size == count
    expect picked.count(group => not groups.has(group))
      == if can_make(sizes, count) { 0 } else { 1 }
  }
}

test "every question has a chance" {
  var rng = random.new(1), seen = Set<Int>()
  for _ in 0..100 {
    for group in pick(
      groups_of([1, 3, 1, 2, 1]),
      [Quota { topic: "Ice", count: 3 }],
      Wishes {},
      edit rng,
    ) {
      seen.extend(group.questions.map(each_question => each_question.number))
    }
  }

  expect seen.size == 8
}

test "quotas that can't be met are refused" {
  groups = groups_of([1, 2]) + groups_of([4], "Air")
  two = Quota { topic: "Ice", count: 2 }
  var rng = random.new(1)
  expect pick(groups, [Quota { ..two, count: 4 }], Wishes {}, edit rng) fails :too_few(_, 3)
  expect pick(groups, [two, two], Wishes {}, edit rng) fails :repeated_topic("Ice")
  expect respelled([Quota { ..two, topic: "ICE" }], groups) == [two]
  expect respelled([Quota { ..two, topic: "Fire" }], groups) fails :unknown_topic("Fire")
}

fn numbers_in(groups: [Group]) -> List<List<Int>> {
  groups.map(group => group.questions.map(asked => asked.number)).sorted()
}

fn wishing(asked_for: [Int] = [], left_out: [Int] = []) -> Wishes {
  pairs = asked_for.map(number => (number, Wish.asked_for))
    + left_out.map(number => (number, Wish.left_out))
  Wishes { by_number: Map.of_pairs(pairs), is_asking: not asked_for.is_empty() }
}

test "with no quotas, a test is what's asked for, or else what isn't left out" {
  groups = groups_of([1, 3, 2])
  expect pick_all(groups, Wishes {}) == groups
  expect numbers_in(pick_all(groups, wishing([4, 2], left_out: [5]))) == [[2, 4]]
  expect numbers_in(pick_all(groups, wishing(left_out: [3, 5, 6]))) == [[1], [2, 4]]
  expect pick_all(groups, Wishes { is_asking: true }).is_empty()
}

test "a passage's open questions are picked together, and join those that are asked for" {
  groups = groups_of([4, 1])
  wished = wishing([3], left_out: [2])
  (count, expected) = each((1, "[[3]]"), (2, "[[3], [5]]"), (3, "[[1, 3, 4]]"))
  var rng = random.new(each(0..10))
  picked = pick(groups, [Quota { topic: "Ice", count }], wished, edit rng)
  expect "{numbers_in(picked)}" == expected and topics_cut_short(picked, groups, wished).is_empty()
}

test "wishes that don't fit the quotas are refused" {
  groups = groups_of([1, 3]) + [Group { ..groups_of([4, 1])[1], topic: "Air" }]
  two = [Quota { topic: "Ice", count: 2 }]
  var rng = random.new(1)
  expect pick(groups, two, wishing([1, 2, 4]), edit rng) fails :too_many(_, 3)
  expect pick(groups, two, wishing([5]), edit rng) fails :no_quota("Air")
  expect pick(groups, two, wishing([1], left_out: [2, 3, 4]), edit rng) fails :too_few(_, 1)
}

type WishedGroup = List<Wish> where 1 <= it.size <= 5
type WishedGroups = List<WishedGroup> where it.size <= 6

test "any wishes are granted, and open questions are only cut short if they have to be" (
  drawn: WishedGroups,
  seed: u8,
) {
  groups = groups_of(drawn.map(group => GroupSize(group.size)))
  all = drawn.flatten()
  wished = Wishes { by_number: Map.of_pairs(List.filled_by(all.size, at => (at + 1, all[at]))) }
  asked_for = all.count(wish => wish is :asked_for)
  sizes = drawn.filter_map(group => GroupSize.of(group.count(wish => wish is :open)))

  var rng = random.new(seed)
  for count in max(asked_for, 1)..=asked_for + sizes.sum() {
    picked = pick(groups, [Quota { topic: "Ice", count }], wished, edit rng)
    numbers = numbers_in(picked).flatten()
    expect numbers.size == count and numbers == Set.of(numbers).keys().sorted()
    for at, wish in all {
      if wish is not :open { expect numbers.has(at + 1) == (wish is :asked_for) }
    }

    expect Set.of(picked.map(part => part.passage)).size == picked.size
    expect topics_cut_short(picked, groups, wished).size
      == if can_make(sizes, count - asked_for) { 0 } else { 1 }
  }
}
