// Which questions the teacher asks for or leaves out, by their numbers in the clean copy.
import ./question { Group }

pub type Wish =
  | asked_for
  | left_out
  | open  // It may be picked at random.

pub data Wishes {
  by_number: Map<Int, Wish> = Map(),
  is_asking: Bool = false,  // There's a --use or a --keep, even if nothing is left of it.
}

pub fn Wishes.about(self, number: Int) -> Wish { @by_number.get(number) else :open }

// How many of the group's questions have this wish.
pub fn Wishes.count(self, group: Group, wish: Wish) -> Size {
  group.questions.count(asked => @about(asked.number) == wish)
}

pub fn Wishes.total(self, groups: [Group], wish: Wish) -> Int {
  groups.sum(group => Int(@count(group, wish)))
}

// How many of the questions aren't left out.
pub fn Wishes.left(self, groups: [Group]) -> Int {
  @total(groups, :asked_for) + @total(groups, :open)
}

pub type Problem = unreadable_list | unknown_number(Int)

pub fn Problem.message(self) -> Text {
  match self {
    :unreadable_list => "a list is like 3,7-9, and its ranges go from low to high"
    :unknown_number(number) => "the clean copy has no question {number}"
  }
}

// Reads a list such as "3,7-9", for a clean copy that has `size` questions.
pub fn read_list(typed: Str, size: Int) -> Set<Int> {
  var numbers = Set<Int>()
  for part in typed.split(',') {
    (from, to) = part.cut('-')
    first = read_number(from, size)
    last = read_number(to else from, size)
    if last < first { fail Problem.unreadable_list }
    for number in first..=last { _ = numbers.add(number) }
  }

  numbers
}

fn read_number(typed: Str, size: Int) -> Int {
  number = typed.trim().parse_digits(10) else fail Problem.unreadable_list
  if not (1 <= number <= size) { fail Problem.unknown_number(number) }
  number
}

// The questions that each option names.
pub data Named { used: Set<Int> = Set(), skipped: Set<Int> = Set() }

pub data Clash { number: Int }

pub fn Clash.message(self) -> Text { "--use and --skip both name question {@number}" }

pub fn settle(named: Named) -> Map<Int, Wish> {
  claim fails == any number in named.used { named.skipped.has(number) }
  claim if succeeds {
    every number: Int {
      (result.get(number) == Wish.asked_for) == named.used.has(number)
        and (result.get(number) == Wish.left_out) == named.skipped.has(number)
    }
  }

  var by_number = Map<Int, Wish>()
  for number in named.skipped { by_number[number] = :left_out }
  for number in named.used {
    if named.skipped.has(number) { fail Clash { number } }
    by_number[number] = :asked_for
  }

  by_number
}
