// Which questions the teacher asks for or leaves out, by their numbers in the clean copy.
import ./question { Group }

pub type Wish =
  | asked_for
  | left_out
  | open  // It may be picked at random.

pub data Wishes {
  by_number: Map<Int, Wish> = Map(),
  is_asking: Bool = false,  // There's a --use or a --keep, even if nothing is left of it.
}

pub fn Wishes.about(self, number: Int) -> Wish { @by_number.get(number) else :open }

// How many of the group's questions have this wish.
pub fn Wishes.count(self, group: Group, wish: Wish) -> Size {
  group.questions.count(asked => @about(asked.number) == wish)
}

pub fn Wishes.total(self, groups: [Group], wish: Wish) -> Int {
  groups.sum(group => Int(@count(group, wish)))
}

// How many of the questions aren't left out.
pub fn Wishes.left(self, groups: [Group]) -> Int {
  @total(groups, :asked_for) + @total(groups, :open)
}

pub type Problem = unreadable_list | unknown_number(Int)

pub fn Problem.message(self) -> Text {
  match self {
    :unreadable_list => "a list is like 3,7-9, and its ranges go from low to high"
    :unknown_number(number) => "the clean copy has no question {number}"
  }
}

// Reads a list such as "3,7-9", for a clean copy that has `size` questions.
pub fn read_list(typed: Str, size: Int) -> Set<Int> {
  var numbers = Set<Int>()
  for part in typed.split(',') {
    (from, to) = part.cut('-')
    first = read_number(from, size)
    last = read_number(to else from, size)
    if last < first { fail Problem.unreadable_list }
    for number in first..=last { _ = numbers.add(number) }
  }

  numbers
}

fn read_number(typed: Str, size: Int) -> Int {
  number = typed.trim().parse_digits(10) else fail Problem.unreadable_list
  if not (1 <= number <= size) { fail Problem.unknown_number(number) }
  number
}

// The questions that each option names.
pub data Named { used: Set<Int>, skipped: Set<Int>, kept: Set<Int>, avoided: Set<Int> }

pub type Clash = of_numbers(Int) | of_folders(Int)

pub fn Clash.message(self) -> Text {
  match self {
    :of_numbers(number) => "--use and --skip both name question {number}"
    :of_folders(number) =>
      "--keep and --avoid both name question {number}, so settle it with --use or --skip"
  }
}

// A number outranks a folder.
pub spec fn Named.asks_for(self, number: Int) -> Bool {
  @used.has(number) or @kept.has(number) and not @skipped.has(number)
}

pub spec fn Named.leaves_out(self, number: Int) -> Bool {
  @skipped.has(number) or @avoided.has(number) and not @used.has(number)
}

pub fn settle(named: Named, is_asking: Bool) -> Wishes {
  claim fails == any number: Int { named.asks_for(number) and named.leaves_out(number) }
  claim if succeeds {
    every number: Int {
      (result.about(number) is :asked_for) == named.asks_for(number)
        and (result.about(number) is :left_out) == named.leaves_out(number)
    }
  }

  var by_number = Map<Int, Wish>()
  all = named.used.union(named.skipped).union(named.kept).union(named.avoided)
  for number in all {
    invariant every other: Int {
      is_done = all.has(other) and not _rest.has(other)
      (by_number.get(other) == Wish.asked_for) == (is_done and named.asks_for(other))
        and (by_number.get(other) == Wish.left_out) == (is_done and named.leaves_out(other))
    }

    is_numbered = named.used.has(number) or named.skipped.has(number)
    is_asked_for = if is_numbered { named.used.has(number) } else { named.kept.has(number) }
    is_left_out = if is_numbered { named.skipped.has(number) } else { named.avoided.has(number) }
    if is_asked_for and is_left_out {
      fail if is_numbered { Clash.of_numbers(number) } else { Clash.of_folders(number) }
    }

    by_number[number] = if is_asked_for { :asked_for } else { :left_out }
  }

  Wishes { by_number, is_asking }
}
