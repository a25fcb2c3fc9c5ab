// Which questions the teacher asks for or leaves out, by their numbers in the clean copy.
import ./question { Group }

pub type Wish =
  | asked_for
  | left_out
  | open  // It may be picked at random.

pub data Wishes {
  by_number: Map<Int, Wish> = Map(),
  is_asking: Bool = false,  // There's a --use or a --keep, even if nothing is left of it.
}

pub fn Wishes.about(self, number: Int) -> Wish { @by_number.get(number) else :open }

// How many of the group's questions have this wish.
pub fn Wishes.count(self, group: Group, wish: Wish) -> Size {
  group.questions.count(asked => @about(asked.number) == wish)
}

pub fn Wishes.total(self, groups: [Group], wish: Wish) -> Int {
  groups.sum(group => Int(@count(group, wish)))
}

// How many of the questions aren't left out.
pub fn Wishes.left(self, groups: [Group]) -> Int {
  @total(groups, :asked_for) + @total(groups, :open)
}
