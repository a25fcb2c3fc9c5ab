test "a list has numbers and ranges, in any order" {
  expect read_list("3,7-9", 9) == Set.of([3, 7, 8, 9])
  expect read_list("5-5, 2 - 3,03 ,1", 9) == Set.of([1, 2, 3, 5])
}

test "a list that can't be read is refused" {
  typed =
    each("", "x", "9-7", "3,", "3,,4", "-3", "3-", "+3", "1-2-3", "3 4", "1.5", "9".repeat(30))
  expect read_list(typed, 9) fails :unreadable_list
}

test "so is a number that the clean copy doesn't have" {
  expect read_list("0-3", 9) fails :unknown_number(0)
  expect read_list("3,10", 9) fails :unknown_number(10)
  expect read_list("1-9000000000000", 9) fails :unknown_number(9_000_000_000_000)
}
