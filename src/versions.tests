import ./samples { bank_of, biology, chemistry }

test "versions differ in the order of their questions" {
  picked = bank_of([biology, chemistry]).groups
  var dealer = Dealer(), rng = random.new(1), orders = Set<List<Int>>()
  for _ in 0..5 {
    _ = orders.add(dealer.deal(picked, edit rng).groups.map(group => group.questions[0].number))
  }

  expect orders.size == 5 and dealer.repeated_keys == 0
}

test "a key is only repeated once there are no new ones" {
  picked = bank_of(["1. Which?\n*a. ice\nb. tin\nc. air"]).groups
  var dealer = Dealer(), rng = random.new(each(0..20))
  keys = List.filled_by(3, _ => dealer.deal(picked, edit rng).key())
  expect keys.sorted() == [[[0]], [[1]], [[2]]] and dealer.repeated_keys == 0

  _ = dealer.deal(picked, edit rng)
  expect dealer.repeated_keys == 1
}
