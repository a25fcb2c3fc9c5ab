import ./question { Freedom }

fn choices_of(freedoms: [Freedom]) -> Choices {
  freedoms.map(freedom => Choice { opening: "", freedom })
}

// Every order that 500 shuffles give, as the letters of the original choices.
fn orders_seen(freedoms: [Freedom]) -> List<Text> {
  var rng = random.new(1), seen = Set<Text>()
  for _ in 0..500 {
    order = random_order(choices_of(freedoms), edit rng)
    seen.add(order.sources.map(place => "{question.letter(place)}").join(""))
  }

  seen.keys().sorted()
}

test "a shuffle reaches every order that's allowed, and no other" {
  expect orders_seen([:free, :free, :free]) == ["ABC", "ACB", "BAC", "BCA", "CAB", "CBA"]
  expect orders_seen([:free, :pinned, :free]) == ["ABC", "CBA"]
  expect orders_seen([:free, :free, :fence, :free, :free]) == ["ABCDE", "ABCED", "BACDE", "BACED"]
  expect orders_seen([]) == [""]
}

test "a mention and a star follow their choices" {
  both = Mention { places: [0, 2], conjunction: "and", following: " are" }
  choices: Choices = [
    Choice { opening: "iron" },
    Choice { opening: "salt", is_correct: true },
    Choice { opening: "zinc" },
    Choice { opening: "Both ", mentions: [both] },
  ]
  var order = Order.unchanged(4)
  order.swap(0, 1)
  moved = rearranged(choices, order)

  expect moved.map(choice => choice.wording()) == ["salt", "iron", "zinc", "Both B and C are"]
  expect question.answers(moved) == [0]
}
