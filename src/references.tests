import ./choice_order { Order }
import ./samples { read_choices }

// One character for each choice: "." if it's free, "p" if it's pinned, "m" for a fence whose
// letters get rewritten, and "f" for any other fence.
fn freedoms(texts: Str, stem: Str = "Which?") -> Text {
  marks = read_choices(texts, stem).map(choice => match choice.freedom {
    :free => "."
    :pinned => "p"
    :fence => if choice.mentions.is_empty() { "f" } else { "m" }
  })

  marks.join("")
}

test "ordinary choices are free" {
  expect freedoms("A cell wall|above 100 °C|50 °C or above|the first law|Two") == "....."
}

test "choices that surely name others have their letters rewritten" {
  expect freedoms("iron|salt|zinc|Both A and C") == "...m"
  expect freedoms("iron|salt|zinc|a and b only|Neither B nor C", "A magnet lifts a nail.")
    == "...mm"
  expect freedoms("heat it|cool it|as in choice A, but stir it") == "..m"
}

test "each list of letters follows its own choices" {
  (typed, reversed) = each(
    ("A and B, but not C", "B and C, but not A"),
    ("A but not B or C", "C but not A or B"),
    ("choice A, but not choice C", "choice C, but not choice A"),
    ("(a) or (b)", "B or C"),
  )
  var order = Order.unchanged(4)
  order.swap(0, 2)
  expect choice_order.rearranged(read_choices("iron|salt|zinc|{typed}"), order)[3].wording()
    == reversed
}

test "letters whose order or grouping may matter aren't rewritten" {
  last = each("A and B or C", "A then B then C", "choice A or BC")
  expect freedoms("iron|salt|zinc|tin|{last}") == "ppp.p"
  expect freedoms("iron|salt|zinc|tin|choice A before B and C") == "ppppp"
}

test "letters that may be the subject pin the choices that they might name" {
  expect freedoms("iron|folate|zinc|salt|A and C", "Which vitamins are in a carrot?") == "p.p.p"
  expect freedoms("the wet one|the hot one|the cold one|A and B", "Beaker A is hot.") == "pp.p"
  expect freedoms("A and T|G and C|A and C|sugar") == "ppp."
  expect freedoms("K|iron|zinc|A and B") == "pp.p"
  expect freedoms("salt|iron|zinc|tin|Both A and C rust") == "p.p.p"
  expect freedoms("salt|iron|zinc|tin|AC only") == "p.p.p"
  expect freedoms("salt|iron|zinc|tin|A through C") == "ppp.p"
  expect freedoms("salt|iron|zinc", "If choice B is wrong, which is right?") == ".p."
}

test "a choice that sweeps up the others is a fence" {
  last = each(
    "None of the above",
    "all of the above.",
    "All the above",
    "None of these",
    "All three are correct",
    "Two of the above",
    "None of the above will react",
    "all of these metals",
  )
  expect freedoms("salt|iron|zinc|{last}") == "...f"
  expect freedoms("salt|iron|{each("Both", "Neither", "Both of the above")}|zinc") == "..f."
}

test "a choice that picks out others by position stops the shuffle" {
  last = each("The first two", "Same as above, but hot", "the previous answer", "Both of the above")
  expect freedoms("salt|iron|zinc|{last}") == "pppp"
}

test "true comes before false" { expect freedoms("True|False") == "pp" }
