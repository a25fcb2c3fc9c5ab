import ./references { TypedChoice }

fn letters_of(places: [Place]) -> Text {
  Set.of(places).keys().sorted().map(place => "{question.letter(place)}").join("")
}

// The letters that each choice needs, with bars between them as in `texts`.
fn needed(texts: Str, stem: Str = "Which?") -> Text {
  choices = references.choices(texts.split('|').map(text => TypedChoice { text }), stem)
  of_choices(choices).map(places => letters_of(places)).join("|")
}

test "an ordinary choice needs no other" {
  expect needed("A cell wall|above 100 °C|the first law|Two|all cells except sperm") == "||||"
  expect needed("True|False|Not always") == "||"
}

test "letters that are rewritten need just the choices that they name" {
  expect needed("iron|salt|zinc|Both A and C|Neither B nor C") == "|||AC|BC"
  expect needed("heat it|cool it|as in choice B, with a lid") == "||B"
}

test "letters that aren't rewritten need every choice down to the last that they may name" {
  expect needed("iron|folate|zinc|salt|A and C", "Which vitamins are in a carrot?") == "||||ABC"
  expect needed("salt|iron|zinc|tin|{each("A through C", "C only", "AC", "B and C rust")}")
    == "||||ABC"
}

test "a choice's own letter, a thing's letter and one past the last name no choice" {
  expect needed("A|B|AB|O", "Which blood type?") == "||AB|"
  expect needed("Vitamin C|vitamin D|Beaker A and beaker B|E. coli") == "|||"
  expect needed("salt|iron|zinc|vitamin C, and B") == "|||ABC"
}

test "\"all of the above\" needs all above it, and \"all of these\" the ordinary ones below too" {
  expect needed("salt|iron|Both A and B|All of the above|tin|None of the above") == "||AB|ABC||"
  expect needed("salt|iron|All of these|tin|None of these") == "||ABD||"
  expect needed("All of the following|salt|iron") == "BC||"
}

test "so does a choice that counts the others, or makes an exception among them" {
  last = each(
    "All three",
    "Two of the above",
    "None of the three",
    "More than one is correct",
    "All except A and B",
    "All are true except A",
    "everything but iron",
  )
  expect needed("salt|iron|zinc|{last}|None of them is a gas").starts_with("|||ABC|")
}

test "\"both\" and \"neither\" need the pair at the top" {
  expect needed("salt|iron|Both|Neither|It depends") == "||AB|AB|"
  expect needed("salt|iron|Both of the above|Neither of the above") == "||AB|AB"
  expect needed("salt|iron|zinc|Neither") == "|||ABC"
}

test "a choice that picks out others by position needs them all" {
  last = each("The first two", "the previous answer", "Both of the above", "B onward")
  expect needed("salt|iron|zinc|{last}|tin") == "|||ABCE|"
  expect needed("first|second|third") == "||"
}

test "\"none of the above\" needs no other, unless there are two" {
  expect needed("salt|iron|{each("None of the above", "none of these", "None")}") == "||"
  expect needed("salt|iron|None of the above will rust|None of the above") == "||AB|ABC"
}

test "\"the preceding\" is like \"the above\"" {
  group = each("preceding", "previous answers")
  expect needed("salt|iron|zinc|All of the {group}|None of the {group}") == "|||ABC|"
}

test "a stem that names a choice needs it to keep its letter" {
  expect letters_of(of_context("If choice B is wrong, which is right?", 4)) == "AB"
  expect of_context(each("Which is in beaker B?", "Why is there no choice E?"), 4).is_empty()
}
