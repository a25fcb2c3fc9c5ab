import ./samples { bank_of }
import ./versions { Version }

const typed = """
  Topic: Ice
  8. Which of these is colder than the freezing point of water, on an ordinary day at sea level?
  a. tea
  *b. dry ice
  Explanation: It's frozen gas.

  The next two questions refer to this table.
     Metal    Mass
     tin      12
  9. Mark all that apply.
  *a. tin
  b. iron
  *c. zinc
  10. Why?
  *a. heat
  b. light
  """

fn unshuffled() -> List<Block> { layout.lay_out(Version { groups: bank_of([typed]).groups }) }

test "a test has its passages above their questions, and no answers or notes" {
  expect test_sheet(unshuffled(), Heading { title: "Quiz", version: 3 }) == """
    Quiz
    Version 3

    Name: ________________________________________   Date: _____________________

    1. Which of these is colder than the freezing point of water, on an ordinary
       day at sea level?
       A. tea
       B. dry ice

    ----------------------------------------------------------------------------
    Questions 2-3 refer to this table.
    Metal    Mass
    tin      12
    ----------------------------------------------------------------------------

    2. Mark all that apply.
       A. tin
       B. iron
       C. zinc

    3. Why?
       A. heat
       B. light

    """
}

test "a key has every answer" {
  expect key_sheet(unshuffled(), Heading { title: "Quiz", version: 3 }, 7) == """
    Quiz
    Answer key for version 3 (seed 7)

    Question  Answer  In bank.txt  Topic
           1  B                 1  Ice
           2  A, C              2  Ice
           3  A                 3  Ice

    """
}

test "numbers line up past 9, and a stem of several lines has a gap below it" {
  ten = List
    .filled_by(10, at => "{at + 1}. Order {at}:\n- heat\n- stir\na. tin\n*b. iron\n")
    .join("")
  blocks = layout.lay_out(Version { groups: bank_of([ten]).groups })
  heading = Heading { title: "Quiz", version: 1 }
  expect test_sheet(blocks, heading).ends_with("""

     9. Order 8:
        - heat
        - stir

        A. tin
        B. iron

    10. Order 9:
        - heat
        - stir

        A. tin
        B. iron

    """)
  expect key_sheet(blocks, heading, 7).lines().last() == "      10  B                10  file1"
}
