// Runs the real main on small banks that each bring several rules together.
import server/scenarios { run_command }
import ./commands { with_bank, with_files }

fn expect_clean_copy(typed: Str, expected: Str, warning: Str = "") {
  with_bank(typed, () => {
    result = run_command("clean bank.txt")
    expect result.exit_code == 0 and result.stdout == expected and result.stderr.contains(warning)
  })
}

test "answer lines, an explanation and a comment reach the clean copy" with scenarios {
  typed = """
    // from the 2019 final
    == Matter ==
    Q1: Which are metals? Choose all that apply.
    (A) tin
    (B) iron
    (C) zinc
    (D) neon
    Answer: A-C
    Explanation: Neon is a gas.

    Q2: What happens to water on a stove?
    (A) it gets hot
    (B) it gets hot and boils
    (C) it freezes
    ANS: it gets hot
    and boils

    Q3: Which is a gas?
    (A) iron
    (B) neon
    ANS: B    PTS: 1
    """
  expected = """
    Topic: Matter

    1. Which are metals? Choose all that apply.
      *A. tin
      *B. iron
      *C. zinc
       D. neon
       Explanation: Neon is a gas.

    2. What happens to water on a stove?
       A. it gets hot
      *B. it gets hot and boils
       C. it freezes

    3. Which is a gas?
       A. iron
      *B. neon

    // from the 2019 final

    """
  expect_clean_copy(typed, expected)
}

test "two files share a topic and a passage, and a repeat is used once" with scenarios {
  fall = """
    Topic: Metals
    1. Which are metals?
    a. tin
    b. air
    c. iron
    *d. Both A and C

    Use this for question 2. A nail is left in salt water.

    2. What forms on it?
    *a. rust
    b. ice
    """
  spring = """
    TOPIC: METALS
    1) Which are metals?
    A) air
    B) iron
    C) tin
    D) Both B and C*

    Topic: Rust
    Use this for question 2. A nail is left in salt water.

    2) What speeds it up?
    A) salt*
    B) oil
    """
  expected = """
    fall.txt: 2 questions, numbered "1.", lettered "a.", answers starred in front
    spring.txt: 1 question, numbered "1)", lettered "A)", answers starred at the end

    Topic   Questions  Passages
    Metals          3         1

    """
  with_files([("fall.txt", fall), ("spring.txt", spring)], () => {
    result = run_command("check fall.txt spring.txt")
    expect result.exit_code == 0 and result.stdout == expected
    expect result.stderr.contains("repeats fall.txt:2")
  })
}

test "a passage, a bare heading and one that points back each keep their questions" with scenarios {
  typed = """
    For questions 6-7, 3 beans are planted in sand.

    6. What is planted?
    *a. beans
    b. peas

    7. What are they planted in?
    a. clay
    *b. sand

    Use the food web below for question 8.

    8. Which is a producer?
    *a. grass
    b. a fox

    Use the same diagram for question 9.

    9. Which eats the rabbit?
    a. grass
    *b. a fox
    """
  expected = """
    Topic: bank

    For the next 2 questions, 3 beans are planted in sand.

    1. What is planted?
      *A. beans
       B. peas

    2. What are they planted in?
       A. clay
      *B. sand

    End of passage

    Use the food web below for question 3.

    3. Which is a producer?
      *A. grass
       B. a fox

    End of passage

    Use the food web below for question 4.

    4. Which eats the rabbit?
       A. grass
      *B. a fox

    End of passage

    """
  expect_clean_copy(typed, expected, warning: "picture")
}

test "a table and a list in a stem keep their shape" with scenarios {
  typed = """
    1. Ana weighs two liquids.
    Liquid\tMass
    vinegar\t10 g
    oil\t8 g
    Which is heavier?
    *a. vinegar
    b. oil

    2. Which do beans need?
       I. water
       II. salt
    *a. I only
    b. II only
    """
  expected = """
    Topic: bank

    1. Ana weighs two liquids.
       \\ Liquid    Mass
       \\ vinegar   10 g
       \\ oil       8 g
       \\ Which is heavier?
      *A. vinegar
       B. oil

    2. Which do beans need?
       \\ I. water
       \\ II. salt
      *A. I only
       B. II only

    """
  expect_clean_copy(typed, expected)
}

test "a star that's part of a choice is told from one that marks it" with scenarios {
  typed = """
    1. Which orbital is antibonding?
    *a. π*
    b. σ

    2. Which is a fungus?
    a. *E. coli*
    b. yeast*

    3. Which is a metal?
    a. neon
    b. it is the one that is called
       zinc *
    """
  expected = """
    Topic: bank

    1. Which orbital is antibonding?
      *A. π*
       B. σ

    2. Which is a fungus?
       A. *E. coli*
      *B. yeast

    3. Which is a metal?
       A. neon
      *B. it is the one that is called zinc

    """
  expect_clean_copy(typed, expected, warning: "star")
}

test "a \"none\" is moved, and an order is kept" with scenarios {
  typed = """
    1. Which are in period 3?
    a. None of the above
    b. Li
    c. Na
    d. Mg
    e. Ca
    *f. C and D

    2. Which are a gas and a metal?
    a. tin
    b. water
    c. sand
    d. neon
    *e. Choices D and A, respectively

    3. Which is a liquid?
    a. None of the following
    *b. water
    c. iron
    """
  expected = """
    Topic: bank

    1. Which are in period 3?
       A. Li
       B. Na
       C. Mg
       D. Ca
      *E. B and C
       F. None of the above

    2. Which are a gas and a metal?
       A. tin
       B. water
       C. sand
       D. neon
      *E. Choices D and A, respectively

    3. Which is a liquid?
       A. None of the following
      *B. water
       C. iron

    """
  expect_clean_copy(typed, expected, warning: "moved to the end")
}

test "a quota cuts a passage short, and its folder is never written again" with scenarios {
  typed = """
    Topic: F = ma
    The next three questions refer to a cart that is pushed along a track.

    1. What speeds it up?
    *a. the push
    b. friction

    2. What slows it?
    a. the push
    *b. friction

    3. What holds it up?
    *a. the track
    b. the air
    """
  with_bank(typed, () => {
    first = run_command("make bank.txt --out quiz --topic 'f = ma=2' --versions 1 --seed 1")
    expect first.exit_code == 0 and first.stderr.contains("only some")
    expect first.stdout == "Wrote 1 version of 2 questions to quiz (seed 1).\n"

    again = run_command("make bank.txt --out quiz --seed 2")
    expect again.exit_code == 2 and again.stdout == "" and again.stderr.contains("already there")
  })
}
