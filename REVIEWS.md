# Reviews

## 2027-01-09, at dab0956
### What I tried
- About 80 hand-typed questions: odd stars and labels, choices that speak of others, lists in stems, headings and passages.
- 300 generated banks with `--choices` 2 to 5, marked from the printed sheets. Keys, rewritten letters, counts and warnings were all right. Where every letter is rewritten, the number of choices kept matched a search of every subset.
- 1,200 jumbled banks through `make`, `--keep`, `--avoid` and `clean`. One had no usable questions, which led to bug 5. The rest read back the same.
- Bad values of N, the same file twice, `clean` piped into itself, a folder through a link, two runs at once, and a key and a bank.txt cut short. A bank of 50,000 questions takes 4 to 6 s.

### Bugs, worst first
Each is from `make bank.txt --out quiz --seed 1 -n 1`, and has no warning and exit code 0, unless it says otherwise.

**1. The key is wrong when a spaced star is in front of a later choice on a line.**

    1. Which is a gas?
      a. iron
    * b. neon
    2. Which is a halogen?
      a. neon    * b. chlorine    c. argon    d. helium

The answer to 2 is chlorine: the star is beside `b.`, after a wide gap, and is typed as in question 1. The key gives neon, and the clean copy has `*A. neon`. It's the same with two choices to a line.

**2. Choices that give other choices in an order lose that order, and become the same.**

    1. Put these in order from smallest to largest.
    a. organ
    b. cell
    c. tissue
    *d. B, C, A
    e. A, C, B

D should still mean cell, tissue, organ (SPEC.md, and rule 2 in NOTES.md). The test has organ, tissue, cell, then `D. A, B, C` and `E. A, B, C`. The key says D, which is now false. The clean copy has lost both orders too. "Choices A and D, respectively" and "Choices D and A, respectively" also print alike. NOTES.md says that rewritten letters are alphabetical, but rule 2 must always hold.

**3. Questions about two different pictures are put beneath one heading, and a topic vanishes.**

    Topic: Series
    Use the circuit below to answer questions 1-2.

    1. What is the total resistance?
    *a. 6 ohms
    b. 2 ohms

    2. What is the current?
    *a. 2 amps
    b. 6 amps

    Topic: Parallel
    Use the circuit below to answer questions 3-4.

    3. What is the total resistance?
    *a. 1.5 ohms
    b. 6 ohms

    4. What is the current?
    *a. 8 amps
    b. 2 amps

Bare headings should stay apart (NOTES.md), each with a warning that a picture may be missing (README.md). The test has one "Use the circuit below to answer questions 1-4", so one circuit has both 6 and 1.5 ohms. `--topic Parallel=2` is refused, as there's no such topic. "Diagram" gets the warning, but "circuit", "pedigree", "food web", "Punnett square", "image" and "photograph" don't.

**4. Some choices that plainly speak of others change their meaning.**

    1. Which are liquids?
    a. water
    b. iron
    c. mercury
    d. zinc
    *e. the 1st and 3rd choices

That should still mean water and mercury (rule 2). The test begins water, zinc, iron, and the key gives that choice. "Only a holds" is likewise printed as typed while choice A moves.

    1. Which are metals? Select all that apply.
    *a. iron
    *b. zinc
    c. sulfur
    d. They are all correct

With `--seed 2 --choices 3`, the test has zinc, iron and "They are all correct", which is now true, though the key marks it wrong. It should keep sulfur or be dropped itself, as "all of these" would. README.md allows for "unusual words" here, but these are usual ones. A shuffle also moves this choice up among the others.

**5. A question 1 with a Roman list in its stem is swallowed by a title or a passage above it.**

    Passage: A student grew beans.

    1. Which did they need?
       I. water
       II. salt
    a. I only*
    b. II only

    2. What grew?
    a. beans*
    b. peas
    End of passage

This is two questions. The test has one, and all of question 1 is printed in the passage, with its answer starred. A warning says that line 3 is numbered like a question, but only tells what to do if it isn't one. With stars in front, both questions are set aside (exit code 2), though they're read rightly when numbered 5 and 6. With stars in front and just a title such as "Biology Quiz" above, question 1 is set aside for having "no question number" (exit code 1).

**6. A short passage with blanks in it is left out, and its questions are used without it.**

    Use this equation for questions 1-2: ___ H2 + ___ O2 -> ___ H2O

    1. What is the coefficient of hydrogen?
    a. 1
    *b. 2
    2. What is the coefficient of oxygen?
    *a. 1
    b. 2

Text that says "questions 1-2" is a passage (README.md), and they should be beneath it (rule 4). Both go on the test with no equation. The warning is "this text isn't part of any question or passage".

**7. A minus sign at the end of a line is joined to the next word.**

    1. Salt dissolves in water to give Na+ and Cl-
    ions. Which is the anion?
    a. sodium
    *b. chloride

It should say "Cl- ions", and says "Cl-ions". I also got "OH-and" and "type O-or".

### Known gaps, for the owner to decide
README.md or NOTES.md allows each of these, but I saw that they could hurt.
- **The copy with fewer choices can't be told from the class's by its heading.** With the same `--title` it's also "Version 1", but has another order and another key. It could be marked with the wrong one.
- **Labels from a diagram part from their letters.** With `--choices 3`, `a. A`, `b. B`, `c. C`, `*d. D` became `A. A`, `B. C`, `C. D`. A student who writes D for point D is marked wrong.
- **A formula can stop any choice from being dropped.** A right `a. v = d/t` keeps all four choices, with the warning, since its `d` may be choice D.
- **"All are metals" and "They all are"** can be left with one other choice by `--choices 2`, or be shuffled to the top, with no warning. "No correct answer" is shuffled too.
- **"A and B" is relettered when nothing known hints that it's a subject.** In "Which antibodies does a type O person make?", below Rh, IgE and Kell, the right `A and B` was printed as `A and C`, with no warning.
- **A stem can lean on something unnoticed.** "Refer to Q3", "Use this for #1-2", "In this study" and "According to the passage" all went on a test as questions that stand alone, with no warning.
- **A folder's only key, cut short at the end of a row, is believed** once its test sheet is gone. `--avoid` then put the question from the lost row on the retake.
