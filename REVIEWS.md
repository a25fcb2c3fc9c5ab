# Reviews

## 2027-01-09, at dab0956
### What I tried
- About 80 hand-typed questions: odd stars and labels, choices that speak of others, lists in stems, headings and passages.
- 300 generated banks with `--choices` 2 to 5, marked from the printed sheets. Keys, rewritten letters, counts and warnings were all right. Where every letter is rewritten, the number of choices kept matched a search of every subset.
- 1,200 jumbled banks through `make`, `--keep`, `--avoid` and `clean`. One had no usable questions, which led to bug 5. The rest read back the same.
- Bad values of N, the same file twice, `clean` piped into itself, a folder through a link, two runs at once, and a key and a bank.txt cut short. A bank of 50,000 questions takes 4 to 6 s.

### Bugs, worst first
Each is from `make bank.txt --out quiz --seed 1 -n 1`, and has no warning and exit code 0, unless it says otherwise.

**1. The key is wrong when a spaced star is in front of a later choice on a line.**

    1. Which is a gas?
      a. iron
    * b. neon
    2. Which is a halogen?
      a. neon    * b. chlorine    c. argon    d. helium

The answer to 2 is chlorine: the star is beside `b.`, after a wide gap, and is typed as in question 1. The key gives neon, and the clean copy has `*A. neon`. It's the same with two choices to a line.

**2. Choices that give other choices in an order lose that order, and become the same.**

    1. Put these in order from smallest to largest.
    a. organ
    b. cell
    c. tissue
    *d. B, C, A
    e. A, C, B

D should still mean cell, tissue, organ (SPEC.md, and rule 2 in NOTES.md). The test has organ, tissue, cell, then `D. A, B, C` and `E. A, B, C`. The key says D, which is now false. The clean copy has lost both orders too. "Choices A and D, respectively" and "Choices D and A, respectively" also print alike. NOTES.md says that rewritten letters are alphabetical, but rule 2 must always hold.

**3. Questions about two different pictures are put beneath one heading, and a topic vanishes.**

    Topic: Series
    Use the circuit below to answer questions 1-2.

    1. What is the total resistance?
    *a. 6 ohms
    b. 2 ohms

    2. What is the current?
    *a. 2 amps
    b. 6 amps

    Topic: Parallel
    Use the circuit below to answer questions 3-4.

    3. What is the total resistance?
    *a. 1.5 ohms
    b. 6 ohms

    4. What is the current?
    *a. 8 amps
    b. 2 amps

Bare headings should stay apart (NOTES.md), each with a warning that a picture may be missing (README.md). The test has one "Use the circuit below to answer questions 1-4", so one circuit has both 6 and 1.5 ohms. `--topic Parallel=2` is refused, as there's no such topic. "Diagram" gets the warning, but "circuit", "pedigree", "food web", "Punnett square", "image" and "photograph" don't.

**4. Some choices that plainly speak of others change their meaning.**

    1. Which are liquids?
    a. water
    b. iron
    c. mercury
    d. zinc
    *e. the 1st and 3rd choices

That should still mean water and mercury (rule 2). The test begins water, zinc, iron, and the key gives that choice. "Only a holds" is likewise printed as typed while choice A moves.

    1. Which are metals? Select all that apply.
    *a. iron
    *b. zinc
    c. sulfur
    d. They are all correct

With `--seed 2 --choices 3`, the test has zinc, iron and "They are all correct", which is now true, though the key marks it wrong. It should keep sulfur or be dropped itself, as "all of these" would. README.md allows for "unusual words" here, but these are usual ones. A shuffle also moves this choice up among the others.

**5. A question 1 with a Roman list in its stem is swallowed by a title or a passage above it.**

    Passage: A student grew beans.

    1. Which did they need?
       I. water
       II. salt
    a. I only*
    b. II only

    2. What grew?
    a. beans*
    b. peas
    End of passage

This is two questions. The test has one, and all of question 1 is printed in the passage, with its answer starred. A warning says that line 3 is numbered like a question, but only tells what to do if it isn't one. With stars in front, both questions are set aside (exit code 2), though they're read rightly when numbered 5 and 6. With stars in front and just a title such as "Biology Quiz" above, question 1 is set aside for having "no question number" (exit code 1).

**6. A short passage with blanks in it is left out, and its questions are used without it.**

    Use this equation for questions 1-2: ___ H2 + ___ O2 -> ___ H2O

    1. What is the coefficient of hydrogen?
    a. 1
    *b. 2
    2. What is the coefficient of oxygen?
    *a. 1
    b. 2

Text that says "questions 1-2" is a passage (README.md), and they should be beneath it (rule 4). Both go on the test with no equation. The warning is "this text isn't part of any question or passage".

**7. A minus sign at the end of a line is joined to the next word.**

    1. Salt dissolves in water to give Na+ and Cl-
    ions. Which is the anion?
    a. sodium
    *b. chloride

It should say "Cl- ions", and says "Cl-ions". I also got "OH-and" and "type O-or".

### Known gaps, for the owner to decide
README.md or NOTES.md allows each of these, but I saw that they could hurt.
- **The copy with fewer choices can't be told from the class's by its heading.** With the same `--title` it's also "Version 1", but has another order and another key. It could be marked with the wrong one.
- **Labels from a diagram part from their letters.** With `--choices 3`, `a. A`, `b. B`, `c. C`, `*d. D` became `A. A`, `B. C`, `C. D`. A student who writes D for point D is marked wrong.
- **A formula can stop any choice from being dropped.** A right `a. v = d/t` keeps all four choices, with the warning, since its `d` may be choice D.
- **"All are metals" and "They all are"** can be left with one other choice by `--choices 2`, or be shuffled to the top, with no warning. "No correct answer" is shuffled too.
- **"A and B" is relettered when nothing known hints that it's a subject.** In "Which antibodies does a type O person make?", below Rh, IgE and Kell, the right `A and B` was printed as `A and C`, with no warning.
- **A stem can lean on something unnoticed.** "Refer to Q3", "Use this for #1-2", "In this study" and "According to the passage" all went on a test as questions that stand alone, with no warning.
- **A folder's only key, cut short at the end of a row, is believed** once its test sheet is gone. `--avoid` then put the question from the lost row on the retake.

## 2027-01-09, at 9fcf971
The code is as it was in the review above, so I looked elsewhere and don't repeat its bugs.

### What I tried
- About 60 hand-typed questions: science words that look like talk of choices, tabs, tables, explanations, answer lines, repeats, numbers beside a passage's range, and one passage or list inside another.
- 4,000 generated banks with tables, notes and choices that look like prefixes, through `make`, `clean` and `--keep`. None panicked, each clean copy read back the same, and `--keep` found every question.
- Eleven lopsided files, such as 10,000 topics, one passage with 10,000 questions, and an odd quota from 10,000 pairs. Each took under 2 s.
- UTF-16, Windows-1252 with bare returns, a UTF-16 file cut short, the limits of `--seed` and `--use`, a title that looks like a key's table, and one output folder inside another. I saw nothing wrong.

### Bugs, worst first
Each is from `make bank.txt --out quiz --seed 1 -n 1`, and has no warning and exit code 0, unless it says otherwise. `⇥` stands for a tab.

**1. A right answer's own words are rewritten as if they named a choice, which makes it false.**

    1. Why is a second infection milder?
    a. The virus is weaker.
    b. The skin is thicker.
    c. The fever is higher.
    *d. In the secondary response, B cells make antibodies sooner.

    2. What is a tropism?
    a. the loss of water
    b. the making of sugar
    c. the opening of seeds
    *d. the response a plant makes to light

Neither names a choice, so both should be printed as typed. The test has "In the secondary response, C cells make antibodies sooner" and "the response B plant makes to light", and the key gives those. With `--seed 2` it's "A cells". The clean copy has "the response A plant makes". As a fourth choice, "A.C." also became "A, B.", and "C and B₁₂" became "A and C₁₂".

**2. The second line of an explanation is printed on the test, and gives away an answer.**

    1. Which is a noble gas?
    a. iron
    *b. neon
    Explanation: Neon has a full outer shell, so it doesn't react.
    Sodium, the answer to the next question, has one electron to spare.

    2. Which is an alkali metal?
    *a. sodium
    b. neon

An explanation stays off the tests (README.md), and even a "Note:" that's taken for a passage gets a warning (NOTES.md). The test has "Sodium, the answer to question 2, has one electron to spare." as a passage just above question 2. It's the same if that line says "question 2".

**3. Columns that are typed with tabs run together.**

    1. Which is a liquid?
    a. gold⇥c. lead
    b. iron⇥d. mercury*

That's four choices, and the answer is mercury. The test has two, `A. gold c. lead` and `B. iron d. mercury`, and the key gives B. One such row is enough: `*a. oxygen⇥c. copper` above `b. iron⇥d. zinc` gives three choices, one of them "iron d. zinc".

    Use the table for questions 1-2.

    Liquid⇥Mass
    vinegar⇥10 g
    alcohol⇥8 g
    mercury⇥135 g

Tables keep their shape (README.md). Above two questions, this one is printed as the single line "Liquid Mass vinegar 10 g alcohol 8 g mercury 135 g".

**4. An amount in a passage is taken for a question's number, and is lost.**

    For question 1, 2 g of salt is dissolved in 100 mL of water.

    1. What is the concentration?
    *a. 20 g/L
    b. 2 g/L

    2. Which is a metal?
    *a. iron
    b. neon

A passage keeps its wording (NOTES.md), and this one is for question 1 alone. The test says "For questions 1-2 g of salt is dissolved in 100 mL of water.", so the mass is gone, and question 2 is put beneath it. NOTES.md says that the clean copy avoids this wording, but nothing warns a teacher who types it.

**5. A question between `Passage:` and `End of passage` goes on a test without the passage.**

    Passage: Maya grew beans under red and blue lamps. Her research question 1 was whether color changes growth.

    1. What did she change?
    *a. color
    b. height

    2. What did she measure?
    a. color
    *b. height
    End of passage

Both questions are the passage's (README.md, and rule 4). Only the first is, and with `--use 2` the whole test is "What did she measure?", with no passage. If the passage says "to answer the following question. Does color change growth?", it also keeps just the first, and is printed as "to answer question 1".

**6. Questions that a passage names are used without it, if it has a list or another passage inside it.**

    Use this procedure for questions 4-5.
    1. Plant six beans.
    2. Water them with one of these:
       a. tap water
       b. salt water
    3. Measure them after a week.

    4. What is the independent variable?
    *a. the water
    b. the height

    5. What is the dependent variable?
    a. the water
    *b. the height

They should be beneath the procedure (rule 4), or be set aside (rule 9). Both go on the test with no procedure. The exit code is 1, but the warnings are about steps 1 to 3 and the passage's first number, and none says that 4 and 5 have lost it.

Likewise, below "Use this experiment for questions 1-4", put the line "For question 3, suppose that the red lamp burned out." above question 3. Then 3 has only that line, and 4 has no passage. The one warning is that the experiment's last question is taken to be 2.

**7. A question is on a test twice if its two copies have their lines broken differently.**

    1. A ball is dropped. What is its acceleration?
    *a. 9.8 m/s2
    b. zero

    2. A ball is dropped.
    What is its acceleration?
    *a. 9.8 m/s2
    b. zero

No word differs, so it's a repeat, and should be used once (NOTES.md, and rule 5). Both are on the test. After a test made with `--use 1`, the retake made with `--avoid` has the same question.

**8. A question that has lost its number is printed with its star, if the file's stars are at the end.**

    1. Which is a noble gas?
    a. iron
    b. neon*

    Which is a halogen?
    a. chlorine*
    b. neon

    3. Which is an alkali metal?
    a. sodium*
    b. neon

It should be set aside with exit code 1, as it is when the stars are in front. It's printed as the passage for the last question, with `a. chlorine*`. The exit code is 0, and the only warning is that it isn't clear where a passage ends.

**9. The key loses an answer when an answer line has two spaces in its list and a field after it.**

    1. Which are metals? Select all that apply.
    a. iron
    b. sulfur
    c. zinc
    Answer: A,  C   Points: 2

The answers are iron and zinc. The key and the clean copy give only iron.

### Known gaps, for the owner to decide
README.md or NOTES.md allows each of these, or could be read to, but I saw that they could hurt. None gets a warning.
- **Directions can become a passage for the whole file.** Below "Questions 1-4 are worth 2 points each.", all four questions took the first topic, so `--topic Forces=1` was refused, and three versions had them in the same order.
- **A comment at the end of a line is printed.** `*b. ice // most get this right` went on the test. README.md doesn't say that a comment needs a line of its own.
- **`--choices` can spoil a question that compares its choices.** With `--choices 2`, "Which of these planets is the second largest?" kept Saturn and Earth, and the key still gave Saturn.
- **A fraction that's stacked in a choice loses its bar.** `V`, `---` and `m` on three lines were printed as "V m".
- **An explanation on the answer's line is lost.** After `Answer: B  Explanation: It's a noble gas.`, the clean copy has no trace of it.
