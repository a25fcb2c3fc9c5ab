# quizbank

quizbank is for a teacher whose multiple-choice questions sit in loosely typed text files, called banks. It picks questions by topic, and writes shuffled versions of a test, each with its own answer key. "Both A and C" still names the same choices after shuffling, "none of the above" stays last, and questions that share a passage stay beneath it.

## Make a test
Save this bank as science.txt. A star marks each answer.

```
Topic: Matter

1. Which are metals?
a. iron
b. neon
c. zinc
*d. both a and c
e. none of the above

Use this for questions 2-3. An ice cube is left in a warm room.

2. What happens to the ice?
*a. It melts.
b. It burns.

3. What happens to its mass?
a. It doubles.
*b. It stays the same.
```

Build the program, and then run it:

```
stet build
tmp/main make science.txt --out quiz --title "Matter quiz" --seed 3
```

It writes two versions to a new folder, and never overwrites anything. This is quiz/test-1.txt, in which "both a and c" has followed iron and zinc to their new letters:

```
Matter quiz
Version 1

Name: ________________________________________   Date: _____________________

1. Which are metals?
   A. neon
   B. zinc
   C. iron
   D. both B and C
   E. none of the above

----------------------------------------------------------------------------
Use this for questions 2-3. An ice cube is left in a warm room.
----------------------------------------------------------------------------

2. What happens to the ice?
   A. It burns.
   B. It melts.

3. What happens to its mass?
   A. It doubles.
   B. It stays the same.
```

This is its key, quiz/key-1.txt:

```
Matter quiz
Answer key for version 1 (seed 3)

Question  Answer  In bank.txt  Topic
       1  D                 1  Matter
       2  B                 2  Matter
       3  B                 3  Matter
```

The folder also has test-2.txt, key-2.txt and bank.txt, which is a clean copy of your banks in one style. Leave out `--seed` to get a new shuffle, or give the seed from a key to repeat that run.

You can name several banks. Every question is used unless you choose some: `--topic Matter=2` picks two from that topic, and can be repeated for other topics. `--versions 3` makes three versions.

There are two other commands. `tmp/main check science.txt` shows how each file was read and how many questions each topic has, and `tmp/main clean science.txt` prints the clean copy alone.

**Read the warnings.** The program has to guess at loose typing, and gives the file and line of each guess that you should look over. A question that it can't use, such as one with no answer, is set aside with a warning. The exit code is 0 if all went well, 1 if the job was done without some flawed questions, and 2 if it couldn't be done.

## What's proved, and what's only tested
The proofs are about the questions as they were read. **Reading is only tested,** so a star that's misread gives a wrong key, and a choice is only protected if it was recognized as speaking of others. Each step below is proved by itself.

- **Picking.** Each `--topic` gets exactly its quota. With no quotas, the test is just what you asked for, or else all that you didn't leave out. A question that you ask for is always picked, and one that you leave out never is. A number outranks a folder, and options that disagree are refused just when no number settles it. No question is picked without its passage, no passage without a question, and no passage more often than the bank has it.
- **Shuffling.** Every version has just the picked questions, each once, and a passage's questions stay with it in their order. No choice is lost or repeated, and each keeps its words and its star. Rewritten letters name the same choices, and in the same order if they were read as an order. A choice that has to stay in place keeps its letter, and one like "all of the above" has the same choices above it.
- **"None of the above".** Moving one to the end leaves the other choices in order, with their words and stars, and naming the same choices. No shuffle then puts an ordinary choice below it.
- **Fewer choices.** Every right answer stays, and so does a wrong choice, and any that was found to be needed by the stem or by a choice that stays. A question keeps more than N only if those rules allow no fewer, and one with N or fewer loses none. Stems, passages, and the words and stars of the choices that stay are unchanged. Rewritten letters and orders name the same choices, and "none of the above" is still last.
- **Keys.** Questions are numbered from 1 and choices are lettered from A. Each question's answers are exactly the letters of its starred choices, and a passage is given the numbers of the questions beneath it.
- **Files.** The program only reads files, lists folders and saves a new folder, and never asks to replace one.

Three rules are checked on every question as it's read, and it's set aside if it breaks one. It has an answer, its passage wasn't found to be missing, and no ordinary choice is left below one that was recognized as "none of the above".

Everything else is only tested:
- All reading rests on English wording and on guesses. That includes finding stems, answers, passages, tables and repeats, telling which choices speak of others or need them, and losing no question without a warning.
- Letters that aren't rewritten are tested to keep their meaning, even when moving a "none of the above" makes them look like chemical symbols.
- Joining the steps up and printing the sheets are tested by running generated banks through the whole program, and marking each printed test against its key.
- Tests cover reading the options, finding an earlier test's questions, the counts and warnings, and cutting a passage short only when a quota needs it. They also check that shuffles and drops are random, that every version loses the same choices and keeps as many as N allows, and that a seed gives what it always did.
- The clean copy is tested to read back as the same bank. A folder that's in use is refused, and a new one is written whole or not at all, even after a crash or with two runs at once.

## How to type a bank
There are two longer banks in [examples/](examples). Wrapped lines are joined, and lists and tables keep their shape.

| Part | Some ways to type it |
|-|-|
| Stem | `1.` `1)` `(1)` `Q1:` `Question 1:` `____ 1.` |
| Choice | `a.` `A)` `(a)` `[a]` `A:`, one or several to a line, below the stem |
| Answer | `*b. ice` `* b. ice` `b. *ice` `b. ice*`, or a line `Answer: B`, `Answer: A-C` or `ANS: ice` |
| Topic | `Topic: Cells` `# Cells` `== Cells ==` `Unit 3: Cells`. Until the first, it's the file's name |
| Passage | Text that says `questions 4-6`, `for #4-6` or `the next three questions`, or text from `Passage:` to `End of passage` |
| Your own note | `Note:` or `Explanation:` below the choices. It stays off the tests |
| Comment | `// anything`, on a line of its own |
| A line to keep as typed | `\ 1. This isn't a stem` |

## Choose the questions
`make` has four options for this, and each can be repeated.

| To | By number | By earlier test |
|-|-|-|
| Ask for questions | `--use 3,7-9` | `--keep FOLDER` |
| Leave them out | `--skip 3,7-9` | `--avoid FOLDER` |

The numbers are those that `clean` prints for the same files. The folder is one that `make` wrote. Here's a quiz, the same quiz with question 9 swapped for another, and a retake that has none of its questions:

    tmp/main make examples/*.txt --out tmp/first --topic Cells=3 --topic chemistry=1 --seed 5
    tmp/main make examples/*.txt --out tmp/swap --topic Cells=3 --topic chemistry=1 --keep tmp/first --skip 9
    tmp/main make examples/*.txt --out tmp/retake --topic Cells=3 --topic chemistry=1 --avoid tmp/first

What you ask for counts toward its topic's quota, and the rest are picked from those that aren't left out. With no `--topic`, asking for questions makes a test of just those. A question brings its passage, but not the passage's other questions.

A number outranks a folder. The run is refused if `--use` and `--skip` name the same question, or if `--keep` and `--avoid` do and no number settles it. `check` takes `--skip` and `--avoid` too, and then shows how many questions each topic has left.

An earlier test's question is known by its passage, stem and choices, whatever its number, file, topic, star or order of choices. You get a warning if it has been deleted, set aside or reworded.

## Give fewer choices
`--choices N` is for students who are entitled to fewer choices. N is at least 2. Here's their copy of the first quiz above:

    tmp/main make examples/*.txt --out tmp/fewer --keep tmp/first --choices 3 --title "Test, form B"

A question with more than N choices loses wrong ones at random until it has N, and the rest are lettered from A. Every version loses the same ones, and `make` says how many. The folder's bank.txt still has every choice, and a seed picks the same questions as without the option, though their order may differ.

Right answers stay, and so does one wrong choice. A choice that stays keeps those that it speaks of, so a right "both A and C" keeps those two, and a right "all of the above" keeps all above it. A question that has to keep more than N keeps as few as it can, with a warning that gives its number in the clean copy.

## Limits, and what to type instead
Unless a line says so, there's no warning. [NOTES.md](NOTES.md) has the finer rules behind the guesses.

### Numbers, headings and wrapped lines
- **A numbered line** in a question or a passage may be taken for a new question, or a question for such a line, usually with a warning. Indent lists and wrapped lines by two spaces, and leave a blank line after a written-answer question.
- **A Roman list in question 1** can make that question part of a title or a passage above it. It's then set aside with a warning, and so are the passage's other questions. Begin each item with `\ `.
- **A wrapped line such as `source: the sun` or `Chapter 3: Cells`** is read as a note or a topic, not always with a warning. Join it to the line above, and put a blank line above a heading that you mean.
- **A minus sign at the end of a line** is joined to the next word, as in "Cl-ions". Break the line somewhere else.
- **Two copies of a question** may both be used if their lines are broken differently, even on a retake. Delete one.

### Choices and answers
- **A mistyped last label,** such as `d none of the above`, is joined to the choice above, usually with a warning. Type each label like the others.
- **A spaced star between two choices on a line** belongs to the nearer. If it's as near to both, as in `a. neon * b. chlorine`, the question is set aside with a warning. Type `*b. chlorine`.
- **`Answer: A,  C   Points: 2`** gives only A, because of the two spaces in its list. Use single spaces there.
- **A line of underscores below the last choice** is left out, and so is a line such as `-----` anywhere among the choices. Keep a blank on the same line as its words, and type a fraction as `V/m`.

### Comments and explanations
- **A comment needs its own line.** The comment in `*b. ice // most get this right` is printed on the test.
- **An explanation on the answer's line** is lost. Give it its own line.
- **A later line of an explanation** becomes a passage if it says "the next question" or "question 2", and can give away an answer. Keep that explanation on one line.

### Passages
- **A passage with no heading, straight under a long last choice,** is joined to that choice, usually with a warning. Put a blank line above it.
- **An experiment in a stem,** as in `1. Use this for questions 1-3`, sets those questions aside with a warning, though `for #1-3` there isn't noticed. Move the experiment above the stem.
- **"Questions 1-4 are worth 2 points each" becomes a passage,** so those questions stay together under one topic. Make it a comment, or put the points in each stem.
- **"For question 1, 2 g of salt"** is read as questions 1-2, and loses its amount. Type "Use this for question 1." as a sentence of its own.
- **"For #6-7"** in a passage's first sentence always names questions, even if you meant beakers, and "for #6" never does. Type "beakers 6-7" or "question 6".
- **"Research question 1" or "the following question" in a passage** can leave it with just one question, even above `End of passage`. Begin the passage by naming all of its questions.
- **A short passage with blanks,** such as `Use this for questions 1-2: ___ H2 + ___ O2`, is left out with a warning, and its questions are used without it. Put the blanks on a line below the heading.
- **A passage whose numbered steps have a lettered list** is read as questions, and the real ones are used without it. The warnings only speak of the steps. Begin each line of the list with `\ `.
- **A passage inside another,** such as "For question 3, suppose…", ends the first with a warning, and the later questions are used without it. Put those words in question 3's stem, without the number.
- **A lettered line with a star in a passage,** such as `a. control*`, looks like an answer, so the passage and its questions are set aside with a warning. Begin the line with `\ `.

### Pointing at pictures and earlier text
- **Pictures aren't copied.** A heading with nothing below it, such as "Use the food web for questions 1-2", gets a warning, but a picture in a stem doesn't. Add them to the printed test.
- **The same question under two like headings** is taken for a repeat, with a warning. Give the pictures different names.
- **"Use the same experiment for questions 3-4"** stands for the file's latest passage, or sets those questions aside if there's none, with a warning either way. One that says more, or is in unusual words, is printed without the experiment. Type the experiment again.
- **A stem that leans on something else** is set aside with a warning if it says "question 5", "the previous problem", "In this experiment" or "the reaction above". So is "What is in the sky above?", which needs rewording. "In #5", "problem 5", "Refer to Q3", "In this study", "According to the passage" and "The reaction above is fast" aren't noticed. Put such questions beneath a passage.

### Choices that speak of other choices
- **A letter that may not name a choice,** as in "B₁₂", "the response B cells make" or "B and C" beside "Na", is printed as typed, and the choice with that letter stays put. Type "choices B and C" to have them relettered.
- **A bare "A and B" is relettered** even if it means blood types, when nothing in the question hints at that. Type "types A and B".
- **"Only a holds"** is printed as typed while choice A moves. Type "choice A only".
- **"They are all correct"** and "All are metals" are shuffled like any other choice, and `--choices` can make them true. "No correct answer" is shuffled too. Type "all of the above" or "none of the above".
- **"None of these metals"** stays where it's typed, and isn't moved to the end. Type it last.
- **A lone "A, B, C"** is a plain list, and is printed alphabetically even under "put these in order". If it's an order, type "choices A, B, C, in that order", or add "respectively". A list that isn't alphabetical, even "C and A", is an order, and then so are that question's others. Type "both C and A" for a plain pair.
- **"Choices 1 and 2", "the top two" and "B onward"** stop that question's choices from being shuffled. "The top two are metals", "the top one", a bare "1, 2", "from B on" and a "choice 2" in the stem aren't noticed, and can change their meaning. Name choices by their letters.

### Tables and tabs
- **Single spaces never part columns,** and a table that's typed with spaces is never lined up for you. Use one tab for each column, even an empty one, or at least three spaces.
- **A tab in a line of choices** begins another choice if a later letter follows, and otherwise a cell of the same one. Keep tabs out of a choice's sentence.
- **A star in front can leave the right choice's tabbed cells out of line,** which gives it away. Mark that answer with a line such as `Answer: A`.

### Copies with fewer choices
- **The copy needs its own `--title`.** It's also headed "Version 1", but has another key, so it could be marked with the class's.
- **A letter that may name a choice** can stop any from being dropped, with a warning. That goes for "rock D" and the `d` of `v = d/t`, but not for "vitamin D" or "beaker D". Spell the word out.
- **A question that compares or counts its choices,** as "the second largest" and "which of these five" do, can be spoiled. So can "both are metals". Leave it out with `--skip`.
- **Choices that are a diagram's labels** part from their letters, as in `C. D`. Number the diagram's points.

### Earlier tests
- **A reworded question is a new one,** even if you only mended a typo. `--skip` it if you don't want it on a retake.
- **A folder needs its bank.txt and at least one key,** and is refused if they no longer show which questions were on the test. A replaced bank.txt or a shortened key isn't always noticed, so leave the folder as it was written.
