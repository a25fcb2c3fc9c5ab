# quizbank

quizbank is for a teacher whose multiple-choice questions sit in loosely typed text files, called banks. It picks questions by topic, and writes shuffled versions of a test, each with its own answer key. "Both A and C" still names the same choices after shuffling, "none of the above" stays last, and questions that share a passage stay beneath it.

## Make a test
Save this bank as science.txt. A star marks each answer.

```
Topic: Matter

1. Which are metals?
a. iron
b. neon
c. zinc
*d. both a and c
e. none of the above

Use this for questions 2-3. An ice cube is left in a warm room.

2. What happens to the ice?
*a. It melts.
b. It burns.

3. What happens to its mass?
a. It doubles.
*b. It stays the same.
```

Build the program, and then run it:

```
stet build
tmp/main make science.txt --out quiz --title "Matter quiz" --seed 3
```

It writes two versions to a new folder, and never overwrites anything. This is quiz/test-1.txt, in which "both a and c" has followed iron and zinc to their new letters:

```
Matter quiz
Version 1

Name: ________________________________________   Date: _____________________

1. Which are metals?
   A. neon
   B. zinc
   C. iron
   D. both B and C
   E. none of the above

----------------------------------------------------------------------------
Use this for questions 2-3. An ice cube is left in a warm room.
----------------------------------------------------------------------------

2. What happens to the ice?
   A. It burns.
   B. It melts.

3. What happens to its mass?
   A. It doubles.
   B. It stays the same.
```

This is its key, quiz/key-1.txt:

```
Matter quiz
Answer key for version 1 (seed 3)

Question  Answer  In bank.txt  Topic
       1  D                 1  Matter
       2  B                 2  Matter
       3  B                 3  Matter
```

The folder also has test-2.txt, key-2.txt and bank.txt, which is a clean copy of your banks in one style. Leave out `--seed` to get a new shuffle, or give the seed from a key to repeat that run.

You can name several banks. Every question is used unless you choose some: `--topic Matter=2` picks two from that topic, and can be repeated for other topics. `--versions 3` makes three versions.

There are two other commands. `tmp/main check science.txt` shows how each file was read and how many questions each topic has, and `tmp/main clean science.txt` prints the clean copy alone.

**Read the warnings.** The program has to guess at loose typing, and gives the file and line of each guess that you should look over. A question that it can't use, such as one with no answer, is set aside with a warning. The exit code is 0 if all went well, 1 if the job was done without some flawed questions, and 2 if it couldn't be done.

## What's proved, and what's only tested
The proofs are about the questions as they were read. **Reading is only tested,** so a star that's misread gives a wrong key, and a choice is only protected if it was recognized as speaking of others. Each step below is proved by itself.

- **Picking.** Each `--topic` gets exactly its quota. With no quotas, the test is just what you asked for, or else all that you didn't leave out. A question that you ask for is always picked, and one that you leave out never is. A number outranks a folder, and options that disagree are refused just when no number settles it. No question is picked without its passage, no passage without a question, and no passage more often than the bank has it.
- **Shuffling.** Every version has just the picked questions, each once, and a passage's questions stay with it in their order. No choice is lost or repeated, and each keeps its words and its star. Rewritten letters name the same choices, and in the same order if they were read as an order. A choice that has to stay in place keeps its letter, and one like "all of the above" has the same choices above it.
- **"None of the above".** Moving one to the end leaves the other choices in order, with their words and stars, and naming the same choices. No shuffle then puts an ordinary choice below it.
- **Fewer choices.** Every right answer stays, and so does a wrong choice, and any that was found to be needed by the stem or by a choice that stays. A question keeps more than N only if those rules allow no fewer, and one with N or fewer loses none. Stems, passages, and the words and stars of the choices that stay are unchanged. Rewritten letters and orders name the same choices, and "none of the above" is still last.
- **Keys.** Questions are numbered from 1 and choices are lettered from A. Each question's answers are exactly the letters of its starred choices, and a passage is given the numbers of the questions beneath it.
- **Files.** The program only reads files, lists folders and saves a new folder, and never asks to replace one.

Three rules are checked on every question as it's read, and it's set aside if it breaks one. It has an answer, its passage wasn't found to be missing, and no ordinary choice is left below one that was recognized as "none of the above".

Everything else is only tested:
- All reading rests on English wording and on guesses. That includes finding stems, answers, passages, tables and repeats, telling which choices speak of others or need them, and losing no question without a warning.
- Letters that aren't rewritten are tested to keep their meaning, even when moving a "none of the above" makes them look like chemical symbols.
- Joining the steps up and printing the sheets are tested by running generated banks through the whole program, and marking each printed test against its key.
- Tests cover reading the options, finding an earlier test's questions, the counts and warnings, and cutting a passage short only when a quota needs it. They also check that shuffles and drops are random, that every version loses the same choices and keeps as many as N allows, and that a seed gives what it always did.
- The clean copy is tested to read back as the same bank. A folder that's in use is refused, and a new one is written whole or not at all, even after a crash or with two runs at once.

## How to type a bank
There are two longer banks in [examples/](examples). Wrapped lines are joined, and lists and tables keep their shape.

| Part | Some ways to type it |
|-|-|
| Stem | `1.` `1)` `(1)` `Q1:` `Question 1:` `____ 1.` |
| Choice | `a.` `A)` `(a)` `[a]` `A:`, one or several to a line, below the stem |
| Answer | `*b. ice` `* b. ice` `b. *ice` `b. ice*`, or a line `Answer: B`, `Answer: A-C` or `ANS: ice` |
| Topic | `Topic: Cells` `# Cells` `== Cells ==` `Unit 3: Cells`. Until the first, it's the file's name |
| Passage | Text that says `questions 4-6`, `for #4-6` or `the next three questions`, or text from `Passage:` to `End of passage` |
| Your own note | `Note:` or `Explanation:` below the choices. It stays off the tests |
| Comment | `// anything`, on a line of its own |
| A line to keep as typed | `\ 1. This isn't a stem` |

## Choose the questions
`make` has four options for this, and each can be repeated.

| To | By number | By earlier test |
|-|-|-|
| Ask for questions | `--use 3,7-9` | `--keep FOLDER` |
| Leave them out | `--skip 3,7-9` | `--avoid FOLDER` |

The numbers are those that `clean` prints for the same files. The folder is one that `make` wrote. Here's a quiz, the same quiz with question 9 swapped for another, and a retake that has none of its questions:

    tmp/main make examples/*.txt --out tmp/first --topic Cells=3 --topic chemistry=1 --seed 5
    tmp/main make examples/*.txt --out tmp/swap --topic Cells=3 --topic chemistry=1 --keep tmp/first --skip 9
    tmp/main make examples/*.txt --out tmp/retake --topic Cells=3 --topic chemistry=1 --avoid tmp/first

What you ask for counts toward its topic's quota, and the rest are picked from those that aren't left out. With no `--topic`, asking for questions makes a test of just those. A question brings its passage, but not the passage's other questions.

A number outranks a folder. The run is refused if `--use` and `--skip` name the same question, or if `--keep` and `--avoid` do and no number settles it. `check` takes `--skip` and `--avoid` too, and then shows how many questions each topic has left.

An earlier test's question is known by its passage, stem and choices, whatever its number, file, topic, star or order of choices. You get a warning if it has been deleted, set aside or reworded.

## Give fewer choices
`--choices N` is for students who are entitled to fewer choices. N is at least 2. Here's their copy of the first quiz above:

    tmp/main make examples/*.txt --out tmp/fewer --keep tmp/first --choices 3 --title "Test, form B"

A question with more than N choices loses wrong ones at random until it has N, and the rest are lettered from A. Every version loses the same ones, and `make` says how many. The folder's bank.txt still has every choice, and a seed picks the same questions as without the option, though their order may differ.

Right answers stay, and so does one wrong choice. A choice that stays keeps those that it speaks of, so a right "both A and C" keeps those two, and a right "all of the above" keeps all above it. A question that has to keep more than N keeps as few as it can, with a warning that gives its number in the clean copy.

## The limits of its guesses
- **A number below a stem that has no choices yet** starts a question if it's the next number, in the file's style and indented no deeper. It stays in the stem if it's part of a numbered list there (as any `1.` that a `2.` follows is), or if it looks wrapped and the question after it has that same number. To be safe, leave a blank line after a written-answer question and indent any list in it. To keep a wrapped line in its stem, indent it by two spaces.
- **A number straight under the choices** starts a question if it's the next one, or if it's any other in the file's style, unless that one looks wrapped, is indented or is part of a list.
- **A `1.` with no choices below a passage** is the start of a list, unless the passage names question 1 and the numbers go straight on from there.
- **A numbered line that stays in a stem, a choice, a note or a passage** gets a warning, since it may be a question. There's none if it's indented by two spaces, or is part of a list from `1.` on that asks nothing (by a question mark, or a first word such as "Explain") and doesn't end at a number that the file skips. Nor is there one in a stem or a passage if the line above stops at a word such as "of" and the next question has the same number.
- **An experiment typed in a stem,** as in `1. Use this for questions 1-3`, sets aside that question and the rest of its run, each with a warning. The run has to follow the word `questions` and begin with the stem's own number or the next one, or be like `the next three questions`, so `for #1-3` and a run that begins further on aren't noticed. The stem needn't have choices, but then a later line that names the run is only the stem's if it's indented by two spaces or plainly goes on with a sentence. Otherwise that line begins a passage, which is printed without the lines above it. Move the experiment above the stem.
- **"Use the same experiment for questions 3-4",** or a like heading that says nothing more, stands for the latest passage in that file. If there's none, or it was typed in a stem, has an answer in it or had no questions, those questions are set aside. A heading that goes on to say more is printed as it is, with a warning. One in unusual words isn't noticed.
- **A heading with nothing below it,** such as "Use the diagram for questions 1-2", gets a warning that a picture may be missing, and its questions are used. Two such headings are never merged. It may name anything, such as a circuit, a food web or "Figure 3", after words like "use", "see" or "refer to the", or before "below". One that tells something too, such as an equation, an amount or a second sentence, is a passage, and so are "Questions 1-2 refer to a falling ball" and "are about the water cycle". A question that's word for word the same under two like headings is still taken for a repeat, with a warning, so give the pictures different names. A picture that's missing from a stem isn't noticed.
- **A stem that leans on another question** is set aside if it has words like "question 5", "the previous problem" or "the graph shown above". "In #5" and "problem 5" aren't noticed.
- **"The reaction above",** "the reaction shown above" and "the above reaction" are read like "the experiment above", in a stem or a heading, with any one word for "reaction". A comma, a full stop or a question mark has to follow, so "the air above the ocean" stays, but "What is in the sky above?" is set aside. "The reaction above is fast", "the redox reaction above," and "Use the reaction above for questions 3-4" aren't noticed, though the last gets the warning that a picture may be missing. A stem stays if it first has its own line, sentence or equation. An equation needs an arrow, or an `=` that isn't followed by a plain number.
- **A wrapped line that looks like a note or a heading,** such as `source: the sun` or `chapter 3`, is read as one. There's a warning if it's in lower case below a long, unfinished line, or if the line above stops at a word such as "in". A heading with no title, such as `Chapter 3` or `UNIT 3`, needn't be in lower case, so put a blank line above one that you mean. A wrapped `Chapter 3: Cells` can still start a topic with no warning.
- **"In this experiment" or "In the same experiment"** sets a question aside if it opens a stem of one sentence that has no passage. A longer stem stays, even if its second sentence is only "Choose one.", and so does one that has those words elsewhere. Common abbreviations such as "Dr." and "E. coli" don't end a sentence, but a rare one may.
- **A passage with no heading, straight under a long last choice,** looks like a wrapped line and is read as one. There's a warning if the line begins with a capital letter, has five words or more and is indented no deeper than that choice's letter. Put a blank line above a passage, or indent a wrapped line.
- **A mistyped last label,** such as `d none of the above`, `d, sulfur` or `c.E. coli`, is read as a wrapped line of the choice above. There's a warning if it begins with the next letter in that choice's case, then a space, a comma or a full stop, and is indented no deeper than that choice's letter. So a wrapped `d orbitals` gets one too, unless you indent it, while `d; sulfur`, `dsulfur` and `d` alone don't.
- **A letter is only relettered if it surely names a choice:** among words such as "both", "and" and "only", or straight after "choice", "answer", "option" or "response". Otherwise it's printed as typed, and the choice with that letter keeps it. That goes for a letter that touches a symbol, as in "B₁₂" or "A+", for "A.C.", and for one that may belong to the next word, as in "the response a plant makes" or "the choice B cells make". "Choice B explains it" is relettered, but "the choice B explains it", "choice a explains it" and "response B explains it" aren't. A bare "A and C" or "response B" is still relettered if it means something else and nothing in the question hints at that.
- **An order, such as "B, C, A",** is known by not being alphabetical, or by "respectively" or "in that order" after it. All of that question's lists then keep their order when they're relettered. A list with "both", "either" or "neither" is never an order, but a plain "C and A" is. In other questions, lists are printed alphabetically, so if "A, B, C" is an order and is the question's only list, type its choices another way round.
- **"Choices 1 and 2", "the 1st and 3rd choices" and "the top two"** are like "the first two": that question's choices aren't shuffled, and none is dropped while that choice stays. A bare "1 and 2" counts only if those choices are above it and have no numbers of their own, so "both 1 and 2" below "1 only" is shuffled. "The top two are metals", "the top one", a bare "1, 2" and a "choice 2" in the stem aren't noticed, and can change their meaning.
- **"B and up", "B onward", "after B" and "before choice B"** are printed as typed, and that question's choices aren't shuffled. Any letter that stands alone counts, as in "after S phase", but not the article in "after a storm", a unit, or an `a` that looks like the article. Other wordings, such as "choices B and higher" or "from B on", aren't noticed, and can change their meaning.
- **"B and C" beside a choice that's only chemical symbols,** such as "Na" or "K and Ca", may be boron and carbon. It's printed as typed, and choices B and C keep their letters. That goes for any list whose letters are all symbols, in either case, but not for "A and C" or "choices B and C", which are relettered even if that makes them "B and C". Beside only formulas or names, such as "NaCl" or "sodium", it's relettered.
- **With `--choices`, letters that may name choices** and aren't rewritten keep every choice down to the last of them, so "A and D" in a question about vitamins can stop any from being dropped. "Vitamin D" and "beaker B" don't, but a rarer noun does, as in "rock B". A choice that speaks of others in unusual words, such as "both are metals", can lose them, and a count in a stem, as in "which of these five", is left as typed.
- **A spaced star between two choices on a line,** as in `a. neon    * b. chlorine`, belongs to the nearer. A tab is farther than any number of spaces, and two tabs are farther than one. If it's as near to both, as in `a. neon * b. chlorine`, the question is set aside, whatever the file's habit or an answer line says.
- **A lettered line with a star, in a passage,** is taken for the answer of a question that has lost its number, so the passage and its questions are set aside. That goes for a star at either end of any choice on the line, or at the end of a line that's wrapped from it, but not for italics or `m * v`. To keep a footnote such as `a. control*`, begin its line with `\ `. Choices in the middle of a sentence's line aren't noticed.
- **A tab in a line of choices** always parts it, as a wide gap does. What follows is another choice if it has a later letter, and otherwise is a cell of the same one. Such cells are lined up from choice to choice only if a tab would have left less than three spaces.
- **A table that's typed with tabs,** in a passage or a stem, keeps its rows, and its columns are moved right until they line up and none touch. In a row with an empty cell, each tab is one column, unless the table already looks lined up with tab stops every 8 columns or has extra tabs for padding, and then a cell goes where it's seen. A lone tab in a sentence doesn't make a row unless it's beside another. Nor does one between sentences, after a list's number or after "Student 1:", unless it's below one. A header of one cell isn't moved.
- **Two spaces part columns** in a line that's next to a table's row, if it lines up with that row, or is short and isn't a sentence. So they do in lines whose gaps all line up with each other's. Single spaces never do, and a table that's typed with spaces alone is never moved.
- **A line of only underscores** is a blank in the choice above it if another choice of that question follows. Below the last choice it's a divider, and is left out with no warning, so keep that choice's blank on the same line as its words. A line with other marks, such as `-----` or `____ + ____`, is a divider wherever it is among the choices.
- **"For #6-7" or "for #6 and #7"** names questions only in a passage's first sentence, and there it always does, even if you meant beakers. With one number, write "for question 6". If there's no blank line above it, it has to name the next question and be indented no deeper than the stem above, or it may be read as part of that question.
