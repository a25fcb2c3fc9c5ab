# Notes

## Rules that must always hold
1. Each key matches its own version exactly, and gives the choice that I starred.
2. A choice means on every version, and in the clean copy, what it meant in my bank. One that names other choices still means the same ones after shuffling, and after any are dropped.
3. "None of the above" stays last, and "all of the above" has the same choices above it.
4. Questions that share a passage stay together beneath it.
5. Every version has exactly the number of questions that I asked for from each topic, and none twice.
6. No question vanishes, into another or otherwise, without a word: it's in the clean copy, or I'm told why not.
7. My banks, and the tests and keys that I've already made, are never overwritten.
8. The clean copy reads back as the same bank.
9. A question whose passage is known to be missing never goes on a test.
10. A question that I've left out is on no version, and one in my banks that I've asked for is on every version.
11. The same files, options and seed give the same sheets. Without `--use`, `--skip`, `--keep`, `--avoid` or `--choices`, a seed gives what it did before they were added, unless the bank was misread then.
12. A right answer is never dropped.

## Other rules

### Files and questions
- Files may be UTF-8, UTF-16 with a byte-order mark, or Windows-1252, and a soft return or a page break ends a line. What's written is UTF-8. `--out` may be an empty folder, though not `.` or a link, and the folder that holds it has to exist.
- A question is set aside if it has no choices or no answer, skips a letter, or has answers that disagree. It may have several answers, with a warning unless the stem says "that apply".
- A repeated question is used once, as it was first typed, even if its choices are in another order and relettered to match. An order such as "B, C, A" only matches the same order of the same choices. A repeat only changes the exit code if the answers differ.
- A number starts a question if it's the next one, in the file's style and indented by less than two more spaces than the stem above, or straight under the choices if it's any number in that style. It doesn't if it's part of a list from `1.` on or looks wrapped, which in a stem also takes a later question with that number. A `1.` with no choices below a passage starts a list, unless the passage names question 1 and the numbers go straight on.
- A question or a passage gets one warning for all the numbered lines that stay in it, unless they're indented, plainly wrapped, or a list that asks nothing and doesn't end at a number that the file skips. Below the choices, such a list needs a colon above it. So written-answer questions with no question mark or word such as "Explain" can pass for a list.
- A line that's read as a note or a heading gets a warning if it's in lower case below a long, unfinished line, or follows a word such as "in". An untitled `Chapter 3` needn't be in lower case.
- A line that's joined to the last choice, and indented no deeper than its letter, gets a warning if it begins with the next letter in that case and then a space, a comma or a full stop. So does the first other one that has a capital and five words or more. These warnings, and those about numbered lines, are given even for a question that's set aside, and don't change the exit code.
- If only the last line of choices holds several, with no wide gap, it's split in the styles `a.` and `a)`, and gets a warning in others. A line of underscores above another choice is a blank in the one before.
- Between two choices, a tab is farther than any number of spaces, and a tie sets the question aside whatever an answer line says. A star that may be part of a choice is printed, with a warning if it sets one choice or the answers apart. So is an "Answer:" in the middle of a choice's line.
- "Answer: C" means the letter, with a warning if another choice says just "C". A line below an answer is part of it if it has more letters or more of a choice's words.
- A note is printed if it's above the choices. So is a "Note:" that names a later question or a range, which is taken for a passage, with a warning.
- A tabbed table's columns are moved right until they line up and none touch. A cell goes where it's seen if the table was padded by eye, and a header of one cell isn't moved. A lone tab in a sentence or after a list's number or a speaker makes no row by itself. Two spaces part columns in lines that line up, or in a short line beside a row. Choices' cells are only lined up if a tab left less than three spaces.

### Passages
- A passage keeps its wording, with each version's question numbers. Its questions all have the topic of the first. Passages with the same words are merged under the first one's topic, unless they're bare headings.
- Sentences between questions are a passage even without a heading. One that doesn't say where it ends runs to the next passage or topic, and one whose numbers don't match the questions below gets as many as it names, each with a warning. "Questions 1 and 3" means 1 to 3, and "1-2 and 4" means 1 and 2, with a warning.
- After "for #", numbers may be joined as they may after "questions". With no blank line above, that line has to name the next question and be indented no deeper than the stem above.
- A star shows an answer in a passage at either end of any choice on a lettered line, or at the end of a line that's wrapped from it, but not in italics or `m * v`, nor in the middle of a sentence's line.
- "The following question" is left as typed if someone asks it, or a colon and a question follow it.
- A stem sets aside a run that follows the word "questions" and begins with its own number or the next, or is like "the next three questions", whatever other flaw it has. The run ends at the first number that isn't in it. If the stem has no choices, a later line that names the run is a passage, unless it's indented or plainly goes on with a sentence.
- A bare heading may name anything after words like "use", "see" or "refer to the", or before "below". One with an equation, an amount or a second sentence is a passage, and so is "refer to a falling ball". "The same experiment" repeats a bare heading and its warning, and can't stand for a passage that was in a stem, has an answer in it or had no questions.
- "The reaction above", "the reaction shown above" and "the above reaction" point back, with any one word for "reaction", if a comma, a full stop or a question mark follows. They don't in a stem that first has its own line, sentence or equation, which needs an arrow or an `=` that no plain number follows. "In this experiment" only does if it opens a stem of one sentence. A tag such as "(2 points)" isn't a second one, but a list or a table is.

### Shuffling
- Versions differ only in order. They get different keys, unless 50 shuffles can't find a new one, and then there's a warning.
- A choice that talks about others keeps its letter, and no choice is shuffled past it. True and false, or yes and no, aren't shuffled.
- A letter is rewritten, as a capital, only among words such as "both" and "only", or straight after "choice", "answer", "option" or "response" where it can't belong to the next word. A range such as "A through C" isn't, and every choice in it keeps its letter. A list with "both", "either" or "neither" is never an order.
- Beside a choice that's only chemical symbols, a bare list isn't rewritten if all its letters are symbols, in either case, or become so when a "none of the above" is moved. "A and C" still is, so it may be printed as "B and C".
- A bare "1 and 2" names choices only if they're above it and have no numbers of their own. An open range may have any lone letter, as in "after S phase", but not an article or a unit.
- A "none of the above" that isn't typed last is moved there, with a warning, even past an "all of the above". The question is set aside if that could change what a letter means, if an order names it, or if a second "none" would still be above an ordinary choice. "None of the following" isn't moved.

### Choosing
- Topics are matched whatever their case. Once there's a quota, topics without one are left out.
- A passage's questions that are neither asked for nor left out are picked together. Only if no mix meets the quota are just the first of them used, with a warning.
- A run is refused if the test would have no questions, if too few are left for a quota, counting those asked for, or if more are asked for than a topic's quota allows. A list like `3,7-9` may have spaces around a number, and is refused if it can't be read or has a number that the clean copy lacks.
- An earlier test's question that's no longer usable only gets a warning, with its folder and its number there, even if `--keep` and `--avoid` both name it. That includes one that an older program garbled.
- An earlier test is read from its keys and the numbers typed in its bank.txt, and needs no test sheet. It's refused if its keys disagree, if a question that they give is missing, damaged or there twice, or if its first test sheet has another of the bank's questions or none of the key's.
- The clean copy is sorted by topic and numbered afresh. Comments, and all that was set aside, are at its end as comments. It says "the next 2 questions" where a passage's new numbers would be misread, though the tests always give the numbers.

### Fewer choices
- Any choice without a star is wrong, even one that a right "both A and C" names. A wrong choice that speaks of others may be dropped, and then so may they. If they can only go together, the question may have fewer than N, with no warning. Having to keep more doesn't change the exit code.
- A letter that may name a choice and isn't rewritten keeps that choice and all above it, and so does a "choice B" in the stem or the passage. A choice's own letter doesn't.
- "All of these" and "all but A" keep the ordinary choices below them too. "Both" or "neither" below the first two keeps just those. "The first two" and others that stop the shuffle keep every choice, but the one word "first" keeps none. "None of the above" keeps none, unless it counts them or there are two like it.
- A choice that a shuffle wouldn't have moved still isn't moved once others are dropped, though its letter may be an earlier one.
