# Notes

## Rules that must always hold
1. Each key matches its own version exactly, and gives the choice that I starred.
2. A choice means on every version, and in the clean copy, what it meant in my bank. One that names other choices still means the same ones after shuffling, and after any are dropped.
3. "None of the above" stays last, and "all of the above" has the same choices above it.
4. Questions that share a passage stay together beneath it.
5. Every version has exactly the number of questions that I asked for from each topic, and none twice.
6. No question vanishes, into another or otherwise, without a word: it's in the clean copy, or I'm told why not.
7. My banks, and the tests and keys that I've already made, are never overwritten.
8. The clean copy reads back as the same bank.
9. A question whose passage is known to be missing never goes on a test.
10. A question that I've left out is on no version, and one in my banks that I've asked for is on every version.
11. The same files, options and seed give the same sheets. Without `--use`, `--skip`, `--keep`, `--avoid` or `--choices`, a seed gives what it did before they were added, unless the bank was misread then.
12. A right answer is never dropped.

## Other rules
- "A and C" can mean vitamins, blood types or beakers. Where that isn't sure, the words are left alone and choices A and C keep their letters. If nothing in the question hints at it, they're relettered.
- A "none of the above" that isn't typed last is moved to the end, with a warning, even past an "all of the above". If that could change what a letter means, or an order such as "B, C, A" names it, the question is set aside. So is one that has a second "none" which would still be above an ordinary choice. "None of the following" isn't moved.
- A passage's questions that are neither asked for nor left out are picked together. A test uses only some of them just if no mix of such sets and single questions meets the quota, and then with a warning.
- All versions have the same questions and the same choices. Only the order differs.
- Only a doubtful numbered list gets a warning. So written-answer questions numbered `1.` and `2.`, with no blank lines, can pass for a list in the stem or the passage above them, if they have no question mark and don't begin with a word such as "Explain". So can a like question that's the file's last.
- Questions whose picture may be missing go on a test, with a warning.
- "For #1-3", "in #5" and "problem 5" in a stem are only words.
- A passage for "questions 1 and 3" has all of 1 to 3, with no warning. For "1-2 and 4" it has 1 and 2, with a warning.
- A choice that talks about other choices keeps its letter, and no choice is shuffled past it.
- Choices aren't shuffled at all if they're just true and false, or yes and no, or if one points at others by position, as "the first two", "the top two", "choices 1 and 2" and "B onward" do.
- Beside chemical symbols, "b and c" is as unsure as "B and C", since it would be rewritten in capitals. So is a "C and D" once moving a "none of the above" has made it "B and C".
- "A and C" is relettered even beside chemical symbols, so a shuffle may print it as "B and C" there.
- Rewritten letters are capitals. A range such as "A through C" isn't rewritten, and every choice in it keeps its letter.
- "Answer: C" means the letter, with a warning if another choice says just "C". A line below an answer is part of it if it has more letters or more of a choice's words.
- A star that may be part of a choice is printed, with a warning if it sets one choice or the answers apart. So is an "Answer:" in the middle of a choice's line.
- A note is printed if it's above the choices. So is a "Note:" that names a later question or a range, which is taken for a passage, with a warning.
- If only the last line of choices holds several, with no wide gap, it's split in the styles `a.` and `a)`. In others it gets a warning.
- Passages with the same words are merged under the first one's topic, unless they're bare headings, whatever those name. "The same experiment" after a bare heading repeats that heading and its warning.
- "The following question" in a passage is left as typed if someone asks it, or a colon and a question follow it.
- A passage's questions keep their order, and all have the topic of the first. If a quota cuts them short, the first of those that it could pick are used. However they got on a test, they're beneath one copy of the passage, and a passage with none of them isn't printed.
- A passage keeps its wording, but the question numbers in it are those of each version.
- Sentences between questions are taken for a passage even without a heading. One that doesn't say where it ends runs to the next passage or topic, with a warning.
- If a passage's numbers don't match the questions below it, it gets as many as it names, with a warning.
- A question is set aside if it has no choices or no answer, skips a letter, has answers that disagree, mentions another question, or mentions "the experiment above" without having a passage.
- A run that a stem names, from its own number or the next, is set aside even if it's one question, and even if the stem's own warning is for another flaw, such as having no choices. The run ends at the first question whose number isn't in the rest of it.
- A tag such as "(2 points)" at the end of a stem isn't counted as a second sentence, but a list or a table is.
- The warning that a line in the last choice may be a passage is given once for a question, even one that's set aside, and doesn't change the exit code. A line that looks like the next choice gets the warning for that instead. Each line that may be a mistyped last label gets its own, also in a question that's set aside.
- A question or a passage gets one warning for all of its stray numbered lines, even if it's set aside, and that doesn't change the exit code. Below the choices, a list needs a colon above it to go without one.
- After "for #", the numbers may be joined in any way that they may after "questions", as in "for #6 through #8".
- A stem that's indented by just one more space than the one above isn't counted as deeper.
- A question may have several answers. Its key gives them all, with a warning unless the stem says "that apply".
- A repeated question is used once, as it was first typed, even if its choices are in another order and "both A and C" was relettered to match. An order, such as "B, C, A", only matches the same order of the same choices. That only changes the exit code if the answers differ.
- Topics are matched whatever their case. Once there's a quota, topics without one are left out.
- `--use` and `--keep` ask for questions, and `--skip` and `--avoid` leave them out. A number outranks a folder. It's refused if `--use` and `--skip` name the same question, or if `--keep` and `--avoid` do and no number settles it. If that question is no longer in the banks, there's only the warning.
- A list is like `3,7-9`, in the clean copy's numbers, and may have spaces around a number. One that can't be read, or has an empty part or a number that the clean copy lacks, is refused.
- A question that's asked for counts toward its topic's quota. It's refused if that's more than the quota, if the topic has no quota while others do, or if too few are left. The number left counts those that are asked for.
- With no quotas, `--use` or `--keep` makes a test of just what's asked for, and otherwise it's all that isn't left out. A test with no questions is refused, even if that's because all of a kept test is gone.
- A question of an earlier test is known as a repeat is. Each that's no longer usable in the banks gets a warning, with the folder and its number in that bank.txt, which doesn't change the exit code.
- A reworded question is a new one, even if only a typo in its stem, choices or passage was mended. So it can be on a retake unless it's skipped by number. That includes one that an older program garbled in its bank.txt.
- An earlier test is read from its keys and from the numbers as they're typed in its bank.txt. One key that can be read is enough, and the test sheets needn't be there. The folder is refused if its keys disagree, if a question that they give is missing from bank.txt, damaged or there twice, or if its first test sheet plainly has other questions.
- With `--skip` or `--avoid`, `check` has a last column, "Left", of each topic's questions that aren't left out.
- `--choices N` takes a whole number of at least 2. Each picked question with more than N choices loses wrong ones at random until it has N, and the rest are lettered afresh. One wrong choice always stays. The option doesn't change which questions a seed picks, or bank.txt.
- Any choice without a star is wrong, even one that a right "both A and C" names. So `--choices 3` may leave just those two and the "both".
- A question that has to keep more than N keeps as few as it can. It gets one warning, with its number in the clean copy, which doesn't change the exit code.
- A choice that stays keeps those that it speaks of. If it's wrong, it may be dropped instead, and then so may they.
  - "Both A and C" keeps those two, and is relettered.
  - A letter that may name a choice and isn't rewritten keeps that choice and all above it, so that it has the same letter. So does a "choice B" in the stem or the passage. A choice's own letter doesn't count, and nor does one like "vitamin C" or "beaker B".
  - "All of the above" keeps all above it, so a right one loses none of them, even if that leaves more than N. "All of these" and "all but A" keep the ordinary choices below them too.
  - "Both" or "neither" below the first two choices keeps just those.
  - "The first two", "the top two", "choices 1 and 2" and "B onward" keep every choice. The one word "first" keeps none.
  - "None of the above" keeps none, unless it counts them or there are two like it.
- If choices that speak of each other can only go together, so that N can't be met exactly, the question has fewer than N, with no warning.
- A choice that a shuffle wouldn't have moved still isn't moved once others are dropped, though its letter may be an earlier one.
- Versions get different keys, unless 50 shuffles can't find a new one, and then there's a warning.
- The clean copy is sorted by topic and numbered afresh, and keys give those numbers. Comments, and all that was set aside, are at its end as comments.
- The clean copy says "the next 2 questions" where a passage's new numbers would be misread, as in "For questions 1-2, 3 beans are planted". The tests always give the numbers.
- Files may be UTF-8, UTF-16 with a byte-order mark, or Windows-1252. What's written is UTF-8. A soft return or a page break ends a line.
- `--out` may be an empty folder, though not `.` or a link, and the folder that holds it has to exist.
