#!/usr/bin/env python3
"""Runs the built program on far more than a career's questions, and on lopsided files."""
import os
import re
import subprocess


def run(*arguments, exit_code=0):
    result = subprocess.run([os.environ["PROGRAM"], *arguments], capture_output=True, text=True, timeout=50)
    assert result.returncode == exit_code, (arguments, result.returncode, result.stderr[-500:])
    return result.stdout


def save(name, text):
    with open(name, "w") as file:
        file.write(text)


def load(name):
    with open(name) as file:
        return file.read()


def question(number):
    return f"{number}. Which is in\nsample {number}?\na. tin\nb. iron\nc. zinc\n*d. Both a and c\ne. None of the above\n\n"


size = 50_000
parts = []
for number in range(1, size + 1):
    if number % 1000 == 1:
        parts.append(f"Topic: Unit {number // 1000}\n")
    if number % 10 == 1:
        parts.append(f"Questions {number}-{number + 2} refer to ore {number}.\n")
    parts.append(question(number))
save("large.txt", "".join(parts))

assert run("check", "large.txt").startswith(f"large.txt: {size:,} questions")
run("make", "large.txt", "-o", "everything")
sheet = load("everything/test-2.txt")
found = re.findall(r"A\. (\w+)\n +B\. (\w+)\n +C\. (\w+)\n +D\. Both (\w) and (\w)\n +E\. None", sheet)
assert len(found) == size
for *metals, first, second in found:
    assert {metals["ABC".index(first)], metals["ABC".index(second)]} == {"tin", "zinc"}
assert run("clean", "everything/bank.txt") == load("everything/bank.txt")

run("make", "large.txt", "-o", "many", "-n", "200", "-t", "Unit 0=30", "-t", "Unit 49=20")
assert len(os.listdir("many")) == 401


def numbers_on(folder):
    return {int(row.split()[2]) for row in load(f"{folder}/key-1.txt").splitlines()[4:]}


run("make", "large.txt", "-o", "swap", "--keep", "everything", "--skip", "2,101-200")
assert numbers_on("swap") == set(range(1, size + 1)) - {2, *range(101, 201)}
run("make", "large.txt", "-o", "retake", "--avoid", "swap", "--use", "7", "-t", "Unit 0=102")
assert numbers_on("retake") == {2, 7, *range(101, 201)}
table = run("check", "large.txt", "--avoid", "many", "--skip", "1001-49000").splitlines()[3:]
assert [row.split()[-1] for row in table] == ["970"] + ["0"] * 48 + ["980"]

printed = run("make", "large.txt", "-o", "fewer", "--choices", "3")
assert printed.endswith("Dropped 100,000 choices from 50,000 questions.\n")
assert len(re.findall(r"A\. (?:tin|zinc)\n +B\. (?:tin|zinc)\n +C\. Both A and B\n", load("fewer/test-2.txt"))) == size

# Each choice here needs all that are above it, and the answer needs more than are allowed.
chain = "a. tin\n" + "".join(f"{'*' * (letter == 'm')}{letter}. All of the above\n" for letter in "bcdefghijklmnopqrstuvwxyz")
save("chains.txt", "".join(f"{number}. Which is in sample {number}?\n{chain}\n" for number in range(1, 2001)))
assert "Dropped 26,000 choices" in run("make", "chains.txt", "-o", "chains", "-n", "1", "--choices", "5")

save("one_passage.txt", "Passage: Ore is heated.\n" + "".join(map(question, range(1, 20_001))))
run("make", "one_passage.txt", "-o", "cut", "-t", "one_passage=10000")
run("make", "one_passage.txt", "-o", "rest", "--avoid", "cut", "--use", "5", "-t", "one_passage=5001")
run("make", "one_passage.txt", "-o", "cut_fewer", "--keep", "cut", "--choices", "4")
assert numbers_on("rest") == {5, *range(10_001, 15_001)}

save("long_stem.txt", "1. Why?\n" + "and a (b) 5. word\n" * 50_000 + "*a. tin\nb. iron\n")
run("make", "long_stem.txt", "-o", "long_stem")

save("long_choice.txt", "1. Why?\n*a. tin\nb. iron\n" + "and b) or a)\n" * 50_000)
run("make", "long_choice.txt", "-o", "long_choice")

save("long_choices.txt", "1. Why?\n*a. tin\nb. zinc\nc. iron\n" + "and b) or a)\n" * 50_000)
assert "Dropped 1 choice" in run("make", "long_choices.txt", "-o", "long_choices", "--choices", "2")

save("no_stems.txt", "1. Why?\n" + "a. tin\nand iron\n" * 50_000)
run("check", "no_stems.txt", exit_code=1)

save("no_choices.txt", "".join(f"{number}. Explain.\n" for number in range(1, 50_001)))
run("check", "no_choices.txt", exit_code=1)

save("no_stops.txt", "".join(f"{number}. Explain how a plant gets its energy (5 points)\n" for number in range(1, 50_001)))
assert run("clean", "no_stops.txt", exit_code=1).count("is set aside") == 50_000

save("one_number.txt", "1. Explain what happens to the vinegar at a pH of\n" + "2. and then what happens to it at a pH of\n" * 50_000)
assert run("clean", "one_number.txt", exit_code=1).count("is set aside") == 2

save("out_of_order.txt", "1. Why?\n*a. tin\nb. iron\n7. Explain.\n" * 25_000)
assert run("clean", "out_of_order.txt", exit_code=1).count("question 7 is set aside") == 25_000

save("strays.txt", "1. Why?\n*a. tin\nb. iron with a pH of\n" + "7. and\nthen a pH of\n" * 50_000)
run("check", "strays.txt")

run_of_all = "1. Use this for questions 1-50000. Why?\n" + "".join(map(question, range(2, 50_001)))
save("long_run.txt", run_of_all)
assert run("clean", "long_run.txt", exit_code=1).count("its passage is in question 1,") == 49_999

save("long_sentences.txt", "Use it " + "for #1 and\n" * 50_000 + "for #1-2.\n\n" + question(1) + question(2)
     + "3. In this experiment " + "and so\nWhy " * 50_000 + "\n*a. tin\nb. iron\n")
assert "for questions 1-2." in run("clean", "long_sentences.txt", exit_code=1)

save("later_run.txt", run_of_all.replace("questions 1-", "\n   questions 2-", 1))
assert run("clean", "later_run.txt", exit_code=1).count("its passage is in question 1,") == 49_999

save("things_above.txt", "1. Why " + "is the air above the sea, and\nthe x = 2 " * 50_000 + "in the cycle above?\n*a. tin\nb. iron\n")
run("check", "things_above.txt", exit_code=1)

save("blanks_and_labels.txt", "1. Why?\n*a. tin\n" + "____\n" * 50_000 + "b. iron\n" + "c none\n" * 50_000)
assert run("clean", "blanks_and_labels.txt").count("____") == 50_000

save("symbols.txt", "1. Why?\n*a. " + "Na and\n" * 50_000 + "Mg\nb. tin\nc. iron\nd. C and B\n")
assert "C and B" in run("clean", "symbols.txt")

save("long_table.txt", "Use this for question 1.\nLiquid\tMass\n" + "vinegar\t10 g\n" * 50_000 + "\n" + question(1))
run("make", "long_table.txt", "-o", "long_table", "-n", "1")
assert load("long_table/test-1.txt").count("\nvinegar   10 g") == 50_000

save("wide_table.txt", "Use this for question 1.\n" + ("vinegar\t" * 50_000 + "\n") * 2 + "\n" + question(1))
run("make", "wide_table.txt", "-o", "wide_table", "-n", "1")
assert load("wide_table/test-1.txt").count("vinegar   ") == 2 * 49_999

save("tabs.txt", "".join(
    f"Use the circuit for question {number}.\n{number}. Order sample {number}:\na. gold\tc. lead\t* e. C, A, B\nb. iron\td. tin\n\n"
    for number in range(1, 50_001)))
run("make", "tabs.txt", "-o", "tabs", "-n", "1")
found = re.findall(r"A\. (\w+)\n +B\. (\w+)\n +C\. (\w+)\n +D\. (\w+)\n +E\. (\w), (\w), (\w)", load("tabs/test-1.txt"))
assert [[row["ABCD".index(letter)] for letter in row[4:]] for row in found] == [["lead", "gold", "iron"]] * 50_000

save("many_stars.txt", "1. Why?\na. tin" + " *" * 50_000 + "\tb. iron\nc. " + "choice 1 or choice A or " * 50_000)
run("check", "many_stars.txt")

save("long_heading.txt", "Use the " + "food web 1 " * 50_000 + "for question 1.\n" + question(1))
run("check", "long_heading.txt")
