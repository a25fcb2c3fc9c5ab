#!/bin/sh
# Tests the built program, $PROGRAM, on a real disk. It runs in an empty folder.
set -eu

expect_exit() {
  expected=$1
  shift
  code=0
  "$PROGRAM" "$@" > out 2> err || code=$?
  if [ "$code" != "$expected" ]; then
    echo "$*: expected exit code $expected, but got $code: $(cat err)"
    exit 1
  fi
}

# This is as an old Windows editor would save it.
printf '1. Which melts at 0 \260C?\r\n*a. ice\r\nb. tin\r\nc. None of the above\r\n' > 'old bank.txt'
mkdir quiz
expect_exit 0 make 'old bank.txt' --out quiz --topic 'old bank=1'
grep -q 'Which melts at 0 °C?' quiz/test-1.txt
grep -q 'C. None of the above' quiz/test-2.txt

cp -R quiz before
expect_exit 2 make 'old bank.txt' --out quiz
diff -r before quiz

printf '1. Why?\na. heat\nb. light\n' > unmarked.txt
expect_exit 1 check unmarked.txt
grep -q '^unmarked.txt:1: .*no answer is marked' err

expect_exit 2 clean missing.txt
expect_exit 0 make --help
