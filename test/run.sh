#!/bin/sh
# Tests the output and exit codes of the built program, $PROGRAM. It runs in an empty folder.
set -eu

# Runs a command, saves what it prints in the files out and err, and checks its exit code.
expect_exit() {
  expected_code=$1
  shift
  code=0
  "$@" > out 2> err || code=$?
  if [ "$code" != "$expected_code" ]; then
    echo "$*: expected exit code $expected_code, but got $code: $(cat err)"
    exit 1
  fi
}

expect_text() {
  grep -qF -- "$2" "$1" || { echo "expected '$2' in $1, but got: $(cat "$1")"; exit 1; }
}

printf 'Grid:\nAT\n\nAcross:\n1 AT: Near\n\nDown:\n' > a.txt
expect_exit 0 "$PROGRAM" build a.txt -o a.puz
expect_exit 0 "$PROGRAM" print a.puz
diff a.txt out

expect_exit 2 "$PROGRAM" print missing
expect_text err 'no such file or folder'

expect_exit 0 "$PROGRAM" --help
expect_text out usage

# A revision never touches its original, by whatever name the output reaches it.
cp a.puz original.puz
ln -s a.puz symbolic.puz
ln a.puz hard.puz
ln -s . here
for name in symbolic.puz hard.puz here/a.puz "$PWD/a.puz"; do
  expect_exit 2 "$PROGRAM" revise a.puz --set r1c1=I -o "$name" --replace
  expect_text err 'this is an input'
  expect_exit 2 "$PROGRAM" revise "$name" --set r1c1=I -o a.puz --replace
  expect_text err 'this is an input'
done
cmp a.puz original.puz

# If the list of clues that were set aside can't be printed, the exit code says so.
if [ -w /dev/full ]; then
  expect_exit 3 sh -c '"$PROGRAM" revise a.puz --set r1c1=I -o b.puz > /dev/full'
  expect_text err 'the output is incomplete'
fi

# A terminal that isn't set to UTF-8 mustn't garble a clue.
expect_exit 2 "$PROGRAM" clue a.puz 1A "$(printf 'Caf\351')"
expect_text err "isn't valid UTF-8"
cmp a.puz original.puz

# A recall skips the puzzle by whatever name a draft reaches it, so here nothing is on offer.
for name in symbolic.puz hard.puz here/a.puz "$PWD/a.puz"; do
  expect_exit 2 "$PROGRAM" recall a.puz "$name" --take 1A
  expect_text err 'no draft has anything to offer for 1A'
  expect_exit 2 "$PROGRAM" recall "$name" a.puz --take 1A
  expect_text err 'no draft has anything to offer for 1A'
done

# A copy is a draft like any other, and is shown by the name that was typed.
cp a.puz 'old\ é.puz'
expect_exit 0 "$PROGRAM" recall a.puz 'old\ é.puz' --take 1A
expect_exit 1 "$PROGRAM" clue a.puz 1A ' '
expect_exit 0 "$PROGRAM" recall symbolic.puz './old\ é.puz' a.puz
expect_text out '    from ./old\ é.puz'
cmp a.puz original.puz
cmp 'old\ é.puz' original.puz

# Once the puzzle has been saved, what was a hard link to it is a copy, and so a draft.
ln a.puz linked.puz
expect_exit 0 "$PROGRAM" clue a.puz 1A By
cmp linked.puz original.puz
expect_exit 0 "$PROGRAM" recall a.puz linked.puz --take 1A
expect_text out '    from linked.puz'
cmp a.puz original.puz

# A real archive that ends with a puzzle can be read, but is never saved over.
tar cf one.tar a.txt a.puz
cp one.tar original.tar
expect_exit 0 "$PROGRAM" check one.tar
expect_exit 2 "$PROGRAM" clue one.tar 1A By
expect_text err "one.tar: it has other data before the puzzle's header"
cmp one.tar original.tar
