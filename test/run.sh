#!/bin/sh
# Plays the built program, $PROGRAM. It runs in an empty folder.
set -eu

expect_text() {
  grep -qF -- "$1" out || { echo "expected '$1', but got: $(cat out)"; exit 1; }
}

# With seed 0, the first drawer's best tree is (A (B (D (C E)))).
printf 'join d e\njoin c d\njoin b c\njoin a b\nmove c e\n' | "$PROGRAM" --seed 0 > out
expect_text 'over par'
expect_text 'You win!'

# Neither bytes that aren't text nor a huge line stop the game.
{ printf '\377\376\n'; head -c 5000000 /dev/zero | tr '\0' ' '; printf 'help\n'; } | "$PROGRAM" > out
expect_text "There's no command"
expect_text 'move X Y'

# A tree that's a million forks deep gets the same answers as a small one.
repeated() { yes "$1" | head -n 1000000 | tr -d '\n'; }
{
  printf 'build '; repeated '('; echo
  printf 'build '; repeated '(A '; printf 'Zed'; repeated ')'; echo
  printf 'build '; repeated '('; printf 'A'; repeated ' B)'; echo
} | "$PROGRAM" --seed 0 > out
expect_text 'Type "build (A (B ...))" to write out a whole tree'
expect_text 'no fossil "Zed"'
expect_text 'named B Bathysaurus more than once'

# So does one whose form goes wrong only at its last bracket, once all the rest has been read.
{ printf 'build '; repeated '(A '; printf 'B'; repeated ')'; echo ')'; } | "$PROGRAM" --seed 0 > out
expect_text 'Type "build (A (B ...))" to write out a whole tree'

# So does one with no space after `build`, and a winning tree with a million no-break spaces in it.
{
  printf 'build'; repeated '(A,'; printf 'Zed'; repeated ')'; echo
  printf 'build(A'; repeated "$(printf '\302\240')"; echo '(B ((C E) D)))'
} | "$PROGRAM" --seed 0 > out
expect_text 'no fossil "Zed"'
expect_text 'You win!'

# Input that can't be read, here a folder, isn't taken for the end of the input.
status=0
"$PROGRAM" < . > /dev/null 2> out || status=$?
[ "$status" = 1 ] || { echo "expected exit code 1, but got $status"; exit 1; }
expect_text 'sparrows: '
