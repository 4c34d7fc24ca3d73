#!/bin/sh
# Runs the commands in README.md with the built program, $PROGRAM, and checks what they print.
set -eu

project=$(dirname "$0")/..
mkdir out
ln -s "$PROGRAM" out/tilepack
cp -R "$project/examples" .

# An example is an indented block that begins with a prompt.
sed -n '/^    \$ /,/^$/s/^    //p' "$project/README.md" > shown
test -s shown

# Some examples fail on purpose. Other tests check the exit codes.
sed -n 's/^\$ //p' shown | while IFS= read -r command; do
  printf '$ %s\n' "$command"
  sh -c "$command" 2>&1 || true
done > printed

diff shown printed
