#!/bin/sh
# Runs each example in README.md with the built program, $PROGRAM, and checks that it prints what's
# shown there. It runs in an empty folder.
set -eu

project=$(dirname "$0")/..
cp "$project"/examples/* .
mkdir bin
ln -s "$PROGRAM" bin/stemplot
PATH=$PWD/bin:$PATH

# An example begins with "$ ", and lasts until the page's text goes on. Blank lines aren't compared.
awk '/^    \$ / { is_example = 1 } /^[^ ]/ { is_example = 0 } is_example && NF { print substr($0, 5) }' \
  "$project/README.md" > shown
[ -s shown ]

sed -n 's/^\$ //p' shown | while read -r command; do
  echo "\$ $command"
  sh -c "$command" 2>&1 < /dev/null | grep .
done > printed
diff shown printed
