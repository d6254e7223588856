#!/bin/sh
# Runs the commands in README.md's console blocks, which have to print just what it shows.
set -eu

project=$(dirname "$0")/..
sed -n '/^```console$/,/^```$/p' "$project/README.md" | grep -v '^```' > shown
cp -r "$project/example" example
halving() { "$PROGRAM" "$@"; }

sed -n 's/^\$ //p' shown | while IFS= read -r command; do
  printf '$ %s\n' "$command"
  eval "$command" < /dev/null 2>&1
done > printed
diff shown printed
