#!/bin/sh
# Runs each command that README.md shows after a $, and checks that it prints what's shown.
set -eu

mkdir tmp
ln -s "$PROGRAM" tmp/turns

# An example runs from its $ to the next line of prose. Blank lines aren't compared.
awk '/^    \$ /{ shown = 1 } /^[^ ]/{ shown = 0 } shown && NF { print substr($0, 5) }' \
  "$(dirname "$0")/../README.md" > shown
grep -q -- --outages shown
grep -q -- --collect-at shown

sed -n 's/^\$ //p' shown | while read -r command; do
  echo "\$ $command"
  sh -ec "$command" < /dev/null
done | grep . | diff shown -
