#!/bin/sh
# Runs README.md's example as a user would, in a project of its own that adds this package, and
# compares what it prints with what README.md shows.
set -eu

package=$PWD
work=$(mktemp -d)
trap 'rm -rf "$work"' EXIT

stet new "$work/example" tool empty
cd "$work/example"
stet add "$package" you/captions
awk '/^```/ { inside = ($0 == "```stet"); next } inside' "$package/README.md" > src/main.stet
awk '/^[^ ]/ { inside = ($0 == "That prints:") } inside && sub(/^    /, "")' \
  "$package/README.md" > "$work/shown"

test -s "$work/shown"
stet run src/main.stet > "$work/printed"
diff -u "$work/shown" "$work/printed"
