#!/bin/sh
# Runs each example in README.md, and compares what it prints with the text that's shown after it.
set -e
mkdir -p tmp
work=$(mktemp -d tmp/readme.XXXXXX)
trap 'rm -rf "$work"' EXIT
awk -v work="$work" '
  /^```/ {
    file = ""
    if ($0 == "```stet") file = work "/example" (++count) ".stet"
    if ($0 == "```text") file = work "/example" count ".txt"
    next
  }
  file { sub("^import local/", "import "); print > file }
' README.md

for example in "$work"/*.stet; do
  stet run "$example" > "$work/printed"
  diff "${example%.stet}.txt" "$work/printed"
done
