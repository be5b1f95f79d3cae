#!/bin/sh
# Runs each program in README.md from a project that has added this package, and compares what it
# prints with the text that's shown below it.
set -eu

package=$PWD
project=$(mktemp -d)
trap 'rm -rf "$project"' EXIT
cd "$project"
cp "$package/package.stet" .
stet add "$package" local/laziness

awk '
  /^```stet$/ { count += 1; file = "example" count ".stet"; next }
  /^```text$/ { file = "example" count ".txt"; next }
  /^```$/     { file = "" }
  file        { print > file }
' "$package/README.md"

for program in example*.stet; do
  stet run "$program" > printed.txt
  diff "${program%.stet}.txt" printed.txt
done
