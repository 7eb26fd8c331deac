#!/bin/sh
# Runs each example in README.md in a project of its own, and compares what it prints with the block
# of text that follows it.
set -eu

package=$PWD
work=$(mktemp -d)
trap 'rm -rf "$work"' EXIT

awk -v work="$work" '
  /^```stet$/ { file = work "/" ++count ".stet"; next }
  /^```text$/ { file = work "/" count ".expected"; next }
  /^```$/ { file = ""; next }
  file { print > file }
' README.md

stet new "$work/caller" tool empty > /dev/null
cd "$work/caller"
stet add "$package" local/recordmerge > /dev/null
for example in "$work"/*.stet; do
  cp "$example" src/main.stet
  stet run src/main.stet > "$work/printed"
  diff "${example%.stet}.expected" "$work/printed"
done
