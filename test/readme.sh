#!/bin/sh
# Runs each of README.md's examples as a separate program, which has to print what's shown below it.
set -eu

package=$PWD
program=$(mktemp -d)
trap 'rm -rf "$program"' EXIT
cd "$program"

stet new . tool empty > /dev/null
stet add "$package" quiz/powersort > /dev/null
awk '
  /^```stet$/ { examples += 1; file = examples ".example"; next }
  /^```text$/ { file = examples ".expected"; next }
  /^```$/ { file = "" }
  file { print > file }
' "$package/README.md"

for example in *.example; do
  cp "$example" src/main.stet
  stet run src/main.stet > printed
  diff "${example%.example}.expected" printed
done
