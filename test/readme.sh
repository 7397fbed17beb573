#!/bin/sh
# Runs each of README.md's programs, and expects it to print the text that's shown after it.
set -eu

package=$PWD
work=$(mktemp -d)
trap 'rm -rf "$work"' EXIT
cd "$work"
awk '
  /^```stet$/ { count += 1; file = "example" count ".stet"; next }
  /^```text$/ { file = "example" count ".text"; next }
  /^```/ { file = ""; next }
  file != "" { print >file }
' "$package/README.md"

stet new caller tool empty >/dev/null
cd caller
stet add "$package" local/stones >/dev/null 2>&1
for example in ../example*.stet; do
  cp "$example" src/main.stet
  stet run src/main.stet >../printed
  diff "${example%.stet}.text" ../printed
done
