#!/bin/sh
# Copies this package into a new folder, with the same code but none of its claims or proofs.
# README.md says when a program needs that.
set -eu

if [ $# -ne 1 ]; then
  echo "usage: $0 NEW_FOLDER" >&2
  exit 2
fi

mkdir "$1" "$1/proofs"
copy=$(cd "$1" && pwd)
cd "$(dirname "$0")"
cp package.stet "$copy"

# Spec functions and lemmas go too, so they have to come out of the lists of imported names.
specs=$(sed -En 's/^pub (spec|proof) fn ([a-z_]*)\(.*/\2/p' ./*.stet proofs/*.stet | tr '\n' ' ')

for file in *.stet proofs/*.stet; do
  case $file in package.stet | proved.stet) continue ;; esac
  stet doc "$file" --code -v | sed 's/^ *[0-9]* | //' | awk -v specs=" $specs" '
    !/^import .*\{/ { print; next }
    {
      line = $0
      while (line !~ /\}/ && (getline) > 0) line = line $0
      count = split(line, parts, / *[{},] */)
      names = ""
      for (at = 2; at <= count; at++) {
        if (parts[at] == "" || index(specs, " " parts[at] " ")) continue
        names = names (names == "" ? "" : ", ") parts[at]
      }
      print parts[1] (names == "" ? "" : " { " names " }")
    }
  ' >"$copy/$file"
done
