#!/bin/sh
# Releases a program that has a claim of its own, in the way that README.md gives.
set -eu

work=$(mktemp -d)
trap 'rm -rf "$work"' EXIT
./without_proofs.sh "$work/copy"
cd "$work"
stet new caller tool empty >/dev/null
cd caller
stet add "$work/copy" local/stones >/dev/null 2>&1

cat >src/main.stet <<'END'
import local/stones { Request }

fn half(steps: Size) -> Int {
  claim result <= steps

  steps / 2
}

fn main() {
  tempos = [60, 140, 72, 84, 88, 110, 131]
  request = Request { from: 0, to: 1, steps: half(6) }
  Console.print("{stones.plan(tempos, request, (a, b) => F64((a - b).abs())).indexes()}")
}
END

stet release
[ "$(out/main)" = '[0, 3, 5, 1]' ]
