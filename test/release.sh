#!/bin/sh
# Releases programs that have added this package, as its users would, and runs them.
set -eu

package=$PWD
work=$(mktemp -d)
trap 'rm -rf "$work"' EXIT
cd "$work"
stet new caller tool empty >/dev/null
cd caller
stet add "$package" local/stones >/dev/null 2>&1

# Releases the program on standard input, and expects it to print the argument.
expect_release() {
  cat >src/main.stet
  stet release
  printed=$(out/main)
  if [ "$printed" != "$1" ]; then
    echo "expected \"$1\", but the program printed \"$printed\"" >&2
    exit 1
  fi
}

expect_release '[60, 84, 110, 140]' <<'END'
import local/stones { Request }

fn main() {
  tempos = [60, 140, 72, 84, 88, 110, 131]
  plan = stones.plan(tempos, Request { from: 0, to: 1, steps: 3 }, (a, b) => F64((a - b).abs()))
  Console.print("{plan.indexes().map(item => tempos[item])}")
}
END

expect_release '[0, 2, 1] 6' <<'END'
import local/stones { Request }

fn main() {
  sizes: List<List<F64>> = [[0.0, 10.0, 4.0], [10.0, 0.0, 6.0], [4.0, 6.0, 0.0]]
  request = Request { from: 0, to: 1, steps: 2 }
  plan = stones.plan_by_index(3, request, (a, b) => sizes[a][b])
  Console.print("{plan.indexes()} {plan.largest_jump}")
}
END

expect_release '[0, 2, 1]' <<'END'
import local/stones { Request }

fn main() {
  words: List<Text> = ["a", "abcde", "abc", "ab"]
  request = Request { from: 0, to: 1, steps: 2 }
  plan = stones.plan(words, request, (a, b) => F64((a.size - b.size).abs()))
  Console.print("{plan.indexes()}")
}
END
