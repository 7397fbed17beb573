#!/bin/sh
# Releases programs that have added this package, as its users would, and runs them.
set -eu

package=$PWD
work=$(mktemp -d)
trap 'rm -rf "$work"' EXIT
cd "$work"
stet new caller tool empty >/dev/null
cd caller
stet add "$package" local/stones >/dev/null 2>&1

# Releases the program on standard input, and expects it to print the argument.
expect_release() {
  cat >src/main.stet
  stet release
  printed=$(out/main)
  if [ "$printed" != "$1" ]; then
    echo "expected \"$1\", but the program printed \"$printed\"" >&2
    exit 1
  fi
}

expect_release '[60, 84, 110, 140]' <<'END'
import local/stones { Request }

fn main() {
  tempos = [60, 140, 72, 84, 88, 110, 131]
  plan = stones.plan(tempos, Request { from: 0, to: 1, steps: 3 }, (a, b) => F64((a - b).abs()))
  Console.print("{plan.indexes().map(item => tempos[item])}")
}
END

expect_release '[0, 2, 1] 6' <<'END'
import local/stones { Request }

fn main() {
  sizes: List<List<F64>> = [[0.0, 10.0, 4.0], [10.0, 0.0, 6.0], [4.0, 6.0, 0.0]]
  request = Request { from: 0, to: 1, steps: 2 }
  plan = stones.plan_by_index(3, request, (a, b) => sizes[a][b])
  Console.print("{plan.indexes()} {plan.largest_jump}")
}
END

expect_release '[0, 2, 1]' <<'END'
import local/stones { Request }

fn main() {
  words: List<Text> = ["a", "abcde", "abc", "ab"]
  request = Request { from: 0, to: 1, steps: 2 }
  plan = stones.plan(words, request, (a, b) => F64((a.size - b.size).abs()))
  Console.print("{plan.indexes()}")
}
END

# If a release has to prove any claim of the package, whether it passes depends on the caller's
# distance. So with every call in one program, it mustn't have to prove one.
expect_release '[2, 2, 3, 3, 3, 3, 4, 4]' <<'END'
import local/stones { Request, Variety }

// This loops, and may overflow or index out of range, so the prover can't show that it returns.
fn apart(a: [Int], b: [Int]) -> F64 {
  var total = 0, at = 0
  while at != a.size {
    total += (a[at] - b[at]).pow(2)
    at += 1
  }

  F64(total).sqrt()
}

fn main() {
  points: List<List<Int>> = [[0, 0], [9, 0], [4, 1], [6, 1], [2, 1]]
  request = Request { from: 0, to: 1, steps: 2 }
  variety = Variety { groups: [1, 2, 1, 3, 4], spacing: 1 }
  plans = [
    stones.plan(points, request, (a, b) => apart(a, b)),
    stones.plan_by_index(5, request, (a, b) => apart(points[a], points[b])),
    stones.plan_varied(points, request, variety, (a, b) => apart(a, b)),
    stones.plan_varied_by_index(5, request, variety, (a, b) => apart(points[a], points[b])),
    stones.plan_skipping(points, request, [2], (a, b) => apart(a, b)),
    stones.plan_skipping_by_index(5, request, [2], (a, b) => apart(points[a], points[b])),
    stones.plan_varied_skipping(points, request, variety, [3], (a, b) => apart(a, b)),
    stones.plan_varied_skipping_by_index(5, request, variety, [3], (a, b) => {
      apart(points[a], points[b])
    }),
  ]

  Console.print("{plans.map(plan => plan.chain[1].item)}")
}
END

if ! grep -q '^claims: [0-9]*, not proved here, because they all belong to packages' out/main.report
then
  echo "the release proved the package's claims again, for the caller's distance" >&2
  exit 1
fi
