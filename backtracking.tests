import ./search { Role }
import ./tests/tracks { Drawn, draw }

// Returns the chains of every length that start with these positions.
fn every_chain(drawn: Drawn, start: [Int]) -> List<List<Int>> {
  last = start[start.size - 1]
  if last == drawn.track.size - 1 { return [start] }
  List
    .filled_by(drawn.track.size, next => next)
    .filter(next => drawn.allows(last, next))
    .filter(next => start.all(used => drawn.track[used].item != drawn.track[next].item))
    .flat_map(next => every_chain(drawn, start + [next]))
}

test "no chain beats the bound, and with enough effort the best one meets it" (seed: u64) {
  (drawn, limit, ample) = (draw(seed), each(4.0, 7.0), 1_000_000_000)
  chains = every_chain(drawn, [0])
  for steps in 1..drawn.track.size {
    rivals = chains.filter(chain => chain.size == steps + 1)
    least = min(limit, rivals.map(rival => drawn.largest_jump(rival)).min() else limit)
    for given in [0, 1_000, 5_000, ample] {
      var effort: Size = given
      found =
        beat(limit, drawn.course(steps), edit effort, drawn.track, (a, b) => drawn.sizes[a][b])

      if found.chain is some(chain) {
        expect rivals.has(chain.positions)
        expect chain.largest_jump == drawn.largest_jump(chain.positions) < limit
      }

      expect found.lower_bound <= least
      if given == ample {
        expect found.lower_bound == least and (found.chain?.largest_jump else limit) == least
      }
    }
  }
}

test "a dead end isn't searched again for each way of getting to it" {
  // Twelve ties of three stops have 36 items, one too few. Walks can always make up the length.
  track = List.filled_by(38, at => {
    Stop { item: at, leg: 0, progress: F64((at + 2) / 3) / 13.0, is_anchor: at % 37 == 0 }
  })

  roles = track.map(stop => if stop.is_anchor { Role.required } else { Role.optional })
  var effort: Size = 100_000_000
  found =
    beat(2.0, Course { roles, start: 0, end: 37, steps: 38 }, edit effort, track, (_, _) => 1.0)
  expect found.chain is none and found.lower_bound == 2.0
}
