#!/bin/sh
# Plans drawn songs with wide spacings. At most 1 request in 50 may do worse than it does
# with cap 1, whose chains keep any spacing. Run this from the project's top.
#
# The program is kept in here, as `stet prove` would otherwise prove the package again for it.
set -eu

mkdir -p tmp
cat >tmp/wide_spacings.stet <<'END'
import arrays
import random
import stones { Request, Variety }

const artists = 100
const songs_each = 20

type Song = [F64; 4]

fn draw_songs(seed: Int) -> List<Song> {
  var rng = random.new(seed)
  centers: List<Song> =
    List.filled_by(artists, _ => { [rng.float(), rng.float(), rng.float(), rng.float()] })

  List.filled_by(artists * songs_each, song => {
    arrays.map(centers[song / songs_each], measure => measure + 0.08 * rng.normal())
  })
}

fn apart(a: Song, b: Song) -> F64 {
  var total = 0.0
  for at in 0..4 { total += (a[at] - b[at]) * (a[at] - b[at]) }
  total.sqrt()
}

// A refusal is worse than any chain.
fn largest_jump(songs: [Song], steps: Int, spacing: Int = 0, cap: Int? = none) -> F64 {
  groups = List.filled_by(songs.size, song => some(song / songs_each))
  request = Request { from: 0, to: songs_each, steps }
  found = stones.plan_varied(songs, request, Variety { groups, spacing, cap }, apart) catch _ {
    return F64.infinity()
  }

  found.largest_jump
}

fn main() -> u8 {
  for (steps, spacing) in [(20, 10), (12, 12)] {
    worse = List.filled_by(50, seed => seed).filter(seed => {
      songs = draw_songs(seed)
      largest_jump(songs, steps, spacing) > largest_jump(songs, steps, cap: 1)
    })

    Log.line("{steps} steps with spacing {spacing}: {worse.size} of 50 did worse than with cap 1")
    if worse.size > 1 { return 1 }
  }

  0
}
END

stet build tmp/wide_spacings.stet -o tmp/wide_spacings
tmp/wide_spacings
