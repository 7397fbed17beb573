// Plans a playlist that drifts from calm to lively, by way of a favorite song.

import stones { Request }

// Both measures go from 0 to 100.
data Song { title: Text, energy: F64, brightness: F64 }

const songs: List<Song> = [
  Song { title: "Still Water", energy: 5.0, brightness: 20.0 },
  Song { title: "Fireworks", energy: 95.0, brightness: 85.0 },
  Song { title: "Porch Light", energy: 40.0, brightness: 55.0 },
  Song { title: "Low Tide", energy: 12.0, brightness: 24.0 },
  Song { title: "First Frost", energy: 15.0, brightness: 34.0 },
  Song { title: "Slow Train", energy: 22.0, brightness: 28.0 },
  Song { title: "Paper Boats", energy: 27.0, brightness: 45.0 },
  Song { title: "Long Shadows", energy: 33.0, brightness: 38.0 },
  Song { title: "Market Day", energy: 52.0, brightness: 62.0 },
  Song { title: "Thunderhead", energy: 70.0, brightness: 15.0 },
  Song { title: "Open Road", energy: 80.0, brightness: 72.0 },
  Song { title: "Carnival", energy: 86.0, brightness: 84.0 },
]

fn difference(a: Song, b: Song) -> F64 { (a.energy - b.energy).hypot(a.brightness - b.brightness) }

fn main() {
  plan = stones.plan(songs, Request { from: 0, to: 1, steps: 6, waypoints: [2] }, difference)

  for stone in plan.chain {
    line = "{stone.jump.to_fixed(1).pad_start(4)}  {songs[stone.item].title}"

    // Only offer songs that leave the playlist as smooth as it is.
    others = stone.substitutes
      .filter(substitute => substitute.larger_jump <= plan.largest_jump)
      .map(substitute => songs[substitute.item].title)

    Console.print(if others.is_empty() { line } else { "{line} (or {others.join(", ")})" })
  }

  (from, to) = (songs[plan.gap.from], songs[plan.gap.to])
  Console.print("A new song would help most between {from.title} and {to.title}.")
}
