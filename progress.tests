import random

test "progress is the share of the way that an item has come" {
  expect progress_of(0.0, 8.0, 8.0) == 0.0
  expect progress_of(2.0, 6.0, 8.0) == 0.25
  expect progress_of(5.0, 5.0, 8.0) == 0.5
  expect progress_of(8.0, 0.0, 8.0) == 1.0
}

test "an item behind the start or past the end has none" {
  expect progress_of(1.0, 9.0, 8.0) is none
  expect progress_of(9.0, 1.0, 8.0) is none
}

test "rounding doesn't move an item that's off to one side" {
  for x in 0..=4 {
    for y in 0..50 {
      expect progress_of(F64(x).hypot(F64(y)), F64(4 - x).hypot(F64(y)), 4.0) == F64(x) / 4.0
    }
  }
}

test "the largest distances don't overflow" {
  most = F64.max_value()
  expect progress_of(most * 0.75, most * 0.25, most) == 0.75
  expect progress_of(most, most, most) == 0.5
  expect progress_of(most, most, 1e-300) == 0.5
}

test "only an item in the same place is on a leg of no length" {
  expect progress_of(0.0, 0.0, 0.0) == 0.0
  expect progress_of(1.0, 1.0, 0.0) is none
}

type Ratings = (Int, Int, Int)

fn dot(a: Ratings, b: Ratings) -> Int { a.0 * b.0 + a.1 * b.1 + a.2 * b.2 }

fn way(from: Ratings, to: Ratings) -> Ratings { (to.0 - from.0, to.1 - from.1, to.2 - from.2) }

fn straight_line(from: Ratings, to: Ratings) -> F64 {
  F64(dot(way(from, to), way(from, to))).sqrt()
}

fn drawn_ratings(edit rng: random.Rng) -> Ratings {
  (rng.below(101), rng.below(101), rng.below(101))
}

// Whole numbers say exactly which items are level, and which are between the ends.
fn expect_level_items_to_tie(start: Ratings, end: Ratings, edit rng: random.Rng) {
  (leg, length) = (way(start, end), straight_line(start, end))
  var by_level = Map.of_pairs([(0, 0.0), (dot(leg, leg), 1.0)])
  for _ in 0..30_000 {
    item = drawn_ratings(edit rng)
    level = dot(way(start, item), leg)
    placed = progress_of(straight_line(start, item), straight_line(item, end), length)
    expect (placed is not none) == (0 <= level <= dot(leg, leg))

    progress = placed else continue
    expect by_level.get_or_insert(level, progress) == progress
    expect (progress - F64(level) / F64(dot(leg, leg))).abs() < 1e-8
  }
}

test "ratings from 0 to 100 that are level have the same progress" {
  var rng = random.new(each(0..60))
  (start, end) = (drawn_ratings(edit rng), drawn_ratings(edit rng))
  expect_level_items_to_tie(start, end, edit rng)
}

test "so do those beside a short leg, or one whose length squared has many factors of two" {
  var rng = random.new(1)
  end: Ratings = each((1, 0, 0), (1, 1, 0), (2, 1, 1), (64, 0, 0), (64, 64, 0), (64, 64, 64))
  expect_level_items_to_tie((0, 0, 0), end, edit rng)
}

type Mark = Int where 0 <= it < 100_000_000

test "progress that differs by a hundred-millionth doesn't tie" (mark: Mark) {
  [behind, ahead] = [mark, mark + 1].filter_map(at => progress_of(F64(at), 1e8 - F64(at), 1e8))
    else panic("both are on the leg")

  expect behind < ahead
}

test "an item that's a hair behind the start or past the end isn't rounded onto the leg" {
  length = each(1e9, 1e12)
  expect progress_of(1.0, length + 1.0, length) is none
  expect progress_of(length + 1.0, 1.0, length) is none
}

test "an item among whole numbers up to 1,000 apart is level with its own shadow" {
  var rng = random.new(each(0..10))
  end: Ratings = (1 + rng.below(700), rng.below(700), 0)
  for _ in 0..30_000 {
    item: Ratings = (rng.below(700), rng.below(700), rng.below(100))
    (from_start, to_end) = (straight_line((0, 0, 0), item), straight_line(item, end))
    shadow = F64(dot(item, end)) / F64(dot(end, end))
    expect progress_of(from_start, to_end, straight_line((0, 0, 0), end))
      == progress_of(shadow, (1.0 - shadow).abs(), 1.0)
  }
}
