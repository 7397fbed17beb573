// The five kinds of space that each model is tried on. A route through one goes from item 0 to
// item 1, by way of the next few.

import ./measures { Point }
import ./spaces { Space, plane }

pub type WaypointCount = Int where 0 <= it <= 3
pub type Coordinate = Int where 0 <= it <= 5
pub type Column = Int where 1 <= it <= 3
pub type Square = Int where 0 <= it <= 16
pub data GridPoint { x: Coordinate, y: Coordinate }

pub fn waypoints_of(count: WaypointCount) -> List<Int> { List.filled_by(count, at => 2 + at) }

pub fn scattered(points: [GridPoint]) -> Space { plane(as_points(points)) }

// With its anchors in opposite corners, nearly every item is eligible for every leg.
pub fn overlapping(others: [GridPoint]) -> Space {
  plane([(0, 0), (5, 5), (5, 4), (1, 0)] + as_points(others))
}

// The first legs go straight across three columns and back, so nearly every item ties with another.
pub fn in_columns(others: [(Column, Coordinate)], count: WaypointCount) -> Space {
  near = (0, 2)
  far = (4, 2)
  anchors: List<Point> = if count == 0 { [near, far] } else { [near, near, far] }
  plane(anchors + others.map(((x, y)) => (Int(x), Int(y))))
}

// On a line, items share levels and every jump is a whole number, so steadiness often decides.
pub fn graded(levels: [Coordinate]) -> Space { plane(levels.map(level => (Int(level), 0))) }

// The same as graded, but the endpoints are added at the lowest level and the highest.
pub fn graded_end_to_end(others: [Coordinate]) -> Space {
  ends: List<Coordinate> = [0, 5]
  graded(ends + others)
}

// These distances differ by direction, and a way round is often shorter than the direct one. Legs
// are made longer than the rest, so that most items are eligible for them.
pub fn without_geometry<n>(drawn: [[Square; n]; n], count: WaypointCount) -> Space {
  squares = List.filled_by(n, from => List.filled_by(n, to => {
    drawn[from][to] + if max(from, to) < 2 + count { 9 } else { 0 }
  }))

  Space { squares }
}

fn as_points(points: [GridPoint]) -> List<Point> {
  points.map(point => (Int(point.x), Int(point.y)))
}
