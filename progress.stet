// Works out how far along a leg an item lies, from its distances to the leg's ends.

// Progress is rounded to this many parts, so that the noise in a square root doesn't split a tie.
// With whole-number measures, a progress can only be halfway between two parts if the leg's length
// squared has more factors of two than this does. The 125 keeps thousandths exact.
const progress_parts = F64(125 << 20)

// The pace decides no ties between items, so it takes progress more finely. pace_of says why.
const fine_parts = 1e12

// Returns how far along a leg an item lies, from 0 to 1, or none if it's behind the start or past
// the end. For points in space, that's where its shadow falls on the line between the ends.
pub fn progress_of(from_start: F64, to_end: F64, length: F64) -> F64? {
  claim if result is some(progress) { 0.0 <= progress <= 1.0 }

  // Such a leg has no direction, so only an item in the same place is on it.
  if length == 0.0 {
    return if from_start == 0.0 and to_end == 0.0 { 0.0 } else { none }
  }

  // Rounding mustn't let in an item that's outside the leg by more than noise could explain. The
  // noise grows with the square of how far away the item is.
  share = share_along(from_start, to_end, length)
  noise = max(5e-13, 1e-15 * (from_start / length).powi(2))
  if share < -noise or share > 1.0 + noise { return none }

  progress = rounded(share, progress_parts)
  if 0.0 <= progress <= 1.0 { progress } else { none }
}

// Returns the progress of an item that's on the leg, to 12 decimal places.
pub fn fine_progress_of(from_start: F64, to_end: F64, length: F64) -> F64 {
  if length == 0.0 { 0.0 } else { rounded(share_along(from_start, to_end, length), fine_parts) }
}

// This is the law of cosines, arranged so that large distances don't overflow.
fn share_along(from_start: F64, to_end: F64, length: F64) -> F64 {
  lean = (from_start - to_end) / length
  balance = lean * from_start / length + lean * to_end / length
  (1.0 + balance) / 2.0
}

fn rounded(share: F64, parts: F64) -> F64 { (share * parts + 0.5).floor() / parts }

// Returns how far one progress is from another, for ranking. Rounding can make equal shifts back
// and ahead differ by up to two parts, so one ahead is given a little more than that. The one back
// then comes first, as it does on the track.
pub fn shift_between(from: F64, to: F64) -> F64 {
  if to > from { to - from + 2.5 / progress_parts } else { from - to }
}
