// Shuts some positions at some of a chain's steps, where a course can only close one at all of
// them. Only the searches that heed a timetable take one, so none can be given one that it would
// ignore.

pub data Timetable {
  shut: List<List<Bool>>,  // [position][step] says whether that position is shut at that step.
}

pub const always_open = Timetable { shut: [] }

// Says whether a chain of this many steps is kept from landing there. Its ends never are.
pub fn Timetable.shuts(self, position: Int, step: Int, steps: Int) -> Bool {
  0 < step < steps and @shut.get(position) is some(row) and row.get(step) == true
}

// The claims are written in these terms.

pub spec fn Timetable.shuts_none(self, positions: [Int], steps: Size) -> Bool {
  every step, position in positions { not @shuts(position, step, steps) }
}
