// Makes the courses that go along a track.

import ./search { Course, Role }
import ./track { Stop }

// A chain has to land on each anchor, and may land on the other positions that are open.
pub fn roles_on(track: [Stop], is_open: pure fn(Int) -> Bool) -> List<Role> {
  List.filled_by(track.size, position => {
    if track[position].is_anchor { return Role.required }
    if is_open(position) { :optional } else { :closed }
  })
}

// Returns the course from one end of the track to the other, with every position open.
pub fn whole_course(track: [Stop], steps: Size) -> Course {
  Course { roles: roles_on(track, _ => true), start: 0, end: track.size - 1, steps }
}

// The claims are written in these terms.

// The course ends at an anchor, and requires just the track's anchors.
pub spec fn runs_along(course: Course, track: [Stop]) -> Bool {
  course.roles.size == track.size
    and track[course.end].is_anchor
    and every position, stop in track { (course.roles[position] is :required) == stop.is_anchor }
}

pub spec fn is_whole(course: Course, track: [Stop]) -> Bool {
  runs_along(course, track) and course.start == 0 and course.end == track.size - 1
}
