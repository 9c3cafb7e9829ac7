// The pieces of glass that a tube has to clear.
import ./cavity { Cavity }
import ./patch { Patch }
import ./space { Segment, Triangle, segment_to_triangle }

pub type Obstacle = face(Triangle) | panel(Patch)

pub fn Obstacle.is_clear_of(self, chord: Segment, gap: F64) -> Bool {
  match self {
    :face(triangle) => segment_to_triangle(chord, triangle) >= gap
    :panel(patch) => patch.is_clear_of(chord, gap)
  }
}

// Asks `probe` about each face of the floor and the walls, and then each twisted panel, until it
// finds something.
pub fn first_found<T: Plain>(cavity: Cavity, probe: fn(Obstacle) -> T?) -> T? {
  claim (result is none)
    == (every face in cavity.faces[..cavity.first_lid_face] {
      probe(:face(cavity.triangle(face))) is none
    } and every panel in cavity.panels { probe(:panel(panel)) is none })

  for face in cavity.faces[..cavity.first_lid_face] {
    if probe(:face(cavity.triangle(face))) is some(found) { return found }
  }

  for panel in cavity.panels {
    if probe(:panel(panel)) is some(found) { return found }
  }

  none
}
