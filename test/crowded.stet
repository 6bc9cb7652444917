// The built server has to check a correction in the time that its route allows, on full calendars
// of several shapes.
import ./full_calendar { Shape }

const shapes: List<Shape> = [
  Shape {
    name: "daily",
    studies: 2,
    trees_per_study: 30,
    visits_per_study: 365,
    trees_per_visit: 30,
    quiet_days: 90,
  },
  Shape {
    name: "varied",
    studies: 4,
    trees_per_study: 60,
    visits_per_study: 150,
    trees_per_visit: 30,
    quiet_days: 90,
  },
]

fn main() {
  for shape in shapes { full_calendar.fill_and_correct(shape) }
}
